// Finds the entry that a person asks about, by its cell or by its name.
import ./cell_formula
import ./compiler { Compiled }
import ./lists { read_members }
import ./model { Entry }
import ./problem { problem }
import ./reader { Reader }
import ./shapes { Member, Point }
import ./tokens

// `query` is like `Results!E65` or `cost[Apps, Senior, 2027-03]`. Returns the entry's id.
pub fn find_entry(compiled: Compiled, query: Str) -> Size {
  if cell_formula.parse_cell(query) is some(at) {
    return compiled.layout.cells(compiled.model).find(at)
      else fail problem(0, "{at.full_name()} holds no number")
  }

  model = compiled.model
  statements = tokens.statements(query)
  [statement] = statements else fail problem(0, "expected one cell or entry")
  var input = Reader.new(statement), members = List<Member>()
  name = read_title(edit input)
  variable = model.find(name) else fail problem(0, "`{name}` isn't defined")
  if input.eat("[") {
    members = read_members(edit input, model.dimensions)
    input.demand("]")
  }

  input.demand_end()
  shape = model.variables[variable].shape
  if members.size != shape.axes().size or not members.all(member => shape.has(member.axis)) {
    fail problem(0, "expected one entry of {name}{shape.text()}")
  }

  if shape.level is :teams and members.any(member => model.dimensions.is_group(member)) {
    fail problem(0, "`{name}` only has entries for teams")
  }

  compiled.solution.dependencies.id(model, Entry { variable, point: Point {}.pinned(members) })
}

// Reads a word, or a step's formula in its parentheses.
fn read_title(edit input: Reader) -> Text {
  start = input.position
  if not input.eat("(") { return input.next().text }

  var depth = 1
  while depth > 0 {
    if input.is_at_end() { fail input.expected("`)`") }
    match input.next().spelling() {
      "(" => depth += 1
      ")" => depth -= 1
      else => {}
    }
  }

  input.text_since(start)
}
