import ./compiler { compile }
import ./problem { Problem }

// Steps whose names nest, start with a number or a sign, or differ only by parentheses or spaces.
const sample = """
  departments All(Web, "R & D (new!", "2nd")
  grades Junior, Senior
  months 2027-01 .. 2027-02
  input x[department, grade, month] = 1
  a = promote(x + 1) + (x + 1)[Senior] + promote(x+1) + promote(2) + promote(-2.5%)
  b = rollup(sum(x * (1 + x), grade))[All] + promote(x["R & D (new!", 2027-02])
  """

test "every entry is found by the name and by the cell that are printed for it" {
  compiled = compile(sample)
  for id, at in compiled.layout.cells(compiled.model) {
    entry = compiled.solution.dependencies.entry(compiled.model, id)
    expect find_entry(compiled, at.full_name()) == id
    expect find_entry(compiled, compiled.model.describe(entry)) == id
  }
}

test "every block is found by the name that's printed for it" {
  compiled = compile(sample)
  for position, variable in compiled.model.variables {
    expect compiled.model.find(variable.title()) == position
  }
}

test "a deeply nested question is refused" {
  expect find_entry(compile("x = 1"), "(".repeat(130_000) + "!") fails Problem { .. }
}

test "a formula of any kind or depth isn't taken for a cell" {
  (before, after) = each(("(", ")"), ("-", ""), ("SUM(", ")"), ("1+(", ")"), ("", ":C5"))
  depth = each(1, 130_000)
  query = "{before.repeat(depth)}Results!C5{after.repeat(depth)}"
  expect find_entry(compile("x = 1"), query) fails Problem { .. }
}

test "a damaged question is answered or refused" (position: u8, replacement: Text) {
  compiled = compile(sample)
  query = each("Results!C5", "(x + 1)[Web, Senior, 2027-02]")
  at = Int(position) % query.size
  id = find_entry(compiled, query[..at] + replacement + query[at + 1..]) catch _ { return }
  expect id < compiled.solution.values.size
}
