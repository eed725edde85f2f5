// Puts edits into a model's text, and leaves the rest of it as it was.
import ./compiler { Compiled }
import ./edits { Edit }
import ./inputs { Input, Numeral }
import ./layout { axis_across }
import ./model { Entry }
import ./number { Number }
import ./problem { problem }
import ./report { as_shown }
import ./shapes { Axis, Member, Point, Shape }
import ./tokens { looks_like_thousands }

const indents = ascii_set(" \t")

// The text replaces the bytes from `start` up to `end`.
type Splice { start: Size, end: Size, text: Text }

// The splices are in the order of the text.
pub type Rewrite { pub readonly text: Text, splices: List<Splice> }

// The edits are in the order of their cells. Fails with a Problem if no row can hold one.
pub fn rewrite(source: Str, compiled: Compiled, edits: [Edit]) -> Rewrite {
  var splices = List<Splice>()
  for block in edits.chunks_by(change => change.entry.variable) {
    :given(input) = compiled.model.variables[block[0].entry.variable].definition
      else panic("only inputs are edited")
    numbers = Map.of(block, change => (change.entry, change.number))
    var rewriter = Rewriter { compiled, input, numbers }
    splices.append(rewriter.splices(source, block))
  }

  splices.sort_by(splice => splice.start)
  var text = "", done: Size = 0
  for splice in splices {
    text.add(source[done..splice.start])
    text.add(splice.text)
    done = splice.end
  }

  Rewrite { text: text + source[done..], splices }
}

// Where something that was kept in the new text is in the old one.
pub fn Rewrite.old_offset(self, new_offset: Size) -> Size {
  var offset = new_offset
  for splice in @splices {
    if offset < splice.start + splice.text.size { break }
    offset = offset - splice.text.size + (splice.end - splice.start)
  }

  offset
}

// Rewrites one input. `numbers` has its edits, and `lists` the headings of the lists added so far.
type Rewriter {
  compiled: read Compiled,
  input: read Input,
  numbers: Map<Entry, Number>,
  lists: Set<List<Member>> = Set(),
}

fn Rewriter.splices(edit self, source: Str, edits: [Edit]) -> List<Splice> {
  var splices = List<Splice>(), unplaced = List<Entry>()
  for Edit { entry, .. } in edits {
    match @input.own_numeral(@compiled.model.dimensions, entry.point) {
      some(numeral) => splices.push(in_place(source, numeral, @number_text(entry)))
      none => unplaced.push(entry)
    }
  }

  var lines = List<Text>()
  for _, entries in unplaced.group_by(entry => @compiled.layout.cell(@compiled.model, entry).row) {
    rows = @rows_for(entries)
    if not rows.is_empty() { lines.push(rows.join("; ")) }
  }

  if not lines.is_empty() { splices.push(after_line(source, @input.end, lines)) }
  splices
}

fn Rewriter.number_text(self, entry: Entry) -> Text {
  as_shown(@compiled, entry, @numbers.get(entry) else @compiled.value(entry))
}

// The entries are in one row of the sheet.
fn Rewriter.rows_for(edit self, entries: [Entry]) -> List<Text> {
  var rows = List<Text>()
  if axis_across(@input.shape) is some(axis)
      and entries.size == @compiled.model.dimensions.extent(@input.shape, axis) > 1
      and @can_list(entries[0].point, axis) {
    @add_list(edit rows, entries[0], axis)
    return rows
  }

  for entry in entries {
    overridden = @input.find_row(members_of(@input.shape, entry.point)) else {
      rows.push(
        "{@compiled.model.dimensions.spell(@input.shape, entry.point)}: {@number_text(entry)}"
      )
      continue
    }

    // Two rows can't have the same heading, so the number has to go in a list.
    axis = @input.shape.axes().last_where(axis => @can_list(entry.point, axis)) else fail problem(
      overridden,
      "the edit to {@compiled.model.describe(entry)} needs this row's heading; "
        + "remove the row, since a later one overrides it",
    )
    @add_list(edit rows, entry, axis)
  }

  rows
}

fn members_of(shape: Shape, point: Point) -> List<Member> {
  shape.axes().map(axis => Member { axis, position: point.on(axis) })
}

// Only an input's first row can do without a heading.
fn Rewriter.can_list(self, point: Point, axis: Axis) -> Bool {
  heading = members_of(@input.shape.without(axis), point)
  not heading.is_empty() and @input.find_row(heading) is none
}

// Adds the list that runs along the axis through the entry, unless it's been added for another.
fn Rewriter.add_list(edit self, edit rows: List<Text>, entry: Entry, axis: Axis) {
  heading = @input.shape.without(axis)
  if not @lists.add(members_of(heading, entry.point)) { return }

  dimensions = @compiled.model.dimensions
  points = dimensions.spread(@input.shape, entry.point, [axis])
  numbers = points.map(point => @number_text(Entry { ..entry, point }))
  rows.push("{dimensions.spell(heading, entry.point)}: {numbers.join(", ")}")
}

fn in_place(source: Str, numeral: Numeral, number: Str) -> Splice {
  // Spaces, or even a comment, may come between a minus sign and its digits.
  gap = source[numeral.start..numeral.digits].trim_prefix("-")
  sign = if number.starts_with("-") { "-" } else { "" }
  var text = "{sign}{gap}{number.trim_prefix("-")}"

  follows_digits = source[..numeral.start].bytes is [.., '0'..='9' | '_', ',']
  if follows_digits and looks_like_thousands(",{text}") { text.insert(0, " ") }
  Splice { start: numeral.start, end: numeral.end, text }
}

// Goes on with the statement that ends at the offset, after any comment on its last line.
fn after_line(source: Str, offset: Size, lines: [Text]) -> Splice {
  last_break = source[..offset].find_last('\n')
  line = source[(last_break else -1) + 1..offset]
  width = line.skip(0, indents)
  indent = if width > 0 { line[..width] } else { "  " }

  // If the text doesn't end with a line break, the new text doesn't either.
  next_break = source[offset..].find('\n').map(distance => offset + distance)
  ending = if source[..(next_break else last_break else 0)].ends_with("\r") { "\r\n" } else { "\n" }
  added = lines.map(rows => "{indent}{rows}").join(ending)
  match next_break {
    some(at) => Splice { start: at + 1, end: at + 1, text: "{added}{ending}" }
    none => Splice { start: source.size, end: source.size, text: "{ending}{added}" }
  }
}
