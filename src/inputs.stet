// Reads an input's dimensions and its numbers.
import ./dimensions { Dimensions }
import ./number { Number }
import ./problem { problem }
import ./reader { Reader }
import ./shapes { Member, Point, Shape }

// `values` are in the order of `Dimensions.index_of`.
pub data Input { shape: Shape, values: List<Number>, is_percent: Bool }

// An input whose rows are still being read.
type Draft { shape: Shape, values: List<Number?>, is_percent: Bool = false }

// Reads the rest of a statement such as `input hires[grade, month] = 0; Junior: 2, 0, 1`, from just
// after the name. A later row overrides the earlier ones where they overlap.
pub fn read_input(edit input: Reader, dimensions: Dimensions) -> Input {
  offset = input.offset()
  shape = read_shape(edit input, dimensions)
  input.demand("=")

  var draft = Draft { shape, values: List.filled(dimensions.entry_count(shape), none) }
  var seen = Set<List<Member>>()
  while not input.is_at_end() {
    row_offset = input.offset()

    // Only the first row can do without a heading, or the `- 3` of `Apps: 5 - 3` would be a row.
    is_default = seen.is_empty() and input.peek().kind is :numeral(_) | :symbol
    members: List<Member> = if is_default {
      []
    } else {
      read_row_heading(edit input, dimensions, shape)
    }

    if seen.has(members) {
      fail problem(row_offset, "an earlier row gives these same entries")
    }

    seen.add(members)
    draft.read_row(edit input, dimensions, members)
    _ = input.eat(";")
  }

  var values = List<Number>()
  for index, value in draft.values {
    if value is some(given) {
      values.push(given)
      continue
    }

    entry = dimensions.describe(shape, dimensions.point_at(shape, index))
    fail problem(
      offset,
      "this input is missing a number{if entry == "" { "" } else { " for {entry}" }}",
    )
  }

  Input { shape, values, is_percent: draft.is_percent }
}

fn read_shape(edit input: Reader, dimensions: Dimensions) -> Shape {
  var shape = Shape {}
  if not input.eat("[") { return shape }
  for axis in dimensions.read_axes(edit input) { shape = shape.including(axis) }
  input.demand("]")
  shape
}

// Returns the members before a row's colon, in the order of the axes.
fn read_row_heading(edit input: Reader, dimensions: Dimensions, shape: Shape) -> List<Member> {
  offset = input.offset()
  members = dimensions.read_members(edit input)
  for member in members {
    if not shape.has(member.axis) {
      fail problem(offset, "this input doesn't vary by {member.axis.name}")
    }

    if dimensions.is_group(member) {
      name = dimensions.name(:department, member.position)
      fail problem(offset, "`{name}` has departments below it, so give numbers for its teams")
    }
  }

  input.demand(":")
  members.sorted_by(member => Int(member.axis))
}

// Reads one number for all that the heading leaves open, or one for each member of the open axis.
fn Draft.read_row(edit self, edit input: Reader, dimensions: Dimensions, heading: [Member]) {
  offset = input.offset()
  var numbers: List<Number> = [@read_number(edit input)]
  while input.eat(",") { numbers.push(@read_number(edit input)) }

  open = @shape.axes().filter(axis => not heading.any(member => member.axis == axis))
  points = dimensions.spread(@shape, Point {}.pinned(heading), open)
  if numbers.size > 1 {
    [axis] =
      open else fail problem(offset, "a list needs a row that leaves just one dimension open")
    if numbers.size != points.size {
      member = if axis is :department { "team" } else { axis.name }
      fail problem(
        offset,
        "expected one number for each {member}: {points.size}, not {numbers.size}",
      )
    }
  }

  for at, point in points {
    @values[dimensions.index_of(@shape, point)] = numbers[if numbers.size == 1 { 0 } else { at }]
  }
}

fn Draft.read_number(edit self, edit input: Reader) -> Number {
  is_negative = input.eat("-")
  :numeral(value) = copy input.peek().kind else fail input.expected("a number")
  if input.next().text.ends_with("%") { @is_percent = true }
  if is_negative { value.negated() } else { value }
}
