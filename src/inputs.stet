// Reads an input's dimensions and its numbers.
import ./dimensions { Dimensions }
import ./lists { read_axes, read_members }
import ./number { Number }
import ./problem { problem }
import ./reader { Reader }
import ./shapes { Axis, Member, Point, Shape }

// It keeps the rows as they were written, since one of them may stand for billions of entries.
pub type Input {
  pub readonly shape: Shape,
  pub readonly is_percent: Bool = false,
  pub readonly end: Size = 0,  // the offset just after its last token
  rows: Map<Heading, Row> = Map(),
}

// The member that a row names on each axis, or none where it leaves that open.
type Heading { department: Size?, grade: Size?, month: Size? }

// `numerals` is empty if the row's one number stands for several entries.
type Row { position: Size, numbers: Numbers, offset: Size, numerals: List<Numeral> }
type Numbers = same(Number) | along(Axis, List<Number>)

// Where a number is in the model's text. If it starts before its digits, it has a minus sign there.
pub data Numeral { start: Size, digits: Size, end: Size }

spec fn Heading.covers(self, point: Point) -> Bool {
  (@department is none or @department == point.department)
    and (@grade is none or @grade == point.grade)
    and (@month is none or @month == point.month)
}

// Whether the last row that covers the entry gives it this number.
pub spec fn Input.gives(self, dimensions: Dimensions, point: Point, value: Number) -> Bool {
  any heading, row in @rows {
    heading.covers(point)
      and (every other, rival in @rows {
        if other.covers(point) { rival.position <= row.position }
      })
      and match row.numbers {
        :same(number) => number == value
        :along(axis, numbers) =>
          numbers.get(dimensions.members_before(@shape, axis, point.on(axis))) == value
      }
  }
}

pub fn Input.number_at(self, dimensions: Dimensions, point: Point) -> Number? {
  claim if result is some(value) { @gives(dimensions, point, value) }
  claim if result is none {
    every heading, _ in @rows { not heading.covers(point) }
  }

  match (try @last_row_over(point)).numbers {
    :same(value) => value
    :along(axis, numbers) => numbers[dimensions.rank(@shape, axis, point)]
  }
}

// Where the entry's number is written, unless that stands for other entries too.
pub fn Input.own_numeral(self, dimensions: Dimensions, point: Point) -> Numeral? {
  row = try @last_row_over(point)
  match row.numbers {
    :same(_) => row.numerals.first()
    :along(axis, _) => row.numerals[dimensions.rank(@shape, axis, point)]
  }
}

// Where the row with just this heading starts, if there is one.
pub fn Input.find_row(self, heading: [Member]) -> Size? { @rows.get(heading_of(heading))?.offset }

fn Input.last_row_over(self, point: Point) -> read Row? {
  headings = headings_over(point)
  var last: read Row? = none
  for at, heading in headings {
    invariant if last is some(found) {
      any done in headings[..at] { @rows.get(done) == found }
    }

    invariant every done in headings[..at] {
      if @rows.get(done) is some(row) { last is some(found) and row.position <= found.position }
    }

    row = @rows.get(heading) else continue
    if not (last is some(found) and found.position > row.position) { last = row }
  }

  last
}

fn headings_over(point: Point) -> List<Heading> {
  claim every heading: Heading { result.has(heading) == heading.covers(point) }

  var headings = List<Heading>()
  for department in open_or(point.department) {
    for grade in open_or(point.grade) {
      for month in open_or(point.month) { headings.push(Heading { department, grade, month }) }
    }
  }

  headings
}

fn open_or(position: Size) -> [Size?; 2] { [none, position] }

fn heading_of(members: [Member]) -> Heading {
  Heading {
    department: members.first_where(member => member.axis is :department)?.position,
    grade: members.first_where(member => member.axis is :grade)?.position,
    month: members.first_where(member => member.axis is :month)?.position,
  }
}

// Reads the rest of a statement such as `input hires[grade, month] = 0; Junior: 2, 0, 1`, from just
// after the name. A later row overrides the earlier ones where they overlap.
pub fn read_input(edit input: Reader, dimensions: Dimensions) -> Input {
  shape = read_shape(edit input, dimensions)
  input.demand("=")

  var given = Input { shape }
  while not input.is_at_end() {
    row_offset = input.offset()

    // Only the first row can do without a heading, or the `- 3` of `Apps: 5 - 3` would be a row.
    is_default = given.rows.is_empty() and input.peek().kind is :numeral(_) | :symbol
    members: List<Member> = if is_default {
      []
    } else {
      read_row_heading(edit input, dimensions, shape)
    }

    heading = heading_of(members)
    if given.rows.has(heading) {
      fail problem(row_offset, "an earlier row gives these same entries")
    }

    (numbers, numerals) = given.read_numbers(edit input, dimensions, members)
    given.rows[heading] = Row { position: given.rows.size, numbers, offset: row_offset, numerals }
    _ = input.eat(";")
  }

  given.end = input.offset()
  given
}

fn read_shape(edit input: Reader, dimensions: Dimensions) -> Shape {
  var shape = Shape {}
  if not input.eat("[") { return shape }
  for axis in read_axes(edit input, dimensions) { shape = shape.including(axis) }
  input.demand("]")
  shape
}

// Returns the members before a row's colon.
fn read_row_heading(edit input: Reader, dimensions: Dimensions, shape: Shape) -> List<Member> {
  offset = input.offset()
  members = read_members(edit input, dimensions)
  for member in members {
    if not shape.has(member.axis) {
      fail problem(offset, "this input doesn't vary by {member.axis.name}")
    }

    if dimensions.is_group(member) {
      name = dimensions.name(:department, member.position)
      fail problem(offset, "`{name}` has departments below it, so give numbers for its teams")
    }
  }

  input.demand(":")
  members
}

// Reads one number for all that the heading leaves open, or one for each member of the open axis.
fn Input.read_numbers(
  edit self,
  edit input: Reader,
  dimensions: Dimensions,
  heading: [Member],
) -> (Numbers, List<Numeral>) {
  offset = input.offset()
  var numbers = List<Number>(), numerals = List<Numeral>()
  while numbers.is_empty() or input.eat(",") {
    (number, numeral) = @read_number(edit input)
    numbers.push(number)
    numerals.push(numeral)
  }

  open = @shape.axes().filter(axis => not heading.any(member => member.axis == axis))
  if numbers.size == 1 {
    if open.any(axis => dimensions.extent(@shape, axis) > 1) { numerals.clear() }
    return (:same(numbers[0]), numerals)
  }

  [axis] = open else fail problem(offset, "a list needs a row that leaves just one dimension open")
  count = dimensions.extent(@shape, axis)
  if numbers.size != count {
    member = if axis is :department { "team" } else { axis.name }
    fail problem(offset, "expected one number for each {member}: {count}, not {numbers.size}")
  }

  (:along(axis, numbers), numerals)
}

fn Input.read_number(edit self, edit input: Reader) -> (Number, Numeral) {
  start = input.offset()
  is_negative = input.eat("-")
  :numeral(value) = copy input.peek().kind else fail input.expected("a number")
  token = input.next()
  if token.text.ends_with("%") { @is_percent = true }
  numeral = Numeral { start, digits: token.offset, end: token.offset + token.text.size }
  (if is_negative { value.negated() } else { value }, numeral)
}
