// Reads the lists of dimensions and members that inputs, formulas and queries have.
import ./dimensions { Dimensions }
import ./problem { problem }
import ./reader { Reader }
import ./shapes { Axis, Member }
import ./sums { Span, Spans }

// Reads a list such as `grade, month`.
pub fn read_axes(edit input: Reader, dimensions: Dimensions) -> List<Axis> {
  var axes = List<Axis>()
  loop {
    read_axis(edit input, dimensions, edit axes)
    if not input.eat(",") { return axes }
  }
}

fn read_axis(edit input: Reader, dimensions: Dimensions, edit axes: List<Axis>) {
  axis = Axis.from_name(input.peek().spelling())
    else fail input.expected("`department`, `grade` or `month`")
  offset = input.next().offset
  dimensions.demand_declared(axis, offset)
  if axes.has(axis) { fail problem(offset, "`{axis.name}` is listed twice") }
  axes.push(axis)
}

// Reads a sum's list, such as `Eng, grade, West`. Any listed departments make the last span.
pub fn read_spans(edit input: Reader, dimensions: Dimensions) -> Spans {
  var axes = List<Axis>(), listed = List<Size>(), department_offset: Size? = none
  loop {
    if Axis.from_name(input.peek().spelling()) is some(axis) {
      if axis is :department { department_offset = input.offset() }
      read_axis(edit input, dimensions, edit axes)
    } else {
      listed.push(read_listed_department(edit input, dimensions))
    }

    if not input.eat(",") { break }
  }

  spans = axes.map(axis => Span.all(axis))
  first = listed.first() else return spans
  if department_offset is some(offset) {
    name = dimensions.name(:department, first)
    fail problem(offset, "`department` means all of them, so it can't be listed with `{name}`")
  }

  spans + [:listed(listed)]
}

fn read_listed_department(edit input: Reader, dimensions: Dimensions) -> Size {
  if input.peek().kind is not :word | :quoted | :month {
    fail input.expected("a department or a dimension")
  }

  token = input.next()
  if dimensions.member(token.text) is some(member) and member.axis is :department {
    return member.position
  }

  fail problem(token.offset, "`{token.spelling()}` is neither a department nor a dimension")
}

// Reads a list such as `Apps, Senior, 2027-03`, which has at most one member of each axis.
pub fn read_members(edit input: Reader, dimensions: Dimensions) -> List<Member> {
  var members = List<Member>()
  loop {
    if input.peek().kind is not :word | :quoted | :month {
      fail input.expected("a department, a grade or a month")
    }

    token = input.next()
    member = dimensions.member(token.text)
      else fail problem(token.offset, "the model has no department, grade or month `{token.text}`")
    if members.any(other => other.axis == member.axis) {
      fail problem(token.offset, "a {member.axis.name} has been chosen already")
    }

    members.push(member)
    if not input.eat(",") { return members }
  }
}
