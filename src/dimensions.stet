// A model's departments, grades and months, and the statements that declare them.
import ./org { Org }
import ./problem { problem }
import ./reader { Reader }
import ./shapes { Axis, Member, Point, Shape, combinations }
import ./tokens { Token, spell_name }

pub type Dimensions {
  pub readonly org: Org = Org.new(),
  teams: List<Size> = [],
  team_ranks: Map<Size, Size> = Map(),  // where each team is in `teams`
  grades: List<Text> = [],
  months: List<Text> = [],
  members: Map<Text, Member> = Map(),
}
  // The teams are listed once each, in the order that they were declared.
  claim @teams.size == @org.teams_before(@org.departments.size)
  claim every rank, team in @teams { @org.has_team(team) and @org.teams_before(team) == rank }
  claim every team, _ in @team_ranks { @org.has_team(team) }
  claim every team in 0..@org.departments.size {
    if @org.has_team(team) {
      @team_ranks.get(team) is some(rank) and @teams.get(rank) == team
    }
  }

pub fn Dimensions.new() -> Dimensions { Dimensions {} }

// Reads a `departments`, `grades` or `months` statement. Returns false for any other.
pub fn Dimensions.declare(edit self, statement: [Token]) -> Bool {
  var input = Reader.new(statement)
  offset = input.offset()
  axis = Axis.all.first_where(axis => input.peek().spelling() == "{axis.name}s") else return false
  if @count(axis) > 0 { fail problem(offset, "the {axis.name}s are declared twice") }
  _ = input.next()
  match axis {
    :department => {
      var org = Org.new()
      @read_departments(edit input, edit org, none) catch TooDeep {} {
        fail problem(input.offset(), "the departments are nested too deeply")
      }

      @set_org(org)
    }
    :grade => @read_grades(edit input)
    :month => @read_months(edit input)
  }

  input.demand_end()
  true
}

fn Dimensions.read_departments(edit self, edit input: Reader, edit org: Org, parent: Size?) {
  max_depth 250  // A cell can't be indented further.

  loop {
    name = @read_new_name(edit input, Member { axis: :department, position: org.departments.size })
    department = org.add(name, parent)
    if input.eat("(") {
      @read_departments(edit input, edit org, department)
      input.demand(")")
    }

    if not input.eat(",") { return }
  }
}

fn Dimensions.set_org(edit self, take org: Org) {
  var teams = List<Size>(), ranks = Map<Size, Size>()
  for position, department in org.departments {
    invariant teams.size == org.teams_before(position)

    if department.is_team() {
      ranks[position] = teams.size
      teams.push(position)
    }
  }

  (@org, @teams, @team_ranks) = (org, teams, ranks)
}

fn Dimensions.read_grades(edit self, edit input: Reader) {
  loop {
    name = @read_new_name(edit input, Member { axis: :grade, position: @grades.size })
    @grades.push(name)
    if not input.eat(",") { return }
  }
}

fn Dimensions.read_months(edit self, edit input: Reader) {
  offset = input.offset()
  first = read_month(edit input)
  input.demand("..")
  last = read_month(edit input)
  if last < first { fail problem(offset, "the last month is before the first") }
  for month in first..=last {
    name = "{(month / 12).zero_pad(4)}-{(month % 12 + 1).zero_pad(2)}"
    @register(name, Member { axis: :month, position: @months.size }, offset)
    @months.push(name)
  }
}

// Returns the number of months since the start of year 0.
fn read_month(edit input: Reader) -> Int {
  if input.peek().kind is :month and input.peek().text.cut('-') is (before, some(after)) {
    if before.to_int() is some(year) and after.to_int() is some(month) and 1 <= month <= 12 {
      _ = input.next()
      return year * 12 + month - 1
    }
  }

  fail input.expected("a month such as 2027-01")
}

fn Dimensions.read_new_name(edit self, edit input: Reader, member: Member) -> Text {
  if input.peek().kind is not :word | :quoted {
    fail input.expected("the name of a {member.axis.name}")
  }

  token = input.next()
  @register(token.text, member, token.offset)
  token.text
}

// Names are unique across the axes, so that `cost[Senior]` needn't say which axis it means.
fn Dimensions.register(edit self, name: Str, member: Member, offset: Size) {
  if @members.get(name) is some(other) {
    fail problem(offset, "`{name}` is already a {other.axis.name}")
  }

  @members[name] = member
}

// Reads a list such as `grade, month`.
pub fn Dimensions.read_axes(self, edit input: Reader) -> List<Axis> {
  var axes = List<Axis>()
  loop {
    @read_axis(edit input, edit axes)
    if not input.eat(",") { return axes }
  }
}

fn Dimensions.read_axis(self, edit input: Reader, edit axes: List<Axis>) {
  axis = Axis.from_name(input.peek().spelling())
    else fail input.expected("`department`, `grade` or `month`")
  offset = input.next().offset
  @demand_axis(axis, offset)
  if axes.has(axis) { fail problem(offset, "`{axis.name}` is listed twice") }
  axes.push(axis)
}

// Reads a sum's list, such as `Eng, grade, West`. Returns the axes to add up, and the departments.
pub fn Dimensions.read_summed(self, edit input: Reader) -> (List<Axis>, List<Size>) {
  var axes = List<Axis>(), listed = List<Size>(), department_offset: Size? = none
  loop {
    if Axis.from_name(input.peek().spelling()) is some(axis) {
      if axis is :department { department_offset = input.offset() }
      @read_axis(edit input, edit axes)
    } else {
      listed.push(@read_listed_department(edit input))
    }

    if not input.eat(",") { break }
  }

  first = listed.first() else return (axes, [])
  if department_offset is some(offset) {
    name = @name(:department, first)
    fail problem(offset, "`department` means all of them, so it can't be listed with `{name}`")
  }

  axes.push(:department)
  (axes, listed)
}

fn Dimensions.read_listed_department(self, edit input: Reader) -> Size {
  if input.peek().kind is not :word | :quoted | :month {
    fail input.expected("a department or a dimension")
  }

  token = input.next()
  if @members.get(token.text) is some(member) and member.axis is :department {
    return member.position
  }

  fail problem(token.offset, "`{token.spelling()}` is neither a department nor a dimension")
}

pub fn Dimensions.demand_axis(self, axis: Axis, offset: Size) {
  if @count(axis) == 0 { fail problem(offset, "the model declares no {axis.name}s") }
}

// Reads a list such as `Apps, Senior, 2027-03`, which has at most one member of each axis.
pub fn Dimensions.read_members(self, edit input: Reader) -> List<Member> {
  var members = List<Member>()
  loop {
    if input.peek().kind is not :word | :quoted | :month {
      fail input.expected("a department, a grade or a month")
    }

    token = input.next()
    member = @members.get(token.text)
      else fail problem(token.offset, "the model has no department, grade or month `{token.text}`")
    if members.any(other => other.axis == member.axis) {
      fail problem(token.offset, "a {member.axis.name} has been chosen already")
    }

    members.push(member)
    if not input.eat(",") { return members }
  }
}

// The number of members, which for departments includes those that aren't teams.
pub fn Dimensions.count(self, axis: Axis) -> Size {
  match axis {
    :department => @org.departments.size
    :grade => @grades.size
    :month => @months.size
  }
}

pub fn Dimensions.name(self, axis: Axis, position: Size) -> Str {
  match axis {
    :department => @org.departments[position].name
    :grade => @grades[position]
    :month => @months[position]
  }
}

pub fn Dimensions.member(self, name: Str) -> Member? { @members.get(name) }

// Whether the member is a department with children.
pub fn Dimensions.is_group(self, member: Member) -> Bool {
  member.axis is :department and not @org.departments[member.position].is_team()
}

// As in "[Apps, Senior, 2027-03]", or "" for a single number.
pub fn Dimensions.describe(self, shape: Shape, point: Point) -> Text {
  if shape.axes().is_empty() { "" } else { "[{@spell(shape, point)}]" }
}

// As in "Apps, Senior, 2027-03".
pub fn Dimensions.spell(self, shape: Shape, point: Point) -> Text {
  names = shape.axes().map(axis => {
    name = @name(axis, point.on(axis))
    if axis is :month { "{name}" } else { spell_name(name) }
  })

  names.join(", ")
}

// Whether a value of this shape has entries at this position on one of its axes.
pub spec fn Dimensions.has_position(self, shape: Shape, axis: Axis, position: Int) -> Bool {
  0 <= position < @count(axis)
    and if axis is :department and shape.level is :teams { @org.has_team(position) }
}

// Whether a value of this shape has an entry at the point.
pub spec fn Dimensions.has_point(self, shape: Shape, point: Point) -> Bool {
  every axis: Axis {
    if shape.has(axis) { @has_position(shape, axis, point.on(axis)) }
  }
}

// How many of the members that a value has along an axis were declared before this position.
pub spec fn Dimensions.members_before(self, shape: Shape, axis: Axis, position: Int) -> Int {
  if not shape.has(axis) { return 0 }
  if axis is :department and shape.level is :teams { @org.teams_before(position) } else { position }
}

pub spec fn Dimensions.members_along(self, shape: Shape, axis: Axis) -> Int {
  if shape.has(axis) { @members_before(shape, axis, @count(axis)) } else { 1 }
}

// How many of a value's entries come before this one, by department, then grade and then month.
pub spec fn Dimensions.entries_before(self, shape: Shape, point: Point) -> Int {
  rows = @members_before(shape, :department, point.department) * @members_along(shape, :grade)
    + @members_before(shape, :grade, point.grade)
  rows * @members_along(shape, :month) + @members_before(shape, :month, point.month)
}

pub spec fn Dimensions.entries_in(self, shape: Shape) -> Int {
  @members_along(shape, :department) * @members_along(shape, :grade) * @members_along(shape, :month)
}

// How many entries a value of this shape has along an axis.
pub fn Dimensions.extent(self, shape: Shape, axis: Axis) -> Size {
  claim result == @members_along(shape, axis)

  if not shape.has(axis) { return 1 }
  if is_by_team(shape, axis) { @teams.size } else { @count(axis) }
}

// A rank counts from 0 along a value's extent. It only differs from a position for a value by team,
// which skips the other departments.
pub fn Dimensions.rank(self, shape: Shape, axis: Axis, point: Point) -> Size {
  claim result == @members_before(shape, axis, point.on(axis))

  if not shape.has(axis) { return 0 }
  if not is_by_team(shape, axis) { return point.on(axis) }
  @team_ranks.get(point.department) else panic("a value by team is only read at a team")
}

pub fn Dimensions.position(self, shape: Shape, axis: Axis, rank: Size) -> Size {
  if is_by_team(shape, axis) { @teams[rank] } else { rank }
}

fn is_by_team(shape: Shape, axis: Axis) -> Bool { axis is :department and shape.level is :teams }

pub fn Dimensions.entry_count(self, shape: Shape) -> Size {
  claim result == @entries_in(shape)

  @extent(shape, :department) * @extent(shape, :grade) * @extent(shape, :month)
}

// Numbers a value's entries from 0.
pub fn Dimensions.index_of(self, shape: Shape, point: Point) -> Size {
  claim result == @entries_before(shape, point)

  var index: Size = 0
  for axis in Axis.all {
    index = index * @extent(shape, axis) + @rank(shape, axis, point)
  }

  index
}

// The reverse of `index_of`.
pub fn Dimensions.point_at(self, shape: Shape, index: Size) -> Point {
  claim if index < @entries_in(shape) {
    @has_point(shape, result) and shape.is_plain(result) and @entries_before(shape, result) == index
  }

  (grades, months) = (@extent(shape, :grade), @extent(shape, :month))
  Point {
    department: @position(shape, :department, index / months / grades),
    grade: index / months % grades,
    month: index % months,
  }
}

// Whether a sum along an axis takes in this position. `listed` are the departments that it names.
pub spec fn Dimensions.is_summed(
  self,
  shape: Shape,
  listed: [Size],
  axis: Axis,
  position: Size,
) -> Bool {
  if axis is not :department or listed.is_empty() { return @has_position(shape, axis, position) }
  if shape.level is :teams {
    any head in listed { @org.has_team_within(position, head) }
  } else {
    @org.is_outermost(position, listed)
  }
}

// Whether `other` is at a summed position on the given axes, and at `point` on the rest.
pub spec fn Dimensions.is_along(
  self,
  shape: Shape,
  point: Point,
  axes: [Axis],
  listed: [Size],
  other: Point,
) -> Bool {
  every axis: Axis {
    if axes.has(axis) {
      @is_summed(shape, listed, axis, other.on(axis))
    } else {
      other.on(axis) == point.on(axis)
    }
  }
}

// Returns every point of the shape that differs from `point` only on the given axes. If any
// departments are listed, it keeps to the entries that they stand for.
pub fn Dimensions.spread(
  self,
  shape: Shape,
  point: Point,
  axes: [Axis],
  listed: [Size] = [],
) -> List<Point> {
  require axes.all(axis => shape.has(axis))

  // These are what a `sum` adds up, both in the model and in its cell.
  claim every other: Point {
    result.has(other) == @is_along(shape, point, axes, listed, other)
  }

  claim result.all_distinct(other => other)

  departments = @positions(shape, point, axes, listed, :department)
  grades = @positions(shape, point, axes, listed, :grade)
  months = @positions(shape, point, axes, listed, :month)
  combinations(departments, grades, months)
}

// The positions that `spread` visits on one axis.
fn Dimensions.positions(
  self,
  shape: Shape,
  point: Point,
  axes: [Axis],
  listed: [Size],
  axis: Axis,
) -> List<Size> {
  proved require shape.has(axis) or not axes.has(axis)
  claim every position: Size {
    result.has(position)
      == if axes.has(axis) {
        @is_summed(shape, listed, axis, position)
      } else {
        position == point.on(axis)
      }
  }

  claim result.all_distinct(position => position)

  if not axes.has(axis) { return [point.on(axis)] }
  if axis is :department and not listed.is_empty() {
    return if shape.level is :teams {
      @org.teams_within_any(listed)
    } else {
      @org.outermost(listed)
    }
  }

  List.filled_by(@extent(shape, axis), rank => @position(shape, axis, rank))
}

// An entry's ranks are within the value's extents, and no other entry has the same ones.
pub proof fn Dimensions.ranks_differ(self, shape: Shape, a: Point, b: Point) {
  require @has_point(shape, a), @has_point(shape, b)
  claim every axis: Axis {
    0 <= @members_before(shape, axis, a.on(axis)) < @members_along(shape, axis)
  }

  claim shape.is_same_entry(a, b) or any axis: Axis {
    @members_before(shape, axis, a.on(axis)) != @members_before(shape, axis, b.on(axis))
  }
}

// Every entry has an index, and no other entry has the same one.
pub proof fn Dimensions.indexes_differ(self, shape: Shape, a: Point, b: Point) {
  require @has_point(shape, a), @has_point(shape, b)
  claim 0 <= @entries_before(shape, a) < @entries_in(shape)
  claim shape.is_same_entry(a, b) == (@entries_before(shape, a) == @entries_before(shape, b))

  @ranks_differ(shape, a, b)
}
