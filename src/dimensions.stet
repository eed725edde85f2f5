// A model's departments, grades and months, and the entries that a value has along them.
import ./org { Org }
import ./problem { problem }
import ./reader { Reader }
import ./shapes { Axis, Member, Point, Shape, combinations }
import ./tokens { Token, spell_name }

part declarations, numbering

pub type Dimensions {
  pub readonly org: Org = Org.new(),
  teams: List<Size> = [],
  team_ranks: Map<Size, Size> = Map(),  // where each team is in `teams`
  grades: List<Text> = [],
  months: List<Text> = [],
  members: Map<Text, Member> = Map(),
}
  // The teams are listed once each, in the order that they were declared.
  claim @teams.size == @org.teams_before(@org.departments.size)
  claim every rank, team in @teams { @org.has_team(team) and @org.teams_before(team) == rank }
  claim every team, _ in @team_ranks { @org.has_team(team) }
  claim every team in 0..@org.departments.size {
    if @org.has_team(team) {
      @team_ranks.get(team) is some(rank) and @teams.get(rank) == team
    }
  }

pub fn Dimensions.new() -> Dimensions { Dimensions {} }

// The number of members, which for departments includes those that aren't teams.
pub fn Dimensions.count(self, axis: Axis) -> Size {
  match axis {
    :department => @org.departments.size
    :grade => @grades.size
    :month => @months.size
  }
}

pub fn Dimensions.demand_axis(self, axis: Axis, offset: Size) {
  if @count(axis) == 0 { fail problem(offset, "the model declares no {axis.name}s") }
}

pub fn Dimensions.name(self, axis: Axis, position: Size) -> Str {
  match axis {
    :department => @org.departments[position].name
    :grade => @grades[position]
    :month => @months[position]
  }
}

pub fn Dimensions.member(self, name: Str) -> Member? { @members.get(name) }

// Whether the member is a department with children.
pub fn Dimensions.is_group(self, member: Member) -> Bool {
  member.axis is :department and not @org.departments[member.position].is_team()
}

// As in "[Apps, Senior, 2027-03]", or "" for a single number.
pub fn Dimensions.describe(self, shape: Shape, point: Point) -> Text {
  if shape.axes().is_empty() { "" } else { "[{@spell(shape, point)}]" }
}

// As in "Apps, Senior, 2027-03".
pub fn Dimensions.spell(self, shape: Shape, point: Point) -> Text {
  names = shape.axes().map(axis => {
    name = @name(axis, point.on(axis))
    if axis is :month { "{name}" } else { spell_name(name) }
  })

  names.join(", ")
}

// Whether a value of this shape has entries at this position on one of its axes.
pub spec fn Dimensions.has_position(self, shape: Shape, axis: Axis, position: Int) -> Bool {
  0 <= position < @count(axis)
    and if axis is :department and shape.level is :teams { @org.has_team(position) }
}

// Whether a value of this shape has an entry at the point.
pub spec fn Dimensions.has_point(self, shape: Shape, point: Point) -> Bool {
  every axis: Axis {
    if shape.has(axis) { @has_position(shape, axis, point.on(axis)) }
  }
}

// Whether a sum along an axis takes in this position. `listed` are the departments that it names.
pub spec fn Dimensions.is_summed(
  self,
  shape: Shape,
  listed: [Size],
  axis: Axis,
  position: Size,
) -> Bool {
  if axis is not :department or listed.is_empty() { return @has_position(shape, axis, position) }
  if shape.level is :teams {
    any head in listed { @org.has_team_within(position, head) }
  } else {
    @org.is_outermost(position, listed)
  }
}

// Whether `other` is at a summed position on the given axes, and at `point` on the rest.
pub spec fn Dimensions.is_along(
  self,
  shape: Shape,
  point: Point,
  axes: [Axis],
  listed: [Size],
  other: Point,
) -> Bool {
  every axis: Axis {
    if axes.has(axis) {
      @is_summed(shape, listed, axis, other.on(axis))
    } else {
      other.on(axis) == point.on(axis)
    }
  }
}

// Returns every point of the shape that differs from `point` only on the given axes. If any
// departments are listed, it keeps to the entries that they stand for.
pub fn Dimensions.spread(
  self,
  shape: Shape,
  point: Point,
  axes: [Axis],
  listed: [Size] = [],
) -> List<Point> {
  require axes.all(axis => shape.has(axis))

  // These are what a `sum` adds up, both in the model and in its cell.
  claim every other: Point {
    result.has(other) == @is_along(shape, point, axes, listed, other)
  }

  claim result.all_distinct(other => other)

  departments = @positions(shape, point, axes, listed, :department)
  grades = @positions(shape, point, axes, listed, :grade)
  months = @positions(shape, point, axes, listed, :month)
  combinations(departments, grades, months)
}

// The positions that `spread` visits on one axis.
fn Dimensions.positions(
  self,
  shape: Shape,
  point: Point,
  axes: [Axis],
  listed: [Size],
  axis: Axis,
) -> List<Size> {
  proved require shape.has(axis) or not axes.has(axis)
  claim every position: Size {
    result.has(position)
      == if axes.has(axis) {
        @is_summed(shape, listed, axis, position)
      } else {
        position == point.on(axis)
      }
  }

  claim result.all_distinct(position => position)

  if not axes.has(axis) { return [point.on(axis)] }
  if axis is :department and not listed.is_empty() {
    return if shape.level is :teams {
      @org.teams_within_any(listed)
    } else {
      @org.outermost(listed)
    }
  }

  List.filled_by(@extent(shape, axis), rank => @position(shape, axis, rank))
}
