// A model's departments, grades and months, and the entries that a value has along them.
import ./org { Org }
import ./problem { problem }
import ./reader { Reader }
import ./shapes { Axis, Member, Point, Shape, combinations }
import ./tokens { Token, spell_name }

part declarations, numbering

pub type Dimensions {
  pub readonly org: Org = Org.new(),
  teams: List<Size> = [],
  team_ranks: Map<Size, Size> = Map(),  // where each team is in `teams`
  grades: List<Text> = [],
  months: List<Text> = [],
  members: Map<Text, Member> = Map(),
}
  // The teams are listed once each, in the order that they were declared.
  claim @teams.size == @org.teams_before(@org.departments.size)
  claim every rank, team in @teams { @org.has_team(team) and @org.teams_before(team) == rank }
  claim every team, _ in @team_ranks { @org.has_team(team) }
  claim every team in 0..@org.departments.size {
    if @org.has_team(team) {
      @team_ranks.get(team) is some(rank) and @teams.get(rank) == team
    }
  }

pub fn Dimensions.new() -> Dimensions { Dimensions {} }

// The number of members, which for departments includes those that aren't teams.
pub fn Dimensions.count(self, axis: Axis) -> Size {
  match axis {
    :department => @org.departments.size
    :grade => @grades.size
    :month => @months.size
  }
}

pub fn Dimensions.demand_declared(self, axis: Axis, offset: Size) {
  if @count(axis) == 0 { fail problem(offset, "the model declares no {axis.name}s") }
}

pub fn Dimensions.name(self, axis: Axis, position: Size) -> Str {
  match axis {
    :department => @org.departments[position].name
    :grade => @grades[position]
    :month => @months[position]
  }
}

pub fn Dimensions.member(self, name: Str) -> Member? { @members.get(name) }

// Whether the member is a department with children.
pub fn Dimensions.is_group(self, member: Member) -> Bool {
  member.axis is :department and not @org.departments[member.position].is_team()
}

// As in "[Apps, Senior, 2027-03]", or "" for a single number.
pub fn Dimensions.describe(self, shape: Shape, point: Point) -> Text {
  if shape.axes().is_empty() { "" } else { "[{@spell(shape, point)}]" }
}

// As in "Apps, Senior, 2027-03".
pub fn Dimensions.spell(self, shape: Shape, point: Point) -> Text {
  names = shape.axes().map(axis => {
    name = @name(axis, point.on(axis))
    if axis is :month { "{name}" } else { spell_name(name) }
  })

  names.join(", ")
}

// Whether a value of this shape has entries at this position on one of its axes.
pub spec fn Dimensions.has_position(self, shape: Shape, axis: Axis, position: Int) -> Bool {
  0 <= position < @count(axis)
    and if axis is :department and shape.level is :teams { @org.has_team(position) }
}

// Whether a value of this shape has an entry at the point.
pub spec fn Dimensions.has_point(self, shape: Shape, point: Point) -> Bool {
  every axis: Axis {
    if shape.has(axis) { @has_position(shape, axis, point.on(axis)) }
  }
}

// The positions at which a value of this shape has entries, along one of its axes.
pub fn Dimensions.positions(self, shape: Shape, axis: Axis) -> List<Size> {
  proved require shape.has(axis)
  claim every position: Size { result.has(position) == @has_position(shape, axis, position) }
  claim result.all_distinct(position => position)

  List.filled_by(@extent(shape, axis), rank => @position(shape, axis, rank))
}

// Returns every point of the shape that differs from `point` only on the given axes.
pub fn Dimensions.spread(self, shape: Shape, point: Point, axes: [Axis]) -> List<Point> {
  require axes.all(axis => shape.has(axis))
  claim every other: Point {
    result.has(other) == every axis: Axis {
      if axes.has(axis) {
        @has_position(shape, axis, other.on(axis))
      } else {
        other.on(axis) == point.on(axis)
      }
    }
  }

  claim result.all_distinct(other => other)

  combinations(
    if axes.has(:department) { @positions(shape, :department) } else { [point.department] },
    if axes.has(:grade) { @positions(shape, :grade) } else { [point.grade] },
    if axes.has(:month) { @positions(shape, :month) } else { [point.month] },
  )
}
