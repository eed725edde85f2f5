// Counts and numbers a value's entries.
part of dimensions

// How many of the members that a value has along an axis were declared before this position.
pub spec fn Dimensions.members_before(self, shape: Shape, axis: Axis, position: Int) -> Int {
  if not shape.has(axis) { return 0 }
  if axis is :department and shape.level is :teams { @org.teams_before(position) } else { position }
}

pub spec fn Dimensions.members_along(self, shape: Shape, axis: Axis) -> Int {
  if shape.has(axis) { @members_before(shape, axis, @count(axis)) } else { 1 }
}

// How many of a value's entries come before this one, by department, then grade and then month.
pub spec fn Dimensions.entries_before(self, shape: Shape, point: Point) -> Int {
  rows = @members_before(shape, :department, point.department) * @members_along(shape, :grade)
    + @members_before(shape, :grade, point.grade)
  rows * @members_along(shape, :month) + @members_before(shape, :month, point.month)
}

pub spec fn Dimensions.entries_in(self, shape: Shape) -> Int {
  @members_along(shape, :department) * @members_along(shape, :grade) * @members_along(shape, :month)
}

// How many entries a value of this shape has along an axis.
pub fn Dimensions.extent(self, shape: Shape, axis: Axis) -> Size {
  claim result == @members_along(shape, axis)

  if not shape.has(axis) { return 1 }
  if is_by_team(shape, axis) { @teams.size } else { @count(axis) }
}

// A rank counts from 0 along a value's extent. It only differs from a position for a value by team,
// which skips the other departments.
pub fn Dimensions.rank(self, shape: Shape, axis: Axis, point: Point) -> Size {
  claim result == @members_before(shape, axis, point.on(axis))

  if not shape.has(axis) { return 0 }
  if not is_by_team(shape, axis) { return point.on(axis) }
  @team_ranks.get(point.department) else panic("a value by team is only read at a team")
}

pub fn Dimensions.position(self, shape: Shape, axis: Axis, rank: Size) -> Size {
  if is_by_team(shape, axis) { @teams[rank] } else { rank }
}

fn is_by_team(shape: Shape, axis: Axis) -> Bool { axis is :department and shape.level is :teams }

pub fn Dimensions.entry_count(self, shape: Shape) -> Size {
  claim result == @entries_in(shape)

  @extent(shape, :department) * @extent(shape, :grade) * @extent(shape, :month)
}

// Numbers a value's entries from 0.
pub fn Dimensions.index_of(self, shape: Shape, point: Point) -> Size {
  claim result == @entries_before(shape, point)

  var index: Size = 0
  for axis in Axis.all {
    index = index * @extent(shape, axis) + @rank(shape, axis, point)
  }

  index
}

// The reverse of `index_of`.
pub fn Dimensions.point_at(self, shape: Shape, index: Size) -> Point {
  claim if index < @entries_in(shape) {
    @has_point(shape, result) and shape.is_plain(result) and @entries_before(shape, result) == index
  }

  (grades, months) = (@extent(shape, :grade), @extent(shape, :month))
  Point {
    department: @position(shape, :department, index / months / grades),
    grade: index / months % grades,
    month: index % months,
  }
}

// An entry's ranks are within the value's extents, and no other entry has the same ones.
pub proof fn Dimensions.ranks_differ(self, shape: Shape, a: Point, b: Point) {
  require @has_point(shape, a), @has_point(shape, b)
  claim every axis: Axis {
    0 <= @members_before(shape, axis, a.on(axis)) < @members_along(shape, axis)
  }

  claim shape.is_same_entry(a, b) or any axis: Axis {
    @members_before(shape, axis, a.on(axis)) != @members_before(shape, axis, b.on(axis))
  }
}

// Every entry has an index, and no other entry has the same one.
pub proof fn Dimensions.indexes_differ(self, shape: Shape, a: Point, b: Point) {
  require @has_point(shape, a), @has_point(shape, b)
  claim 0 <= @entries_before(shape, a) < @entries_in(shape)
  claim shape.is_same_entry(a, b) == (@entries_before(shape, a) == @entries_before(shape, b))

  @ranks_differ(shape, a, b)
}
