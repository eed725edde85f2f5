// Which dimensions a value varies over.
import ./meaning { chosen_point }

pub type Axis = department | grade | month

// A value by `teams` has an entry for each team. One that's `rolled_up` has an entry for every
// department, so a total must never add one of its entries to another that's below it.
pub type Level = absent | teams | rolled_up

pub data Shape { level: Level = :absent, has_grade: Bool = false, has_month: Bool = false }

// One department, grade or month. A department's position is the one it has in the Org.
pub data Member { axis: Axis, position: Size }

// A position on each axis. A value ignores the axes that it doesn't vary over.
pub data Point { department: Size = 0, grade: Size = 0, month: Size = 0 }

pub fn Shape.has(self, axis: Axis) -> Bool {
  match axis {
    :department => @level is not :absent
    :grade => @has_grade
    :month => @has_month
  }
}

pub fn Shape.axes(self) -> List<Axis> { Axis.all.filter(axis => @has(axis)) }

// Many points name one entry. The plain one is 0 on the axes that the shape doesn't have.
pub spec fn Shape.is_plain(self, point: Point) -> Bool {
  every axis: Axis { @has(axis) or point.on(axis) == 0 }
}

pub spec fn Shape.is_same_entry(self, a: Point, b: Point) -> Bool {
  (@level is :absent or a.department == b.department)
    and (not @has_grade or a.grade == b.grade)
    and (not @has_month or a.month == b.month)
}

pub fn Shape.including(self, axis: Axis) -> Shape {
  match axis {
    :department => if @level is :absent { Shape { ..self, level: :teams } } else { self }
    :grade => Shape { ..self, has_grade: true }
    :month => Shape { ..self, has_month: true }
  }
}

pub fn Shape.without(self, axis: Axis) -> Shape {
  match axis {
    :department => Shape { ..self, level: :absent }
    :grade => Shape { ..self, has_grade: false }
    :month => Shape { ..self, has_month: false }
  }
}

// The shape of a formula that combines both. Returns none if one is by team and the other is rolled
// up, since they don't have the same departments.
pub fn Shape.joined(self, other: Shape) -> Shape? {
  if @has(:department) and other.has(:department) and @level != other.level { return none }
  Shape {
    level: if @level is :absent { other.level } else { @level },
    has_grade: @has_grade or other.has_grade,
    has_month: @has_month or other.has_month,
  }
}

// As in "[department, month]", or "" for a single number.
pub fn Shape.text(self) -> Text {
  names: List<Text> = @axes().map(axis => {
    if axis is :department and @level is :rolled_up {
      "department with subtotals"
    } else {
      axis.name
    }
  })

  if names.is_empty() { "" } else { "[{names.join(", ")}]" }
}

pub fn Point.on(self, axis: Axis) -> Size {
  match axis {
    :department => @department
    :grade => @grade
    :month => @month
  }
}

pub fn Point.moved(self, axis: Axis, position: Size) -> Point {
  match axis {
    :department => Point { ..self, department: position }
    :grade => Point { ..self, grade: position }
    :month => Point { ..self, month: position }
  }
}

pub fn Point.pinned(self, members: [Member]) -> Point {
  claim result == chosen_point(self, members)

  var point = self
  for member in members { point = point.moved(member.axis, member.position) }
  point
}

pub fn combinations(departments: [Size], grades: [Size], months: [Size]) -> List<Point> {
  proved require departments.all_distinct(at => at),
    grades.all_distinct(at => at),
    months.all_distinct(at => at)
  claim every point: Point {
    result.has(point)
      == (departments.has(point.department) and grades.has(point.grade) and months.has(point.month))
  }

  claim result.all_distinct(point => point)

  var points = List<Point>()
  for department in departments {
    spec earlier_departments = points
    for g, grade in grades {
      invariant every point: Point {
        points.has(point)
          == (earlier_departments.has(point)
            or (point.department == department
              and grades[..g].has(point.grade)
              and months.has(point.month)))
      }

      spec earlier_grades = points
      for m, month in months {
        invariant every point: Point {
          points.has(point)
            == (earlier_grades.has(point)
              or (point.department == department
                and point.grade == grade
                and months[..m].has(point.month)))
        }

        points.push(Point { department, grade, month })
      }
    }
  }

  points
}
