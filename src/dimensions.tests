import ./refusals { refusal }
import ./tokens

const sample = """
  departments Company(Engineering(Platform, Apps), "R & D")
  grades Junior, Senior
  months 2027-11 .. 2028-01
  """

fn declared(source: Str) -> Dimensions {
  var dimensions = Dimensions.new()
  for statement in tokens.statements(source) { _ = dimensions.declare(statement) }
  dimensions
}

fn names(dimensions: Dimensions, shape: Shape) -> Text {
  dimensions.spread(shape, Point {}, shape.axes())
    .map(at => dimensions.describe(shape, at))
    .join("")
}

test "a shape has an entry for each of its members" {
  dimensions = declared(sample)
  expect names(dimensions, Shape { level: :teams }) == "[Platform][Apps][\"R & D\"]"
  expect names(dimensions, Shape { level: :rolled_up })
    == "[Company][Engineering][Platform][Apps][\"R & D\"]"
  expect names(dimensions, Shape { has_month: true }) == "[2027-11][2027-12][2028-01]"
  expect dimensions.entry_count(Shape {}) == 1
}

test "every entry has an index of its own" (shape: Shape) {
  dimensions = declared(sample)
  points = dimensions.spread(shape, Point {}, shape.axes())
  expect points.size == dimensions.entry_count(shape)
  for index, point in points {
    expect dimensions.index_of(shape, point) == index
    expect dimensions.point_at(shape, index) == point
  }
}

test "mistakes in declarations" {
  expect refusal(declared, "grades A\ngrades B") == "2:1: the grades are declared twice"
  expect refusal(declared, "departments A(B, A)") == "1:18: `A` is already a department"
  expect refusal(declared, "grades A\ndepartments A") == "2:13: `A` is already a grade"
  expect refusal(declared, "departments A(B")
    == "1:16: expected `)`, but found the end of the statement"
  expect refusal(declared, "grades 1, 2") == "1:8: expected the name of a grade, but found `1`"
  expect refusal(declared, "grades A B") == "1:10: expected the end of the statement, but found `B`"
  expect refusal(declared, "months 2027-02 .. 2027-01") == "1:8: the last month is before the first"
  expect refusal(declared, "months 2027-01 .. 2027-13")
    == "1:19: expected a month such as 2027-01, but found `2027-13`"
  expect refusal(declared, "departments " + List.filled_by(300, i => "d{i}(").join(""))
    .ends_with("the departments are nested too deeply")
}
