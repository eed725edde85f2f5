import ./inference { read_model }
import ./samples { small_with }

// Returns the entries of x, or else the mistake in the model.
fn values_in(source: Str) -> Text {
  model = read_model(source) catch e { return e.located(source) }
  solution = solve(model) catch e { return e.located(source) }
  variable = model.find("x") else panic("no x")
  shape = model.variables[variable].shape
  points = model.dimensions.spread(shape, Point {}, shape.axes())
  points.map(point => solution.value(model, Entry { variable, point }).exact_text()).join(" ")
}

fn values(formulas: Str) -> Text { values_in(small_with(formulas)) }

test "arithmetic and functions" {
  expect values("x = -salary / 7 + 10% - 1 * 2") == "-733/70 -1033/70 -1333/70"
  expect values("x = min(salary, 100, 95) + max(0, salary - 100)") == "60 90 115"
  expect values("x = round(salary / 24)") == "3 4 5"
  expect values("x = roundup(salary / 70, 1)") == "0.9 1.3 1.8"
  expect values("x = rounddown(-salary / 70)") == "0 -1 -1"
}

test "each comparison" {
  for (symbol, expected) in [
    ("<", "1 0 0"),
    ("<=", "1 1 0"),
    ("=", "0 1 0"),
    ("<>", "1 0 1"),
    (">=", "0 1 1"),
    (">", "0 0 1"),
  ] {
    expect values("x = if(salary {symbol} 90, 1, 0)") == expected
  }
}

test "neighboring months and grades" {
  expect values("x = previous(x, 10) + hires") == "11 11 13"
  expect values("x = previous(previous(hires, 8), 9)") == "9 8 1"
  expect values("x = below(salary, -1)") == "-1 60 90"
  expect values("x = above(salary, -1)") == "90 120 -1"
  expect values("x = hires - hires[2027-03]") == "-1 -2 0"
}

test "totals, and ratios of totals" {
  expect values("x = sum(opening, grade)") == "7 11 28"
  expect values("x = sum(opening * hires, month, department, grade)") == "138"
  expect values("x = rollup(sum(opening, grade))") == "46 18 7 11 28"
  expect values("x = rollup(opening)[Senior] / rollup(opening)[Lead]") == "2 1 2 0 3"
}

test "listed departments count once each, by team or rolled up" {
  source = each("opening", "rollup(opening)")
  (list, expected) = each(
    ("Data", "10 0 1"),
    ("Sales, Web", "24 8 3"),
    ("Tech, grade, Sales", "46"),
    ("Web, Web", "4 2 1"),
    ("Tech, Web", "14 2 2"),
    ("Web, Tech, Data, Tech", "14 2 2"),
    ("Web, All", "34 8 4"),
  )
  expect values("x = sum({source}, {list})") == expected
}

test "in a rolled-up value, a listed department stands for its own entry" {
  expect values("x = sum(rollup(opening) + 100, Tech, Sales)") == "234 208 204"
  expect values("x = sum(rollup(opening) + 100, Web, Data)") == "214 202 202"
  expect values("x = sum(rollup(opening) + 100, Web, Data, Tech)") == "114 102 102"
}

test "a department that's named like a dimension goes in quotes" {
  named = """
    departments department, grade, month
    grades A, B
    input y[department, grade] = "department": 1, 2; "grade": 10, 20; "month": 100, 200
    """
  (list, expected) = each(
    ("grade", "3 30 300"),
    ("department", "111 222"),
    (`"grade"`, "10 20"),
    (`"department", grade, "month"`, "303"),
  )
  expect values_in("{named}\nx = sum(y, {list})") == expected
}

test "a promotion moves people up one grade, and never makes or loses one" (
  a: i16,
  b: i16,
  c: i16,
) {
  moving = "input moving[grade] = {a}, {b}, {c}"
  expect values("{moving}\nx = promote(moving)") == "{-Int(a)} {Int(a) - b} {b}"
  expect values("{moving}\nx = sum(promote(moving * opening), grade)") == "0 0 0"
  expect values_in("grades Only\nx = promote({a})") == "0"
}

test "every entry of an input needs a number" {
  expect values("input x =") == "7:7: x is missing a number"
  expect values("input x[department, grade] = Web: 1") == "7:7: x[Data, Junior] is missing a number"
}

test "division by zero is a mistake, unless an `if` avoids it" {
  expect values("x = 1 / hires") == "7:1: x[2027-02] divides by zero; test for that with `if`"
  expect values("x = if(hires = 0, 0, 1 / hires)") == "1 0 0.5"
  expect values("x = sum(1 / hires, month)").starts_with("7:9: (1 / hires)[2027-02] divides by")
}

test "numbers that grow without bound are refused" {
  years = "months 2027-01 .. 2036-12\n"
  expect values_in(years + "x = previous(x * x, {each("2", "0.5")})")
    .contains("too large or too small")
  expect values_in(years + "x = previous(3.7 * x * (1 - x), 0.3)").contains("thousands of digits")
  expect values("input y[grade] = 1{"0".repeat(308)}\nx = sum(y, grade)").contains("too large")
  expect values_in("input x = 1" + "0".repeat(400)).contains("too large or too small")
}
