import ./samples { small_with }

// Returns the dimensions of x, or else the mistake.
fn inferred(formulas: Str) -> Text {
  source = small_with(formulas)
  model = read_model(source) catch e { return e.located(source) }
  model.variables[model.find("x") else panic("no x")].shape.text()
}

test "a formula has the dimensions of all its parts" {
  expect inferred("x = 1 + 2") == ""
  expect inferred("x = salary * hires") == "[grade, month]"
  expect inferred("x = if(hires > 0, 1, max(opening, 2))") == "[department, grade, month]"
  expect inferred("x = previous(1, 0)") == "[month]"
  expect inferred("x = promote(1)") == "[grade]"
}

test "dimensions travel around a loop of formulas" {
  expect inferred("x = previous(y, 0)\ny = z\nz = x + opening") == "[department, grade, month]"
}

test "dimensions reach a formula from later ones, through each kind of definition" {
  formulas = [
    "x = 2 * a",
    "a = rollup(b)",
    "b = sum(c, grade)",
    "c = max(0, -d)",
    "d = opening * hires",
  ]
  expect inferred(formulas.join("\n")) == "[department with subtotals, month]"
  expect inferred(formulas.reversed().join("\n")) == "[department with subtotals, month]"
}

test "totals and selections take dimensions away" {
  expect inferred("x = sum(opening * hires, department, month)") == "[grade]"
  expect inferred("x = opening[Lead]") == "[department]"
  expect inferred("x = rollup(opening) * hires") == "[department with subtotals, grade, month]"
  expect inferred("x = opening / rollup(opening)[Tech]") == "[department, grade]"
}

test "subtotals can't be added up again, however they're reached" {
  total = each("sum(y, department)", "sum(y, grade, department)", "rollup(y)", "rollup(y + 1)")
  source = each("rollup(opening)", "2 * rollup(opening)", "previous(y, rollup(opening))")
  expect inferred("x = {total}\ny = {source}").contains("has subtotals already")
}

test "dimensions that don't fit" {
  expect inferred("x = opening + rollup(opening)")
    == "7:1: `x` mixes a value by team with a rolled-up one; roll up both, or neither"
  expect inferred("x = sum(salary, month)") == "7:1: `salary` doesn't vary by month"
  expect inferred("x = 1 + rollup(salary)") == "7:9: `salary` doesn't vary by department"
  expect inferred("x = salary[Web]") == "7:11: `salary` doesn't vary by department"
  expect inferred("x = opening[Tech]")
    == "7:12: `Tech` isn't a team; for its subtotal, choose it from rollup(opening)"
}

test "a total of listed departments keeps its other dimensions" {
  source = each("opening * hires", "rollup(opening) * hires")
  expect inferred("x = sum({source}, Tech)") == "[grade, month]"
  expect inferred("x = sum({source}, Web, month, Sales)") == "[grade]"
  expect inferred("x = sum({source}, grade, month, All)") == ""
}

test "a total of listed departments needs a value that has its dimensions" {
  expect inferred("x = sum(salary, Tech)") == "7:1: `salary` doesn't vary by department"
  expect inferred("x = 1 + sum(opening[Web], Web)")
    == "7:9: `opening[Web]` doesn't vary by department"
  expect inferred("x = sum(opening, Tech, month)") == "7:1: `opening` doesn't vary by month"
}

test "a sum's missing dimensions are reported as listed, and before its listed departments" {
  (list, missing) =
    each(("month, grade", "month"), ("department, month", "department"), ("Tech, month", "month"))
  expect inferred("x = sum(y, {list})\ny = 1") == "7:1: `y` doesn't vary by {missing}"
}
