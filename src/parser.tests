import ./refusals { refusal }

fn formula(text: Str) -> Definition { parse("x = {text}").variables[0].definition }

test "operators group as they do in a spreadsheet" {
  expect formula("1 + 2 * 3") == formula("1 + (2 * 3)")
  expect formula("1 - 2 - 3") == formula("(1 - 2) - 3")
  expect formula("1 / 2 * 3") == formula("(1 / 2) * 3")
  expect formula("-1 * 2 - -3") == formula("((-1) * 2) - (-3)")
  expect formula("1 - 2 - 3") != formula("1 - (2 - 3)")
}

test "statements come in any order, and a formula keeps its text" {
  parsed = parse("b = previous(b, a) # why\n  * 2\ninput a = 1\nmonths 2027-01 .. 2027-02")
  expect parsed.variables.map(variable => (variable.name, variable.role))
    == [("b", :result), ("a", :input)]
  expect parsed.variables[0].text == "previous(b, a) * 2"
}

test "mistakes in formulas" {
  expect refusal(parse, "# empty") == "1:1: the model has no inputs or formulas"
  expect refusal(parse, "a = 1\ninput a = 2") == "2:7: `a` is defined twice"
  expect refusal(parse, "a = b") == "1:5: `b` isn't defined"
  expect refusal(parse, "a = mean(1)") == "1:5: there's no function `mean`"
  expect refusal(parse, "a = 1 2") == "1:7: expected the end of the statement, but found `2`"
  expect refusal(parse, "a = 2027-01")
    == "1:5: expected a number, a name or `(`, but found `2027-01`"
  expect refusal(parse, "a = min(1)") == "1:10: expected `,`, but found `)`"
  expect refusal(parse, "a = if(1, 2, 3)")
    == "1:9: expected a comparison such as `>` or `=`, but found `,`"
  expect refusal(parse, "a = round(1, 16)").starts_with("1:14: expected a number of decimal places")
  expect refusal(parse, "a = previous(a, 0)") == "1:5: the model declares no months"
  expect refusal(parse, "grades A\na = below(a)")
    .starts_with("2:12: expected `,` and the value to use")
}

test "a formula that no cell could hold is refused before it fills the stack" {
  expect refusal(parse, "a = " + each("(", "-", "round(").repeat(1000))
    .ends_with("nested too deeply")
  expect refusal(parse, "a = 1" + "+1".repeat(5000)) == "1:1: this formula is too long for a cell"
}

fn variable_names(formulas: Str) -> List<Text> {
  parse("departments All(A, B)\ngrades G\ninput x = 1\n{formulas}").variables
    .map(each_one => each_one.name)
}

test "a total inside a formula becomes a step, and so does a formula inside a total" {
  expect variable_names("a = sum(x, grade)") == ["x", "a"]
  expect variable_names("a = sum(x * 2, grade)") == ["x", "a", "x * 2"]
  expect variable_names("a = rollup(x)[All] + (x + 1)[G]") == ["x", "a", "rollup(x)", "(x + 1)"]
  expect variable_names("a = promote(x) + promote(x / 2)") == ["x", "a", "x / 2"]
}

test "formulas share a step that's spelled the same" {
  expect variable_names("a = 1 / rollup(x)\nb = rollup(x)\nc = 2 / rollup(x)")
    == ["x", "a", "b", "c", "rollup(x)"]
  expect refusal(parse, "a = sum(a)")
    == "1:10: expected `,` and the dimensions to add up, but found `)`"
}

// The model is already wrong if a step is mixed up or dropped, so the audit would pass.
test "a step stays when a later formula is just that total" {
  expect variable_names("a = 1 / rollup(x)\nb = rollup(x)") == ["x", "a", "b", "rollup(x)"]
}

test "steps that differ only in their quotes aren't shared" {
  parsed = parse("""
    departments A, "A, G"
    grades G
    input x[department, grade] = 1
    a = promote(x[A, G]) + promote(x["A, G"])
    """)
  expect parsed.variables.map(variable => variable.name) == ["x", "a", "x[A, G]", `x["A, G"]`]
}

test "mistakes in a sum's list" {
  (list, expected) = each(
    ("A, North", "3:15: `North` is neither a department nor a dimension"),
    ("G, A", "3:12: `G` is neither a department nor a dimension"),
    ("A, 2027-01", "3:15: `2027-01` is neither a department nor a dimension"),
    (`"grade"`, "3:12: `\"grade\"` is neither a department nor a dimension"),
    ("A, department", "3:15: `department` means all of them, so it can't be listed with `A`"),
    ("department, B", "3:12: `department` means all of them, so it can't be listed with `B`"),
    ("grade, A, grade", "3:22: `grade` is listed twice"),
    ("A, month", "3:15: the model declares no months"),
    ("A,", "3:14: expected a department or a dimension, but found `)`"),
  )
  expect refusal(parse, "departments All(A, B)\ngrades G\na = sum(1, {list})") == expected
}

test "only a sum lists departments" {
  expect refusal(parse, "departments A\ninput x[A] = 1")
    == "2:9: expected `department`, `grade` or `month`, but found `A`"
  expect refusal(parse, "departments A\nx = rollup(1, A)") == "2:13: expected `)`, but found `,`"
}
