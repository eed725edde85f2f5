import ./cell_formula

// The first ten rows hold numbers: ten times the row plus the column, and 1000 more on Inputs.
fn sample_value(at: Address) -> Number? {
  if at.row >= 10 { return none }
  number.of(10 * (at.row + 1) + at.column + if at.sheet is :input { 1000 } else { 0 })
}

fn result_of(text: Str) -> Text {
  formula = cell_formula.parse(text, :result) else return "unreadable"
  (calculate(formula, sample_value) else return "error").exact_text()
}

test "operators have a spreadsheet's precedence" {
  expect result_of("1+2*3-4/8") == "6.5"
  expect result_of("8-4-2") == "2" and result_of("8/4/2") == "1"
  expect result_of("-(1+2)*-0.5") == "1.5"
  expect result_of("1+1>=2") == "1" and result_of("1<>1") == "0"
}

test "each comparison, below, at and above its limit" {
  (symbol, expected) =
    each(("<", "100"), ("<=", "110"), ("=", "010"), ("<>", "101"), (">=", "011"), (">", "001"))
  expect [9, 10, 11].map(left => result_of("{left}{symbol}A1")).join("") == expected
}

test "references, ranges and functions" {
  expect result_of("B2+$C$3+Inputs!A$1+AA1") == "1099"
  expect result_of("SUM(A1:B2,C3)") == "94"
  expect result_of("MIN(5,A1,3)+MAX(A1:C1)") == "15"
  expect result_of("ROUND(-2.5,0)") == "-3"
  expect result_of("ROUNDUP(1/3,2)+ROUNDDOWN(2/3,1)") == "0.94"
  expect result_of("IF(A1=10,7,1/0)") == "7"
}

test "errors, and text that isn't a formula" {
  expect result_of(each("1/0", "A11", "SUM(A9:A11)", "A1:A2")) == "error"
  expect result_of(each("", "1+", "(1", "1)", "A0", "IF(1,2)", "AVERAGE(1)", "Other!A1"))
    == "unreadable"
}

test "a formula's references include both branches, and each cell of a range" {
  formula = cell_formula.parse("IF(A1>0,SUM(Inputs!B2:B3),-A1)", :step) else panic("unreadable")
  expect formula.references().map(at => at.full_name())
    == ["Workings!A1", "Inputs!B2", "Inputs!B3", "Workings!A1"]
}
