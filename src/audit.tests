import ./compiler { compile }
import ./number
import ./samples { small_with }
import ./workbook { Cell, Content, Look, Style }

// Results!C5 is the subtotal of All for Junior, which is 34. Results!C6 is Tech's, and C9 is
// Sales'.
fn flaw_after(sheet: Role, row: Size, take content: Content, look: Look? = none) -> Flaw? {
  compiled = compile(small_with("x = rollup(opening)")) catch _ { panic("the sample compiles") }
  var workbook = copy compiled.workbook
  at = Address { sheet, row: row - 1, column: 2 }
  style = (workbook.get(at) else Cell {}).style
  workbook.put(at, Cell { content, style: Style { ..style, look: look else style.look } })
  first_mismatch(compiled.model, compiled.layout, compiled.solution, workbook)?.flaw
}

fn flaw_of_subtotal(text: Str, value: Int = 34) -> Flaw? {
  flaw_after(:result, 5, :formula(text, number.of(value)))
}

test "any right formula passes" {
  expect flaw_of_subtotal(each("SUM(Inputs!C5:C7)", "Inputs!C7+SUM(Inputs!C5:C6)")) is none
}

test "a subtotal that counts a department along with its children is caught" {
  expect flaw_of_subtotal("SUM(C6:C9)") == :wrong_references
  expect flaw_of_subtotal("SUM(Inputs!C5:C7,Inputs!C5)") == :wrong_references
}

test "a formula that copies an input, and doesn't refer to it, is caught" {
  expect flaw_of_subtotal("4+SUM(Inputs!C6:C7)") == :wrong_references
  expect flaw_after(:result, 5, :input(number.of(34))) == :wrong_kind
}

test "wrong values and formulas are caught" {
  expect flaw_of_subtotal("SUM(Inputs!C5:C7)", 35) == :wrong_value
  expect flaw_of_subtotal("MAX(Inputs!C5:C7)") == :wrong_result
  expect flaw_of_subtotal("SUM(Inputs!C5:C7)+0.000000000000000000001") == :wrong_result
  expect flaw_of_subtotal("SUM(") == :unreadable
}

test "an input has one cell, which holds its number" {
  expect flaw_after(:input, 5, :input(number.of(5))) == :wrong_value
  expect flaw_after(:input, 5, :formula("4", number.of(4))) == :wrong_kind
  expect flaw_after(:input, 50, :input(number.of(4))) == :stray
}

test "inputs are editable, and nothing else is" {
  expect flaw_after(:input, 5, :input(number.of(4)), :editable) is none
  expect flaw_after(:input, 5, :input(number.of(4)), :plain) == :wrong_kind
  expect flaw_after(:result, 5, :formula("SUM(Inputs!C5:C7)", number.of(34)), :editable)
    == :wrong_kind
  expect flaw_after(:input, 50, :empty, :editable) == :stray
}

test "a reference to another cell with the same value is caught" {
  expect flaw_after(:result, 7, :formula("Inputs!C5", number.of(4))) is none
  expect flaw_after(:result, 7, :formula("C7", number.of(4))) == :wrong_references
}

test "a missing cell is caught" {
  compiled = compile(each("input x = 1", "x = 1"))
  expect first_mismatch(compiled.model, compiled.layout, compiled.solution, Workbook.new())?.flaw
    == :wrong_kind
}
