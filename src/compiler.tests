import ./problem { Problem }
import ./samples { small_with }

// Last month's value is bounded, since multiplying by it again and again leaves a cell's range.
table Atom   | text: Str {
  opening    | "opening"
  salary     | "salary"
  hires      | "hires"
  zero       | "0"
  rate       | "12.5%"
  last_month | "round(max(min(previous(x, 1), 1_000_000), -1_000_000), 6)"
  one_grade  | "opening[Senior]"
  one_team   | "opening[Data]"
  subtotal   | "rollup(opening)[Tech]"
}

// In a template, A stands for the formula so far and B for an atom. Each one is valid whatever
// dimensions they have.
table Wrapper | template: Str {
  add         | "A + B"
  subtract    | "B - (A)"
  multiply    | "(A) * B"
  divide      | "B / max(A, 0.3)"
  negate      | "-(A)"
  smallest    | "min(B, A, 50)"
  round       | "round(A)"
  round_up    | "roundup(A, 1)"
  round_down  | "rounddown(A, 2)"
  choose      | "if(A <= B, B, 7)"
  branch      | "if(B <> 0, A, B)"
  previous    | "previous(A, B)"
  opening     | "previous(B, A)"
  below       | "below(A, B)"
  above       | "above(A, B)"
  promote     | "promote(A)"
  by_grade    | "sum(A + salary, grade)"
  by_team     | "sum(A + opening, department)"
  by_both     | "sum(A + opening, grade, department)"
  rolled      | "rollup(A + opening)[Tech, Lead]"
  listed      | "sum(A + opening, Sales, grade, Web)"
  overlapping | "sum(rollup(A + opening), Data, Sales, Tech)"
}

test "a valid model compiles, and passes its audit" (start: Atom, steps: List<(Wrapper, Atom)>) {
  var formula: Text = start.text
  for (wrapper, atom) in steps.first_items(12) {
    formula = wrapper.template.replace("B", atom.text).replace("A", formula)
  }

  source = small_with("""
    x = {formula}
    y = rollup(x + opening)
    z = sum(y * hires, month) + (y + hires)[2027-02]
    """)
  outcome = {
    _ = compile(source)
    "compiled"
  } catch e {
    "{e}"
  }

  expect outcome == "compiled"
}

test "multiplying by last month's value compiles until it leaves a cell's range" {
  expect compile(small_with("x = salary" + " * previous(x, 1)".repeat(11))) succeeds

  message = "x[Lead, 2027-03] needs a number that's too large or too small for a spreadsheet"
  expect compile(small_with("x = salary" + " * previous(x, 1)".repeat(12))) fails Problem {
    message: message,
    ..,
  }
}

// Shares and allocations need chosen subtotals, so the rule on subtotals stops short of them.
test "a formula may use a chosen subtotal, even if that counts a team twice" {
  (formula, expected) = each(
    ("sum(x, department)", "7"),
    ("rollup(x)[Eng] + x[Apps]", "5"),
    ("sum(x + rollup(x)[Eng], department)", "16"),
    ("70 * x / rollup(x)[Co]", "10 20 40"),
  )
  compiled = compile("""
    departments Co(Eng(Plat, Apps), Sales)
    input x[department] = 1, 2, 4
    y = {formula}
    """)
  values = compiled.solution.values_of(compiled.model, 1)
  expect values.map(value => value.exact_text()).join(" ") == expected
}

test "a number that no cell can hold is refused, even in a branch that isn't taken" {
  numeral = each("1{"0".repeat(309)}", "0.{"0".repeat(305)}1%", "0.{"0".repeat(4998)}1%")
  message = "this number is too large or too small for a spreadsheet"
  expect compile("x = if(1 > 0, 1, {numeral})") fails Problem { offset: 17, message: message }
}

test "the largest and the smallest powers of ten that a cell can hold compile" {
  expect compile("input x = {each("1{"0".repeat(308)}", "0.{"0".repeat(306)}1")}") succeeds
}

test "a damaged model is compiled or refused" (position: u16, replacement: Text) {
  source =
    small_with("x = previous(x, opening) + promote(round(opening * 5%))\ny = rollup(x)[Tech]")
  at = Int(position) % source.size
  _ = compile(source[..at] + replacement + source[at + 1..]) catch e {
    expect e is Problem(_)
    return
  }
}
