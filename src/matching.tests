import ./compiler { compile }
import ./copies { workbook_of }

// What each cell of `input x[department, grade]`, for A and B and one grade, is in a later model.
fn found_in(later: Str) -> Text {
  sent = Sent.read(workbook_of("departments A, B\ngrades G\ninput x[department, grade] = 0"))
  model = compile(later.replace(" / ", "\n")).model
  entries_in(model, sent).map(found => found.map(entry => model.describe(entry)) else "-").join(" ")
}

test "an entry is found in a later model only if that has the same one" {
  x = "input x[department, grade] = 0"
  expect found_in("departments C, B, A / grades F, G / input y = 1 / {x}") == "x[A, G] x[B, G]"
  expect found_in("departments A, {each("C", "B(C)")} / grades G / {x}") == "x[A, G] -"
  expect found_in("departments A / grades G, B / {x}") == "x[A, G] -"

  other = each(
    "input y[department, grade] = 0 / x = y",
    "input x[department] = 0",
    "input x[grade] = 0",
    "input x[department, month] = 0",
    "input x[department, grade, month] = 0",
  )
  expect found_in("departments A, B / grades G / months 2027-01 .. 2027-01 / {other}") == "- -"
}
