import ./copies { renamed, workbook_of }
import ./sent { Sent }

test "a renamed Results or Workings still counts, and one that wasn't built doesn't" {
  sheet = each(Role.result, Role.step)
  with_all = workbook_of("grades G\ninput x[grade] = 1\ny = sum(2 * x, grade)")
  expect sheets_as_built(Saved.open(renamed(with_all, sheet, "Mine"))) == [:input, :result, :step]
  expect sheets_as_built(Saved.open(workbook_of("input x = 1"))) == [:input]
}

// The input is read on Results, just on Workings, or nowhere.
const readers: List<Str> = ["y = x", "y = sum(2 * x, grade)", "y = 1", ""]

test "a workbook that had inputs is never taken for one that had none" {
  source = "grades G, H\ninput x[grade] = 1\n{each(readers)}"
  tidying = each("", "Inputs!A1=Mine", "Inputs!A3=Mine", "+row:Inputs!A1", "+column:Inputs!A1")
  sent = renamed(workbook_of(source, tidying), :input, each("INPUTS", "Inputs ", "Old Results"))
  expect Sent.read(sent) fails Damage { message: "it has no Inputs sheet" }
}

test "nor is one whose formulas are all that's left of its inputs" {
  source = "grades G, H\ninput x[grade] = 1\n{each(readers[..2])}"
  sent = workbook_of(source, each("-sheet:Inputs!A1", "Inputs!A1=Mine Inputs!A3=Mine"))
  expect Sent.read(renamed(sent, :input, "Mine")) fails Damage { message: "it has no Inputs sheet" }
}

test "an added sheet of notes and numbers isn't taken for a lost Inputs sheet" {
  with_notes = workbook_of("a = 1", "Inputs!A1=Notes Inputs!A3=a_=_1_(line_1) Inputs!C5=7")
  expect Sent.read(renamed(with_notes, :input, "Notes")) == Sent.read(workbook_of("a = 1"))
}
