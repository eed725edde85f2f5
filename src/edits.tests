import ./address { column_name }
import ./compiler { compile }
import ./copies { Column, Row, Tidying, workbook_of }
import ./replies { read_reply }
import ./samples { ending_with, every_shape }
import ./wording

// `hires` is in C5:D8, with Junior's rows above Senior's, and `bonus` is in C12.
const plan = """
  departments A, B
  grades Junior, Senior
  months 2027-01 .. 2027-02
  input hires[department, grade, month] = 1
  input bonus = 10%
  """

// Returns the lines that report the edits, or the refusal. The workbooks are named w0, w1 and so
// on.
fn merged(model: Str, typings: [Str], sent_model: Str = plan) -> List<Text> {
  (compiled, sent) = (compile(model), Sent.read(workbook_of(sent_model)))
  var replies = List<Reply>()
  for at, typing in typings {
    replies.push(read_reply(sent, "w{at}", workbook_of(sent_model, typing)))
  }

  edits = merge(compiled, sent, replies) catch e {
    return e.reasons.map(reason => wording.refusal(compiled, sent, reason))
  }

  wording.summary(compiled, edits).lines().map(line => "{line}")
}

test "edits are listed row by row, with each workbook that made them" {
  expect merged(plan, ["Inputs!C12=0.125 Inputs!C7=", "", "Inputs!D6=1200 Inputs!C12=0.125"]) == [
    "hires[B, Junior, 2027-02]: 1 -> 1200 (w2)",
    "hires[A, Senior, 2027-01]: 1 -> 0 (w0)",
    "bonus: 10% -> 12.5% (w0, w2)",
    "3 edits",
  ]
}

test "the model's own changes stay, and an edit that it has is skipped" {
  later = plan.replace("10%", "11%")
  expect merged(later, [each("", "Inputs!C12=0.11")]) == ["0 edits"]
  expect merged(later, ["Inputs!C5=2"]) == ["hires[A, Junior, 2027-01]: 1 -> 2 (w0)", "1 edit"]
}

test "numbers are written as the model now has them" {
  expect merged(plan.replace("10%", "0.1"), ["Inputs!C12=0.2"])[0] == "bonus: 0.1 -> 0.2 (w0)"
}

test "two different new numbers are refused, even if the model has one of them" {
  (later, start) = (plan.replace("10%", "11%"), "bonus at Inputs!C12 has different new numbers:")
  expect merged(plan, ["Inputs!C12=0.2", "Inputs!C12=0.2", "Inputs!C12=0"])
    == ["{start} 20% in w0, 20% in w1, 0% in w2"]
  expect merged(later, ["Inputs!C12=0.2"]) == ["{start} 20% in w0, 11% in the model"]
  expect merged(later, ["Inputs!C12=0.11", "Inputs!C12=0.2"])
    == ["{start} 11% in w0, 20% in w1, 11% in the model"]
}

test "every reason to refuse is given at once" {
  typings: List<Str> = [
    "Inputs!C5=2 Inputs!D5=soon Inputs!C6=4 Inputs!C7=9",
    "Inputs!B5=B Inputs!C12=unread",
    "Inputs!C5=3 Inputs!D5=later Inputs!C6=4 Inputs!D8=none Inputs!C12=",
  ]
  expect merged(plan.replace("A, B", "A, B(East, West)"), typings) == [
    "the label `A` isn't at Inputs!B5 in w1; were rows sorted or inserted?",
    "hires[A, Junior, 2027-01] at Inputs!C5 has different new numbers: 2 in w0, 3 in w2",
    "hires[A, Junior, 2027-02] at Inputs!D5 has no number in w0",
    "hires[A, Junior, 2027-02] at Inputs!D5 has no number in w2",
    "hires[B, Junior, 2027-01] at Inputs!C6 is no longer an input's entry in the model, but has a "
      + "new number: 4 in w0, 4 in w2",
    "hires[B, Senior, 2027-02] at Inputs!D8 has no number in w2",
    "`bonus` at Inputs!C12 is all empty in w2; was a row inserted or deleted? If you mean zero, "
      + "type 0",
  ]
}

test "an empty input is reported once for each workbook, at its first cell, and offers no zeros" {
  source = ending_with("input x[grade] = 1")
  emptied = "Inputs!C9= Inputs!D9="
  advice = "was a row inserted or deleted? If you mean zero, type 0"
  expect merged(source, [emptied, "Inputs!C5=tbd Inputs!C9=tbd Inputs!D9=5", emptied], source) == [
    "first at Inputs!C5 has no number in w1",
    "`x` at Inputs!C9 is all empty in w0; {advice}",
    "x[G] at Inputs!C9 has no number in w1",
    "`x` at Inputs!C9 is all empty in w2; {advice}",
  ]
}

test "no row or column that's inserted or deleted in a copy makes up an edit, or loses one" {
  source = ending_with(each(every_shape.lines()))
  (compiled, sent) = (compile(source), Sent.read(workbook_of(source)))
  lines = List.filled_by(13, row => "row:Inputs!A{row + 1}")
    + List.filled_by(5, column => "column:Inputs!{column_name(column)}1")

  for step in lines.flat_map(line => ["+{line}", "-{line}"]) {
    reply = read_reply(sent, "w", workbook_of(source, "Inputs!C9=99 {step}"))
    edits = merge(compiled, sent, [reply]) catch _ { continue }
    expect edits.map(change => change.number) == [number.of(99)]
    expect compiled.layout.cell(compiled.model, edits[0].entry).local_name() == "C9"
  }
}

type InputLine = Size where it < 8  // which line of `every_shape`
type Tidyings = List<(Tidying, Row, Column)> where it.size <= 3

test "however SENT is tidied, an edit is refused or goes to its own entry" (
  line: InputLine,
  tidyings: Tidyings,
  choice: u8,
) {
  source = ending_with(every_shape.lines()[line])
  compiled = compile(source)
  cells = compiled.layout.cells(compiled.model)
  edited = cells[choice % cells.size]
  steps = tidyings
    .map(((tidying, row, column)) => tidying.step_at(Address { sheet: :input, row, column }))
    .join(" ")

  // The edit is typed first, so that it moves with its cell, or goes if that does.
  (tidied, returned) =
    (workbook_of(source, steps), workbook_of(source, "{edited.full_name()}=99 {steps}"))
  if not returned.contains("<v>99</v>") { return }

  sent = Sent.read(tidied) catch _ { return }
  reply = read_reply(sent, "w", returned)
  edits = merge(compiled, sent, [reply]) catch _ { return }
  expect edits.map(change => change.number) == [number.of(99)]
  expect compiled.layout.cell(compiled.model, edits[0].entry) == edited
}
