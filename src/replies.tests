import ./copies { cell_named, renamed, workbook_of }
import ./damage { Damage }
import ./samples { small, small_with }

fn reply_to(typing: Str) -> Reply {
  source = small_with("cost = sum(opening * salary, grade)")
  read_reply(Sent.read(workbook_of(source)), "a.xlsx", workbook_of(source, typing))
}

test "notes, retyped numbers and binary noise aren't changes" {
  reply = reply_to("Inputs!F5=why Inputs!G5=7 Results!F5=7 Inputs!C5=4.0000000000000009 Inputs!D6=")
  warnings = ["Inputs!G5", "Results!F5"].map(name => Warning.stray(cell_named(name)))
  expect reply == Reply { name: "a.xlsx", inputs: :changed(Changes {}), warnings }
}

test "an input may be changed, emptied or given text" {
  changes: List<(Size, Change)> = [
    (0, :number(number.of(-3))),
    (3, :number(number.of(0))),
    (14, :no_number),
  ]
  expect reply_to("Inputs!C5=-3 Inputs!C6= Inputs!E15=soon").inputs
    == :changed(Changes { cells: Map.of_pairs(changes) })
}

test "an empty input with no row labels is noted once, and its cells aren't changes" {
  expect reply_to("Inputs!C11= Inputs!D11= Inputs!E11=").inputs
    == :changed(Changes { empty_inputs: Set.of([Size(9)]) })
}

test "the first label that isn't in its cell is named" {
  expect reply_to("Inputs!B5=Data Inputs!B6=Web").inputs is :moved(at, "Web") and at.row == 4

  name = each("A1", "A3", "B4", "E4", "B7", "E14")
  expect reply_to("Inputs!E14=x Inputs!{name}={each("", "x", "1")}").inputs is :moved(first, _)
    and first.local_name() == name
}

test "a number that's typed over a formula is noted" {
  reply = reply_to("Results!C6=1 Workings!D5=180 Results!C7=text")
  expect reply.warnings
    == ["Results!C6", "Workings!D5"].map(name => Warning.over_formula(cell_named(name)))
}

test "a formula gets no warning, and nor do the numbers that moved with their labels" {
  expect reply_to(each("Results!C6==12 Workings!G5==12 Inputs!G5==12", "+row:Inputs!A6")).warnings
    == []
}

test "a workbook needs its inputs, but not its results" {
  sent = Sent.read(workbook_of(small_with("a = 1")))
  expect read_reply(sent, "a", workbook_of(small)).inputs == :changed(Changes {})
  expect read_reply(sent, "a", workbook_of("a = 1")) fails Damage {
    message: "it has no Inputs sheet",
  }
}

test "a copy of a workbook with no inputs gets the same warnings" {
  sent = Sent.read(workbook_of("a = 1"))
  returned = renamed(workbook_of("a = 1", "Inputs!A1=1 Workings!A1=1"), :result, "Mine")
  expect read_reply(sent, "a", returned).warnings
    == [:stray(cell_named("Inputs!A1")), :missing(:result), :stray(cell_named("Workings!A1"))]
}
