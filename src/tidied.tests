// Runs `collect` on workbooks whose rows, labels or sheets the planner or a head has changed.
import server/scenarios { CommandResult }
import ./address { Address }
import ./collect { collect_after, collect_files }
import ./copies { Column, Row, Tidying, renamed, workbook_of }
import ./main { refused, with_tool }
import ./model { Role }
import ./plans { growth_plan, shipped_plan, three_teams, two_teams }

fn bad_sent(why: Str) -> CommandResult {
  refused(2, "headcount: sent.xlsx: can't be read as a model's workbook: {why}")
}

fn stray_warnings(cells: Str) -> Text {
  why = "is outside the input cells, and isn't collected"
  cells.words().map(cell => "headcount: warning: the number at {cell} in ret.xlsx {why}\n").join("")
}

// The workbooks are of `growth_plan`, and the returned one has 99 in this cell.
fn expect_99_is_noticed(at: Address, sent: [u8], returned: [u8]) {
  with_tool(() => {
    outcome = collect_files(growth_plan, sent, returned)
    if outcome.exit_code != 0 {
      expect at.sheet is :input and outcome.exit_code <= 2 and outcome.stdout == ""
    } else {
      expect outcome.stdout.contains("-> 99")
        or outcome.stderr.contains("{at.full_name()} in ret.xlsx")
        or outcome.stderr.contains("ret.xlsx has no {at.sheet.sheet} sheet")
    }
  })
}

test "collect refuses a SENT whose Inputs sheet has been renamed" with scenarios {
  with_tool(() => {
    (source, editing) = each((shipped_plan, "Inputs!N14=5"), (two_teams, "Inputs!E6=5"))
    name = each("Inputs 2027", "inputs")
    sent = renamed(workbook_of(source), :input, name)
    returned = renamed(workbook_of(source, editing), :input, each(name, "Inputs"))
    expect collect_files(source, sent, returned) == bad_sent("it has no Inputs sheet")
  })
}

test "a SENT with a renamed sheet of formulas is read, and its copies get a warning"
    with scenarios {
  with_tool(() => {
    sheet = each(Role.result, Role.step)
    sent = renamed(workbook_of(growth_plan), sheet, "Mine")
    returned = renamed(workbook_of(growth_plan, "Inputs!C6=25"), sheet, "Mine")
    expect collect_files(growth_plan, sent, returned) == CommandResult {
      stdout: "opening[Sales]: 20 -> 25 (ret.xlsx)\n1 edit\n",
      stderr: "headcount: warning: ret.xlsx has no {sheet.sheet} sheet to check for typed numbers\n",
    }
  })
}

test "collect refuses a SENT with anything but a plain number in an input cell" with scenarios {
  with_tool(() => {
    (source, cell, typed, editing) = each(
      (shipped_plan, "Inputs!N13", "tbd", "Inputs!N14=5"),
      (shipped_plan, "Inputs!N13", "=0", "Inputs!N14=5"),
      (shipped_plan, "Inputs!N13", "", "Inputs!N14=5"),
      (shipped_plan, "Inputs!E41", "tbd", "Inputs!E41=160000"),
      (three_teams, "Inputs!C7", "tbd", "Inputs!C7=9"),
      (two_teams, "Inputs!E5", "tbd", "Inputs!E5=1 Inputs!E6=5"),
    )
    expect collect_after(source, "{cell}={typed}", editing)
      == bad_sent("{cell} is labeled as an input, but has no plain number")
  })
}

test "collect refuses a SENT whose blocks have been tidied" with scenarios {
  with_tool(() => {
    (stray, changed) = ("has a number, but isn't labeled as an input", "isn't as `build` writes it")
    (source, tidying, editing, cell, why) = each(
      (shipped_plan, "+column:Inputs!I1", "Inputs!D14=3 Inputs!O14=5 Inputs!J35=0.1", "J13", stray),
      // A date is saved as a number.
      (shipped_plan, "Inputs!I12=46569", "Inputs!N14=5", "I12", stray),
      (shipped_plan, "Inputs!A39=Annual_salary", "Inputs!D41=115000", "A39", changed),
      (three_teams, "+row:Inputs!A6", "Inputs!C8=9", "C7", stray),
      (three_teams, "Inputs!B4=Team", "Inputs!C7=9", "B4", changed),
      (two_teams, "+column:Inputs!E1", "Inputs!C5=3 Inputs!F6=5", "F5", stray),
      (two_teams, "Inputs!A8=Annual_salary", "Inputs!E6=5 Inputs!D10=108000", "A8", changed),
    )
    expect collect_after(source, tidying, editing) == bad_sent("Inputs!{cell} {why}")
  })
}

test "collect refuses a copy in which an input with no row labels is empty" with scenarios {
  with_tool(() => {
    (source, editing, cell, moved) = each(
      (
        shipped_plan,
        "+row:Inputs!A41 Inputs!D42=115000",
        "C41",
        "Inputs!C42 Inputs!D42 Inputs!E42",
      ),
      (shipped_plan, "-row:Inputs!A41", "C41", ""),
      (two_teams, "+row:Inputs!A10 Inputs!D11=108000", "C10", "Inputs!C11 Inputs!D11"),
    )
    expect collect_after(source, "", editing) == refused(
      1,
      "{stray_warnings(moved)}headcount: `salary` at Inputs!{cell} is all empty in ret.xlsx; was a "
        + "row inserted or deleted? If you mean zero, type 0",
    )
  })
}

test "collect warns of each number that isn't in an input cell, and goes on" with scenarios {
  with_tool(() => {
    two_rows = "+row:Results!A1 +row:Results!A1"
    one_edit = "hires[Apps, 2027-01]: 1 -> 3 (ret.xlsx)\n1 edit"
    (source, editing, cells, listed) = each(
      (shipped_plan, "{two_rows} Results!E85=30", "Results!E85", "0 edits"),
      (
        shipped_plan,
        "Inputs!B10=Data Inputs!C10=4 Inputs!D10=2",
        "Inputs!C10 Inputs!D10",
        "0 edits",
      ),
      (two_teams, "Inputs!C5=3 {two_rows} Results!D7=30", "Results!D7", one_edit),
      (two_teams, "Inputs!B7=Data Inputs!C7=4", "Inputs!C7", "0 edits"),
    )
    expect collect_after(source, "", editing)
      == CommandResult { stdout: "{listed}\n", stderr: stray_warnings(cells) }
  })
}

test "collect warns of a copy that lacks a sheet of formulas, and goes on" with scenarios {
  with_tool(() => {
    sheet = each(Role.result, Role.step)
    sent = workbook_of(growth_plan)
    returned =
      each(renamed(sent, sheet, "Mine"), workbook_of(growth_plan, "-sheet:{sheet.sheet}!A1"))
    expect collect_files(growth_plan, sent, returned) == CommandResult {
      stdout: "0 edits\n",
      stderr: "headcount: warning: ret.xlsx has no {sheet.sheet} sheet to check for typed numbers\n",
    }
  })
}

test "a number that a head types anywhere is collected, warned of or refused" (
  sheet: Role,
  row: Row,
  column: Column,
  moved_row: Row,
) with scenarios {
  (at, moved) = (Address { sheet, row, column }, Address { sheet, row: moved_row, column })
  tidying = each("", Tidying.insert_row.step_at(moved), Tidying.delete_row.step_at(moved))
  returned = workbook_of(growth_plan, "{tidying} {at.full_name()}=99")
  expect_99_is_noticed(at, workbook_of(growth_plan), returned)
}

test "so is one that's typed anywhere on a sheet that the head or the planner has renamed" (
  sheet: Role,
  row: Row,
  column: Column,
) with scenarios {
  (at, built) = (Address { sheet, row, column }, workbook_of(growth_plan))
  returned = renamed(workbook_of(growth_plan, "{at.full_name()}=99"), sheet, "Mine")
  expect_99_is_noticed(at, each(built, renamed(built, sheet, "Mine")), returned)
}
