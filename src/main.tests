// These tests run the real main on a simulated machine.
import server/scenarios {
  CommandResult, check_all_or_nothing, check_concurrent, read_file, read_file_bytes, run_command,
  start_command, write_file,
}
import ./address { Address }
import ./copies { renamed, workbook_of }
import ./model { Role }
import ./plans {
  bonus_plan, divisions_plan, growth_plan, later_bonus_plan, promotion_plan, shipped_plan,
  three_teams, two_teams,
}

fn with_tool(scene: fn()) {
  scenarios.run(main, autostart: false, files: [("m.hc", growth_plan)], scene)
}

fn printed(text: Str) -> CommandResult { CommandResult { stdout: "{text}\n" } }

fn refused(exit_code: u8, message: Str) -> CommandResult {
  CommandResult { exit_code, stderr: "{message}\n" }
}

test "check lists the inferred dimensions and the cells" with scenarios {
  with_tool(() => {
    expect run_command("check m.hc") == printed("""
      Inputs!C5:C6     opening[department]
      Inputs!C10       growth
      Results!C5:D6    people[department, month]
      Results!C10:D12  total[department with subtotals, month]
      Workings!C5:D7   (rollup(people))[department with subtotals, month]
      3 inputs and 16 formulas match the model exactly
      """)
  })
}

test "show prints a block's values or its formulas" with scenarios {
  with_tool(() => {
    expect run_command("show m.hc total growth") == printed("""
      total = rollup(people) * 2 (line 6)
      Results  A  B                  C         D
      9           department   2027-01   2027-02
      10          All         2,091.00  2,143.28
      11            Web       2,050.00  2,101.25
      12            Sales        41.00     42.03

      growth (line 4)
      Inputs  A  B      C
      9             value
      10             2.5%
      """)
    expect run_command("show m.hc people -f").stdout.contains("=C6*(1+Inputs!$C$10)")
    write_file("rate.hc", "monthly = 5% / 12")
    expect run_command("show rate.hc").stdout.ends_with(" 0.0042\n")
    expect run_command("show m.hc").stdout.count("(line ") == 5
  })
}

test "trace explains a cell or an entry" with scenarios {
  with_tool(() => {
    entry = each("Results!D6", "people[Sales,2027-02]", "people[2027-02,Sales]")
    expect run_command("trace m.hc {entry}") == printed("""
      people[Sales, 2027-02] is 21.0125
      model: people = previous(people, opening) * (1 + growth) (line 5)
      cell:  Results!D6 =C6*(1+Inputs!$C$10)
      reads:
        Results!C6  people[Sales, 2027-01]  20.5
        Inputs!C10  growth                  0.025
      read by:
        Workings!D5  (rollup(people))[All, 2027-02]    1071.6375
        Workings!D7  (rollup(people))[Sales, 2027-02]  21.0125
      """)
  })
}

test "a block on Workings can be asked for by the name that's printed for it" with scenarios {
  with_tool(() => {
    expect run_command("trace m.hc (rollup(people))[All,2027-02]")
      == run_command("trace m.hc Workings!D5")
    expect run_command("show m.hc (rollup(people))") == run_command("show m.hc rollup(people)")
  })
}

test "trace needs exactly one entry" with scenarios {
  with_tool(() => {
    expect run_command("trace m.hc growth").stdout.contains("cell:  Inputs!C10 2.5%\nread by:\n")
    expect run_command("trace m.hc Results!A1")
      == refused(2, "headcount: Results!A1 holds no number")
    expect run_command("trace m.hc people[Web]")
      == refused(2, "headcount: expected one entry of people[department, month]")
    expect run_command("trace m.hc opening[All]")
      == refused(2, "headcount: `opening` only has entries for teams")
    expect run_command("trace m.hc opening[2027-01]").exit_code == 2
    expect run_command("trace m.hc x") == refused(2, "headcount: `x` isn't defined")
  })
}

test "build writes the same workbook every time" with scenarios {
  with_tool(() => {
    expect run_command("build m.hc -o a.xlsx")
      == printed("a.xlsx: 3 inputs and 16 formulas match the model exactly")
    expect run_command("build m.hc --out b.xlsx").exit_code == 0
    expect read_file_bytes("a.xlsx") is some(bytes) and bytes.contains("<f>SUM(Results!C5:C6)</f>")
    expect read_file_bytes("a.xlsx") == read_file_bytes("b.xlsx")
  })
}

test "a refused build leaves the files as they were" with scenarios {
  with_tool(() => {
    write_file("bad.hc", "a = 1 / 0")
    write_file("a.xlsx", "old")
    expect run_command("build bad.hc -o a.xlsx").exit_code == 1
    expect run_command("build m.hc -o ./m.hc")
      == refused(2, "headcount: the workbook would overwrite the model")
    expect run_command("build m.hc -o missing/a.xlsx").exit_code == 3
    expect read_file("a.xlsx") == "old" and read_file("m.hc") == growth_plan
  })
}

test "whatever fails, the workbook is the old one or the new one" with scenarios {
  with_tool(() => {
    write_file("a.xlsx", "old")
    check_all_or_nothing("build m.hc -o a.xlsx")
  })
}

test "two builds of one workbook act as if one ran after the other" with scenarios {
  with_tool(() => {
    write_file("other.hc", "a = 1")
    check_concurrent("build m.hc -o a.xlsx", "build other.hc -o a.xlsx")
  })
}

test "a cell that binary arithmetic may change gets a warning" with scenarios {
  with_tool(() => {
    write_file("edge.hc", "input rate = 29%\nleavers = rounddown(100 * rate)")
    outcome = run_command(each("check edge.hc", "build edge.hc -o a.xlsx"))
    expect outcome.exit_code == 0
    expect outcome.stdout.ends_with("1 input and 1 formula match the model exactly\n")
    expect outcome.stderr
      == "headcount: warning: leavers is 29, but a spreadsheet calculates in "
        + "binary, and may show 28 in Results!C5; try round(..., 9) on what it rounds or compares\n"
  })
}

test "mistakes say where they are, and have their own exit codes" with scenarios {
  with_tool(() => {
    write_file("bad.hc", "a = 1\nb = a + c\n")
    expect run_command("check bad.hc") == refused(1, "bad.hc:2:9: `c` isn't defined")
    expect run_command("check x") == refused(2, "headcount: x: no such file or folder")
    expect run_command("show m.hc x") == refused(2, "headcount: `x` isn't defined")
    expect run_command("").exit_code == 2
  })
}

// No model is known to fail its audit, so no run reaches this.
expect Exit.bug.code == 4

test "a reader that goes away ends the tool with 141" with scenarios {
  with_tool(() => {
    process = start_command("show m.hc")
    process.close_output()
    expect process.wait_for_exit(1m) == 141
  })
}

// Runs the command with this formula on line 9 of plan.hc.
fn run_with(formula: Str, command: Str) -> CommandResult {
  write_file("plan.hc", "{divisions_plan}\n{formula}\n")
  run_command(command)
}

test "show prints a total of listed departments" with scenarios {
  with_tool(() => {
    product = "product = sum(opening, Eng, West)"
    expect run_with(product, "show plan.hc product") == printed("""
      {product} (line 9)
      Results  A  B       C       D
      28             Junior  Senior
      29                 12       7
      """)

    office = `office = sum(headcount, "People & Finance", grade, Apps, Sales)`
    expect run_with(office, "show plan.hc office") == printed("""
      {office} (line 9)
      Results  A  B        C        D        E
      28             2027-01  2027-02  2027-03
      29                  22       23       26
      """)

    spend = "spend = sum(budget, West, Eng)"
    expect run_with(spend, "show plan.hc spend") == printed("""
      {spend} (line 9)
      Results  A  B        C
      28               value
      29             394,000
      """)

    share =
      "share = round(100 * sum(headcount * salary / 12, Eng, West, grade, month) / sum(budget, Co))"
    expect run_with(share, "show plan.hc share") == printed("""
      {share} (line 9)
      Results  A  B      C
      28             value
      29                74
      """)
  })
}

test "check and trace treat a total of listed departments as any other" with scenarios {
  with_tool(() => {
    spend = "spend = sum(budget, West, Apps, Eng)"
    expect run_with(spend, "check plan.hc").stdout.contains("Results!C29       spend\n")
    expect run_with(spend, "trace plan.hc spend") == printed("""
      spend is 394000
      model: {spend} (line 9)
      cell:  Results!C29 =SUM($C$19,$C$24)
      reads:
        Results!C19  budget[Eng]   300000
        Results!C24  budget[West]  94000
      """)

    step =
      run_with("x = 2 * sum(opening,Eng,West)", "trace plan.hc (sum(opening,Eng,West))[Senior]")
    expect step.stdout.starts_with("(sum(opening,Eng,West))[Senior] is 7\n")
  })
}

test "a mistake in a total of listed departments has its place and its name" with scenarios {
  with_tool(() => {
    expect run_with("product = sum(opening, Eng, North)", "check plan.hc")
      == refused(1, "plan.hc:9:29: `North` is neither a department nor a dimension")
    expect run_with("product = sum(opening, Eng, department)", "check plan.hc") == refused(
      1,
      "plan.hc:9:29: `department` means all of them, so it can't be listed with `Eng`",
    )
    expect run_with("product = sum(salary, Eng, West)", "check plan.hc")
      == refused(1, "plan.hc:9:1: `salary` doesn't vary by department")
  })
}

test "check, show and trace follow promotions into a total of overlapping departments"
    with scenarios {
  with_tool(() => {
    write_file("plan.hc", promotion_plan)
    expect run_command("check plan.hc") == printed("""
      Inputs!C5:D7      opening[department, grade]
      Inputs!C11        promotion_rate
      Results!C5:D10    start[department, grade, month]
      Results!C14:D19   headcount[department, grade, month]
      Results!C23:D27   seniors[department with subtotals, month]
      Results!C31:D31   office[month]
      Workings!C5:D10   (round(start * promotion_rate))[department, grade, month]
      Workings!C14:D16  (headcount[Senior])[department, month]
      7 inputs and 54 formulas match the model exactly
      """)

    expect run_command("show plan.hc headcount") == printed("""
      headcount = start + promote(round(start * promotion_rate)) (line 7)
      Results  A       B                 C        D
      13       grade   department  2027-01  2027-02
      14       Junior  Platform          9        8
      15       Junior  Apps             18       16
      16       Junior  Sales             4        4
      17       Senior  Platform          3        4
      18       Senior  Apps              6        8
      19       Senior  Sales             2        2
      """)

    expect run_command("show plan.hc seniors --formulas") == printed("""
      seniors = rollup(headcount[Senior]) (line 8)
      Results  A  B             C                       D
      22          department    2027-01                 2027-02
      23          Co            =SUM(Workings!C14:C16)  =SUM(Workings!D14:D16)
      24            Eng         =SUM(Workings!C14:C15)  =SUM(Workings!D14:D15)
      25              Platform  =Workings!C14           =Workings!D14
      26              Apps      =Workings!C15           =Workings!D15
      27            Sales       =Workings!C16           =Workings!D16
      """)

    expect run_command("trace plan.hc Results!D31") == printed("""
      office[2027-02] is 14
      model: office = sum(seniors, Apps, Eng, Sales) (line 9)
      cell:  Results!D31 =SUM(D$24,D$27)
      reads:
        Results!D24  seniors[Eng, 2027-02]    12
        Results!D27  seniors[Sales, 2027-02]  2
      """)
  })
}

test "adding up subtotals is a mistake, and so is a circular definition" with scenarios {
  with_tool(() => {
    write_file("plan.hc", "{promotion_plan}\ntwice = sum(seniors, department)")
    expect run_command("build plan.hc -o plan.xlsx") == refused(
      1,
      "plan.hc:10:1: `seniors` has subtotals already, so this would count departments along with "
        + "their children",
    )
    expect read_file_bytes("plan.xlsx") is none

    write_file(
      "plan.hc",
      promotion_plan.replace("previous(headcount, opening)", "headcount + opening"),
    )
    at = "[Platform, Junior]"
    expect run_command("check plan.hc") == refused(
      1,
      "plan.hc:6:1: circular definition: start{at} needs headcount{at} needs "
        + "(round(start * promotion_rate)){at} needs start{at}",
    )
  })
}

// The plan has been sent, two copies have come back, and the planner has moved on to later.hc.
fn with_copies(scene: fn()) {
  raised = bonus_plan.replace("10%", "12.5%")
  sources: List<(Text, Text)> = [
    ("sent", bonus_plan),
    ("apps", raised.replace("Junior: 1", "Junior: 1, 3, 1")),
    ("sales", raised.replace("5, 1", "5, 2").replace("  #", "; Sales, Senior, 2027-03: 1  #")),
  ]

  with_tool(() => {
    write_file("later.hc", later_bonus_plan)
    for (name, source) in sources {
      write_file("{name}.hc", source)
      expect run_command("build {name}.hc -o {name}.xlsx")
        == printed("{name}.xlsx: 27 inputs and 44 formulas match the model exactly")
    }

    scene()
  })
}

const four_edits = """
  opening[Sales, Senior]: 1 -> 2 (sales.xlsx)
  hires[Apps, Junior, 2027-02]: 1 -> 3 (apps.xlsx)
  hires[Sales, Senior, 2027-03]: 0 -> 1 (sales.xlsx)
  bonus: 10% -> 12.5% (apps.xlsx, sales.xlsx)
  4 edits
  """

test "collect lists the edits to a model that has changed since" with scenarios {
  with_copies(() => {
    expect run_command("collect later.hc apps.xlsx sales.xlsx --sent sent.xlsx")
      == printed(four_edits)
  })
}

test "collect refuses an edit that the model has changed, or no longer has" with scenarios {
  with_copies(() => {
    write_file("clash.hc", bonus_plan.replace("10%", "11%"))
    expect run_command("collect clash.hc apps.xlsx --sent sent.xlsx -o refused.hc") == refused(
      1,
      "headcount: bonus at Inputs!C20 has different new numbers: 12.5% in apps.xlsx, 11% in the model",
    )
    expect read_file("refused.hc") is none

    split = bonus_plan
      .replace("Sales)", "Sales(East, West))")
      .replace("Sales: 5, 1", "East: 3, 1; West: 2, 0")
    write_file("split.hc", split)
    gone = "is no longer an input's entry in the model, but has a new number"
    expect run_command("collect split.hc sales.xlsx --sent sent.xlsx") == refused(1, """
      headcount: opening[Sales, Senior] at Inputs!D7 {gone}: 2 in sales.xlsx
      headcount: hires[Sales, Senior, 2027-03] at Inputs!E16 {gone}: 1 in sales.xlsx
      """)
  })
}

test "collect warns of a number that's typed over a formula, and goes on" with scenarios {
  with_copies(() => {
    write_file("a.xlsx", workbook_of(bonus_plan, "Results!C5=9 Inputs!C20=0"))
    expect run_command("collect sent.hc a.xlsx --sent sent.xlsx") == CommandResult {
      stdout: "bonus: 10% -> 0% (a.xlsx)\n1 edit\n",
      stderr: "headcount: warning: the number at Results!C5 in a.xlsx was typed over a formula, "
        + "and isn't collected\n",
    }
  })
}

test "collect needs a model without mistakes, and workbooks that it can read" with scenarios {
  with_copies(() => {
    write_file("bad.hc", "a = b")
    expect run_command("collect bad.hc apps.xlsx --sent sent.xlsx")
      == refused(1, "bad.hc:1:5: `b` isn't defined")

    for files in ["apps.xlsx FILE --sent sent.xlsx", "apps.xlsx --sent FILE"] {
      expect run_command("collect sent.hc {files.replace("FILE", "x")}")
        == refused(2, "headcount: x: no such file or folder")
      expect run_command("collect sent.hc {files.replace("FILE", "m.hc")}") == refused(
        2,
        "headcount: m.hc: can't be read as a model's workbook: it isn't a zip archive",
      )
    }

    expect run_command("collect sent.hc --sent sent.xlsx").exit_code == 2
    expect run_command("collect sent.hc apps.xlsx").exit_code == 2
  })
}

test "a refusal names every workbook, however many there are" with scenarios {
  with_copies(() => {
    write_file("a.xlsx", workbook_of(bonus_plan, "Inputs!C20=0"))
    outcome = run_command("collect sent.hc {"apps.xlsx ".repeat(60)}a.xlsx --sent sent.xlsx")
    expect outcome.stderr.ends_with("{"12.5% in apps.xlsx, ".repeat(60)}0% in a.xlsx\n")
  })
}

test "collect writes a model with the edits, whatever the workbooks' order" with scenarios {
  with_copies(() => {
    expect run_command("collect later.hc apps.xlsx sales.xlsx --sent sent.xlsx -o new.hc")
      == printed(four_edits)
    rows = "  Apps, Junior, 2027-02: 3\n  Sales, Senior, 2027-03: 1\n"
    expect read_file("new.hc") == later_bonus_plan
      .replace("5, 1", "5, 2")
      .replace("input bonus = 10%", "{rows}input bonus = 12.5%")
    expect run_command("show new.hc budget") == printed("""
      budget = rollup(sum(headcount * salary * (1 + bonus) / 12, grade, month)) (line 5)
      Results  A  B                   C
      15          department      value
      16          Co            579,375
      17            Eng         424,125
      18              Data       47,250
      19              Platform  128,250
      20              Apps      248,625
      21            Sales       155,250
      """)

    reversed = "sales.xlsx apps.xlsx --sent sent.xlsx"
    expect run_command("collect new.hc {reversed}") == printed("0 edits")
    for start in ["later.hc", "new.hc"] {
      expect run_command("collect {start} {reversed} -o from-{start}").exit_code == 0
      expect read_file("from-{start}") == read_file("new.hc")
    }
  })
}

test "collect refuses edits that would cause a mistake, with or without -o" with scenarios {
  with_copies(() => {
    write_file("share.hc", bonus_plan + "share = 1 / (hires - 3)")
    expect run_command("collect share.hc apps.xlsx --sent sent.xlsx{each("", " -o m.hc")}")
      == refused(
        1,
        "share.hc:10:1: with the edits, share[Apps, Junior, 2027-02] divides by zero; "
          + "test for that with `if`",
      )
    expect read_file("m.hc") == growth_plan
  })
}

test "collect doesn't write over a file that it reads" with scenarios {
  with_copies(() => {
    command = "collect later.hc apps.xlsx sales.xlsx --sent sent.xlsx"
    for name in ["later.hc", "apps.xlsx", "sales.xlsx", "sent.xlsx"] {
      before = read_file_bytes(name)
      expect run_command("{command} -o ./{name}")
        == refused(2, "headcount: the new model would overwrite {name}")
      expect read_file_bytes(name) == before
    }

    outcome = run_command("{command} -o missing/new.hc")
    expect outcome.exit_code == 3 and outcome.stdout == ""
  })
}

test "whatever fails, the new model is the old file or the whole new one" with scenarios {
  with_copies(() => check_all_or_nothing("collect later.hc apps.xlsx --sent sent.xlsx -o m.hc"))
}

test "two collects into one file act as if one ran after the other" with scenarios {
  with_copies(() => {
    rest = "--sent sent.xlsx -o new.hc"
    check_concurrent("collect later.hc apps.xlsx {rest}", "collect later.hc sales.xlsx {rest}")
  })
}

fn collect_files(source: Str, sent: [u8], returned: [u8]) -> CommandResult {
  write_file("plan.hc", source)
  write_file("sent.xlsx", sent)
  write_file("ret.xlsx", returned)
  write_file("new.hc", "old")
  outcome = run_command("collect plan.hc ret.xlsx --sent sent.xlsx -o new.hc")
  expect (read_file("new.hc") == "old") == (outcome.exit_code != 0)
  outcome
}

// The planner tidies the workbook before sending it, and then a head edits a copy.
fn collect_after(source: Str, tidying: Str, editing: Str) -> CommandResult {
  collect_files(source, workbook_of(source, tidying), workbook_of(source, "{tidying} {editing}"))
}

fn stray_warnings(cells: Str) -> Text {
  why = "is outside the input cells, and isn't collected"
  cells.words().map(cell => "headcount: warning: the number at {cell} in ret.xlsx {why}\n").join("")
}

test "collect refuses a copy in which an input with no row labels is empty" with scenarios {
  with_tool(() => {
    (source, editing, cell, moved) = each(
      (
        shipped_plan,
        "+row:Inputs!A41 Inputs!D42=115000",
        "C41",
        "Inputs!C42 Inputs!D42 Inputs!E42",
      ),
      (shipped_plan, "-row:Inputs!A41", "C41", ""),
      (two_teams, "+row:Inputs!A10 Inputs!D11=108000", "C10", "Inputs!C11 Inputs!D11"),
    )
    expect collect_after(source, "", editing) == refused(
      1,
      "{stray_warnings(moved)}headcount: `salary` at Inputs!{cell} is all empty in ret.xlsx; was a "
        + "row inserted or deleted? If you mean zero, type 0",
    )
  })
}

test "other emptied cells count as 0, and notes are ignored" with scenarios {
  with_tool(() => {
    editing = "Inputs!E6=5 Inputs!C10= Inputs!F6=agreed"
    expect collect_after(two_teams, "Inputs!H2=Return_by_Friday", editing) == printed("""
      hires[Sales, 2027-03]: 1 -> 5 (ret.xlsx)
      salary[Junior]: 60000 -> 0 (ret.xlsx)
      2 edits
      """)
  })
}

fn bad_sent(why: Str) -> CommandResult {
  refused(2, "headcount: sent.xlsx: can't be read as a model's workbook: {why}")
}

test "collect refuses a SENT whose Inputs sheet has been renamed" with scenarios {
  with_tool(() => {
    (source, editing) = each((shipped_plan, "Inputs!N14=5"), (two_teams, "Inputs!E6=5"))
    name = each("Inputs 2027", "inputs")
    sent = renamed(workbook_of(source), :input, name)
    returned = renamed(workbook_of(source, editing), :input, each(name, "Inputs"))
    expect collect_files(source, sent, returned) == bad_sent("it has no Inputs sheet")
  })
}

test "a model that was sent with no inputs has no edits" with scenarios {
  with_tool(() => {
    source = "grades G\na = 2 * sum(below(1, 0), grade)"
    sent = workbook_of(source)
    expect collect_files(each(source, "input a = 1"), sent, sent) == printed("0 edits")
  })
}

test "collect refuses a SENT with anything but a plain number in an input cell" with scenarios {
  with_tool(() => {
    (source, cell, typed, editing) = each(
      (shipped_plan, "Inputs!N13", "tbd", "Inputs!N14=5"),
      (shipped_plan, "Inputs!N13", "=0", "Inputs!N14=5"),
      (shipped_plan, "Inputs!N13", "", "Inputs!N14=5"),
      (shipped_plan, "Inputs!E41", "tbd", "Inputs!E41=160000"),
      (three_teams, "Inputs!C7", "tbd", "Inputs!C7=9"),
      (two_teams, "Inputs!E5", "tbd", "Inputs!E5=1 Inputs!E6=5"),
    )
    expect collect_after(source, "{cell}={typed}", editing)
      == bad_sent("{cell} is labeled as an input, but has no plain number")
  })
}

test "collect refuses a SENT whose blocks have been tidied" with scenarios {
  with_tool(() => {
    (stray, changed) = ("has a number, but isn't labeled as an input", "isn't as `build` writes it")
    (source, tidying, editing, cell, why) = each(
      (shipped_plan, "+column:Inputs!I1", "Inputs!D14=3 Inputs!O14=5 Inputs!J35=0.1", "J13", stray),
      // A date is saved as a number.
      (shipped_plan, "Inputs!I12=46569", "Inputs!N14=5", "I12", stray),
      (shipped_plan, "Inputs!A39=Annual_salary", "Inputs!D41=115000", "A39", changed),
      (three_teams, "+row:Inputs!A6", "Inputs!C8=9", "C7", stray),
      (three_teams, "Inputs!B4=Team", "Inputs!C7=9", "B4", changed),
      (two_teams, "+column:Inputs!E1", "Inputs!C5=3 Inputs!F6=5", "F5", stray),
      (two_teams, "Inputs!A8=Annual_salary", "Inputs!E6=5 Inputs!D10=108000", "A8", changed),
    )
    expect collect_after(source, tidying, editing) == bad_sent("Inputs!{cell} {why}")
  })
}

test "collect warns of each number that isn't in an input cell, and goes on" with scenarios {
  with_tool(() => {
    two_rows = "+row:Results!A1 +row:Results!A1"
    one_edit = "hires[Apps, 2027-01]: 1 -> 3 (ret.xlsx)\n1 edit"
    (source, editing, cells, listed) = each(
      (shipped_plan, "{two_rows} Results!E85=30", "Results!E85", "0 edits"),
      (
        shipped_plan,
        "Inputs!B10=Data Inputs!C10=4 Inputs!D10=2",
        "Inputs!C10 Inputs!D10",
        "0 edits",
      ),
      (two_teams, "Inputs!C5=3 {two_rows} Results!D7=30", "Results!D7", one_edit),
      (two_teams, "Inputs!B7=Data Inputs!C7=4", "Inputs!C7", "0 edits"),
    )
    expect collect_after(source, "", editing)
      == CommandResult { stdout: "{listed}\n", stderr: stray_warnings(cells) }
  })
}

test "collect warns of a copy that lacks a sheet of formulas, and goes on" with scenarios {
  with_tool(() => {
    sheet = each(Role.result, Role.step)
    sent = workbook_of(growth_plan)
    returned =
      each(renamed(sent, sheet, "Mine"), workbook_of(growth_plan, "-sheet:{sheet.sheet}!A1"))
    expect collect_files(growth_plan, sent, returned) == CommandResult {
      stdout: "0 edits\n",
      stderr: "headcount: warning: ret.xlsx has no {sheet.sheet} sheet to check for typed numbers\n",
    }
  })
}

test "a SENT with a renamed sheet of formulas is read, and its copies get a warning"
    with scenarios {
  with_tool(() => {
    sheet = each(Role.result, Role.step)
    sent = renamed(workbook_of(growth_plan), sheet, "Mine")
    returned = renamed(workbook_of(growth_plan, "Inputs!C6=25"), sheet, "Mine")
    expect collect_files(growth_plan, sent, returned) == CommandResult {
      stdout: "opening[Sales]: 20 -> 25 (ret.xlsx)\n1 edit\n",
      stderr: "headcount: warning: ret.xlsx has no {sheet.sheet} sheet to check for typed numbers\n",
    }
  })
}

type Row = Size where it < 14
type Column = Size where it < 6
type Upset = nothing | row_inserted(Row) | row_deleted(Row) | renamed_in_copy | renamed_in_both

test "a number that a head types anywhere is collected, warned of or refused" (
  sheet: Role,
  row: Row,
  column: Column,
  upset: Upset,
) with scenarios {
  cell = Address { sheet, row, column }.full_name()
  (built, typed) = (workbook_of(growth_plan), "{cell}=99")
  (sent, returned) = match upset {
    :nothing => (built, workbook_of(growth_plan, typed))
    :row_inserted(at) => (built, workbook_of(growth_plan, "+row:{sheet.sheet}!A{at + 1} {typed}"))
    :row_deleted(at) => (built, workbook_of(growth_plan, "-row:{sheet.sheet}!A{at + 1} {typed}"))
    :renamed_in_copy => (built, renamed(workbook_of(growth_plan, typed), sheet, "Mine"))
    :renamed_in_both =>
      (renamed(built, sheet, "Mine"), renamed(workbook_of(growth_plan, typed), sheet, "Mine"))
  }

  with_tool(() => {
    outcome = collect_files(growth_plan, sent, returned)
    if outcome.exit_code != 0 {
      expect sheet is :input and outcome.exit_code <= 2 and outcome.stdout == ""
    } else {
      expect outcome.stdout.contains("-> 99")
        or outcome.stderr.contains("{cell} in ret.xlsx")
        or outcome.stderr.contains("ret.xlsx has no {sheet.sheet} sheet")
    }
  })
}

test "collect only compares a copy with SENT" with scenarios {
  with_tool(() => {
    // A number that's changed in SENT itself isn't an edit.
    expect collect_after(two_teams, "Inputs!D10=108000", "") == printed("0 edits")

    // A copy from an earlier build offers its old numbers.
    (original, raised) = (workbook_of(two_teams), two_teams.replace("96_000", "108_000"))
    expect collect_files(raised, workbook_of(raised), original)
      == printed("salary[Senior]: 108000 -> 96000 (ret.xlsx)\n1 edit")

    // A withdrawn edit stays in a model that it was collected into.
    expect collect_files(raised, original, original) == printed("0 edits")
    expect read_file("new.hc") == raised
  })
}
