// Runs `collect` on workbooks whose blocks are where they were built.
import server/scenarios {
  CommandResult, check_all_or_nothing, check_concurrent, read_file, read_file_bytes, run_command,
  write_file,
}
import ./copies { workbook_of }
import ./main { printed, refused, with_tool }
import ./plans { bonus_plan, growth_plan, later_bonus_plan, two_teams }

const four_edits = """
  opening[Sales, Senior]: 1 -> 2 (sales.xlsx)
  hires[Apps, Junior, 2027-02]: 1 -> 3 (apps.xlsx)
  hires[Sales, Senior, 2027-03]: 0 -> 1 (sales.xlsx)
  bonus: 10% -> 12.5% (apps.xlsx, sales.xlsx)
  4 edits
  """

// The plan has been sent, two copies have come back, and the planner has moved on to later.hc.
fn with_copies(scene: fn()) {
  raised = bonus_plan.replace("10%", "12.5%")
  sources: List<(Text, Text)> = [
    ("sent", bonus_plan),
    ("apps", raised.replace("Junior: 1", "Junior: 1, 3, 1")),
    ("sales", raised.replace("5, 1", "5, 2").replace("  #", "; Sales, Senior, 2027-03: 1  #")),
  ]

  with_tool(() => {
    write_file("later.hc", later_bonus_plan)
    for (name, source) in sources {
      write_file("{name}.hc", source)
      expect run_command("build {name}.hc -o {name}.xlsx")
        == printed("{name}.xlsx: 27 inputs and 44 formulas match the model exactly")
    }

    scene()
  })
}

pub fn collect_files(source: Str, sent: [u8], returned: [u8]) -> CommandResult {
  write_file("plan.hc", source)
  write_file("sent.xlsx", sent)
  write_file("ret.xlsx", returned)
  write_file("new.hc", "old")
  outcome = run_command("collect plan.hc ret.xlsx --sent sent.xlsx -o new.hc")
  expect (read_file("new.hc") == "old") == (outcome.exit_code != 0)
  outcome
}

// The planner tidies the workbook before sending it, and then a head edits a copy.
pub fn collect_after(source: Str, tidying: Str, editing: Str) -> CommandResult {
  collect_files(source, workbook_of(source, tidying), workbook_of(source, "{tidying} {editing}"))
}

test "collect lists the edits to a model that has changed since" with scenarios {
  with_copies(() => {
    expect run_command("collect later.hc apps.xlsx sales.xlsx --sent sent.xlsx")
      == printed(four_edits)
  })
}

test "collect writes a model with the edits, whatever the workbooks' order" with scenarios {
  with_copies(() => {
    expect run_command("collect later.hc apps.xlsx sales.xlsx --sent sent.xlsx -o new.hc")
      == printed(four_edits)
    rows = "  Apps, Junior, 2027-02: 3\n  Sales, Senior, 2027-03: 1\n"
    expect read_file("new.hc") == later_bonus_plan
      .replace("5, 1", "5, 2")
      .replace("input bonus = 10%", "{rows}input bonus = 12.5%")
    expect run_command("show new.hc budget") == printed("""
      budget = rollup(sum(headcount * salary * (1 + bonus) / 12, grade, month)) (line 5)
      Results  A  B                   C
      15          department      value
      16          Co            579,375
      17            Eng         424,125
      18              Data       47,250
      19              Platform  128,250
      20              Apps      248,625
      21            Sales       155,250
      """)

    reversed = "sales.xlsx apps.xlsx --sent sent.xlsx"
    expect run_command("collect new.hc {reversed}") == printed("0 edits")
    for start in ["later.hc", "new.hc"] {
      expect run_command("collect {start} {reversed} -o from-{start}").exit_code == 0
      expect read_file("from-{start}") == read_file("new.hc")
    }
  })
}

test "other emptied cells count as 0, and notes are ignored" with scenarios {
  with_tool(() => {
    editing = "Inputs!E6=5 Inputs!C10= Inputs!F6=agreed"
    expect collect_after(two_teams, "Inputs!H2=Return_by_Friday", editing) == printed("""
      hires[Sales, 2027-03]: 1 -> 5 (ret.xlsx)
      salary[Junior]: 60000 -> 0 (ret.xlsx)
      2 edits
      """)
  })
}

test "collect only compares a copy with SENT" with scenarios {
  with_tool(() => {
    // A number that's changed in SENT itself isn't an edit.
    expect collect_after(two_teams, "Inputs!D10=108000", "") == printed("0 edits")

    // A copy from an earlier build offers its old numbers.
    (original, raised) = (workbook_of(two_teams), two_teams.replace("96_000", "108_000"))
    expect collect_files(raised, workbook_of(raised), original)
      == printed("salary[Senior]: 108000 -> 96000 (ret.xlsx)\n1 edit")

    // A withdrawn edit stays in a model that it was collected into.
    expect collect_files(raised, original, original) == printed("0 edits")
    expect read_file("new.hc") == raised
  })
}

test "a model that was sent with no inputs has no edits" with scenarios {
  with_tool(() => {
    source = "grades G\na = 2 * sum(below(1, 0), grade)"
    sent = workbook_of(source)
    expect collect_files(each(source, "input a = 1"), sent, sent) == printed("0 edits")
  })
}

test "collect warns of a number that's typed over a formula, and goes on" with scenarios {
  with_copies(() => {
    write_file("a.xlsx", workbook_of(bonus_plan, "Results!C5=9 Inputs!C20=0"))
    expect run_command("collect sent.hc a.xlsx --sent sent.xlsx") == CommandResult {
      stdout: "bonus: 10% -> 0% (a.xlsx)\n1 edit\n",
      stderr: "headcount: warning: the number at Results!C5 in a.xlsx was typed over a formula, "
        + "and isn't collected\n",
    }
  })
}

test "collect refuses an edit that the model has changed, or no longer has" with scenarios {
  with_copies(() => {
    write_file("clash.hc", bonus_plan.replace("10%", "11%"))
    expect run_command("collect clash.hc apps.xlsx --sent sent.xlsx -o refused.hc") == refused(
      1,
      "headcount: bonus at Inputs!C20 has different new numbers: 12.5% in apps.xlsx, 11% in the model",
    )
    expect read_file("refused.hc") is none

    split = bonus_plan
      .replace("Sales)", "Sales(East, West))")
      .replace("Sales: 5, 1", "East: 3, 1; West: 2, 0")
    write_file("split.hc", split)
    gone = "is no longer an input's entry in the model, but has a new number"
    expect run_command("collect split.hc sales.xlsx --sent sent.xlsx") == refused(1, """
      headcount: opening[Sales, Senior] at Inputs!D7 {gone}: 2 in sales.xlsx
      headcount: hires[Sales, Senior, 2027-03] at Inputs!E16 {gone}: 1 in sales.xlsx
      """)
  })
}

test "a refusal names every workbook, however many there are" with scenarios {
  with_copies(() => {
    write_file("a.xlsx", workbook_of(bonus_plan, "Inputs!C20=0"))
    outcome = run_command("collect sent.hc {"apps.xlsx ".repeat(60)}a.xlsx --sent sent.xlsx")
    expect outcome.stderr.ends_with("{"12.5% in apps.xlsx, ".repeat(60)}0% in a.xlsx\n")
  })
}

test "collect refuses edits that would cause a mistake, with or without -o" with scenarios {
  with_copies(() => {
    write_file("share.hc", bonus_plan + "share = 1 / (hires - 3)")
    expect run_command("collect share.hc apps.xlsx --sent sent.xlsx{each("", " -o m.hc")}")
      == refused(
        1,
        "share.hc:10:1: with the edits, share[Apps, Junior, 2027-02] divides by zero; "
          + "test for that with `if`",
      )
    expect read_file("m.hc") == growth_plan
  })
}

test "collect needs a model without mistakes, and workbooks that it can read" with scenarios {
  with_copies(() => {
    write_file("bad.hc", "a = b")
    expect run_command("collect bad.hc apps.xlsx --sent sent.xlsx")
      == refused(1, "bad.hc:1:5: `b` isn't defined")

    for files in ["apps.xlsx FILE --sent sent.xlsx", "apps.xlsx --sent FILE"] {
      expect run_command("collect sent.hc {files.replace("FILE", "x")}")
        == refused(2, "headcount: x: no such file or folder")
      expect run_command("collect sent.hc {files.replace("FILE", "m.hc")}") == refused(
        2,
        "headcount: m.hc: can't be read as a model's workbook: it isn't a zip archive",
      )
    }

    expect run_command("collect sent.hc --sent sent.xlsx").exit_code == 2
    expect run_command("collect sent.hc apps.xlsx").exit_code == 2
  })
}

test "collect doesn't write over a file that it reads" with scenarios {
  with_copies(() => {
    command = "collect later.hc apps.xlsx sales.xlsx --sent sent.xlsx"
    for name in ["later.hc", "apps.xlsx", "sales.xlsx", "sent.xlsx"] {
      before = read_file_bytes(name)
      expect run_command("{command} -o ./{name}")
        == refused(2, "headcount: the new model would overwrite {name}")
      expect read_file_bytes(name) == before
    }

    outcome = run_command("{command} -o missing/new.hc")
    expect outcome.exit_code == 3 and outcome.stdout == ""
  })
}

test "whatever fails, the new model is the old file or the whole new one" with scenarios {
  with_copies(() => check_all_or_nothing("collect later.hc apps.xlsx --sent sent.xlsx -o m.hc"))
}

test "two collects into one file act as if one ran after the other" with scenarios {
  with_copies(() => {
    rest = "--sent sent.xlsx -o new.hc"
    check_concurrent("collect later.hc apps.xlsx {rest}", "collect later.hc sales.xlsx {rest}")
  })
}
