// Runs `build`.
import server/scenarios {
  check_all_or_nothing, check_concurrent, read_file, read_file_bytes, run_command, write_file,
}
import ./main { printed, refused, with_tool }
import ./plans { growth_plan, promotion_plan }

test "build writes the same workbook every time" with scenarios {
  with_tool(() => {
    expect run_command("build m.hc -o a.xlsx")
      == printed("a.xlsx: 3 inputs and 16 formulas match the model exactly")
    expect run_command("build m.hc --out b.xlsx").exit_code == 0
    expect read_file_bytes("a.xlsx") is some(bytes) and bytes.contains("<f>SUM(Results!C5:C6)</f>")
    expect read_file_bytes("a.xlsx") == read_file_bytes("b.xlsx")
  })
}

test "a cell that binary arithmetic may change gets a warning" with scenarios {
  with_tool(() => {
    write_file("edge.hc", "input rate = 29%\nleavers = rounddown(100 * rate)")
    outcome = run_command(each("check edge.hc", "build edge.hc -o a.xlsx"))
    expect outcome.exit_code == 0
    expect outcome.stdout.ends_with("1 input and 1 formula match the model exactly\n")
    expect outcome.stderr
      == "headcount: warning: leavers is 29, but a spreadsheet calculates in "
        + "binary, and may show 28 in Results!C5; try round(..., 9) on what it rounds or compares\n"
  })
}

test "adding up subtotals is a mistake, and so is a circular definition" with scenarios {
  with_tool(() => {
    write_file("plan.hc", "{promotion_plan}\ntwice = sum(seniors, department)")
    expect run_command("build plan.hc -o plan.xlsx") == refused(
      1,
      "plan.hc:10:1: `seniors` has subtotals already, so this would count departments along with "
        + "their children",
    )
    expect read_file_bytes("plan.xlsx") is none

    write_file(
      "plan.hc",
      promotion_plan.replace("previous(headcount, opening)", "headcount + opening"),
    )
    at = "[Platform, Junior]"
    expect run_command("check plan.hc") == refused(
      1,
      "plan.hc:6:1: circular definition: start{at} needs headcount{at} needs "
        + "(round(start * promotion_rate)){at} needs start{at}",
    )
  })
}

test "a refused build leaves the files as they were" with scenarios {
  with_tool(() => {
    write_file("bad.hc", "a = 1 / 0")
    write_file("a.xlsx", "old")
    expect run_command("build bad.hc -o a.xlsx").exit_code == 1
    expect run_command("build m.hc -o ./m.hc")
      == refused(2, "headcount: the workbook would overwrite the model")
    expect run_command("build m.hc -o missing/a.xlsx").exit_code == 3
    expect read_file("a.xlsx") == "old" and read_file("m.hc") == growth_plan
  })
}

test "whatever fails, the workbook is the old one or the new one" with scenarios {
  with_tool(() => {
    write_file("a.xlsx", "old")
    check_all_or_nothing("build m.hc -o a.xlsx")
  })
}

test "two builds of one workbook act as if one ran after the other" with scenarios {
  with_tool(() => {
    write_file("other.hc", "a = 1")
    check_concurrent("build m.hc -o a.xlsx", "build other.hc -o a.xlsx")
  })
}
