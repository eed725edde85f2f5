// Runs `check`, `show` and `trace`.
import server/scenarios { CommandResult, run_command, write_file }
import ./main { printed, refused, with_tool }
import ./plans { divisions_plan, promotion_plan }

// Runs the command with `divisions_plan` in plan.hc, and this formula on line 9.
fn run_with(formula: Str, command: Str) -> CommandResult {
  write_file("plan.hc", "{divisions_plan}\n{formula}\n")
  run_command(command)
}

test "check lists the inferred dimensions and the cells" with scenarios {
  with_tool(() => {
    expect run_command("check m.hc") == printed("""
      Inputs!C5:C6     opening[department]
      Inputs!C10       growth
      Results!C5:D6    people[department, month]
      Results!C10:D12  total[department with subtotals, month]
      Workings!C5:D7   (rollup(people))[department with subtotals, month]
      3 inputs and 16 formulas match the model exactly
      """)
  })
}

test "a mistake in a total of listed departments has its place and its name" with scenarios {
  with_tool(() => {
    expect run_with("product = sum(opening, Eng, North)", "check plan.hc")
      == refused(1, "plan.hc:9:29: `North` is neither a department nor a dimension")
    expect run_with("product = sum(opening, Eng, department)", "check plan.hc") == refused(
      1,
      "plan.hc:9:29: `department` means all of them, so it can't be listed with `Eng`",
    )
    expect run_with("product = sum(salary, Eng, West)", "check plan.hc")
      == refused(1, "plan.hc:9:1: `salary` doesn't vary by department")
  })
}

test "show prints a block's values or its formulas" with scenarios {
  with_tool(() => {
    expect run_command("show m.hc total growth") == printed("""
      total = rollup(people) * 2 (line 6)
      Results  A  B                  C         D
      9           department   2027-01   2027-02
      10          All         2,091.00  2,143.28
      11            Web       2,050.00  2,101.25
      12            Sales        41.00     42.03

      growth (line 4)
      Inputs  A  B      C
      9             value
      10             2.5%
      """)
    expect run_command("show m.hc people -f").stdout.contains("=C6*(1+Inputs!$C$10)")
    write_file("rate.hc", "monthly = 5% / 12")
    expect run_command("show rate.hc").stdout.ends_with(" 0.0042\n")
    expect run_command("show m.hc").stdout.count("(line ") == 5
  })
}

test "show prints a total of listed departments" with scenarios {
  with_tool(() => {
    product = "product = sum(opening, Eng, West)"
    expect run_with(product, "show plan.hc product") == printed("""
      {product} (line 9)
      Results  A  B       C       D
      28             Junior  Senior
      29                 12       7
      """)

    office = `office = sum(headcount, "People & Finance", grade, Apps, Sales)`
    expect run_with(office, "show plan.hc office") == printed("""
      {office} (line 9)
      Results  A  B        C        D        E
      28             2027-01  2027-02  2027-03
      29                  22       23       26
      """)

    spend = "spend = sum(budget, West, Eng)"
    expect run_with(spend, "show plan.hc spend") == printed("""
      {spend} (line 9)
      Results  A  B        C
      28               value
      29             394,000
      """)

    share =
      "share = round(100 * sum(headcount * salary / 12, Eng, West, grade, month) / sum(budget, Co))"
    expect run_with(share, "show plan.hc share") == printed("""
      {share} (line 9)
      Results  A  B      C
      28             value
      29                74
      """)
  })
}

test "trace explains a cell or an entry" with scenarios {
  with_tool(() => {
    entry = each("Results!D6", "people[Sales,2027-02]", "people[2027-02,Sales]")
    expect run_command("trace m.hc {entry}") == printed("""
      people[Sales, 2027-02] is 21.0125
      model: people = previous(people, opening) * (1 + growth) (line 5)
      cell:  Results!D6 =C6*(1+Inputs!$C$10)
      reads:
        Results!C6  people[Sales, 2027-01]  20.5
        Inputs!C10  growth                  0.025
      read by:
        Workings!D5  (rollup(people))[All, 2027-02]    1071.6375
        Workings!D7  (rollup(people))[Sales, 2027-02]  21.0125
      """)
  })
}

test "trace needs exactly one entry" with scenarios {
  with_tool(() => {
    expect run_command("trace m.hc growth").stdout.contains("cell:  Inputs!C10 2.5%\nread by:\n")
    expect run_command("trace m.hc Results!A1")
      == refused(2, "headcount: Results!A1 holds no number")
    expect run_command("trace m.hc people[Web]")
      == refused(2, "headcount: expected one entry of people[department, month]")
    expect run_command("trace m.hc opening[All]")
      == refused(2, "headcount: `opening` only has entries for teams")
    expect run_command("trace m.hc opening[2027-01]").exit_code == 2
    expect run_command("trace m.hc x") == refused(2, "headcount: `x` isn't defined")
  })
}

test "a block on Workings can be asked for by the name that's printed for it" with scenarios {
  with_tool(() => {
    expect run_command("trace m.hc (rollup(people))[All,2027-02]")
      == run_command("trace m.hc Workings!D5")
    expect run_command("show m.hc (rollup(people))") == run_command("show m.hc rollup(people)")
  })
}

test "check and trace treat a total of listed departments as any other" with scenarios {
  with_tool(() => {
    spend = "spend = sum(budget, West, Apps, Eng)"
    expect run_with(spend, "check plan.hc").stdout.contains("Results!C29       spend\n")
    expect run_with(spend, "trace plan.hc spend") == printed("""
      spend is 394000
      model: {spend} (line 9)
      cell:  Results!C29 =SUM($C$19,$C$24)
      reads:
        Results!C19  budget[Eng]   300000
        Results!C24  budget[West]  94000
      """)

    step =
      run_with("x = 2 * sum(opening,Eng,West)", "trace plan.hc (sum(opening,Eng,West))[Senior]")
    expect step.stdout.starts_with("(sum(opening,Eng,West))[Senior] is 7\n")
  })
}

test "check, show and trace follow promotions into a total of overlapping departments"
    with scenarios {
  with_tool(() => {
    write_file("plan.hc", promotion_plan)
    expect run_command("check plan.hc") == printed("""
      Inputs!C5:D7      opening[department, grade]
      Inputs!C11        promotion_rate
      Results!C5:D10    start[department, grade, month]
      Results!C14:D19   headcount[department, grade, month]
      Results!C23:D27   seniors[department with subtotals, month]
      Results!C31:D31   office[month]
      Workings!C5:D10   (round(start * promotion_rate))[department, grade, month]
      Workings!C14:D16  (headcount[Senior])[department, month]
      7 inputs and 54 formulas match the model exactly
      """)

    expect run_command("show plan.hc headcount") == printed("""
      headcount = start + promote(round(start * promotion_rate)) (line 7)
      Results  A       B                 C        D
      13       grade   department  2027-01  2027-02
      14       Junior  Platform          9        8
      15       Junior  Apps             18       16
      16       Junior  Sales             4        4
      17       Senior  Platform          3        4
      18       Senior  Apps              6        8
      19       Senior  Sales             2        2
      """)

    expect run_command("show plan.hc seniors --formulas") == printed("""
      seniors = rollup(headcount[Senior]) (line 8)
      Results  A  B             C                       D
      22          department    2027-01                 2027-02
      23          Co            =SUM(Workings!C14:C16)  =SUM(Workings!D14:D16)
      24            Eng         =SUM(Workings!C14:C15)  =SUM(Workings!D14:D15)
      25              Platform  =Workings!C14           =Workings!D14
      26              Apps      =Workings!C15           =Workings!D15
      27            Sales       =Workings!C16           =Workings!D16
      """)

    expect run_command("trace plan.hc Results!D31") == printed("""
      office[2027-02] is 14
      model: office = sum(seniors, Apps, Eng, Sales) (line 9)
      cell:  Results!D31 =SUM(D$24,D$27)
      reads:
        Results!D24  seniors[Eng, 2027-02]    12
        Results!D27  seniors[Sales, 2027-02]  2
      """)
  })
}
