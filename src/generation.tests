import ./evaluation { solve }
import ./inference { read_model }
import ./problem { Problem }
import ./samples { small_with }

fn generated(source: Str) -> Workbook {
  model = read_model(source)
  generate(source, model, Layout.new(model), solve(model))
}

fn cell_text(cell: Cell) -> Text {
  match cell.content {
    :empty => ""
    :label(text) => ">".repeat(cell.style.indent) + text
    :input(value) => value.exact_text()
    :formula(text, value) => "{text} is {value.exact_text()}"
  }
}

fn lines_of(workbook: Workbook, sheet: Role) -> List<Text> {
  workbook.rows(sheet).map(row => row.map(cell => cell_text(cell)).join("|"))
}

test "a block has a title, headings and labels, and subtotals stand out" {
  workbook = generated(small_with("x = rollup(sum(opening, grade))"))
  expect lines_of(workbook, :result)[2..] == [
    "x = rollup(sum(opening, grade)) (line 7)",
    "|department|value",
    "|All|SUM(Workings!$C5:$C7) is 46",
    "|>Tech|SUM(Workings!$C5:$C6) is 18",
    "|>>Web|Workings!$C5 is 7",
    "|>>Data|Workings!$C6 is 11",
    "|>Sales|Workings!$C7 is 28",
  ]
  expect workbook.rows(:result)[5][2].style == Style { look: :subtotal, format: :whole }
  expect workbook.rows(:result)[6][2].style == Style { format: :whole }
}

test "inputs are editable numbers, and a sheet that isn't needed stays empty" {
  workbook =
    generated("grades A, B\nmonths 2027-01 .. 2027-02\ninput r[grade, month] = 1%; B: 2%, 3%")
  expect lines_of(workbook, :input)[2..]
    == ["r (line 3)", "grade||2027-01|2027-02", "A||0.01|0.01", "B||0.02|0.03"]
  expect workbook.rows(:input)[4][2].style == Style { look: :editable, format: :percent }
  expect workbook.rows(:step).is_empty()
}

test "a label has to fit in a cell" {
  _ = generated("{"x".repeat(40_000)} = 1") catch e {
    expect e.message == "a label for this is too long for a cell"
    return
  }

  expect false
}

test "a character that Excel stores as two counts as two" {
  expect generated("grades \"a{"😀".repeat(16_383)}\"\ninput x[grade] = 1") succeeds
  expect generated("grades \"{"😀".repeat(16_384)}\"\ninput x[grade] = 1") fails Problem {
    message: "a label for this is too long for a cell",
    ..,
  }
}
