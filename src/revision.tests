import ./number

const source = "grades J, S\ninput x[grade] = 1\ninput y = 2\nz = y / x\n"

fn junior_edit(value: Int) -> List<Edit> {
  [Edit { entry: Entry { variable: 0, point: Point {} }, number: number.of(value), workbooks: [] }]
}

test "a mistake that the edits cause is shown in the old text" {
  offset = "grades J, S\ninput x[grade] = 1\ninput y = 2\n".size
  message = "with the edits, z[J] divides by zero; test for that with `if`"
  expect revise(source, compile(source), junior_edit(0)) fails Problem {
    offset: offset,
    message: message,
  }
}

test "the check notices any difference but the edits" {
  (before, edits) = (compile(source), junior_edit(5))
  right = revise(source, before, edits)
  (from, to) = each(
    ("J: 5", "J: 6"),
    ("J: 5", ""),
    ("= 1", "= 5"),
    ("y = 2", "y = 3"),
    ("input y", "y"),
    ("y / x", "x / y"),
    ("J, S", "J, L"),
    ("z =", "w = 1\nz ="),
  )
  expect not has_just_the_edits(before, compile(right.replace(from, to)), edits)
}

// 0 leaves a dimension open, and the others choose one of its members.
type Choice = Int where 0 <= it <= 2
type OfEight = Int where 0 <= it < 8

data DrawnRow { heading: (Choice, Choice, Choice), first: i8, second: i8?, gap: Gap }

table Gap   | text: Str {
  space     | " "
  semicolon | ";"
  line      | "\n  "
  comment   | " # 1, 2\r\n\t"
}

fn model_with(rows: [DrawnRow]) -> Text {
  var text = "departments A, B\ngrades J, S\nmonths 2027-01 .. 2027-02\n"
  text.add("input x[department, grade, month] = 0")
  for (team, grade, month), row in Map.of(rows, row => (row.heading, row)) {
    names = [["", "A", "B"][team], ["", "J", "S"][grade], ["", "2027-01", "2027-02"][month]].filter(
      name => name != ""
    )
    if names.is_empty() { continue }
    text.add("{row.gap.text}{names.join(",")}:{row.first}")
    if names.size == 2 and row.second is some(second) { text.add(",{second % 100}") }
  }

  text + " # end\ny = x + 1"
}

// Whether the entry shares its number, while its own heading and those of the three lists through
// it are all taken.
fn is_hemmed_in(rows: [DrawnRow], point: Point) -> Bool {
  var taken = 0, is_shared = true
  for (team, grade, month), row in Map.of(rows, row => (row.heading, row)) {
    named = [team, grade, month].count(choice => choice != 0)
    if named > 0
        and [0, point.department + 1].has(team)
        and [0, point.grade + 1].has(grade)
        and [0, point.month + 1].has(month) {
      if named >= 2 { taken += 1 }
      is_shared = named == 1 or (named == 2 and row.second is none)
    }
  }

  taken == 4 and is_shared
}

test "any edits to any rows pass the check, unless no heading is left" (
  rows: List<DrawnRow>,
  changes: Map<OfEight, i16>,
) {
  text = model_with(rows)
  compiled = compile(text)
  edits = changes.map((id, value) => Edit {
    entry: compiled.solution.dependencies.entry(compiled.model, id),
    number: number.of(value % 2000),
    workbooks: [],
  })

  if edits.any(change => is_hemmed_in(rows, change.entry.point)) {
    expect revise(text, compiled, edits) fails Problem { .. }
    return
  }

  values = compile(revise(text, compiled, edits)).solution.values
  for id in 0..8 {
    wanted = changes.get(id).map(value => number.of(value % 2000)) else compiled.solution.values[id]
    expect values[id] == wanted
  }
}
