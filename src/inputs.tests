import ./tokens

const declarations = "departments All(A, B)\ngrades Junior, Senior\nmonths 2027-01 .. 2027-03"

// Returns the input's numbers, with ? for any that's missing, or else the mistake in it.
fn outcome(source: Str) -> Text {
  {
    var dimensions = Dimensions.new()
    for statement in tokens.statements(declarations) { _ = dimensions.declare(statement) }
    statements = tokens.statements(source)
    var input = Reader.new(statements[0])
    given = read_input(edit input, dimensions)
    points = dimensions.spread(given.shape, Point {}, given.shape.axes())
    points.map(point => given.number_at(dimensions, point)?.exact_text() else "?").join(" ")
  } catch e {
    e.located(source)
  }
}

test "one number fills what's open, and a list runs along the one open dimension" {
  expect outcome("= -2.5%") == "-0.025"
  expect outcome("[month] = 7") == "7 7 7"
  expect outcome("[department] = 1, 2") == "1 2"
  expect outcome("[grade, department] =\n  B: 3, 4\n  A: 1, 2") == "1 2 3 4"
  expect outcome("[department, grade] = Junior: 1, 3; Senior: 2, 4") == "1 2 3 4"
}

test "a later row overrides an earlier one" {
  expect outcome("[department, grade, month] = 0; B: 1; 2027-02, Senior, B: 9; A, Junior: 4, 5, 6")
    == "4 5 6 0 0 0 1 1 1 1 9 1"
}

// 0 leaves a dimension open, and the others choose one of its members.
type OfTwo = Int where 0 <= it <= 2
type OfThree = Int where 0 <= it <= 3

test "rows in any order give what writing each over the others would" (
  headings: List<(OfTwo, OfTwo, OfThree)>,
) {
  var source = "[department, grade, month] =", expected: List<Text> = List.filled(12, "?")
  for row, (team, grade, month) in Set.of(headings).keys() {
    names = [
      ["", "A", "B"][team],
      ["", "Junior", "Senior"][grade],
      ["", "2027-01", "2027-02", "2027-03"][month],
    ]
    if names.all(name => name == "") { continue }
    source.add(" {names.filter(name => name != "").reversed().join(", ")}: {row};")
    for at in 0..12 {
      if [0, at / 6 + 1].has(team)
          and [0, at / 3 % 2 + 1].has(grade)
          and [0, at % 3 + 1].has(month) {
        expected[at] = "{row}"
      }
    }
  }

  expect outcome(source) == expected.join(" ")
}

test "mistakes in inputs" {
  expect outcome("[month] = 1, 2") == "1:11: expected one number for each month: 3, not 2"
  expect outcome("[grade] = Junior: 1; Junior: 2")
    == "1:22: an earlier row gives these same entries"
  expect outcome("[department, grade] = 0; A, Junior: 1; Junior, A: 2")
    == "1:40: an earlier row gives these same entries"
  expect outcome("[grade, month] = 1, 2")
    == "1:18: a list needs a row that leaves just one dimension open"
  expect outcome("[department] = All: 5")
    == "1:16: `All` has departments below it, so give numbers for its teams"
  expect outcome("[grade] = A: 5") == "1:11: this input doesn't vary by department"
  expect outcome("[grade] = Lead: 5") == "1:11: the model has no department, grade or month `Lead`"
  expect outcome("[grade] = Junior, Senior: 5") == "1:19: a grade has been chosen already"
  expect outcome("[grade, grade] = 5") == "1:9: `grade` is listed twice"
  expect outcome("[department] = A: 5 - 3")
    == "1:21: expected a department, a grade or a month, but found `-`"
}
