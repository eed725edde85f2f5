import ./compiler { Compiled, compile }

type GradeCount = Int where 1 <= it <= 9

fn grades(count: Size) -> Text { "grades " + List.filled_by(count, i => "G{i}").join(", ") }

fn entries(compiled: Compiled, name: Str) -> List<Number> {
  compiled.solution.values_of(compiled.model, compiled.model.find(name) else panic("no such name"))
}

test "people move up exactly one grade, however many there are" {
  count = each(1, 2, 3, 4, 5, 30)
  for from in 0..count {
    compiled = compile("{grades(count)}\ninput moving[grade] = 0; G{from}: 7\nx = promote(moving)")
    var expected = List.filled(count, number.of(0))
    if from + 1 < count {
      (expected[from], expected[from + 1]) = (number.of(-7), number.of(7))
    }

    expect entries(compiled, "x") == expected
  }
}

test "a team keeps its people, month after month" (
  count: GradeCount,
  people: [i16; 9],
  rates: [i8; 9],
) {
  moving = each("start * rate / 7", "round(start * rate)", "promote(start)", "rate", "2")
  compiled = compile("""
    departments All(A, B)
    {grades(count)}
    months 2027-01 .. 2027-03
    input opening[department, grade] = A: 5; B: {people[..count].map(n => "{n}").join(", ")}
    input rate[grade] = {rates[..count].map(n => "{n}%").join(", ")}
    start = previous(headcount, opening)
    headcount = start + promote({moving})
    total = sum(headcount, grade)
    """)
  (a, b) = (number.of(5 * count), number.of(people[..count].sum(n => Int(n))))
  expect entries(compiled, "total") == [a, a, a, b, b, b]
}

test "a subtotal keeps its people too" {
  compiled = compile("""
    departments All(A, B)
    {grades(4)}
    input moving[department, grade] = A: 1, 2, 3, 4; B: 10, 30, 60, 100
    x = promote(rollup(moving))[All]
    """)
  expect entries(compiled, "x") == [-11, -21, -31, 63].map(change => number.of(change))
}
