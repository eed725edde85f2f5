import ./number
import ./workbook { Content }

fn written(take content: Content) -> Text {
  cell_xml(Address { sheet: :result, row: 4, column: 2 }, Cell { content }, 1)
}

test "a formula is saved with its value" {
  value = number.of(1).divided_by(number.of(4)) else panic("4 isn't zero")
  expect written(:input(value)) == `<c r="C5" s="1"><v>0.25</v></c>`
  expect written(:formula("IF(A1<2,1/4,0)", value))
    == `<c r="C5" s="1"><f>IF(A1&lt;2,1/4,0)</f><v>0.25</v></c>`
}

test "a label stays text, whatever it holds" {
  expect written(:label("=R&D<_x0041_>")).contains(">=R&amp;D&lt;_x005F_x0041_&gt;</t>")
}

test "a column is wide enough for its numbers, but not for a title" {
  title = Cell { content: :label("x".repeat(50)), style: Style { look: :title } }
  expect column_widths([[title, Cell {}, Cell { content: :input(number.of(-123_456_789)) }]])
    == [10, 10, 17]
}

test "an empty sheet is left out" {
  var workbook = Workbook.new()
  workbook.put(Address { sheet: :result, row: 0, column: 0 }, Cell { content: :label("a") })
  bytes = encode(workbook)
  expect bytes.contains(`name="Results"`) and not bytes.contains(`name="Inputs"`)
}
