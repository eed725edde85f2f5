import ./number
import ./workbook { Content }

fn written(take content: Content) -> Text {
  cell_xml(Address { sheet: :result, row: 4, column: 2 }, Cell { content }, 1)
}

test "a formula is saved with its value" {
  value = number.of(1).divided_by(number.of(4)) else panic("4 isn't zero")
  expect written(:input(value)) == `<c r="C5" s="1"><v>0.25</v></c>`
  expect written(:formula("IF(A1<2,1/4,0)", value))
    == `<c r="C5" s="1"><f>IF(A1&lt;2,1/4,0)</f><v>0.25</v></c>`
}

// The audit comes before the encoding, so it can't see a digit that's lost here.
test "an input is saved with all its digits" {
  typed =
    each("0.000123456789012345", "999999999999999", "1{"0".repeat(300)}", "0.{"0".repeat(300)}7")
  value = number.parse(typed) else panic("it's a decimal")
  expect written(:input(value)) == "<c r=\"C5\" s=\"1\"><v>{typed}</v></c>"
  expect written(:input(value.negated())) == "<c r=\"C5\" s=\"1\"><v>-{typed}</v></c>"
}

test "a label stays text, whatever it holds" {
  expect written(:label("=R&D<_x0041_>")).contains(">=R&amp;D&lt;_x005F_x0041_&gt;</t>")
}

test "a column is wide enough for its numbers, but not for a title" {
  title = Cell { content: :label("x".repeat(50)), style: Style { look: :title } }
  expect column_widths([[title, Cell {}, Cell { content: :input(number.of(-123_456_789)) }]])
    == [10, 10, 17]
}

fn width_for(value: Number, format: Format) -> Int {
  column_widths([[Cell { content: :input(value), style: Style { format } }]])[0]
}

test "a column is wide enough for a long percentage" {
  expect width_for(number.parse("1.33333333") else panic("it's a decimal"), :percent)
    > "133.333333%".size
}

test "a number fits its column in each format that has set places" (units: Int) {
  value = number.of(units).divided_by(number.of(100_000_000)) else panic("that isn't zero")
  below_one = value.minus(value.rounded(0, :down))
  expect width_for(value, :whole) > value.to_fixed(0).with_commas().size
  expect width_for(value, :decimal) > value.to_fixed(2).with_commas().size
  expect width_for(below_one, :fraction) > below_one.to_fixed(4).size
  expect width_for(value, :percent) > "{value.times(number.of(100)).exact_text()}%".size
}

test "an empty sheet is left out" {
  var workbook = Workbook.new()
  workbook.put(Address { sheet: :result, row: 0, column: 0 }, Cell { content: :label("a") })
  bytes = encode(workbook)
  expect bytes.contains(`name="Results"`) and not bytes.contains(`name="Inputs"`)
}

test "formulas are recalculated on opening, and by default after each edit" {
  expect sheet_list([:result]).contains(`<calcPr fullCalcOnLoad="1"/>`)
}

test "only an input's cell is yellow" {
  look = each(Look.all)
  fills = style_lists.lines().filter(line => line.starts_with("<fill>"))
  expect fills[font_and_fill(look).1].contains("FFFFF7CC") == (look is :editable)
}

test "a percentage is shown as one, so that typing 3 over it means 3%" {
  xml = style_sheet([Style { format: :percent }])
  expect xml.contains(`<xf numFmtId="164"`) and xml.contains(`"164" formatCode="0.0#####%"`)
}
