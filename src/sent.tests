import ./compiler { compile }
import ./copies { renamed, workbook_of }
import ./matching { entries_in }
import ./samples { ending_with, every_shape, small }

test "the labels of each input cell name its own entry, whatever the members are called" {
  departments = each("A", `All(department, "R&D _x0041_", " a (line 4)", "2027-03")`)
  grades = each("value", "value, grade", `"a (line 4)", "b (line 5)", Lead`)
  months = each("2027-01 .. 2027-01", "2027-01 .. 2027-02")
  source = "departments {departments}\ngrades {grades}\nmonths {months}\n{every_shape}"
  (compiled, sent) = (compile(source), Sent.read(workbook_of(source)))
  expect sent.fields.map(field => field.at)
    == compiled.layout.cells(compiled.model).sorted_by(at => (at.row, at.column))

  for index, found in entries_in(compiled.model, sent) {
    (entry, field) = (found else panic("the model hasn't changed"), sent.fields[index])
    expect compiled.layout.cell(compiled.model, entry) == field.at
    expect compiled.value(entry) == field.number
    if grades != "value" { expect field.labels.text() == compiled.model.describe(entry) }
  }

  var labels = List<(Address, Text)>()
  for row, cells in compiled.workbook.rows(:input) {
    for column, cell in cells {
      if cell.content is :label(text) { labels.push((on_inputs(row, column), text)) }
    }
  }

  expect sent.labels == labels
}

test "notes beside the blocks are neither labels nor fields" {
  notes =
    "Inputs!G4=why Inputs!F5=because Inputs!C8=total Inputs!A12=see Inputs!H2==7 Inputs!A17=end"
  expect Sent.read(workbook_of(small, each(notes, "Inputs!A30=see_hires_(line_6)")))
    == Sent.read(workbook_of(small))
}

test "a note that's a plain number is refused" {
  message = "Inputs!H2 has a number, but isn't labeled as an input"
  expect Sent.read(workbook_of(small, "Inputs!H2=7")) fails Damage { message: message }
}

test "a note that continues a block's labels is refused, as is one among its numbers" {
  (note, cell) = each(("F4", "F5"), ("B8", "C8"), ("D6", "D6"))
  message = "Inputs!{cell} is labeled as an input, but has no plain number"
  expect Sent.read(workbook_of(small, "Inputs!{note}=why")) fails Damage { message: message }
}

test "a workbook that isn't as it was built is refused" {
  (typing, cell) = each(
    ("Inputs!A1=Mine", "Inputs!A1"),
    ("Results!A1=Mine", "Results!A1"),
    ("Inputs!A3=", "Inputs!A3"),
    ("Inputs!A9=", "Inputs!A9"),
    ("+row:Inputs!A13 Inputs!C16= Inputs!D16= Inputs!E16=", "Inputs!A13"),
    ("Inputs!B10=Team", "Inputs!B10"),
    ("Inputs!B6=", "Inputs!A7"),
    ("Inputs!B6=Web", "Inputs!C6"),
    ("Inputs!D4=Junior", "Inputs!D4"),
  )
  message = "{cell} isn't as `build` writes it"
  expect Sent.read(workbook_of(small, typing)) fails Damage { message: message }
}

test "a model with no inputs has just formulas" {
  sent = Sent.read(workbook_of("a = 1"))
  expect sent.fields.is_empty() and sent.formulas.map(at => at.full_name()) == ["Results!C5"]
}

test "every input cell that was built has to hold a plain number" {
  source = ending_with(each(every_shape.lines()))
  compiled = compile(source)
  for at in compiled.layout.cells(compiled.model) {
    message = "{at.full_name()} is labeled as an input, but has no plain number"
    for typed in ["", "tbd", "=0"] {
      sent = workbook_of(source, "{at.full_name()}={typed}")
      expect Sent.read(sent) fails Damage { message: message }
    }
  }
}
