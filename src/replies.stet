// How a returned workbook differs from the one that was sent.
import ./address { Address }
import ./damage { damage }
import ./model { Role }
import ./number { Number }
import ./saved { Grid, Saved }
import ./sent { Field, Sent }

// `all_empty` is for each cell of an input that has no row labels and nothing in its cells. Its row
// may have moved, and there's no label to show that.
pub type Change = number(Number) | no_number | all_empty

// Changes are found by their position in the sent fields. Once a label has moved, there's no
// telling which entry a cell belongs to.
pub type Inputs = changed(Map<Size, Change>) | moved(at: Address, label: Text)

// A number that isn't collected, or a sheet that can't be searched for them.
pub type Warning = over_formula(Address) | stray(Address) | missing(Role)

pub data Reply { name: Text, inputs: Inputs, warnings: List<Warning> }

pub fn read_reply(sent: Sent, name: Str, bytes: [u8]) -> Reply {
  saved = Saved.open(bytes)
  if sent.sheets.has(:input) and not saved.has(:input) { fail damage("it has no Inputs sheet") }

  grid = saved.inputs()
  inputs = compare(sent, grid)
  var warnings = List<Warning>()
  if inputs is :changed(_) {
    for at in sent.stray_numbers(grid) { warnings.push(:stray(at)) }
  }

  for sheet in [Role.result, Role.step] {
    if sent.sheets.has(sheet) and not saved.has(sheet) { warnings.push(:missing(sheet)) }
    saved.each_cell(sheet, (at, cell) => {
      if not cell.is_typed_number() { return }
      warnings.push(if sent.formulas.has(at) { :over_formula(at) } else { :stray(at) })
    })
  }

  Reply { name, inputs, warnings }
}

pub fn Warning.message(self, workbook: Str) -> Text {
  (at, why) = match self {
    :over_formula(cell) => (cell, "was typed over a formula")
    :stray(cell) => (cell, "is outside the input cells")
    :missing(sheet) => return "{workbook} has no {sheet.sheet} sheet to check for typed numbers"
  }

  "the number at {at.full_name()} in {workbook} {why}, and isn't collected"
}

spec fn is_all_empty(sent: Sent, grid: Grid, field: Field) -> Bool {
  field.labels.down.is_empty() and every other in sent.fields {
    if other.labels.input == field.labels.input { grid.cell(other.at).value is :blank }
  }
}

// An input cell has a change unless it holds the number that was sent.
spec fn is_change(change: Change?, sent: Sent, grid: Grid, field: Field) -> Bool {
  if is_all_empty(sent, grid, field) { return change is some(:all_empty) }
  returned = grid.cell(field.at).number()
  match change {
    none => returned == field.number
    some(:no_number) => returned is none
    some(:number(number)) => returned == number and number != field.number
    some(:all_empty) => false
  }
}

fn compare(sent: Sent, grid: Grid) -> Inputs {
  claim (result is :changed(_)) == every label in sent.labels { grid.label(label.0) == label.1 }

  claim if result is :changed(changes) {
    every index, field in sent.fields { is_change(changes.get(index), sent, grid, field) }
  }

  for (at, label) in sent.labels {
    if grid.label(at) != label { return :moved(at, label) }
  }

  filled = filled_inputs(sent, grid)
  var changes = Map<Size, Change>()
  for index, field in sent.fields {
    invariant every done, _ in changes { done < index }
    invariant every done in 0..index { is_change(changes.get(done), sent, grid, sent.fields[done]) }

    if field.labels.down.is_empty() and not filled.has(field.labels.input) {
      changes[index] = :all_empty
      continue
    }

    match grid.cell(field.at).number() {
      some(number) => if number != field.number { changes[index] = :number(number) }
      none => changes[index] = :no_number
    }
  }

  :changed(changes)
}

// The names of the inputs that have something in any of their cells.
fn filled_inputs(sent: Sent, grid: Grid) -> Set<Text> {
  claim every name: Text {
    result.has(name) == any field in sent.fields {
      field.labels.input == name and grid.cell(field.at).value is not :blank
    }
  }

  var names = Set<Text>()
  for field in sent.fields {
    if grid.cell(field.at).value is not :blank { names.add(field.labels.input) }
  }

  names
}

pub fn Reply.change_to(self, field: Size) -> read Change? {
  :changed(changes) = @inputs else return none
  changes.get(field)
}
