// How a returned workbook differs from the one that was sent.
import ./address { Address }
import ./model { Role }
import ./number { Number }
import ./saved { Grid, Saved }
import ./sent { Field, Sent }
import ./sheets { no_inputs_sheet }

pub type Change = number(Number) | no_number

// An input cell is known by its index in `Sent.fields`.
pub data Changes {
  cells: Map<Size, Change> = Map(),

  // The first cell of each input that has no row labels, and nothing in any cell. Its row may have
  // moved, with no label to show that, so its cells don't count as changed to 0.
  empty_inputs: Set<Size> = Set(),
}

// Once a label has moved, there's no telling which entry a cell belongs to.
pub type Inputs = changed(Changes) | moved(at: Address, label: Text)

// A number that isn't collected, or a sheet that can't be searched for them.
pub type Warning = over_formula(Address) | stray(Address) | missing(Role)

pub data Reply { name: Text, inputs: Inputs, warnings: List<Warning> }

pub fn read_reply(sent: Sent, name: Str, bytes: [u8]) -> Reply {
  saved = Saved.open(bytes)
  if sent.sheets.has(:input) and not saved.has(:input) { fail no_inputs_sheet() }

  grid = saved.inputs()
  inputs = compare(sent, grid)
  var warnings = List<Warning>()
  if inputs is :changed(_) {
    for at in sent.stray_numbers(grid) { warnings.push(:stray(at)) }
  }

  for sheet in [Role.result, Role.step] {
    if sent.sheets.has(sheet) and not saved.has(sheet) { warnings.push(:missing(sheet)) }
    saved.each_cell(sheet, (at, cell) => {
      if not cell.is_typed_number() { return }
      warnings.push(if sent.formulas.has(at) { :over_formula(at) } else { :stray(at) })
    })
  }

  Reply { name, inputs, warnings }
}

spec fn is_all_empty(sent: Sent, grid: Grid, field: Field) -> Bool {
  field.labels.down.is_empty() and every other in sent.fields {
    if other.labels.input == field.labels.input { grid.cell(other.at).value is :blank }
  }
}

// An input cell has a change unless it holds the number that was sent, or its whole input is empty.
spec fn is_change(change: Change?, sent: Sent, grid: Grid, field: Field) -> Bool {
  if is_all_empty(sent, grid, field) { return change is none }
  returned = grid.cell(field.at).number()
  match change {
    none => returned == field.number
    some(:no_number) => returned is none
    some(:number(number)) => returned == number and number != field.number
  }
}

// Whether these are cells of empty inputs, and each empty input has one of them.
spec fn are_empty_inputs(indexes: Set<Size>, sent: Sent, grid: Grid) -> Bool {
  every index, field in sent.fields {
    if is_all_empty(sent, grid, field) {
      has_cell_of(sent, indexes, field.labels.input)
    } else {
      not indexes.has(index)
    }
  }
}

spec fn has_cell_of(sent: Sent, indexes: Set<Size>, input: Text) -> Bool {
  any index in indexes {
    index < sent.fields.size and sent.fields[index].labels.input == input
  }
}

fn compare(sent: Sent, grid: Grid) -> Inputs {
  claim (result is :changed(_)) == every label in sent.labels { grid.label(label.0) == label.1 }

  claim if result is :changed(changes) {
    every index, field in sent.fields { is_change(changes.cells.get(index), sent, grid, field) }
  }

  claim if result is :changed(changes) { are_empty_inputs(changes.empty_inputs, sent, grid) }

  for (at, label) in sent.labels {
    if grid.label(at) != label { return :moved(at, label) }
  }

  filled = filled_inputs(sent, grid)
  :changed(Changes {
    cells: changed_cells(sent, grid, filled),
    empty_inputs: empty_inputs(sent, filled),
  })
}

fn changed_cells(sent: Sent, grid: Grid, filled: Set<Text>) -> Map<Size, Change> {
  proved require every field in sent.fields {
    is_in_empty_input(field, filled) == is_all_empty(sent, grid, field)
  }

  claim every index, field in sent.fields { is_change(result.get(index), sent, grid, field) }

  var changes = Map<Size, Change>()
  for index, field in sent.fields {
    invariant every done, _ in changes { done < index }
    invariant every done in 0..index { is_change(changes.get(done), sent, grid, sent.fields[done]) }

    if is_in_empty_input(field, filled) { continue }
    match grid.cell(field.at).number() {
      some(number) => if number != field.number { changes[index] = :number(number) }
      none => changes[index] = :no_number
    }
  }

  changes
}

// Returns the first cell of each.
fn empty_inputs(sent: Sent, filled: Set<Text>) -> Set<Size> {
  claim every index, field in sent.fields {
    if is_in_empty_input(field, filled) {
      has_cell_of(sent, result, field.labels.input)
    } else {
      not result.has(index)
    }
  }

  var names = Set<Text>(), firsts = Set<Size>()
  for index, field in sent.fields {
    invariant every name in names { has_cell_of(sent, firsts, name) }
    invariant every first in firsts {
      first < index and is_in_empty_input(sent.fields[first], filled)
    }

    if is_in_empty_input(field, filled) and names.add(field.labels.input) { firsts.add(index) }
  }

  firsts
}

fn is_in_empty_input(field: Field, filled: Set<Text>) -> Bool {
  field.labels.down.is_empty() and not filled.has(field.labels.input)
}

// The names of the inputs that have something in any of their cells.
fn filled_inputs(sent: Sent, grid: Grid) -> Set<Text> {
  claim every name: Text {
    result.has(name) == any field in sent.fields {
      field.labels.input == name and grid.cell(field.at).value is not :blank
    }
  }

  var names = Set<Text>()
  for field in sent.fields {
    if grid.cell(field.at).value is not :blank { names.add(field.labels.input) }
  }

  names
}

pub fn Reply.change_to(self, index: Size) -> read Change? {
  :changed(changes) = @inputs else return none
  changes.cells.get(index)
}

pub fn Reply.has_empty_input_at(self, index: Size) -> Bool {
  @inputs is :changed(changes) and changes.empty_inputs.has(index)
}
