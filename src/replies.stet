// How a returned workbook differs from the one that was sent.
import ./address { Address }
import ./damage { damage }
import ./model { Role }
import ./number { Number }
import ./saved { Grid, Saved }
import ./sent { Sent }

pub type Change = number(Number) | no_number

// Changes are found by their position in the sent fields. Once a label has moved, there's no
// telling which entry a cell belongs to.
pub type Inputs = changed(Map<Size, Change>) | moved(at: Address, label: Text)

// `overwritten` has the formulas that numbers were typed over.
pub data Reply { name: Text, inputs: Inputs, overwritten: List<Address> }

pub fn read_reply(sent: Sent, name: Str, bytes: [u8]) -> Reply {
  saved = Saved.open(bytes)
  needed: Role = if sent.fields.is_empty() { :result } else { :input }
  if not saved.has(needed) { fail damage("it has no {needed.sheet} sheet") }

  var overwritten = List<Address>()
  for sheet in [Role.result, Role.step] {
    saved.each_cell(sheet, (at, cell) => {
      if cell.is_typed_number() and sent.formulas.has(at) { overwritten.push(at) }
    })
  }

  Reply { name, inputs: compare(sent, saved.inputs()), overwritten }
}

// An input cell has a change unless it holds the number that was sent.
spec fn is_change(change: Change?, sent: Number, returned: Number?) -> Bool {
  match change {
    none => returned == sent
    some(:no_number) => returned is none
    some(:number(number)) => returned == number and number != sent
  }
}

fn compare(sent: Sent, grid: Grid) -> Inputs {
  claim (result is :changed(_)) == every label in sent.labels { grid.label(label.0) == label.1 }

  claim if result is :changed(changes) {
    every index, field in sent.fields {
      is_change(changes.get(index), field.number, grid.cell(field.at).number())
    }
  }

  for (at, label) in sent.labels {
    if grid.label(at) != label { return :moved(at, label) }
  }

  var changes = Map<Size, Change>()
  for index, field in sent.fields {
    invariant every done, _ in changes { done < index }
    invariant every done in 0..index {
      is_change(
        changes.get(done),
        sent.fields[done].number,
        grid.cell(sent.fields[done].at).number(),
      )
    }

    match grid.cell(field.at).number() {
      some(number) => if number != field.number { changes[index] = :number(number) }
      none => changes[index] = :no_number
    }
  }

  :changed(changes)
}

pub fn Reply.change_to(self, field: Size) -> read Change? {
  :changed(changes) = @inputs else return none
  changes.get(field)
}
