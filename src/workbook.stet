// Sheets of cells, which know nothing about the model that they came from.
import ./address { Address }
import ./model { Role }
import ./number { Number }

// A formula has no leading `=`, and keeps the value that's shown until it's recalculated.
pub type Content = empty | label(Text) | input(Number) | formula(text: Text, value: Number)

pub type Look = plain | title | heading | subtotal | editable
pub type Format = general | whole | decimal | fraction | percent

pub data Style {
  look: Look = :plain,
  format: Format = :general,
  indent: Size = 0,
  is_right: Bool = false,
}

pub data Cell { content: Content = :empty, style: Style = Style {} }

// Whether the cell holds no number, and doesn't ask for one.
pub fn Cell.is_decoration(self) -> Bool {
  @content is :empty | :label(_) and @style.look is not :editable
}

pub type Workbook { sheets: List<List<List<Cell>>> }
  claim @sheets.size == Role.all.size

pub fn Workbook.new() -> Workbook { Workbook { sheets: Role.all.map(_ => List<List<Cell>>()) } }

// A row ends at its last cell, so rows differ in length.
pub fn Workbook.rows(self, sheet: Role) -> [List<Cell>] { @sheets[Int(sheet)] }

pub fn Workbook.get(self, at: Address) -> read Cell? {
  (try @rows(at.sheet).get(at.row)).get(at.column)
}

pub fn Workbook.put(edit self, at: Address, take cell: Cell) {
  edit rows = @sheets[Int(at.sheet)]
  rows.grow_to(at.row + 1, [])
  rows[at.row].grow_to(at.column + 1, Cell {})
  rows[at.row][at.column] = cell
}

// Returns none if the cell holds no number.
pub fn Workbook.value(self, at: Address) -> read Number? {
  match (try @get(at)).content {
    :input(value) | :formula(_, value) => value
    :empty | :label(_) => none
  }
}
