// Reads the workbook that was sent out: its input cells, their labels, and where its formulas are.
// Its model may have changed since, so the blocks are found from the sheet alone.
import ./address { Address }
import ./blocks { first_block_row, gap_rows, label_columns, label_rows }
import ./damage { Damage, damage }
import ./generation { label_column, name_in_title, sheet_title, value_heading }
import ./model { Role }
import ./number { Number }
import ./saved { Grid, Saved }
import ./shapes { Axis }
import ./sheets { sheets_as_built }
import ./tokens { is_month, spell_name }

// What the sheet calls an input cell. `down` has its row's labels from left to right, and `across`
// its column's, which doesn't say whether it's a grade or a month.
pub data Labels { input: Text, down: List<(Axis, Text)>, across: Text? }

// An input cell, and the number that it was sent with.
pub data Field { at: Address, labels: Labels, number: Number }

// The labels and the fields are those of the Inputs sheet, row by row.
pub type Sent {
  pub readonly sheets: List<Role>,  // including any that the planner has renamed
  pub readonly labels: List<(Address, Text)> = [],
  pub readonly fields: List<Field> = [],
  pub readonly formulas: Set<Address> = Set(),
}

pub fn Sent.read(bytes: [u8]) -> Sent {
  saved = Saved.open(bytes)
  var sent = Sent { sheets: sheets_as_built(saved) }
  if saved.has(:input) { sent.read_inputs(saved.inputs()) }
  for sheet in [Role.result, Role.step] {
    if saved.has(sheet) { sent.read_formulas(saved, sheet) }
  }

  sent
}

fn not_as_built(at: Address) -> Damage { damage("{at.full_name()} isn't as `build` writes it") }

fn on_inputs(row: Size, column: Size) -> Address { Address { sheet: :input, row, column } }

fn Sent.read_formulas(edit self, saved: Saved, sheet: Role) {
  corner = Address { sheet, row: 0, column: 0 }
  var has_title = false
  saved.each_cell(sheet, (at, cell) => {
    if at == corner { has_title = cell.value == :text(sheet_title(sheet)) }
    if cell.formula is not none { @formulas.add(at) }
  })

  if not has_title { fail not_as_built(corner) }
}

fn Sent.read_inputs(edit self, grid: Grid) {
  // Rule 8 in NOTES.md: no number is passed over, since a head's edit to it would be lost.
  claim if succeeds {
    every at: Address {
      if grid.cell(at).is_typed_number() {
        any field in @fields { field.at == at }
      }
    }
  }

  corner = on_inputs(0, 0)
  if @read_label(grid, corner) != sheet_title(:input) { fail not_as_built(corner) }

  var next = on_inputs(first_block_row, 0), names = Set<Text>()
  while grid.label(next) is some(title) and name_in_title(title) is some(name) {
    if names.has(name) { fail not_as_built(next) }
    names.add(name)
    next.row = @read_block(grid, name, next.row) + gap_rows
  }

  // Both checks are needed. Only the first sees a missed block that has no plain numbers left, and
  // it names the cell where a title belongs. Only the second sees numbers that were cut off from a
  // block that was read, as by a blank row.
  if has_missed_block(grid, names.size, next.row) { fail not_as_built(next) }
  if @stray_numbers(grid).first() is some(at) {
    fail damage("{at.full_name()} has a number, but isn't labeled as an input")
  }
}

// The plain numbers on an Inputs sheet that aren't in any input's cell.
pub fn Sent.stray_numbers(self, grid: Grid) -> List<Address> {
  claim every at: Address {
    result.has(at)
      == (grid.cell(at).is_typed_number() and every field in @fields { field.at != at })
  }

  input_cells = Set.of(@fields.map(field => field.at))
  grid.cells.keys().filter(at => not input_cells.has(at) and grid.cell(at).is_typed_number())
}

// Reading stopped for want of a title in `title_row`, which may have been reworded or moved.
fn has_missed_block(grid: Grid, blocks_read: Size, title_row: Size) -> Bool {
  // An Inputs sheet is built with at least one block.
  if blocks_read == 0 { return true }

  // If only a block's title was reworded, its first number is still in place.
  if grid.cell(on_inputs(title_row + label_rows, label_columns)).is_typed_number() { return true }

  // If a block has moved, its title is in another row.
  grid.cells.count((at, _) => starts_a_block(grid, at)) > blocks_read
}

// A grade or a note could read like a title, but has no headings below it.
fn starts_a_block(grid: Grid, at: Address) -> Bool {
  at.column == 0
    and grid.label(at) is some(title)
    and name_in_title(title) is not none
    and grid.label(on_inputs(at.row + 1, label_columns)) is not none
}

fn Sent.read_label(edit self, grid: Grid, at: Address) -> Text {
  text = grid.label(at) else fail not_as_built(at)
  @labels.push((at, text))
  text
}

// Returns the row after the block's last.
fn Sent.read_block(edit self, grid: Grid, input: Str, title_row: Size) -> Size {
  first_row = title_row + label_rows
  heading_row = first_row - 1
  axes = find_axes(grid, heading_row)
  (end_row, end_column) = (find_end_row(grid, first_row, axes), find_end_column(grid, first_row))
  _ = @read_label(grid, on_inputs(title_row, 0))
  for axis in axes {
    _ = @read_label(grid, on_inputs(heading_row, label_column(axis)))
  }

  var headings = Set<Text>()
  for column in label_columns..end_column {
    at = on_inputs(heading_row, column)
    if not headings.add(@read_label(grid, at)) { fail not_as_built(at) }
  }

  var across: List<Text?> = headings.map(heading => some(heading)), rows = Set<List<(Axis, Text)>>()
  if headings.keys() == [value_heading] { across = [none] }

  for row in first_row..end_row {
    down = axes.map(axis => (axis, @read_label(grid, on_inputs(row, label_column(axis)))))
    if not rows.add(down) { fail not_as_built(on_inputs(row, label_columns)) }
    for offset, heading in across {
      at = on_inputs(row, label_columns + offset)
      number = plain_number(grid, at)
      @fields.push(Field { at, labels: Labels { input, down, across: heading }, number })
    }
  }

  end_row
}

// Any other text to the left of the headings may be an axis's name that has been reworded.
fn find_axes(grid: Grid, heading_row: Size) -> List<Axis> {
  [Axis.grade, Axis.department].filter(axis => {
    at = on_inputs(heading_row, label_column(axis))
    heading = grid.label(at) else return false
    if heading != axis.name { fail not_as_built(at) }
    true
  })
}

fn plain_number(grid: Grid, at: Address) -> Number {
  cell = grid.cell(at)
  if cell.is_typed_number() and cell.number() is some(number) { return number }
  fail damage("{at.full_name()} is labeled as an input, but has no plain number")
}

// A block runs as far as its labels do. A note that continues them can't be told from a label whose
// numbers have been removed.
fn find_end_row(grid: Grid, first_row: Size, axes: [Axis]) -> Size {
  var end = first_row + 1
  column = label_column(axes.last() else return end)
  while grid.label(on_inputs(end, column)) is not none { end += 1 }
  end
}

fn find_end_column(grid: Grid, first_row: Size) -> Size {
  var end = label_columns + 1
  while grid.label(on_inputs(first_row - 1, end)) is not none { end += 1 }
  end
}

// As `Model.describe` would name the entry, for when no model has it.
pub fn Labels.text(self) -> Text {
  var names = @down.reversed().map(((_, name)) => spell_name(name))
  if @across is some(name) {
    names.push(if is_month(name) { name } else { spell_name(name) })
  }

  if names.is_empty() { @input } else { "{@input}[{names.join(", ")}]" }
}
