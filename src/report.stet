// Describes a compiled model for the terminal.
import unicode { Align, format_table }
import ./address { Address, column_name }
import ./blocks { Block, label_columns }
import ./compiler { Compiled }
import ./drift { Drift }
import ./model { Entry }
import ./number { Number }
import ./workbook { Cell, Format }

// A line for each variable, with its dimensions and its cells.
pub fn outline(compiled: Compiled) -> Text {
  var rows = List<List<Text>>()
  for position, variable in compiled.model.variables {
    cells = range_of(compiled.layout.block(position))
    rows.push([cells, variable.title() + variable.shape.text()])
  }

  format_table(rows, [])
}

fn range_of(block: Block) -> Text {
  first = Address { sheet: block.sheet, row: block.first_row(), column: label_columns }
  last = Address { ..first, row: block.end_row() - 1, column: block.end_column() - 1 }
  if first == last { first.full_name() } else { "{first.full_name()}:{last.local_name()}" }
}

pub fn summary(compiled: Compiled) -> Text {
  inputs = compiled.model.variables.sum(variable => {
    if variable.role is :input { compiled.model.dimensions.entry_count(variable.shape) } else { 0 }
  })

  formulas = compiled.solution.values.size - inputs
  "{inputs.with_noun("input", "inputs")} and {formulas.with_noun("formula", "formulas")} match the model exactly"
}

// An entry's definition and formula, with the cells that it reads and the cells that read it.
pub fn trace_of(compiled: Compiled, id: Size) -> Text {
  dependencies = compiled.solution.dependencies
  entry = dependencies.entry(compiled.model, id)
  at = compiled.layout.cell(compiled.model, entry)
  (cells, block) = (compiled.workbook.rows(at.sheet), compiled.layout.block(entry.variable))
  var text = "{compiled.model.describe(entry)} is {approximate(compiled.solution.values[id])}\n"
  text.add("model: {cell_text(cells[block.title_row][0], false)}\n")
  text.add("cell:  {at.full_name()} {cell_text(cells[at.row][at.column], true)}\n")

  var readers = List<u32>()
  for other in dependencies.order.sorted() {
    if dependencies.reads(other).any(source => source == id) { readers.push(other) }
  }

  text.add(entry_list(compiled, "reads", Set.of(dependencies.reads(id)).keys()))
  text + entry_list(compiled, "read by", readers)
}

fn entry_list(compiled: Compiled, heading: Str, ids: [u32]) -> Text {
  if ids.is_empty() { return "" }
  rows: List<List<Text>> = ids.map(id => {
    entry = compiled.solution.dependencies.entry(compiled.model, id)
    at = compiled.layout.cell(compiled.model, entry)
    ["", at.full_name(), compiled.model.describe(entry), approximate(compiled.solution.values[id])]
  })

  "{heading}:\n{format_table(rows, [])}"
}

pub fn drift_warning(compiled: Compiled, drift: Drift) -> Text {
  exact = approximate(compiled.solution.value(compiled.model, drift.entry))
  binary = if drift.binary is some(value) { "{value}" } else { "an error" }
  "{compiled.model.describe(drift.entry)} is {exact}, but a spreadsheet calculates in binary, and "
    + "may show {binary} in {drift.at.full_name()}; "
    + "try round(..., 9) on what it rounds or compares"
}

// An exact value can have thousands of digits.
fn approximate(value: Number) -> Text {
  if value.rounded(6, :down) == value { value.exact_text() } else { "about {value.to_fixed(6)}" }
}

// A variable's block as it is on its sheet, with row numbers and column letters.
pub fn grid(compiled: Compiled, variable: Size, shows_formulas: Bool) -> Text {
  block = compiled.layout.block(variable)
  cells = compiled.workbook.rows(block.sheet)
  letters = List.filled_by(block.end_column(), column => column_name(column))
  var rows: List<List<Text>> = [["{block.sheet.sheet}"] + letters]
  for row in block.title_row + 1..block.end_row() {
    rows.push(["{row + 1}"] + cells[row].map(cell => cell_text(cell, shows_formulas)))
  }

  alignments: List<Align> = List.filled_by(1 + block.end_column(), column => {
    if column > label_columns and not shows_formulas { Align.right } else { Align.left }
  })

  "{cell_text(cells[block.title_row][0], false)}\n{format_table(rows, alignments)}"
}

// Writes a number as `grid` would, if the entry had it.
pub fn as_shown(compiled: Compiled, entry: Entry, value: Number) -> Text {
  at = compiled.layout.cell(compiled.model, entry)
  formatted(value, compiled.workbook.rows(at.sheet)[at.row][at.column].style.format)
}

fn cell_text(cell: Cell, shows_formulas: Bool) -> Text {
  match cell.content {
    :empty => ""
    :label(text) => "  ".repeat(cell.style.indent) + text
    :formula(text, _) if shows_formulas => "={text}"
    :input(value) | :formula(_, value) => formatted(value, cell.style.format)
  }
}

fn formatted(value: Number, format: Format) -> Text {
  match format {
    :general => value.exact_text()
    :percent => "{value.times(number.of(100)).exact_text()}%"
    :whole => value.to_fixed(0).with_commas()
    :fraction => value.to_fixed(4)
    :decimal => value.to_fixed(2).with_commas()
  }
}
