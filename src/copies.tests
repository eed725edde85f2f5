// Workbooks for tests to send out and get back.
import ./address { Address }
import ./archive { Archive }
import ./cell_formula { parse_cell }
import ./compiler { compile }
import ./excel { encode }
import ./model { Role }
import ./number
import ./unpacking { unpack }
import ./workbook { Cell, Content, Workbook }

// Tests draw cells from these ranges, which reach just beyond a small model's blocks.
pub type Row = Size where it < 14
pub type Column = Size where it < 6

// What somebody might do at a cell, as a step for `workbook_of`.
pub table Tidying | step: Str {
  insert_row      | "+row:CELL"
  delete_row      | "-row:CELL"
  insert_column   | "+column:CELL"
  delete_column   | "-column:CELL"
  empty           | "CELL="
  text            | "CELL=Mine"
  date            | "CELL=46569"
  formula         | "CELL==0"
}

pub fn Tidying.step_at(self, at: Address) -> Text { @step.replace("CELL", at.full_name()) }

// Builds the model, and then takes each step, as somebody might in a spreadsheet.
// - "Inputs!C5=3", "Inputs!C6=ask_me", "Inputs!C7==3" and "Inputs!C8=" type into a cell, with `_`
//   for a space.
// - "+row:Inputs!C5" inserts a row before that cell's, and "-row:Inputs!C5" deletes its row. There
//   are also "+column:", "-column:" and "-sheet:". None of them changes a formula's references.
pub fn workbook_of(source: Str, steps: Str = "") -> List<u8> {
  var workbook = copy compile(source).workbook
  for step in steps.words() {
    if step.cut('=') is (name, some(typed)) {
      workbook.put(cell_named(name), Cell { content: content_of(typed) })
    } else {
      (action, some(name)) = step.cut(':') else panic("expected CELL=TEXT or ACTION:CELL")
      workbook = rearranged(workbook, action, cell_named(name))
    }
  }

  encode(workbook)
}

pub fn cell_named(name: Str) -> Address { parse_cell(name) else panic("expected a cell") }

fn content_of(typed: Str) -> Content {
  if typed.is_empty() { return :empty }
  value = number.parse_saved(typed.trim_prefix("=")) else return :label(typed.replace("_", " "))
  if typed.strip_prefix("=") is some(formula) { :formula(formula, value) } else { :input(value) }
}

fn rearranged(workbook: Workbook, action: Str, target: Address) -> Workbook {
  var moved = Workbook.new()
  for sheet in Role.all {
    for row, cells in workbook.rows(sheet) {
      for column, cell in cells {
        at = destination(Address { sheet, row, column }, action, target) else continue
        moved.put(at, cell)
      }
    }
  }

  moved
}

// Returns none if the cell is deleted.
fn destination(at: Address, action: Str, target: Address) -> Address? {
  if at.sheet != target.sheet { return at }
  is_insert = action.starts_with("+")
  match action {
    "+row" | "-row" => Address { ..at, row: try shifted(at.row, target.row, is_insert) }
    "+column" | "-column" => Address {
      ..at,
      column: try shifted(at.column, target.column, is_insert),
    }
    "-sheet" => none
    else => panic("expected an action")
  }
}

fn shifted(line: Size, target: Size, is_insert: Bool) -> Size? {
  if line < target { return line }
  if is_insert { line + 1 } else if line > target { line - 1 } else { none }
}

// Formulas follow the sheet to its new name, as they do in a spreadsheet.
pub fn renamed(workbook: [u8], sheet: Role, name: Str) -> List<u8> {
  var archive = Archive.new()
  for path, file in unpack(workbook) {
    listed = file.replace("name=\"{sheet.sheet}\"", "name=\"{name}\"")
    archive.add(path, listed.replace("{sheet.sheet}!", "'{name}'!"))
  }

  archive.finish()
}

test "inserting or deleting moves the cells beyond" {
  (step, expected) = each(
    ("+row:Inputs!A9", "Inputs!F10=7"),
    ("-row:Inputs!A8", "Inputs!F8=7"),
    ("+column:Inputs!F1", "Inputs!G9=7"),
    ("-column:Inputs!E1", "Inputs!E9=7"),
    ("-row:Inputs!A9", ""),
  )
  expect workbook_of("input a = 1", "Inputs!F9=7 {step}") == workbook_of("input a = 1", expected)
}
