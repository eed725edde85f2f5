// Checks a workbook against its model.
//
// Each formula is calculated from the values stored in the cells that it refers to. That shows that
// a full recalculation gives the same values, because the references are also checked to be the
// model's, which have no circles.
import ./address { Address }
import ./calculator { calculate }
import ./cell_formula
import ./evaluation { Solution }
import ./layout { Layout }
import ./model { Model, Role }
import ./workbook { Workbook }

pub table Flaw     | message: Str {
  wrong_kind       | "should hold an input and doesn't, or a formula and doesn't"
  wrong_value      | "doesn't hold its model entry's value"
  unreadable       | "has a formula that can't be read"
  wrong_references | "doesn't refer to just the cells that its model entry depends on"
  wrong_result     | "doesn't calculate to its model entry's value"
  stray            | "holds a number or is editable, but isn't in the model"
}

pub data Mismatch { at: Address, flaw: Flaw }

pub fn first_mismatch(
  model: Model,
  layout: Layout,
  solution: Solution,
  workbook: Workbook,
) -> Mismatch? {
  cells = layout.cells(model)
  for id, at in cells {
    is_input = model.variables[solution.dependencies.entry(model, id).variable].role is :input
    flaw = if is_input {
      input_flaw(solution, workbook, id, at)
    } else {
      formula_flaw(solution, workbook, cells, id)
    }

    if flaw is some(found) { return Mismatch { at, flaw: found } }
  }

  Mismatch { at: try first_stray(workbook, cells), flaw: :stray }
}

fn input_flaw(solution: Solution, workbook: Workbook, id: Size, at: Address) -> Flaw? {
  cell = workbook.get(at) else return :wrong_kind
  :input(value) = cell.content else return :wrong_kind
  if cell.style.look is not :editable { return :wrong_kind }
  if value != solution.values[id] { :wrong_value } else { none }
}

fn formula_flaw(solution: Solution, workbook: Workbook, cells: [Address], id: Size) -> Flaw? {
  cell = workbook.get(cells[id]) else return :wrong_kind
  :formula(text, stored) = cell.content else return :wrong_kind
  if cell.style.look is :editable { return :wrong_kind }
  if stored != solution.values[id] { return :wrong_value }
  formula = cell_formula.parse(text, cells[id].sheet) else return :unreadable

  // Equal values aren't enough: a wrong reference may happen to have the right value until somebody
  // edits an input.
  expected = solution.dependencies.reads(id).map(source => cells[source])
  if in_order(formula.references()) != in_order(expected) { return :wrong_references }

  calculated = calculate(formula, at => copy try workbook.value(at))
  if calculated != solution.values[id] { :wrong_result } else { none }
}

fn in_order(cells: [Address]) -> List<Address> {
  cells.sorted_by(at => (Int(at.sheet), at.row, at.column))
}

fn first_stray(workbook: Workbook, cells: [Address]) -> Address? {
  expected = Set.of(cells)
  for sheet in Role.all {
    for row, row_cells in workbook.rows(sheet) {
      for column, cell in row_cells {
        at = Address { sheet, row, column }
        if not cell.is_decoration() and not expected.has(at) { return at }
      }
    }
  }

  none
}
