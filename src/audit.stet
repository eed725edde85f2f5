// Checks a workbook against its model.
//
// Each formula is calculated from the values stored in the cells that it refers to. That shows that
// a full recalculation gives the same values, because the references are also checked to be the
// model's, which have no circles.
import ./address { Address }
import ./calculator { calculate }
import ./cell_formula { Formula }
import ./evaluation { Solution }
import ./layout { Layout }
import ./model { Entry, Model, Role }
import ./number { Number }
import ./workbook { Workbook }

pub table Flaw     | message: Str {
  wrong_kind       | "should hold an input and doesn't, or a formula and doesn't"
  wrong_value      | "doesn't hold its model entry's value"
  unreadable       | "has a formula that can't be read"
  wrong_references | "doesn't refer to just the cells that its model entry depends on"
  wrong_result     | "doesn't calculate to its model entry's value"
  stray            | "holds a number or is editable, but isn't in the model"
}

pub data Mismatch { at: Address, flaw: Flaw }

// What passing the audit means. `cells` has the cell for each id.
pub spec fn is_faithful(
  model: Model,
  solution: Solution,
  workbook: Workbook,
  cells: [Address],
) -> Bool {
  cells.size == solution.values.size
    and (every at: Address { not is_stray(workbook, cells, at) })
    and every id in 0..cells.size { holds_entry(model, solution, workbook, cells, id) }
}

pub spec fn holds_entry(
  model: Model,
  solution: Solution,
  workbook: Workbook,
  cells: [Address],
  id: Size,
) -> Bool {
  require id < cells.size, id < solution.values.size

  (at, value) = (cells[id], solution.values[id])
  every entry: Entry {
    if model.has_entry(entry) and model.id_of(entry) == id {
      if model.variables[entry.variable].role is :input {
        holds_input(workbook, at, value)
      } else {
        holds_formula(workbook, at, value)
          and refers_to_just(workbook, at, cells, solution.dependencies.reads(id))
      }
    }
  }
}

pub spec fn holds_input(workbook: Workbook, at: Address, value: Number) -> Bool {
  cell = workbook.get(at) else return false
  cell.content is :input(stored) and stored == value and cell.style.look is :editable
}

// Whether the cell shows this value, and its formula calculates to it.
pub spec fn holds_formula(workbook: Workbook, at: Address, value: Number) -> Bool {
  cell = workbook.get(at) else return false
  cell.content is :formula(_, stored)
    and stored == value
    and cell.style.look is not :editable
    and formula_at(workbook, at) is some(formula)
    and calculate_in(workbook, formula) == value
}

pub spec fn formula_at(workbook: Workbook, at: Address) -> Formula? {
  :formula(text, _) = (try workbook.get(at)).content else return none
  cell_formula.parse(text, at.sheet)
}

// Whether the cell's formula refers to the cell of each of these ids, as often as it's listed.
pub spec fn refers_to_just(workbook: Workbook, at: Address, cells: [Address], ids: [u32]) -> Bool {
  formula = formula_at(workbook, at) else return false
  ids.all(id => id < cells.size) and is_permutation(formula.references(), ids.map(id => cells[id]))
}

pub spec fn is_stray(workbook: Workbook, cells: [Address], at: Address) -> Bool {
  workbook.get(at) is some(cell)
    and (cell.content is :input(_) | :formula(_, _) or cell.style.look is :editable)
    and not cells.has(at)
}

pub fn first_mismatch(
  model: Model,
  layout: Layout,
  solution: Solution,
  workbook: Workbook,
) -> Mismatch? {
  proved require layout.is_for(model), solution.solves(model)
  claim if result is none {
    any cells: List<Address> {
      layout.is_listed_in(model, cells) and is_faithful(model, solution, workbook, cells)
    }
  }

  cells = layout.cells(model)
  for id, at in cells {
    invariant every done in 0..id { holds_entry(model, solution, workbook, cells, done) }

    entry = solution.dependencies.entry(model, id)
    prove every other: Entry {
      if model.has_entry(other) and model.id_of(other) == id { other.variable == entry.variable }
    } by {
      model.ids_differ(entry, other)
    }

    flaw = if model.variables[entry.variable].role is :input {
      input_flaw(solution, workbook, id, at)
    } else {
      formula_flaw(solution, workbook, cells, id)
    }

    if flaw is some(found) { return Mismatch { at, flaw: found } }
  }

  Mismatch { at: try first_stray(workbook, cells), flaw: :stray }
}

fn input_flaw(solution: Solution, workbook: Workbook, id: Size, at: Address) -> Flaw? {
  claim if result is none {
    id < solution.values.size and holds_input(workbook, at, solution.values[id])
  }

  cell = workbook.get(at) else return :wrong_kind
  :input(value) = cell.content else return :wrong_kind
  if cell.style.look is not :editable { return :wrong_kind }
  if value != solution.values[id] { :wrong_value } else { none }
}

fn formula_flaw(solution: Solution, workbook: Workbook, cells: [Address], id: Size) -> Flaw? {
  claim if result is none {
    holds_formula(workbook, cells[id], solution.values[id])
      and refers_to_just(workbook, cells[id], cells, solution.dependencies.reads(id))
  }

  cell = workbook.get(cells[id]) else return :wrong_kind
  :formula(text, stored) = cell.content else return :wrong_kind
  if cell.style.look is :editable { return :wrong_kind }
  if stored != solution.values[id] { return :wrong_value }
  formula = cell_formula.parse(text, cells[id].sheet) else return :unreadable

  // Equal values aren't enough: a wrong reference may happen to have the right value until somebody
  // edits an input.
  expected = solution.dependencies.reads(id).map(source => cells[source])
  if in_order(formula.references()) != in_order(expected) { return :wrong_references }

  if calculate_in(workbook, formula) != solution.values[id] { :wrong_result } else { none }
}

pub fn calculate_in(workbook: Workbook, formula: Formula) -> Number? {
  calculate(formula, at => copy try workbook.value(at))
}

fn in_order(cells: [Address]) -> List<Address> {
  claim is_permutation(result, cells)

  cells.sorted_by(at => (Int(at.sheet), at.row, at.column))
}

fn first_stray(workbook: Workbook, cells: [Address]) -> Address? {
  claim if result is none {
    every at: Address { not is_stray(workbook, cells, at) }
  }

  expected = Set.of(cells)
  for sheet in Role.all {
    for row, row_cells in workbook.rows(sheet) {
      invariant every at: Address {
        if at.sheet == sheet and at.row < row { not is_stray(workbook, cells, at) }
      }

      for column, cell in row_cells {
        invariant every at: Address {
          if at.sheet == sheet and at.row == row and at.column < column {
            not is_stray(workbook, cells, at)
          }
        }

        at = Address { sheet, row, column }
        if not cell.is_decoration() and not expected.has(at) { return at }
      }
    }
  }

  none
}
