// Gives each of a model's entries its cell.
import ./address { Address }
import ./blocks { Block, Stack, Triple, label_columns, label_rows }
import ./dimensions { Dimensions }
import ./model { Entry, Model, Variable }
import ./problem { problem }
import ./shapes { Axis, Shape }

// An .xlsx file holds 4 GiB, and an entry takes at least 28 bytes of it.
const max_entries = (1 << 32) / 28

// There's a block for each variable, in the model's order.
pub type Layout { stack: Stack }

// Whether the block is on the variable's sheet, and has a place for each of its entries.
spec fn suits(block: Block, dimensions: Dimensions, variable: Variable) -> Bool {
  block.sheet == variable.role
    and block.has_months == variable.shape.has_month
    and block.extent.department == dimensions.members_along(variable.shape, :department)
    and block.extent.grade == dimensions.members_along(variable.shape, :grade)
    and block.extent.month == dimensions.members_along(variable.shape, :month)
}

pub spec fn Layout.is_for(self, model: Model) -> Bool {
  @stack.blocks.size == model.variables.size
    and every at, block in @stack.blocks { suits(block, model.dimensions, model.variables[at]) }
}

// Whether this is the entry's cell. Members go down and across in the order that they were
// declared.
pub spec fn Layout.places(self, model: Model, entry: Entry, at: Address) -> Bool {
  if not (model.has_entry(entry) and entry.variable < @stack.blocks.size) { return false }
  (variable, dimensions) = (model.variables[entry.variable], model.dimensions)
  department = dimensions.members_before(variable.shape, :department, entry.point.department)
  grade = dimensions.members_before(variable.shape, :grade, entry.point.grade)
  month = dimensions.members_before(variable.shape, :month, entry.point.month)
  down = at.row - (@stack.blocks[entry.variable].title_row + label_rows)
  across = at.column - label_columns
  at.sheet == variable.role
    and if variable.shape.has_month {
      across == month
        and down == grade * dimensions.members_along(variable.shape, :department) + department
    } else {
      across == grade and down == department
    }
}

pub fn Layout.new(model: Model) -> Layout {
  claim if succeeds { result.is_for(model) }

  // The file can't be over 4 GiB, and no entry takes less of it than this.
  claim if succeeds {
    model.id_count() * `<c r="C5" s="1"><v>0</v></c>`.size <= 1 << 32
  }

  var stack = Stack.new(), entries = 0
  for variable in model.variables {
    invariant entries == model.first_id(stack.blocks.size) and entries <= max_entries

    extent = Triple {
      department: model.dimensions.extent(variable.shape, :department),
      grade: model.dimensions.extent(variable.shape, :grade),
      month: model.dimensions.extent(variable.shape, :month),
    }

    stack.push(variable.role, extent, variable.shape.has_month) catch overflow {
      fail problem(variable.offset, "`{variable.name}` goes past a sheet's last {overflow.edge}")
    }

    entries += extent.department * extent.grade * extent.month
    if entries > max_entries {
      fail problem(
        variable.offset,
        "`{variable.name}` takes the workbook over 4 GiB, which is too large for its format",
      )
    }
  }

  Layout { stack }
}

pub fn Layout.block(self, variable: Size) -> Block { @stack.blocks[variable] }

pub fn Layout.cell(self, model: Model, entry: Entry) -> Address {
  claim if @is_for(model) and model.has_entry(entry) { @places(model, entry, result) }

  shape = model.variables[entry.variable].shape
  @block(entry.variable).cell(Triple {
    department: model.dimensions.rank(shape, :department, entry.point),
    grade: model.dimensions.rank(shape, :grade, entry.point),
    month: model.dimensions.rank(shape, :month, entry.point),
  })
}

// Whether each of the cells is that of the entry whose id is its position.
pub spec fn Layout.is_listed_in(self, model: Model, cells: [Address]) -> Bool {
  every id, at in cells {
    any entry: Entry { @places(model, entry, at) and model.id_of(entry) == id }
  }
}

// Every entry's cell, in the order of the dependencies' ids.
pub fn Layout.cells(self, model: Model) -> List<Address> {
  claim result.size == model.id_count()
  claim if @is_for(model) { @is_listed_in(model, result) }

  var cells = List<Address>()
  for position, variable in model.variables {
    invariant cells.size == model.first_id(position)

    for index in 0..model.dimensions.entry_count(variable.shape) {
      invariant cells.size == model.first_id(position) + index
      invariant if @is_for(model) { @is_listed_in(model, cells) }

      point = model.dimensions.point_at(variable.shape, index)
      cells.push(@cell(model, Entry { variable: position, point }))
    }
  }

  cells
}

// The axis that runs across a block's columns, if any does.
pub fn axis_across(shape: Shape) -> Axis? {
  if shape.has_month { :month } else if shape.has_grade { :grade } else { none }
}

// The axes that run down a block's rows, with the outer one first.
pub fn axes_down(shape: Shape) -> List<Axis> {
  [Axis.grade, Axis.department].filter(axis => shape.has(axis) and axis_across(shape) != axis)
}

// No two entries share a cell, and no entry has two.
pub proof fn Layout.cells_differ(
  self,
  model: Model,
  a: Entry,
  at_a: Address,
  b: Entry,
  at_b: Address,
) {
  require @is_for(model), @places(model, a, at_a), @places(model, b, at_b)
  claim (at_a == at_b) == model.is_same_entry(a, b)

  (shape_a, shape_b) = (model.variables[a.variable].shape, model.variables[b.variable].shape)
  model.dimensions.ranks_differ(shape_a, a.point, a.point)
  model.dimensions.ranks_differ(shape_b, b.point, b.point)
  if a.variable == b.variable { model.dimensions.ranks_differ(shape_a, a.point, b.point) }
}
