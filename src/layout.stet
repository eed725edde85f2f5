// Gives each of a model's entries its cell.
import ./address { Address }
import ./blocks { Block, Stack, Triple }
import ./model { Entry, Model }
import ./problem { problem }
import ./shapes { Axis, Shape }

// There's a block for each variable, in the model's order.
pub type Layout { stack: Stack }

pub fn Layout.new(model: Model) -> Layout {
  var stack = Stack.new()
  for variable in model.variables {
    extent = Triple {
      department: model.dimensions.extent(variable.shape, :department),
      grade: model.dimensions.extent(variable.shape, :grade),
      month: model.dimensions.extent(variable.shape, :month),
    }

    stack.push(variable.role, extent, variable.shape.has_month) catch overflow {
      fail problem(variable.offset, "`{variable.name}` goes past a sheet's last {overflow.edge}")
    }
  }

  Layout { stack }
}

pub fn Layout.block(self, variable: Size) -> Block { @stack.blocks[variable] }

pub fn Layout.cell(self, model: Model, entry: Entry) -> Address {
  shape = model.variables[entry.variable].shape
  @block(entry.variable).cell(Triple {
    department: model.dimensions.rank(shape, :department, entry.point),
    grade: model.dimensions.rank(shape, :grade, entry.point),
    month: model.dimensions.rank(shape, :month, entry.point),
  })
}

// Every entry's cell, in the order of the dependencies' ids.
pub fn Layout.cells(self, model: Model) -> List<Address> {
  var cells = List<Address>()
  for position, variable in model.variables {
    for index in 0..model.dimensions.entry_count(variable.shape) {
      point = model.dimensions.point_at(variable.shape, index)
      cells.push(@cell(model, Entry { variable: position, point }))
    }
  }

  cells
}

// The axis that runs across a block's columns, if any does.
pub fn axis_across(shape: Shape) -> Axis? {
  if shape.has_month { :month } else if shape.has_grade { :grade } else { none }
}

// The axes that run down a block's rows, with the outer one first.
pub fn axes_down(shape: Shape) -> List<Axis> {
  [Axis.grade, Axis.department].filter(axis => shape.has(axis) and axis_across(shape) != axis)
}
