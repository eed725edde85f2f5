// Gives each of a model's entries its cell.
import ./address { Address }
import ./blocks { Block, Stack, Triple }
import ./model { Entry, Model }
import ./problem { problem }

// There's a block for each variable, in the model's order.
pub type Layout { stack: Stack }

pub fn Layout.new(model: Model) -> Layout {
  var stack = Stack.new()
  for variable in model.variables {
    extent = Triple {
      department: model.dimensions.extent(variable.shape, :department),
      grade: model.dimensions.extent(variable.shape, :grade),
      month: model.dimensions.extent(variable.shape, :month),
    }

    stack.push(variable.role, extent, variable.shape.has_month) catch overflow {
      fail problem(variable.offset, "`{variable.name}` goes past a sheet's last {overflow.edge}")
    }
  }

  Layout { stack }
}

pub fn Layout.block(self, variable: Size) -> Block { @stack.blocks[variable] }

pub fn Layout.cell(self, model: Model, entry: Entry) -> Address {
  shape = model.variables[entry.variable].shape
  @block(entry.variable).cell(Triple {
    department: model.dimensions.rank(shape, :department, entry.point),
    grade: model.dimensions.rank(shape, :grade, entry.point),
    month: model.dimensions.rank(shape, :month, entry.point),
  })
}
