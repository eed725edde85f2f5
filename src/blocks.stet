// Stacks blocks of cells down their sheets.
//
// A block has a title row, a heading row and two columns of labels. Months run across, or grades if
// there are no months. Departments run down, within each grade, which keeps the teams of a subtotal
// in one range.
import ./address { Address, max_columns, max_rows }
import ./model { Role }

pub const label_columns = 2
pub const label_rows = 2
pub const first_block_row = 2  // below the sheet's own title
pub const gap_rows = 1

// A number for each axis: either how many entries a block has along it, or the rank of one entry.
pub data Triple { department: Size, grade: Size, month: Size }

pub data Block { sheet: Role, title_row: Size, extent: Triple, has_months: Bool }

pub fn Block.first_row(self) -> Size { @title_row + label_rows }

// The row after the block's last.
pub fn Block.end_row(self) -> Size {
  @first_row() + if @has_months { @extent.grade * @extent.department } else { @extent.department }
}

pub fn Block.end_column(self) -> Size {
  label_columns + if @has_months { @extent.month } else { @extent.grade }
}

pub fn Block.holds(self, rank: Triple) -> Bool {
  rank.department < @extent.department
    and rank.grade < @extent.grade
    and rank.month < (if @has_months { @extent.month } else { 1 })
}

pub fn Block.cell(self, rank: Triple) -> Address {
  require @holds(rank)

  // An entry stays inside its block, and clear of the labels.
  claim @first_row() <= result.row < @end_row()
  claim label_columns <= result.column < @end_column()

  earlier_rows = if @has_months { rank.grade * @extent.department } else { 0 }
  Address {
    sheet: @sheet,
    row: @first_row() + earlier_rows + rank.department,
    column: label_columns + if @has_months { rank.month } else { rank.grade },
  }
}

pub type Stack { pub readonly blocks: List<Block> = [], free_rows: Map<Role, Size> = Map() }
  claim every block in @blocks {
    @free_rows.get(block.sheet) is some(free) and ends_by(block, free)
  }
  claim every block in @blocks { fits_on_sheet(block) }
  claim every later in 0..@blocks.size {
    every earlier in 0..later {
      if @blocks[earlier].sheet == @blocks[later].sheet {
        ends_by(@blocks[earlier], @blocks[later].title_row)
      }
    }
  }

spec fn ends_by(block: Block, row: Int) -> Bool {
  grades = if block.has_months { block.extent.grade } else { 1 }
  block.title_row + label_rows + grades * block.extent.department <= row
}

// Excel's last cell is XFD1048576. The limits are written out, so that a slip in ours is caught.
spec fn fits_on_sheet(block: Block) -> Bool {
  width = if block.has_months { block.extent.month } else { block.extent.grade }
  ends_by(block, 1_048_576) and label_columns + width <= 16_384
}

pub table Overflow | edge: Str {
  too_tall         | "row"
  too_wide         | "column"
}

pub fn Stack.new() -> Stack { Stack {} }

pub fn Stack.push(edit self, sheet: Role, extent: Triple, has_months: Bool) {
  claim if succeeds {
    @blocks.last() is some(added)
      and @blocks == old @blocks + [added]
      and added.sheet == sheet
      and added.extent == extent
      and added.has_months == has_months
  }

  block = Block { sheet, title_row: @free_rows.get(sheet) else first_block_row, extent, has_months }
  if block.end_row() > max_rows { fail Overflow.too_tall }
  if block.end_column() > max_columns { fail Overflow.too_wide }
  @free_rows[sheet] = block.end_row() + gap_rows
  @blocks.push(block)
}
