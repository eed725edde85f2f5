// Where a cell is, and how a spreadsheet writes that.
import ./model { Role }

pub const max_rows = 1_048_576
pub const max_columns = 16_384

// Each role has a sheet. Rows and columns count from 0, so A1 is row 0 and column 0.
pub data Address { sheet: Role, row: Size, column: Size }

pub fn column_name(column: Size) -> Text {
  letter = Char(u8(Int('A') + column % 26))
  if column < 26 { "{letter}" } else { "{column_name(column / 26 - 1)}{letter}" }
}

// As in "C5".
pub fn Address.local_name(self) -> Text { "{column_name(@column)}{@row + 1}" }

// As in "Inputs!C5".
pub fn Address.full_name(self) -> Text { "{@sheet.sheet}!{@local_name()}" }

test "columns are named as in a spreadsheet" {
  expect [0, 25, 26, 701, 702, 16_383].map(column => column_name(column))
    == ["A", "Z", "AA", "ZZ", "AAA", "XFD"]
  expect Address { sheet: :input, row: 4, column: 2 }.full_name() == "Inputs!C5"
}
