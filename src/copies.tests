// Workbooks for tests to send out and get back.
import ./cell_formula { parse_cell }
import ./compiler { compile }
import ./excel { encode }
import ./number
import ./workbook { Cell, Content }

// Builds the model, and then types into its cells, as in "Inputs!C5=3 Inputs!C6=soon Inputs!C7=".
pub fn workbook_of(source: Str, typing: Str = "") -> List<u8> {
  var workbook = copy compile(source).workbook
  for item in typing.words() {
    (name, some(typed)) = item.cut('=') else panic("expected CELL=TEXT")
    content: Content = match number.parse_saved(typed) {
      some(value) => :input(value)
      none => if typed.is_empty() { :empty } else { :label(typed) }
    }

    workbook.put(parse_cell(name) else panic("expected a cell"), Cell { content })
  }

  encode(workbook)
}
