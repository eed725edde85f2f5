import ./archive { Archive }
import ./damage { Damage }

fn link(id: Str, kind: Str, target: Str) -> Text {
  "<Relationship Id=\"{id}\" Type=\"relationships/{kind}\" Target=\"{target}\"/>"
}

const strings = """
  <sst><si><t>R&amp;D</t></si>
  <si><r><rPr><b/></rPr><t>Ap</t></r><r><t>ps </t></r><rPh><t>aps</t></rPh></si></sst>
  """

// The first sheet has been added, and can't be read.
fn workbook_with(rows: Str) -> List<u8> {
  var archive = Archive.new()
  archive.add("_rels/.rels", "<r>{link("a", "officeDocument", "xl/book.xml")}</r>")
  archive.add(
    "xl/book.xml",
    """
      <workbook><sheets><sheet name="Notes" r:id="b"/><sheet name="Inputs" r:id="a"/></sheets>
      </workbook>
      """,
  )
  archive.add(
    "xl/_rels/book.xml.rels",
    """
      <r>{link("b", "worksheet", "1.xml")}{link("a", "worksheet", "/xl/Sheets/2.xml")}
      {link("c", "sharedStrings", "../xl/./strings.xml")}</r>
      """,
  )
  archive.add("xl/1.xml", "not XML")
  archive.add("xl/sheets/2.xml", "<worksheet><cols/><sheetData>{rows}</sheetData></worksheet>")
  archive.add("xl/strings.xml", strings)
  archive.finish()
}

fn grid_of(rows: Str) -> Grid { Saved.open(workbook_with(rows)).inputs() }

fn cell_of(xml: Str) -> SavedCell {
  grid_of("<row>{xml}</row>").cell(Address { sheet: :input, row: 0, column: 0 })
}

test "text is read however it's stored" {
  expect cell_of(`<c t="s"><v>0</v></c>`).value == :text("R&D")
  expect cell_of(`<c t="s"><v>1</v></c>`).value == :text("Apps ")
  expect cell_of(`<c t="str"><f>A2</f><v>a_x0020_b</v></c>`).value == :text("a b")
  expect cell_of(`<c t="inlineStr"><is><t>_x005F_x0041_ _x _x0041 _x41</t></is></c>`).value
    == :text("_x0041_ _x _x0041 _x41")
}

test "a formula counts as its saved result, and an emptied cell as 0" {
  expect cell_of(each(`<c><v>3</v></c>`, `<c t="n"><f>1+2</f><v>3</v></c>`)).number()
    == number.of(3)
  expect cell_of(each("", `<c s="4"/>`, `<c t="n"><v/></c>`)).number() == number.of(0)
}

test "nothing else counts as a number" {
  xml = each(
    `<c t="s"><v>0</v></c>`,
    `<c t="inlineStr"><is><t>3</t></is></c>`,
    `<c t="str"><f>""</f><v></v></c>`,
    `<c t="e"><f>1/0</f><v>#DIV/0!</v></c>`,
    `<c t="b"><v>1</v></c>`,
    `<c t="d"><v>2027</v></c>`,
    `<c><f>1+2</f></c>`,
    `<c><f>1+2</f><v/></c>`,
    `<c><v>1E999</v></c>`,
  )
  expect cell_of(xml).number() is none
}

test "a cell that shares its neighbor's formula isn't a typed number" {
  expect not cell_of(`<c><f t="shared" si="0"/><v>3</v></c>`).is_typed_number()
  expect cell_of(`<c><v>3</v></c>`).is_typed_number()
}

test "a row or a cell with no address follows the one before" {
  grid = grid_of(`<row r="4"><c r="C4"/><c/></row><row><c/></row><row><c r="XFD1048576"/></row>`)
  expect grid.cells.keys().map(at => at.local_name()) == ["C4", "D4", "A5", "XFD1048576"]
}

test "a damaged sheet is refused" {
  rows = each(
    `<row r="0"/>`,
    `<row><c r="A1048577"/></row>`,
    `<row><c r="A1"/><c r="A1"/></row>`,
    `<row><c t="s"><v>2</v></c></row>`,
    `<row><c><v>2</v></row>`,
  )
  expect grid_of(rows) fails Damage { .. }
}

test "another kind of archive is refused" {
  var archive = Archive.new()
  archive.add("a.txt", "a")
  expect Saved.open(archive.finish()) fails Damage { message: "_rels/.rels is missing" }
}

test "a search of added sheets passes over our own, and any that can't be read" {
  saved = Saved.open(workbook_with(`<row><c t="s"><v>0</v></c></row>`))
  expect not saved.has_text_elsewhere(_ => true)
}
