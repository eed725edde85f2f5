// Writes a workbook as an .xlsx file (ECMA-376), which is a zip archive of XML parts.
import ./address { Address }
import ./archive { Archive }
import ./blocks { label_columns }
import ./model { Role }
import ./number { Number }
import ./workbook { Cell, Format, Look, Style, Workbook }

const prolog = `<?xml version="1.0" encoding="UTF-8" standalone="yes"?>` + "\n"
const schemas = "http://schemas.openxmlformats.org"
const main_schema = "{schemas}/spreadsheetml/2006/main"
const relationship_schema = "{schemas}/officeDocument/2006/relationships"

const min_column_width = 10
const max_column_width = 255  // Excel's limit

// `kind` names both the part's content type and its relationship to the workbook.
type Part { kind: Text, path: Text }

pub fn encode(workbook: Workbook) -> List<u8> {
  sheets = Role.all.filter(sheet => not workbook.rows(sheet).is_empty())
  parts = sheets.map(sheet => Part { kind: "worksheet", path: "worksheets/{sheet.name}s.xml" })
    + [Part { kind: "styles", path: "styles.xml" }]

  var archive = Archive.new(), styles = Map.of_pairs([(Style {}, 0)])
  archive.add("[Content_Types].xml", content_types(parts))
  archive.add("_rels/.rels", relationships([
    Part { kind: "officeDocument", path: "xl/workbook.xml" },
  ]))
  archive.add("xl/workbook.xml", sheet_list(sheets))
  archive.add("xl/_rels/workbook.xml.rels", relationships(parts))
  for at, sheet in sheets {
    archive.add("xl/{parts[at].path}", worksheet(workbook, sheet, edit styles))
  }

  archive.add("xl/styles.xml", style_sheet(styles.keys()))
  archive.finish()
}

fn content_types(parts: [Part]) -> Text {
  prefix = "application/vnd.openxmlformats"
  var xml = "{prolog}<Types xmlns=\"{schemas}/package/2006/content-types\">"
  xml.add("<Default Extension=\"rels\" ContentType=\"{prefix}-package.relationships+xml\"/>")
  xml.add(`<Default Extension="xml" ContentType="application/xml"/>`)
  for part in [Part { kind: "sheet.main", path: "workbook.xml" }] + parts {
    content_type = "{prefix}-officedocument.spreadsheetml.{part.kind}+xml"
    xml.add("<Override PartName=\"/xl/{part.path}\" ContentType=\"{content_type}\"/>")
  }

  xml + "</Types>"
}

fn relationships(parts: [Part]) -> Text {
  var xml = "{prolog}<Relationships xmlns=\"{schemas}/package/2006/relationships\">"
  for at, part in parts {
    kind = "{relationship_schema}/{part.kind}"
    xml.add("<Relationship Id=\"rId{at + 1}\" Type=\"{kind}\" Target=\"{part.path}\"/>")
  }

  xml + "</Relationships>"
}

fn sheet_list(sheets: [Role]) -> Text {
  var xml = "{prolog}<workbook xmlns=\"{main_schema}\" xmlns:r=\"{relationship_schema}\">"
  xml.add("<bookViews><workbookView/></bookViews><sheets>")
  for at, sheet in sheets {
    xml.add("<sheet name=\"{sheet.sheet}\" sheetId=\"{at + 1}\" r:id=\"rId{at + 1}\"/>")
  }

  xml + `</sheets><calcPr fullCalcOnLoad="1"/></workbook>`
}

// `styles` numbers each style, as it's first used.
fn worksheet(workbook: Workbook, sheet: Role, edit styles: Map<Style, Int>) -> Text {
  var xml = "{prolog}<worksheet xmlns=\"{main_schema}\">"
  xml.add(`<sheetViews><sheetView workbookViewId="0">`)
  xml.add(`<pane xSplit="2" topLeftCell="C1" activePane="topRight" state="frozen"/>`)
  xml.add("</sheetView></sheetViews><cols>")
  for column, width in column_widths(workbook.rows(sheet)) {
    xml.add("<col min=\"{column + 1}\" max=\"{column + 1}\" width=\"{width}\" customWidth=\"1\"/>")
  }

  xml.add("</cols><sheetData>\n")
  for row, cells in workbook.rows(sheet) {
    xml.add("<row r=\"{row + 1}\">")
    for column, cell in cells {
      if cell == Cell {} { continue }
      style = styles.get_or_insert(cell.style, styles.size)
      xml.add(cell_xml(Address { sheet, row, column }, cell, style))
    }

    xml.add("</row>\n")
  }

  xml + "</sheetData></worksheet>"
}

fn cell_xml(at: Address, cell: Cell, style: Int) -> Text {
  start = "<c r=\"{at.local_name()}\" s=\"{style}\""
  match cell.content {
    :empty => "{start}/>"
    :input(value) => "{start}><v>{value.exact_text()}</v></c>"
    :formula(text, value) => "{start}><f>{escaped(text)}</f><v>{nearest(value)}</v></c>"
    :label(text) => {
      // Excel would read _x0041_ as a code for A, unless its first underscore is itself coded.
      literal = escaped(text).replace("_x", "_x005F_x")
      "{start} t=\"inlineStr\"><is><t xml:space=\"preserve\">{literal}</t></is></c>"
    }
  }
}

fn nearest(value: Number) -> F64 {
  value.to_float() else panic("evaluation refuses larger values")
}

fn escaped(text: Str) -> Text {
  text.replace("&", "&amp;").replace("<", "&lt;").replace(">", "&gt;")
}

// A number that doesn't fit its column is shown as ####. A title may run over the cells beside it.
fn column_widths(rows: [List<Cell>]) -> List<Int> {
  var widths = List.filled(label_columns, min_column_width)
  for cells in rows {
    widths.grow_to(cells.size, min_column_width)
    for column, cell in cells {
      needed = match cell.content {
        :label(text) if cell.style.look is not :title => text.char_count() + 2 * cell.style.indent
        :input(value) if cell.style.format is :percent =>
          "{value.times(number.of(100)).to_fixed(6)}%".size
        :input(value) | :formula(_, value) => nearest(value).to_fixed(2).with_commas().size
        else => 0
      }

      widths[column] = min(max(widths[column], needed + 2), max_column_width)
    }
  }

  widths
}

// These numbers are positions in the lists that `style_sheet` writes.
table font_and_fill(look: Look) -> (Int, Int) {
  :plain    => (0, 0)
  :title    => (1, 0)
  :subtotal => (1, 0)
  :heading  => (1, 2)
  :editable => (2, 3)
}

// The first three are built in.
table format_id(format: Format) -> Int {
  :general  => 0
  :whole    => 3
  :decimal  => 4
  :percent  => 164
  :fraction => 165
}

const style_lists = """
  <numFmts count="2">
  <numFmt numFmtId="164" formatCode="0.0#####%"/>
  <numFmt numFmtId="165" formatCode="0.0000"/>
  </numFmts>
  <fonts count="3">
  <font><sz val="11"/><name val="Calibri"/></font>
  <font><b/><sz val="11"/><name val="Calibri"/></font>
  <font><sz val="11"/><color rgb="FF0000FF"/><name val="Calibri"/></font>
  </fonts>
  <fills count="4">
  <fill><patternFill patternType="none"/></fill>
  <fill><patternFill patternType="gray125"/></fill>
  <fill><patternFill patternType="solid"><fgColor rgb="FFE3E8EF"/></patternFill></fill>
  <fill><patternFill patternType="solid"><fgColor rgb="FFFFF7CC"/></patternFill></fill>
  </fills>
  <borders count="1"><border><left/><right/><top/><bottom/><diagonal/></border></borders>
  <cellStyleXfs count="1"><xf numFmtId="0" fontId="0" fillId="0" borderId="0"/></cellStyleXfs>
  """

// Only inputs are unlocked, so they're all that can be edited if somebody protects the sheets.
fn style_sheet(styles: [Style]) -> Text {
  var xml = "{prolog}<styleSheet xmlns=\"{main_schema}\">{style_lists}"
  xml.add("<cellXfs count=\"{styles.size}\">")
  for style in styles {
    (font, fill) = font_and_fill(style.look)
    alignment = if style.is_right { "right" } else if style.indent > 0 { "left" } else { "general" }
    xml.add("<xf numFmtId=\"{format_id(style.format)}\" fontId=\"{font}\" fillId=\"{fill}\"")
    xml.add(` borderId="0" xfId="0" applyNumberFormat="1" applyFont="1" applyFill="1"`)
    xml.add(` applyAlignment="1" applyProtection="1">`)
    xml.add("<alignment horizontal=\"{alignment}\" indent=\"{style.indent}\"/>")
    xml.add("<protection locked=\"{if style.look is :editable { 0 } else { 1 }}\"/></xf>")
  }

  xml.add(`</cellXfs><cellStyles count="1"><cellStyle name="Normal" xfId="0" builtinId="0"/>`)
  xml + "</cellStyles></styleSheet>"
}
