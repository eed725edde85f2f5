// Reads the cells of an .xlsx file, as this program or a spreadsheet saved it.
import scan
import ./address { Address, max_columns, max_rows }
import ./cell_formula { parse_cell_on }
import ./damage { Damage, damage }
import ./elements { Element, Elements }
import ./model { Role }
import ./number { Number }
import ./unpacking { unpack }

// A numeral stays as it was written, since most are never needed. `other` is an error, a truth
// value, a date or a formula's missing result.
pub type Value = blank | numeral(Text) | text(Text) | other

pub data SavedCell { value: Value = :blank, formula: Text? = none }

// What the cell counts as, if it's an input.
pub fn SavedCell.number(self) -> Number? {
  match @value {
    :blank => number.of(0)
    :numeral(text) => number.parse_saved(text)
    :text(_) | :other => none
  }
}

pub fn SavedCell.is_typed_number(self) -> Bool { @value is :numeral(_) and @formula is none }

// `paths` says which file has each of our sheets, and `other_paths` has those with any other name.
pub type Saved {
  files: Map<Text, List<u8>>,
  paths: Map<Role, Text>,
  other_paths: Set<Text>,
  strings: List<Text>,
}

type Link { id: Text?, kind: Text, path: Text }

pub fn Saved.open(bytes: [u8]) -> Saved {
  files = unpack(bytes)
  top_links = links_from(files, "")
  book = top_links.first_where(link => link.kind.ends_with("/officeDocument"))
    else fail damage("it holds no workbook")
  links = links_from(files, book.path)
  (paths, other_paths) = sheet_paths(file_at(files, book.path), links)
  strings: List<Text> = match links.first_where(link => link.kind.ends_with("/sharedStrings")) {
    some(link) => read_shared_strings(file_at(files, link.path))
    none => []
  }

  Saved { files, paths, other_paths, strings }
}

pub fn Saved.has(self, sheet: Role) -> Bool { @paths.has(sheet) }

fn file_at(files: Map<Text, List<u8>>, path: Str) -> [u8] {
  files.get(path) else fail damage("{path} is missing")
}

// The links from the archive itself are those from the path "".
fn links_from(files: Map<Text, List<u8>>, path: Str) -> List<Link> {
  name = path.cut_last('/').1 else path
  list_path = resolved(path, "_rels/{name}.rels")
  var input = Elements.new(file_at(files, list_path)), links = List<Link>()
  root = input.root()
  while input.next_in(root) is some(link) {
    (some(kind), some(target)) =
      (link.attribute("Type"), link.attribute("Target")) else fail damage("{list_path} is damaged")
    links.push(Link { id: link.attribute("Id"), kind, path: resolved(path, target) })
  }

  links
}

// The file that a link leads to, named as `unpack` names it.
fn resolved(from: Str, target: Str) -> Text {
  whole: Text = if target.starts_with("/") { target } else { "{from}/../{target}" }
  var names = List<Str>()
  for name in whole.split('/') {
    match name {
      "" | "." => {}
      ".." => _ = names.pop()
      else => names.push(name)
    }
  }

  names.join("/").lower_ascii()
}

fn sheet_paths(book: [u8], links: [Link]) -> (Map<Role, Text>, Set<Text>) {
  var input = Elements.new(book), paths = Map<Role, Text>(), other_ids = Set<Text?>()
  root = input.root()
  while input.next_in(root) is some(section) {
    while section.name == "sheets" and input.next_in(section) is some(listed) {
      sheet = Role.all.first_where(role => listed.attribute("name") == role.sheet) else {
        other_ids.add(listed.attribute("id"))
        continue
      }

      if paths.has(sheet) { fail damage("it has two {sheet.sheet} sheets") }
      link = links.first_where(link => link.id == listed.attribute("id"))
        else fail damage("its {sheet.sheet} sheet is missing")
      paths[sheet] = link.path
    }
  }

  (paths, Set.of(links.filter(link => other_ids.has(link.id)).map(link => link.path)))
}

fn read_shared_strings(file: [u8]) -> List<Text> {
  var input = Elements.new(file), strings = List<Text>()
  root = input.root()
  while input.next_in(root) is some(item) {
    if item.name == "si" { strings.push(read_string(edit input, item)) }
  }

  strings
}

// A string may come in runs that have their own fonts, and with a guide to its pronunciation.
fn read_string(edit input: Elements, string: Element) -> Text {
  var text = ""
  while input.next_in(string) is some(part) {
    if part.name == "t" { text.add(decoded(input.text_in(part))) }
    while part.name == "r" and input.next_in(part) is some(inner) {
      if inner.name == "t" { text.add(decoded(input.text_in(inner))) }
    }
  }

  text
}

// In a string, _x0041_ is a code for A.
fn decoded(coded: Str) -> Text {
  var input = scan.new(coded), text = ""
  loop {
    text.add(input.eat_until_text("_x"))
    if not input.eat("_x") { return text }
    hex = input.rest.first_bytes(4)
    if hex.parse_digits(16) is some(code)
        and Char.of(u32(code)) is some(c)
        and input.eat("{hex}_") {
      text.push_char(c)
    } else {
      text.add("_x")
    }
  }
}

// Visits nothing if the workbook has no such sheet.
pub fn Saved.each_cell<E>(self, sheet: Role, visit: fn(Address, SavedCell) fails E) {
  @each_cell_in(@paths.get(sheet) else return, sheet, visit)
}

// Whether a sheet with another name has such text. Those sheets don't have to be readable.
pub fn Saved.has_text_elsewhere(self, is_wanted: fn(Str) -> Bool) -> Bool {
  // These sheets have no role. One is only needed for the cells' addresses and for a Damage's
  // message, and both are dropped here.
  any_role = Role.input

  var is_found = false
  for path in @other_paths {
    @each_cell_in(path, any_role, (_, cell) => {
      if cell.value is :text(text) and is_wanted(text) { is_found = true }
    }) catch Damage(_) {}
  }

  is_found
}

fn Saved.each_cell_in<E>(self, path: Str, sheet: Role, visit: fn(Address, SavedCell) fails E) {
  var input = Elements.new(file_at(@files, path)), row_number = 0
  root = input.root()
  while input.next_in(root) is some(section) {
    while section.name == "sheetData" and input.next_in(section) is some(row) {
      // A row or a cell that doesn't say where it is follows the one before.
      var next = place(sheet, "A{row.attribute("r") else "{row_number + 1}"}")
      row_number = next.row + 1
      while input.next_in(row) is some(cell) {
        if cell.name != "c" { continue }
        at = if cell.attribute("r") is some(name) { place(sheet, name) } else { next }
        visit(at, read_cell(edit input, cell, @strings))
        next = Address { ..at, column: at.column + 1 }
      }
    }
  }
}

fn place(sheet: Role, name: Str) -> Address {
  if parse_cell_on(sheet, name) is some(at) and at.row < max_rows and at.column < max_columns {
    return at
  }

  fail damage("its {sheet.sheet} sheet has a cell with a bad address")
}

fn read_cell(edit input: Elements, cell: Element, strings: [Text]) -> SavedCell {
  var stored = "", inline: Text? = none, formula: Text? = none
  while input.next_in(cell) is some(part) {
    match part.name {
      "f" => formula = input.text_in(part)
      "v" => stored = input.text_in(part)
      "is" => inline = read_string(edit input, part)
      else => {}
    }
  }

  if inline is some(text) { return SavedCell { value: :text(text), formula } }
  value: Value = match cell.attribute("t") else "n" {
    "str" => :text(decoded(stored))
    "n" | "s" | "inlineStr" if stored.is_blank() => if formula is none { :blank } else { :other }
    "n" => :numeral(stored.trim())
    "s" => {
      index = stored.trim().to_int() else fail damage("a shared string is missing")
      :text(strings.get(index) else fail damage("a shared string is missing"))
    }
    else => :other
  }

  SavedCell { value, formula }
}

// The Inputs sheet, for looking cells up. A note may be anywhere, so it isn't a list of rows.
pub type Grid { pub readonly cells: Map<Address, SavedCell> }

const blank_cell = SavedCell {}

pub fn Saved.inputs(self) -> Grid {
  var cells = Map<Address, SavedCell>()
  @each_cell(:input, (at, cell) => {
    if cells.has(at) { fail damage("it has {at.full_name()} twice") }
    cells[at] = cell
  })

  Grid { cells }
}

pub fn Grid.cell(self, at: Address) -> read SavedCell { @cells.get(at) else blank_cell }

pub fn Grid.label(self, at: Address) -> Str? {
  if @cell(at).value is :text(text) { text } else { none }
}
