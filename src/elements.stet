// Steps through the elements of an XML file, without building a tree of them.
import scan
import ./damage { Damage, damage }

const blanks = ascii_set(" \t\r\n")
const name_ends = ascii_set(" \t\r\n<>/=\"'")

// The name has no namespace prefix. The root's depth is 1.
pub type Element { pub readonly name: Str, attributes: Str, depth: Int }

// `open` has the names of the elements that the reader is inside.
pub type Elements { input: scan.Scanner, open: List<Str> = [] }

type Piece = start(Element) | escaped(Str) | literal(Str) | other

fn malformed() -> Damage { damage("its XML is damaged") }

pub fn Elements.new(file: [u8]) -> Elements {
  Elements { input: scan.new(file.utf8() else fail malformed()) }
}

pub fn Elements.root(edit self) -> Element {
  loop {
    if @read_piece() is :start(element) { return element }
  }
}

// Skips what's left of the last child. Returns none once the parent's end tag has been read.
pub fn Elements.next_in(edit self, parent: Element) -> Element? {
  while @open.size >= parent.depth {
    if @read_piece() is :start(element) and element.depth == parent.depth + 1 { return element }
  }

  none
}

// Reads to the end of an element that has just started.
pub fn Elements.text_in(edit self, element: Element) -> Text {
  var text = ""
  while @open.size >= element.depth {
    match @read_piece() {
      :escaped(part) => text.add(unescaped(part))
      :literal(part) => text.add(part)
      :start(_) | :other => {}
    }
  }

  text
}

pub fn Element.attribute(self, name: Str) -> Text? {
  var input = scan.new(@attributes)
  while read_attribute(edit input) is some((found, value)) {
    if without_prefix(found) == name and not found.starts_with("xmlns:") { return unescaped(value) }
  }

  none
}

fn without_prefix(name: Str) -> Str { name.cut(':').1 else name }

fn Elements.read_piece(edit self) -> Piece {
  if @input.is_at_end() { fail malformed() }
  if not @input.eat("<") { return :escaped(@input.eat_until('<')) }
  if @input.eat("![CDATA[") { return :literal(read_through(edit @input, "]]>")) }

  if @input.eat("/") {
    if @open.pop() != read_through(edit @input, ">").trim_end() { fail malformed() }
  } else if @input.eat("!--") {
    _ = read_through(edit @input, "-->")
  } else if @input.eat("?") {
    _ = read_through(edit @input, "?>")
  } else {
    return :start(@read_start_tag())
  }

  :other
}

fn Elements.read_start_tag(edit self) -> Element {
  name = @input.eat_until_one_of(name_ends)
  if name.is_empty() { fail malformed() }

  start = @input.offset()
  while read_attribute(edit @input) is not none {}
  attributes = @input.text_since(start)

  depth = @open.size + 1
  if @input.eat(">") { @open.push(name) } else if not @input.eat("/>") { fail malformed() }
  Element { name: without_prefix(name), attributes, depth }
}

// Returns the next attribute's name, and its value as it's written.
fn read_attribute(edit input: scan.Scanner) -> (Str, Str)? {
  input.skip_while(blanks)
  name = input.eat_until_one_of(name_ends)
  if name.is_empty() { return none }
  if not input.eat_token("=") { fail malformed() }
  if input.eat_token("\"") { return (name, read_through(edit input, "\"")) }
  if input.eat_token("'") { return (name, read_through(edit input, "'")) }
  fail malformed()
}

// Consumes the mark, and returns what came before it.
fn read_through(edit input: scan.Scanner, mark: Str) -> Str {
  text = input.eat_until_text(mark)
  if not input.eat(mark) { fail malformed() }
  text
}

fn unescaped(escaped: Str) -> Text {
  var input = scan.new(escaped), text = ""
  loop {
    text.add(input.eat_until('&'))
    if not input.eat("&") { return text }
    text.push_char(referred_to(read_through(edit input, ";")) else fail malformed())
  }
}

// The character that `&name;` stands for.
fn referred_to(name: Str) -> Char? {
  match name {
    "amp" => '&'
    "lt" => '<'
    "gt" => '>'
    "quot" => '"'
    "apos" => '\''
    else => {
      digits = try name.strip_prefix("#")
      code = match digits.strip_prefix("x") {
        some(hex) => hex.parse_digits(16)
        none => digits.parse_digits(10)
      }

      Char.of(try u32.of(try code))
    }
  }
}
