// Splits a model's text into tokens.
import scan
import ./number { Number, max_significant_digits }
import ./problem { problem }

const digits = ascii_set("0123456789")
const numeral_characters = ascii_set("0123456789_.")
const word_characters = ascii_set_where(c => c is 'a'..='z' | 'A'..='Z' | '0'..='9' | '_')
const blanks = ascii_set(" \t\r\n")
const symbols: List<Text> = "<= >= <> .. < > = + - * / ( ) [ ] , : ;".words().map(word => word)

pub type Kind =
  | word
  | quoted
  | month
  | numeral(Number)
  | symbol
  | end  // follows the last token of each statement

// The text of a quoted name leaves out its quotes.
pub data Token { kind: Kind, text: Text, offset: Size }

// Returns the token as it was written.
pub fn Token.spelling(self) -> Text {
  if @kind is :quoted { "\"{@text}\"" } else { @text }
}

// Puts a department's or a grade's name in quotes, if a model would have to.
pub fn spell_name(name: Str) -> Text {
  is_word = not starts_with_shape(name, "0") and name.bytes.all(byte => word_characters.has(byte))
  if is_word { name } else { "\"{name}\"" }
}

pub fn is_month(name: Str) -> Bool { name.size == 7 and starts_with_shape(name, "0000-00") }

// Returns each statement's tokens. A statement starts at the left margin, and goes on over any
// indented lines.
pub fn statements(source: Str) -> List<List<Token>> {
  check_line_ends(source)

  var input = scan.new(source), all = List<List<Token>>(), current = List<Token>()
  _ = input.eat("\u{feff}")
  first_margin = input.offset()
  var last_end: Size = 0
  loop {
    skip_blanks_and_comments(edit input)
    start = input.offset()
    is_at_margin = start == first_margin or source[start - 1] == '\n'
    if (is_at_margin or input.is_at_end()) and not current.is_empty() {
      current.push(Token { kind: :end, text: "", offset: last_end })
      all.push(replace(edit current, []))
    }

    if input.is_at_end() { return all }
    current.push(read_token(edit input))
    last_end = input.offset()
  }
}

// An editor may start a new line at any of these, but a comment only stops at LF.
fn is_line_break(c: Char) -> Bool { Int(c) is 0x0a..=0x0d | 0x85 | 0x2028 | 0x2029 }

fn check_line_ends(source: Str) {
  var input = scan.new(source)
  while not input.is_at_end() {
    _ = input.eat_chars_while(c => not is_line_break(c))
    end = input.offset()
    input.skip_while("\r")
    if not (input.is_at_end() or input.eat("\n")) {
      fail problem(end, "a line has to end with LF or CR LF")
    }
  }
}

fn skip_blanks_and_comments(edit input: scan.Scanner) {
  input.skip_while(blanks)
  while input.eat("#") {
    _ = input.eat_until('\n')
    input.skip_while(blanks)
  }
}

fn read_token(edit input: scan.Scanner) -> Token {
  offset = input.offset()
  if input.eat("\"") {
    return Token { kind: :quoted, text: read_quoted(edit input), offset }
  }

  if starts_with_shape(input.rest, "0000-00") and not starts_with_shape(input.rest, "0000-000") {
    text = input.rest.first_bytes(7)
    _ = input.eat(text)
    return Token { kind: :month, text, offset }
  }

  if starts_with_shape(input.rest, "0") {
    value = read_numeral(edit input)
    if not value.fits_in_a_cell() {
      fail problem(offset, "this number is too large or too small for a spreadsheet")
    }

    return Token { kind: :numeral(value), text: input.text_since(offset), offset }
  }

  word = input.eat_while(word_characters)
  if not word.is_empty() { return Token { kind: :word, text: word, offset } }
  for symbol in symbols {
    if input.eat(symbol) { return Token { kind: :symbol, text: symbol, offset } }
  }

  fail problem(offset, "unexpected character; put a name in double quotes if it needs one")
}

// In a shape, 0 stands for any digit.
fn starts_with_shape(text: Str, shape: Str) -> Bool {
  for index, wanted in shape.bytes {
    found = text.get(index) else return false
    if not (if wanted == '0' { digits.has(found) } else { found == wanted }) { return false }
  }

  true
}

// Reads what follows an opening quote.
fn read_quoted(edit input: scan.Scanner) -> Text {
  start = input.offset()
  name = input.eat_chars_while(c => c != '"' and is_printable(c))
  if not input.eat("\"") { fail problem(input.offset(), "expected a closing quote") }
  if name.is_blank() { fail problem(start, "a name can't be blank") }
  name
}

// XML has no way to write U+FFFE or U+FFFF.
fn is_printable(c: Char) -> Bool { not c.is_unsafe_to_print() and Int(c) is not 0xfffe..=0xffff }

// Read as a list, 90,000 would silently be the two numbers 90 and 0. `rest` follows the first.
pub fn looks_like_thousands(rest: Str) -> Bool {
  starts_with_shape(rest, ",000") and not starts_with_shape(rest, ",0000")
}

fn read_numeral(edit input: scan.Scanner) -> Number {
  start = input.offset()
  plain = input.eat_while(numeral_characters).replace("_", "")
  value = number.parse(plain) else fail problem(start, "this isn't a number")
  if plain.replace(".", "").trim_chars("0").size > max_significant_digits {
    fail problem(start, "a cell can't hold more than {max_significant_digits} significant digits")
  }

  if looks_like_thousands(input.rest) {
    fail problem(start, "write thousands as in 90_000, or put a space after a comma in a list")
  }

  if not input.eat("%") { return value }
  value.divided_by(number.of(100)) else panic("100 isn't zero")
}
