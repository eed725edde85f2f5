// Steps through the tokens of one statement.
import ./problem { Problem, problem }
import ./tokens { Token }

// The last token is the statement's end, which is never consumed.
pub type Reader { tokens: [Token], pub readonly position: Size = 0 }

pub fn Reader.new(statement: [Token]) -> Reader { Reader { tokens: statement } }

pub fn Reader.peek(self) -> read Token { @tokens[@position] }
pub fn Reader.offset(self) -> Size { @peek().offset }
pub fn Reader.offset_of(self, position: Size) -> Size { @tokens[position].offset }
pub fn Reader.is_at_end(self) -> Bool { @peek().kind is :end }

pub fn Reader.next(edit self) -> Token {
  token = copy @peek()
  if not @is_at_end() { @position += 1 }
  token
}

// Consumes a symbol or a keyword, if it comes next.
pub fn Reader.eat(edit self, text: Str) -> Bool {
  is_next = @peek().kind is :symbol | :word and @peek().text == text
  if is_next { @position += 1 }
  is_next
}

pub fn Reader.demand(edit self, text: Str) {
  if not @eat(text) { fail @expected("`{text}`") }
}

pub fn Reader.demand_end(self) {
  if not @is_at_end() { fail @expected("the end of the statement") }
}

pub fn Reader.expected(self, what: Str) -> Problem {
  found = if @is_at_end() { "the end of the statement" } else { "`{@peek().spelling()}`" }
  problem(@offset(), "expected {what}, but found {found}")
}

// Returns what has been read since `start`, on one line and without comments.
pub fn Reader.text_since(self, start: Size) -> Text {
  var text = "", last_end = 0
  for token in @tokens[start..@position] {
    if not text.is_empty() and token.offset > last_end { text.push(' ') }
    spelling = token.spelling()
    text.add(spelling)
    last_end = token.offset + spelling.size
  }

  text
}
