// Reads the text of a cell's formula, as a spreadsheet would.
//
// The generated cells are checked with this, so it shares no code with what writes them.
import scan
import ./address { Address }
import ./model { Role }
import ./number { Number }

pub type Formula =
  | literal(Number)
  | cell(Address)
  | range(first: Address, last: Address)
  | minus(Formula)
  | infix(Infix, left: Formula, right: Formula)
  | call(Function, arguments: List<Formula>)

// A symbol comes before any that it starts with.
pub table Infix    | symbol: Str | binding: Int {
  less_or_equal    | "<="        | 1
  greater_or_equal | ">="        | 1
  not_equal        | "<>"        | 1
  less_than        | "<"         | 1
  greater_than     | ">"         | 1
  equal_to         | "="         | 1
  plus             | "+"         | 2
  minus            | "-"         | 2
  times            | "*"         | 3
  over             | "/"         | 3
}

pub table Function | word: Str   | arity: Int? {
  total            | "SUM"       | none
  smallest         | "MIN"       | none
  largest          | "MAX"       | none
  choose           | "IF"        | 3
  nearest          | "ROUND"     | 2
  away             | "ROUNDUP"   | 2
  toward           | "ROUNDDOWN" | 2
}

const digits = ascii_set("0123456789")
const numeral = ascii_set("0123456789.")
const capitals = ascii_set_where(c => c is 'A'..='Z')

// `sheet` is the one that the formula is on. Returns none if the text isn't a formula.
pub fn parse(text: Str, sheet: Role) -> Formula? {
  var input = scan.new(text)
  formula = try read_infixes(edit input, sheet, 1)
  if input.is_at_end() { formula } else { none }
}

// Reads one cell with its sheet, as in Results!C5.
pub fn parse_cell(text: Str) -> Address? {
  var input = scan.new(text)
  sheet = try read_sheet(edit input)
  parse_cell_on(sheet, input.rest)
}

// Reads one cell without its sheet, as in C5.
pub fn parse_cell_on(sheet: Role, text: Str) -> Address? {
  var input = scan.new(text)
  at = try read_address(edit input, sheet)
  if input.is_at_end() { at } else { none }
}

fn read_infixes(edit input: scan.Scanner, sheet: Role, binding: Int) -> Formula? {
  var left = try read_term(edit input, sheet)
  loop {
    infix = Infix.all.first_where(infix => input.rest.starts_with(infix.symbol)) else return left
    if infix.binding < binding { return left }
    _ = input.eat(infix.symbol)
    right = try read_infixes(edit input, sheet, infix.binding + 1)
    left = :infix(infix, left, right)
  }
}

fn read_term(edit input: scan.Scanner, sheet: Role) -> Formula? {
  if input.eat("-") { return :minus(try read_term(edit input, sheet)) }
  if input.eat("(") {
    inner = try read_infixes(edit input, sheet, 1)
    return if input.eat(")") { inner } else { none }
  }

  literal = input.eat_while(numeral)
  if not literal.is_empty() { return :literal(try number.parse(literal)) }
  for function in Function.all {
    if eat_before(edit input, function.word, '(') { return read_call(edit input, sheet, function) }
  }

  target = read_sheet(edit input) else sheet
  first = try read_address(edit input, target)
  if input.eat(":") { :range(first, try read_address(edit input, target)) } else { :cell(first) }
}

fn read_sheet(edit input: scan.Scanner) -> Role? {
  for sheet in Role.all {
    if eat_before(edit input, sheet.sheet, '!') { return sheet }
  }

  none
}

// Consumes the word and the mark, if they both come next.
fn eat_before(edit input: scan.Scanner, word: Str, mark: u8) -> Bool {
  if input.rest.get(word.size) != mark or not input.eat(word) { return false }
  input.next() is not none
}

fn read_call(edit input: scan.Scanner, sheet: Role, function: Function) -> Formula? {
  var arguments: List<Formula> = [try read_infixes(edit input, sheet, 1)]
  while input.eat(",") { arguments.push(try read_infixes(edit input, sheet, 1)) }
  if not input.eat(")") or (function.arity is some(arity) and arity != arguments.size) {
    return none
  }

  :call(function, arguments)
}

fn read_address(edit input: scan.Scanner, sheet: Role) -> Address? {
  _ = input.eat("$")
  letters = input.eat_while(capitals)
  if not 1 <= letters.size <= 3 { return none }
  var column = 0
  for letter in letters.bytes { column = column * 26 + Int(letter - 'A') + 1 }
  _ = input.eat("$")
  row = try input.eat_while(digits).to_int()
  Address { sheet, row: try Size.of(row - 1), column: column - 1 }
}

pub fn cells_between(first: Address, last: Address) -> List<Address> {
  var cells = List<Address>()
  for row in first.row..=last.row {
    for column in first.column..=last.column { cells.push(Address { ..first, row, column }) }
  }

  cells
}

// Every cell that the formula refers to, once for each time that it does.
pub fn Formula.references(self) -> List<Address> {
  match self {
    :literal(_) => []
    :cell(at) => [at]
    :range(first, last) => cells_between(first, last)
    :minus(operand) => operand.references()
    :infix(_, left, right) => left.references() + right.references()
    :call(_, arguments) => arguments.flat_map(argument => argument.references())
  }
}
