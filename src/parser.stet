// Reads a model's statements into variables. Their shapes are left for inference.
import ./dimensions { Dimensions }
import ./inputs { read_input }
import ./lists { read_members, read_spans }
import ./model {
  Comparison, Definition, Expression, Extreme, Model, Operator, Reference, Role, Rounding, Shift,
  Variable,
}
import ./number
import ./problem { problem }
import ./promotion { keeps_everyone, moves_up, promotion }
import ./reader { Reader }
import ./tokens { Token }

// A cell's formula has at most this many characters, so a longer one of ours is no use.
const max_formula_tokens = 8192
const max_places = 15

type Parser {
  dimensions: Dimensions,
  named: Map<Text, Size> = Map(),
  steps: Map<Text, Step> = Map(),  // by their text, so that formulas can share them
}

// Steps are numbered after the named variables, in the order that they're made.
type Step { number: Size, variable: Variable }

// Statements may come in any order, so the dimensions and the names are collected first.
pub fn parse(source: Str) -> Model {
  var dimensions = Dimensions.new(), definitions = List<List<Token>>()
  for statement in take tokens.statements(source) {
    if not dimensions.declare(statement) { definitions.push(statement) }
  }

  if definitions.is_empty() { fail problem(0, "the model has no inputs or formulas") }
  var parser = Parser { dimensions }
  for position, statement in definitions {
    var input = Reader.new(statement)
    (_, name) = read_heading(edit input)
    if parser.named.has(name.text) { fail problem(name.offset, "`{name.text}` is defined twice") }
    parser.named[name.text] = position
  }

  var variables = List<Variable>()
  for statement in definitions { variables.push(parser.read_variable(statement)) }
  for _, step in parser.steps { variables.push(step.variable) }
  Model { dimensions: take parser.dimensions, variables }
}

fn read_heading(edit input: Reader) -> (Role, Token) {
  role: Role = if input.eat("input") { :input } else { :result }
  if input.peek().kind is not :word { fail input.expected("a name") }
  (role, input.next())
}

fn Parser.read_variable(edit self, statement: [Token]) -> Variable {
  var input = Reader.new(statement)
  (role, name) = read_heading(edit input)
  if role is :input {
    definition: Definition = :given(read_input(edit input, @dimensions))
    return Variable { name: name.text, role, offset: name.offset, text: "", definition }
  }

  if statement.size > max_formula_tokens {
    fail problem(name.offset, "this formula is too long for a cell")
  }

  input.demand("=")
  (start, earlier_steps) = (input.position, @steps.size)
  expression = @read_expression(edit input) catch TooDeep {} {
    fail problem(input.offset(), "this formula is nested too deeply")
  }

  input.demand_end()
  text = input.text_since(start)

  // A formula that's just a total takes the place of the step that was made for it.
  is_new_step = @steps.get(text) is some(step) and step.number >= @named.size + earlier_steps
  definition: Definition = if is_new_step and @steps.swap_remove(text) is some(total) {
    total.variable.definition
  } else {
    :formula(expression)
  }

  Variable { name: name.text, role, offset: name.offset, text, definition }
}

// Reads operands that are joined by operators of at least this precedence.
fn Parser.read_expression(edit self, edit input: Reader, precedence: Int = 1) -> Expression {
  max_depth 256

  var left = @read_operand(edit input)
  loop {
    operator = Operator.all.first_where(operator => {
      operator.precedence >= precedence and input.peek().spelling() == operator.symbol
    }) else return left

    _ = input.next()
    right = @read_expression(edit input, operator.precedence + 1)
    left = :arithmetic(operator, left, right)
  }
}

fn Parser.read_operand(edit self, edit input: Reader) -> Expression {
  if input.eat("-") {
    return :negated(@read_expression(edit input, Operator.multiply.precedence + 1))
  }

  start = input.position
  operand = @read_primary(edit input)
  if input.peek().spelling() != "[" { return operand }
  variable = @variable_for(operand, input, start)
  offset = input.next().offset
  pins = read_members(edit input, @dimensions)
  input.demand("]")
  :reference(Reference { variable, pins, offset })
}

fn Parser.read_primary(edit self, edit input: Reader) -> Expression {
  start = input.position
  if input.eat("(") {
    inner = @read_expression(edit input)
    input.demand(")")
    return inner
  }

  if input.peek().kind is not :word | :numeral(_) { fail input.expected("a number, a name or `(`") }

  token = input.next()
  if token.kind is :numeral(value) { return :constant(value) }
  if input.eat("(") {
    if token.text == "sum" or token.text == "rollup" {
      definition = @read_total(edit input, token)
      input.demand(")")
      return whole(@add_step(definition, input, start), token.offset)
    }

    call = @read_arguments(edit input, token)
    input.demand(")")
    return call
  }

  variable = @named.get(token.text) else fail problem(token.offset, "`{token.text}` isn't defined")
  whole(variable, token.offset)
}

fn whole(variable: Size, offset: Size) -> Expression {
  :reference(Reference { variable, pins: [], offset })
}

// Returns a variable that holds the expression, which is what has been read since `start`.
fn Parser.variable_for(edit self, expression: Expression, input: Reader, start: Size) -> Size {
  if expression is :reference(reference) and reference.pins.is_empty() { return reference.variable }
  @add_step(:formula(expression), input, start)
}

fn Parser.add_step(edit self, take definition: Definition, input: Reader, start: Size) -> Size {
  text = input.text_since(start)
  variable = Variable { name: text, role: :step, offset: input.offset_of(start), text, definition }
  @steps.get_or_insert(text, Step { number: @named.size + @steps.size, variable }).number
}

// Reads an argument that needs cells of its own.
fn Parser.read_source(edit self, edit input: Reader) -> Size {
  start = input.position
  expression = @read_expression(edit input)
  @variable_for(expression, input, start)
}

fn Parser.read_total(edit self, edit input: Reader, function: Token) -> Definition {
  source = @read_source(edit input)
  if function.text == "rollup" { return :rollup(source) }
  if not input.eat(",") { fail input.expected("`,` and the dimensions to add up") }
  :sum(source, read_spans(edit input, @dimensions))
}

fn Parser.read_arguments(edit self, edit input: Reader, function: Token) -> Expression {
  claim if succeeds and function.text == "promote" { keeps_everyone(result) }
  claim if succeeds and function.text == "promote" {
    any moving: Reference { moves_up(result, :reference(moving)) }
  }

  if function.text == "if" { return @read_choice(edit input) }
  if function.text == "promote" {
    @dimensions.demand_declared(:grade, function.offset)
    return promotion(whole(@read_source(edit input), function.offset))
  }

  if Extreme.from_name(function.text) is some(extreme) {
    var operands: List<Expression> = [@read_expression(edit input), @read_argument(edit input)]
    while input.eat(",") { operands.push(@read_expression(edit input)) }
    return :extreme(extreme, operands)
  }

  if Rounding.from_name(function.text) is some(rounding) {
    operand = @read_expression(edit input)
    return :rounded(rounding, operand, if input.eat(",") { read_places(edit input) } else { 0 })
  }

  if Shift.from_name(function.text) is some(shift) {
    @dimensions.demand_declared(shift.axis, function.offset)
    operand = @read_expression(edit input)
    if not input.eat(",") {
      fail input.expected("`,` and the value to use where there's no such {shift.axis.name}")
    }

    return :shifted(shift, operand, @read_expression(edit input))
  }

  fail problem(function.offset, "there's no function `{function.text}`")
}

// Reads an argument after the first.
fn Parser.read_argument(edit self, edit input: Reader) -> Expression {
  input.demand(",")
  @read_expression(edit input)
}

fn Parser.read_choice(edit self, edit input: Reader) -> Expression {
  left = @read_expression(edit input)
  comparison = Comparison.all.first_where(each_one => input.peek().spelling() == each_one.symbol)
    else fail input.expected("a comparison such as `>` or `=`")
  _ = input.next()
  right = @read_expression(edit input)
  chosen = @read_argument(edit input)
  :choice(comparison, left, right, chosen, @read_argument(edit input))
}

fn read_places(edit input: Reader) -> Size {
  if input.peek().spelling().to_int() is some(places) and 0 <= places <= max_places {
    _ = input.next()
    return places
  }

  fail input.expected("a number of decimal places from 0 to {max_places}")
}
