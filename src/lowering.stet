// Translates an entry's definition into the text of a cell's formula.
import ./address { Address, column_name }
import ./layout { Layout, axes_down, axis_across }
import ./model { Entry, Expression, Model, Operator }
import ./problem { problem }
import ./runs { runs_of }
import ./shapes { Axis, Point, Shape }
import ./sums { summed_points }

// These are Excel's limits.
const max_characters = 8192
const max_arguments = 255
const max_nested_calls = 64

table Excess     | message: Str {
  too_long       | "is longer than the 8,192 characters"
  many_arguments | "gives a function more than the 255 arguments"
  too_deep       | "nests more than the 64 functions"
}

// These go on from the operators' precedences.
const negation = 3
const atom = 4

// A part of a formula. `precedence` is that of its outermost operator.
type Piece { text: Text, precedence: Int = atom, nested_calls: Int = 0 }

// Writes the formulas of one variable, the host.
pub type Lowering { model: read Model, layout: read Layout, host: Size }

pub fn Lowering.new(model: Model, layout: Layout, host: Size) -> Lowering {
  Lowering { model, layout, host }
}

// Returns the formula without its leading `=`, or none for an input.
pub fn Lowering.formula(self, point: Point) -> Text? {
  piece = @lower_definition(point) catch excess {
    entry = @model.describe(Entry { variable: @host, point })
    fail problem(
      @model.variables[@host].offset,
      "the formula for {entry} {excess.message} that a spreadsheet allows",
    )
  }

  piece?.text
}

fn Lowering.lower_definition(self, point: Point) -> Piece? {
  piece = match @model.variables[@host].definition {
    :given(_) => return none
    :formula(expression) => @lower(expression, point)
    :sum(source, spans) => {
      points = summed_points(@model.dimensions, @model.variables[source].shape, spans, point)
      @total(source, points, spans.map(span => span.axis()))
    }
    :rollup(source) => {
      teams = @model.dimensions.org.teams_within(point.department)
      @total(source, teams.map(team => point.moved(:department, team)), [])
    }
  }

  if piece.text.size + "=".size > max_characters { fail Excess.too_long }
  piece
}

fn Lowering.lower(self, expression: Expression, point: Point) -> Piece {
  match expression {
    :constant(value) => Piece { text: value.exact_text() }
    :reference(reference) => {
      entry = Entry { variable: reference.variable, point: point.pinned(reference.pins) }
      cell = @layout.cell(@model, entry)
      anchors = @anchors(reference.variable, reference.pins.map(pin => pin.axis))
      Piece { text: @range(cell, cell, anchors) }
    }
    :negated(operand) => negated(@lower(operand, point))
    :arithmetic(operator, left, right) =>
      combined(operator, @lower(left, point), @lower(right, point))
    :extreme(extreme, operands) =>
      call(extreme.name, operands.map(each_one => @lower(each_one, point)))
    :rounded(rounding, operand, places) =>
      call(rounding.name, [@lower(operand, point), Piece { text: "{places}" }])
    :choice(comparison, left, right, chosen, other) => {
      condition = joined(@lower(left, point), comparison.symbol, @lower(right, point), 0)
      call("if", [condition, @lower(chosen, point), @lower(other, point)])
    }

    // Whether there's a neighbor is known now, so the cell gets only the half that applies to it.
    :shifted(shift, operand, at_edge) => {
      position = point.on(shift.axis) + shift.distance
      if not 0 <= position < @model.dimensions.count(shift.axis) { return @lower(at_edge, point) }
      @lower(operand, point.moved(shift.axis, position))
    }
  }
}

// A total's cells are always the same span of columns in each of some rows.
fn Lowering.total(self, source: Size, points: [Point], fixed: [Axis]) -> Piece {
  cells = points.map(point => @layout.cell(@model, Entry { variable: source, point }))
  var rows = cells.map(cell => cell.row).sorted()
  rows.dedup()
  (first, last) = (cells[0], cells[cells.size - 1])
  anchors = @anchors(source, fixed)
  if cells.size == 1 { return Piece { text: @range(first, last, anchors) } }
  call("sum", runs_of(rows).map(run => {
    Piece {
      text: @range(Address { ..first, row: run.first }, Address { ..last, row: run.last }, anchors),
    }
  }))
}

// The `$`, if any, that goes before each half of a reference.
type Anchors { column: Str, row: Str }

// A half is anchored unless it moves with the host's cell, as a person would write it to fill
// across or down. `fixed` are the source's axes that the formula chooses for itself.
fn Lowering.anchors(self, source: Size, fixed: [Axis]) -> Anchors {
  (from, to) = (@model.variables[source].shape, @model.variables[@host].shape)
  moves_across = axis_across(from) is some(axis) and axis_across(to) == axis and not fixed.has(axis)
  moves_down = axes_down(from).any(axis => axes_down(to).has(axis) and not fixed.has(axis))
  Anchors { column: if moves_across { "" } else { "$" }, row: if moves_down { "" } else { "$" } }
}

fn Lowering.range(self, first: Address, last: Address, anchors: Anchors) -> Text {
  var text = if first.sheet == @model.variables[@host].role { "" } else { "{first.sheet.sheet}!" }
  text.add(anchored(first, anchors))
  if last != first { text.add(":{anchored(last, anchors)}") }
  text
}

fn anchored(cell: Address, anchors: Anchors) -> Text {
  "{anchors.column}{column_name(cell.column)}{anchors.row}{cell.row + 1}"
}

fn call(name: Str, arguments: [Piece]) -> Piece {
  if arguments.size > max_arguments { fail Excess.many_arguments }
  nested_calls = 1 + (arguments.map(argument => argument.nested_calls).max() else 0)
  if nested_calls > max_nested_calls { fail Excess.too_deep }
  Piece {
    text: "{name.upper_ascii()}({arguments.map(each_one => each_one.text).join(",")})",
    nested_calls,
  }
}

fn negated(operand: Piece) -> Piece {
  text = if operand.precedence < atom { "-({operand.text})" } else { "-{operand.text}" }
  Piece { text, precedence: negation, nested_calls: operand.nested_calls }
}

// Leaves out the zeros that the first month and the outer grades would otherwise be full of, and
// writes a+(-b) as a-b.
fn combined(operator: Operator, take left: Piece, take right: Piece) -> Piece {
  match operator {
    :add | :subtract if right.text == "0" => left
    :add if left.text == "0" => right
    :add if right.precedence == negation => joined(
      left,
      "-",
      Piece { ..right, text: right.text[1..], precedence: atom },
      operator.precedence,
    )
    :subtract if left.text == "0" => negated(right)
    else => joined(left, operator.symbol, right, operator.precedence)
  }
}

fn joined(left: Piece, symbol: Str, right: Piece, precedence: Int) -> Piece {
  wraps_right = right.precedence <= precedence or (precedence > 0 and right.text.starts_with("-"))
  left_text = if left.precedence < precedence { "({left.text})" } else { left.text }
  right_text = if wraps_right { "({right.text})" } else { right.text }
  Piece {
    text: "{left_text}{symbol}{right_text}",
    precedence,
    nested_calls: max(left.nested_calls, right.nested_calls),
  }
}
