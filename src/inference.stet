// Works out which dimensions each variable has, and refuses formulas whose dimensions don't fit.
import ./model { Expression, Model, Reference, Variable }
import ./parser
import ./problem { problem }
import ./shapes { Axis, Shape }
import ./sums { Span }

pub fn read_model(source: Str) -> Model {
  claim if succeeds { result.unlisted_totals_are_by_team() }

  var model = parser.parse(source)
  infer_shapes(edit model)
  for variable in model.variables { check_variable(model, variable) }
  model
}

// Formulas can refer to each other through `previous`, so all start as single numbers and grow
// until nothing changes. A shape never loses an axis, so that ends.
fn infer_shapes(edit model: Model) {
  readers = readers_of(model)
  var stale = Deque<Size>(), is_stale = List.filled(model.variables.size, true)
  for position in 0..model.variables.size { stale.push_back(position) }

  while stale.pop_front() is some(position) {
    is_stale[position] = false
    shape = shape_of_variable(model, model.variables[position])
    if shape == model.variables[position].shape { continue }

    model.variables[position].shape = shape
    for reader in readers[position] {
      if not is_stale[reader] { stale.push_back(reader) }
      is_stale[reader] = true
    }
  }
}

// For each variable, the ones whose definitions name it.
fn readers_of(model: Model) -> List<List<Size>> {
  var readers = List.filled(model.variables.size, List<Size>())
  for reader, variable in model.variables {
    match variable.definition {
      :given(_) => {}
      :rollup(source) | :sum(source, _) => readers[source].push(reader)
      :formula(expression) => add_reader(edit readers, reader, expression)
    }
  }

  readers
}

fn add_reader(edit readers: List<List<Size>>, reader: Size, expression: Expression) {
  if expression is :reference(reference) { readers[reference.variable].push(reader) }
  for operand in expression.operands() { add_reader(edit readers, reader, operand) }
}

fn shape_of_variable(model: Model, variable: Variable) -> Shape {
  match variable.definition {
    :given(input) => input.shape
    :rollup(source) => Shape { ..model.variables[source].shape, level: :rolled_up }
    :sum(source, spans) =>
      without_all(model.variables[source].shape, spans.map(span => span.axis()))
    :formula(expression) => shape_of(model, expression) else fail problem(
      variable.offset,
      "`{variable.name}` mixes a value by team with a rolled-up one; roll up both, or neither",
    )
  }
}

fn without_all(shape: Shape, axes: [Axis]) -> Shape {
  var rest = shape
  for axis in axes { rest = rest.without(axis) }
  rest
}

fn shape_of(model: Model, expression: Expression) -> Shape? {
  var shape = match expression {
    :reference(reference) =>
      without_all(model.variables[reference.variable].shape, reference.pins.map(pin => pin.axis))
    :shifted(shift, _, _) => Shape {}.including(shift.axis)
    else => Shape {}
  }

  for operand in expression.operands() { shape = try shape.joined(try shape_of(model, operand)) }
  shape
}

fn check_variable(model: Model, variable: Variable) {
  match variable.definition {
    :given(_) => {}
    :rollup(source) => check_total(model.variables[source], [:all(:department)], variable.offset)
    :sum(source, spans) => check_total(model.variables[source], spans, variable.offset)
    :formula(expression) => check_expression(model, expression)
  }
}

fn check_total(source: Variable, spans: [Span], offset: Size) {
  // A total over all departments only ever adds up teams.
  claim if succeeds and spans.has(:all(:department)) { source.shape.level is :teams }

  for span in spans { demand_varies_by(source, span.axis(), offset) }
  if spans.has(:all(:department)) and source.shape.level is not :teams {
    fail problem(
      offset,
      "`{source.name}` has subtotals already, so this would count departments along with their children",
    )
  }
}

fn check_expression(model: Model, expression: Expression) {
  if expression is :reference(reference) { check_pins(model, reference) }
  for operand in expression.operands() { check_expression(model, operand) }
}

fn check_pins(model: Model, reference: Reference) {
  source = model.variables[reference.variable]
  for pin in reference.pins {
    demand_varies_by(source, pin.axis, reference.offset)
    if model.dimensions.is_group(pin) and source.shape.level is :teams {
      name = model.dimensions.name(:department, pin.position)
      fail problem(
        reference.offset,
        "`{name}` isn't a team; for its subtotal, choose it from rollup({source.name})",
      )
    }
  }
}

fn demand_varies_by(source: Variable, axis: Axis, offset: Size) {
  if not source.shape.has(axis) {
    fail problem(offset, "`{source.name}` doesn't vary by {axis.name}")
  }
}
