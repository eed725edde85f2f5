// What a model's definitions mean, as README.md describes them. Only claims use this.
import ./model { Entry, Expression, Model, Shift }
import ./shapes { Member, Point }

// The point that `x[Senior, 2027-03]` reads.
pub spec fn chosen_point(point: Point, pins: [Member]) -> Point {
  pin = pins.last() else return point
  rest = chosen_point(point, pins[..pins.size - 1])
  match pin.axis {
    :department => Point { ..rest, department: pin.position }
    :grade => Point { ..rest, grade: pin.position }
    :month => Point { ..rest, month: pin.position }
  }
}

// The point that `previous`, `below` or `above` reads, if there is one.
pub spec fn shifted_point(model: Model, shift: Shift, point: Point) -> Point? {
  match shift {
    :previous => if point.month == 0 { none } else { Point { ..point, month: point.month - 1 } }
    :below => if point.grade == 0 { none } else { Point { ..point, grade: point.grade - 1 } }
    :above if point.grade >= model.dimensions.count(:grade) - 1 => none
    :above => Point { ..point, grade: point.grade + 1 }
  }
}

// Whether the expression names this entry, in either branch of any `if`.
pub spec fn mentions(model: Model, expression: Expression, point: Point, source: Entry) -> Bool {
  match expression {
    :constant(_) => false
    :reference(reference) =>
      source.variable == reference.variable and source.point == chosen_point(point, reference.pins)
    :negated(operand) | :rounded(_, operand, _) => mentions(model, operand, point, source)
    :arithmetic(_, left, right) =>
      mentions(model, left, point, source) or mentions(model, right, point, source)
    :extreme(_, operands) => any operand in operands { mentions(model, operand, point, source) }
    :choice(_, left, right, chosen, other) => mentions(model, left, point, source)
      or mentions(model, right, point, source)
      or mentions(model, chosen, point, source)
      or mentions(model, other, point, source)
    :shifted(shift, operand, at_edge) => match shifted_point(model, shift, point) {
      some(moved) => mentions(model, operand, moved, source)
      none => mentions(model, at_edge, point, source)
    }
  }
}

// Whether `entry` is calculated directly from `source`.
pub spec fn depends_on(model: Model, entry: Entry, source: Entry) -> Bool {
  variable = model.variables.get(entry.variable) else return false
  match variable.definition {
    :given(_) => false
    :formula(expression) => mentions(model, expression, entry.point, source)
    :sum(summed, axes) => source.variable == summed
      and summed < model.variables.size
      and model.dimensions.is_along(model.variables[summed].shape, entry.point, axes, source.point)
    :rollup(summed) => source.variable == summed
      and model.dimensions.org.has_team_within(source.point.department, entry.point.department)
      and source.point.grade == entry.point.grade
      and source.point.month == entry.point.month
  }
}

// Whether these are just the entries that `entry` depends on. Only a formula may repeat one.
pub spec fn are_sources(model: Model, entry: Entry, sources: [Entry]) -> Bool {
  variable = model.variables.get(entry.variable) else return false
  (variable.definition is :formula(_) or sources.all_distinct(source => source))
    and every source: Entry { sources.has(source) == depends_on(model, entry, source) }
}

pub spec fn are_source_ids(model: Model, entry: Entry, ids: [u32]) -> Bool {
  any sources: List<Entry> {
    are_sources(model, entry, sources)
      and sources.size == ids.size
      and every at, source in sources {
        source.variable < model.variables.size and ids[at] == model.id_of(source)
      }
  }
}
