// What a model's definitions mean, as README.md describes them. Only claims use this.
import ./fractions { Fraction }
import ./model { Comparison, Entry, Expression, Extreme, Model, Operator, Rounding, Shift }
import ./number { Number }
import ./shapes { Member, Point }
import ./sums { is_summed }

part proofs/meaning

// The point that `x[Senior, 2027-03]` reads.
pub spec fn chosen_point(point: Point, pins: [Member]) -> Point {
  pin = pins.last() else return point
  rest = chosen_point(point, pins[..pins.size - 1])
  match pin.axis {
    :department => Point { ..rest, department: pin.position }
    :grade => Point { ..rest, grade: pin.position }
    :month => Point { ..rest, month: pin.position }
  }
}

// The point that `previous`, `below` or `above` reads, if there is one.
pub spec fn shifted_point(model: Model, shift: Shift, point: Point) -> Point? {
  match shift {
    :previous => if point.month == 0 { none } else { Point { ..point, month: point.month - 1 } }
    :below => if point.grade == 0 { none } else { Point { ..point, grade: point.grade - 1 } }
    :above if point.grade >= model.dimensions.count(:grade) - 1 => none
    :above => Point { ..point, grade: point.grade + 1 }
  }
}

// Whether the expression names this entry, in either branch of any `if`.
pub spec fn mentions(model: Model, expression: Expression, point: Point, source: Entry) -> Bool {
  match expression {
    :constant(_) => false
    :reference(reference) =>
      source.variable == reference.variable and source.point == chosen_point(point, reference.pins)
    :negated(operand) | :rounded(_, operand, _) => mentions(model, operand, point, source)
    :arithmetic(_, left, right) =>
      mentions(model, left, point, source) or mentions(model, right, point, source)
    :extreme(_, operands) => any operand in operands { mentions(model, operand, point, source) }
    :choice(_, left, right, chosen, other) => mentions(model, left, point, source)
      or mentions(model, right, point, source)
      or mentions(model, chosen, point, source)
      or mentions(model, other, point, source)
    :shifted(shift, operand, at_edge) => match shifted_point(model, shift, point) {
      some(moved) => mentions(model, operand, moved, source)
      none => mentions(model, at_edge, point, source)
    }
  }
}

// Whether `entry` is calculated directly from `source`.
pub spec fn depends_on(model: Model, entry: Entry, source: Entry) -> Bool {
  variable = model.variables.get(entry.variable) else return false
  match variable.definition {
    :given(_) => false
    :formula(expression) => mentions(model, expression, entry.point, source)
    :sum(summed, spans) => source.variable == summed
      and summed < model.variables.size
      and is_summed(
        model.dimensions,
        model.variables[summed].shape,
        spans,
        entry.point,
        source.point,
      )
    :rollup(summed) => source.variable == summed
      and model.dimensions.org.has_team_within(source.point.department, entry.point.department)
      and source.point.grade == entry.point.grade
      and source.point.month == entry.point.month
  }
}

// Whether these are just the entries that `entry` depends on. Only a formula may repeat one.
pub spec fn are_sources(model: Model, entry: Entry, sources: [Entry]) -> Bool {
  variable = model.variables.get(entry.variable) else return false
  (variable.definition is :formula(_) or sources.all_distinct(source => source))
    and every source: Entry { sources.has(source) == depends_on(model, entry, source) }
}

pub spec fn are_source_ids(model: Model, entry: Entry, ids: [u32]) -> Bool {
  any sources: List<Entry> {
    are_sources(model, entry, sources)
      and sources.size == ids.size
      and every at, source in sources {
        source.variable < model.variables.size and ids[at] == model.id_of(source)
      }
  }
}

// `values` has a number for each id.
pub spec fn value_of_entry(model: Model, values: [Number], entry: Entry) -> Fraction? {
  if entry.variable >= model.variables.size { return none }
  id = model.id_of(entry)
  if 0 <= id < values.size { values[id].exact() } else { none }
}

// What an expression comes to when the entries have these values, or none if it divides by zero.
pub spec fn value_of(
  model: Model,
  values: [Number],
  expression: Expression,
  point: Point,
) -> Fraction? {
  match expression {
    :constant(value) => value.exact()
    :reference(reference) => value_of_entry(model, values, Entry {
      variable: reference.variable,
      point: chosen_point(point, reference.pins),
    })
    :negated(operand) => (try value_of(model, values, operand, point)).negated()
    :arithmetic(operator, left, right) => result_of(
      operator,
      try value_of(model, values, left, point),
      try value_of(model, values, right, point),
    )
    :rounded(rounding, operand, places) =>
      (try value_of(model, values, operand, point)).rounded(places, direction_of(rounding))
    :extreme(extreme, operands) =>
      extreme_of(model, values, extreme, operands, operands.size, point)
    :choice(comparison, left, right, chosen, other) => {
      (first, second) =
        (try value_of(model, values, left, point), try value_of(model, values, right, point))
      if is_true(comparison, first, second) {
        value_of(model, values, chosen, point)
      } else {
        value_of(model, values, other, point)
      }
    }
    :shifted(shift, operand, at_edge) => match shifted_point(model, shift, point) {
      some(moved) => value_of(model, values, operand, moved)
      none => value_of(model, values, at_edge, point)
    }
  }
}

// The least or the greatest of the first `count` operands.
pub spec fn extreme_of(
  model: Model,
  values: [Number],
  extreme: Extreme,
  operands: [Expression],
  count: Int,
  point: Point,
) -> Fraction? {
  if not 0 < count <= operands.size { return none }
  last = try value_of(model, values, operands[count - 1], point)
  if count == 1 { return last }
  rest = try extreme_of(model, values, extreme, operands, count - 1, point)
  match extreme {
    :min => if last.is_below(rest) { last } else { rest }
    :max => if rest.is_below(last) { last } else { rest }
  }
}

pub spec fn result_of(operator: Operator, left: Fraction, right: Fraction) -> Fraction? {
  match operator {
    :add => left.plus(right)
    :subtract => left.minus(right)
    :multiply => left.times(right)
    :divide => left.over(right)
  }
}

pub spec fn is_true(comparison: Comparison, left: Fraction, right: Fraction) -> Bool {
  match comparison {
    :less => left.is_below(right)
    :at_most => not right.is_below(left)
    :equal => left.is_worth(right)
    :unequal => not left.is_worth(right)
    :at_least => not left.is_below(right)
    :greater => right.is_below(left)
  }
}

pub spec fn direction_of(rounding: Rounding) -> Round {
  match rounding {
    :round => :half_up
    :roundup => :up
    :rounddown => :down
  }
}

pub spec fn total_of(values: [Number], ids: [u32]) -> Fraction? {
  last = ids.last() else return Fraction { top: 0 }
  (try total_of(values, ids[..ids.size - 1])).plus((try values.get(last)).exact())
}

// Whether `value` is what the entry's definition gives. `ids` are those of its sources.
pub spec fn meets_definition(
  model: Model,
  values: [Number],
  entry: Entry,
  ids: [u32],
  value: Number,
) -> Bool {
  variable = model.variables.get(entry.variable) else return false
  match variable.definition {
    :given(input) => input.gives(model.dimensions, entry.point, value)
    :formula(expression) =>
      value_of(model, values, expression, entry.point) is some(exact) and value.is_worth(exact)
    :sum(_, _) | :rollup(_) => total_of(values, ids) is some(exact) and value.is_worth(exact)
  }
}
