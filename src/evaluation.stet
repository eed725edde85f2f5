// Calculates a model's entries from its own formulas, without any cells.
import ./dependencies { Dependencies, neighbor }
import ./fractions { Fraction }
import ./meaning { direction_of, extreme_of, meets_definition, result_of, total_of, value_of }
import ./model { Comparison, Entry, Expression, Model, Operator, Rounding }
import ./number { Number }
import ./problem { problem }
import ./shapes { Point }

part proofs/evaluation

// This is about 5,000 digits. Multiplying last month's values together doubles their length every
// month, so without a limit a three-line model could run for ever.
const max_bits = 16_384

table Fault        | message: Str {
  not_given        | "is missing a number"
  division_by_zero | "divides by zero; test for that with `if`"
  out_of_range     | "needs a number that's too large or too small for a spreadsheet"
  too_long         | "needs thousands of digits to stay exact; use `round` to shorten it"
}

// `values` has a number for each of the dependencies' ids.
pub type Solution { pub readonly dependencies: Dependencies, pub readonly values: List<Number> }

// Whether every entry has the value that its definition gives, from the values of the others.
pub spec fn Solution.solves(self, model: Model) -> Bool {
  @dependencies.is_for(model) and @values.size == model.id_count() and every id, value in @values {
    every entry: Entry {
      if model.has_plain_entry(entry) and model.id_of(entry) == id {
        meets_definition(model, @values, entry, @dependencies.reads(id), value)
      }
    }
  }
}

pub fn solve(model: Model) -> Solution {
  claim if succeeds { result.solves(model) }

  dependencies = Dependencies.new(model)
  values = List.filled(dependencies.order.size, number.of(0))
  var solution = Solution { dependencies, values }
  for step in 0..solution.values.size {
    invariant are_solved(model, solution.dependencies, solution.values, step)

    id = solution.dependencies.order[step]
    entry = solution.dependencies.entry(model, id)
    value = solution.calculate(model, entry, id) catch fault {
      fail problem(
        model.variables[entry.variable].offset,
        "{model.describe(entry)} {fault.message}",
      )
    }

    proof one_more_is_solved(model, solution.dependencies, solution.values, step, entry, value)
    solution.values[id] = value
  }

  solution
}

pub fn Solution.value(self, model: Model, entry: Entry) -> read Number {
  @values[@dependencies.id(model, entry)]
}

// A variable's values, in the order of `Dimensions.index_of`.
pub fn Solution.values_of(self, model: Model, variable: Size) -> [Number] {
  first = @dependencies.first_id(variable)
  @values[first..first + model.dimensions.entry_count(model.variables[variable].shape)]
}

fn Solution.calculate(self, model: Model, entry: Entry, id: Size) -> Number {
  proved require @dependencies.is_for(model), id < model.id_count()
  claim if succeeds {
    meets_definition(model, @values, entry, @dependencies.reads(id), result)
  }

  match model.variables[entry.variable].definition {
    :given(input) => input.number_at(model.dimensions, entry.point) else fail Fault.not_given
    :formula(expression) => @evaluate(model, expression, entry.point)
    :sum(_, _) | :rollup(_) => {
      var total = number.of(0)
      sources = @dependencies.reads(id)
      for at, source in sources {
        invariant total_of(@values, sources[..at]) is some(exact) and total.is_worth(exact)

        total = in_range(apply(:add, total, @values[source]))
      }

      total
    }
  }
}

fn Solution.evaluate(self, model: Model, expression: Expression, point: Point) -> Number {
  proved require @dependencies.is_for(model)
  claim if succeeds {
    value_of(model, @values, expression, point) is some(exact) and result.is_worth(exact)
  }

  match expression {
    :constant(value) => value
    :reference(reference) =>
      @value(model, Entry { variable: reference.variable, point: point.pinned(reference.pins) })
    :negated(operand) => @evaluate(model, operand, point).negated()
    :arithmetic(operator, left, right) =>
      in_range(apply(operator, @evaluate(model, left, point), @evaluate(model, right, point)))
    :rounded(rounding, operand, places) =>
      in_range(rounded(rounding, @evaluate(model, operand, point), places))
    :extreme(extreme, operands) => {
      var best = @evaluate(model, operands[0], point)
      for at in 1..operands.size {
        invariant extreme_of(model, @values, extreme, operands, at, point) is some(exact)
          and best.is_worth(exact)

        value = @evaluate(model, operands[at], point)
        if holds(if extreme is :min { :less } else { :greater }, value, best) { best = value }
      }

      best
    }
    :choice(comparison, left, right, chosen, other) => {
      is_true = holds(comparison, @evaluate(model, left, point), @evaluate(model, right, point))
      @evaluate(model, if is_true { chosen } else { other }, point)
    }
    :shifted(shift, operand, at_edge) => match neighbor(model, shift, point) {
      some(moved) => @evaluate(model, operand, moved)
      none => @evaluate(model, at_edge, point)
    }
  }
}

fn apply(operator: Operator, left: Number, right: Number) -> Number {
  claim every a: Fraction {
    every b: Fraction {
      if succeeds and left.is_worth(a) and right.is_worth(b) {
        result_of(operator, a, b) is some(exact) and result.is_worth(exact)
      }
    }
  } by {
    fractions.arithmetic_ignores_form(left.exact(), right.exact(), a, b)
  }

  match operator {
    :add => left.plus(right)
    :subtract => left.minus(right)
    :multiply => left.times(right)
    :divide => left.divided_by(right) else fail Fault.division_by_zero
  }
}

fn rounded(rounding: Rounding, value: Number, places: Size) -> Number {
  claim every exact: Fraction {
    if value.is_worth(exact) {
      result.is_worth(exact.rounded(places, direction_of(rounding)))
    }
  } by {
    fractions.rounding_ignores_form(value.exact(), exact, places, rounding.mode)
  }

  value.rounded(places, rounding.mode)
}

fn holds(comparison: Comparison, left: Number, right: Number) -> Bool {
  claim every a: Fraction {
    every b: Fraction {
      if left.is_worth(a) and right.is_worth(b) { result == meaning.is_true(comparison, a, b) }
    }
  }

  order = left.compare(right)
  match comparison {
    :less => order < 0
    :at_most => order <= 0
    :equal => order == 0
    :unequal => order != 0
    :at_least => order >= 0
    :greater => order > 0
  }
}

fn in_range(take value: Number) -> Number {
  if value.bit_length() > max_bits { fail Fault.too_long }
  if not value.fits_in_a_cell() { fail Fault.out_of_range }
  value
}
