// Rewrites `promote(x)` in terms of neighboring grades. That happens before there's a model to
// audit the cells against, so only these claims and their tests can notice a slip in it.
import ./fractions { Fraction }
import ./meaning { value_of }
import ./model { Expression, Model }
import ./number { Number }
import ./shapes { Point }

// Each grade gains the people who leave the grade below, and loses those who reach the grade above.
// So nobody leaves the top grade, whatever number it's given.
pub fn promotion(take moving: Expression) -> Expression {
  claim moves_up(result, moving)
  claim keeps_everyone(result) by { moving_up_keeps_everyone(result, moving) }

  nobody: Expression = :constant(number.of(0))
  arrivals: Expression = :shifted(:below, moving, nobody)
  :arithmetic(:subtract, arrivals, :shifted(:above, arrivals, nobody))
}

// Rule 5: the changes in all the grades add up to zero, in each department and month, however many
// grades there are and whatever the entries' values.
pub spec fn keeps_everyone(change: Expression) -> Bool {
  every ladder: Ladder {
    if ladder.total_below(change, ladder.model.dimensions.count(:grade)) is some(total) {
      total.top == 0
    }
  }
}

// Whether each grade changes by those who come up into it, less those who go up out of it.
pub spec fn moves_up(change: Expression, moving: Expression) -> Bool {
  every ladder: Ladder {
    every grade in 0..ladder.model.dimensions.count(:grade) {
      ladder.at(change, grade) == ladder.net_arrivals(moving, grade)
    }
  }
}

// The grades of one department in one month.
spec data Ladder { model: Model, values: List<Number>, point: Point }

spec fn Ladder.at(self, expression: Expression, grade: Int) -> Fraction? {
  if not 0 <= grade < @model.dimensions.count(:grade) { return none }
  value_of(@model, @values, expression, Point { ..@point, grade })
}

spec fn Ladder.arrivals(self, moving: Expression, grade: Int) -> Fraction? {
  if 0 < grade < @model.dimensions.count(:grade) {
    @at(moving, grade - 1)
  } else {
    Fraction { top: 0 }
  }
}

spec fn Ladder.net_arrivals(self, moving: Expression, grade: Int) -> Fraction? {
  (try @arrivals(moving, grade)).minus(try @arrivals(moving, grade + 1))
}

spec fn Ladder.total_below(self, expression: Expression, grade: Int) -> Fraction? {
  if grade <= 0 { return Fraction { top: 0 } }
  (try @total_below(expression, grade - 1)).plus(try @at(expression, grade - 1))
}

proof fn moving_up_keeps_everyone(change: Expression, moving: Expression) {
  require moves_up(change, moving)
  claim keeps_everyone(change)

  prove every ladder: Ladder {
    if ladder.total_below(change, ladder.model.dimensions.count(:grade)) is some(total) {
      total.top == 0
    }
  } by {
    lower_grades_lose_the_arrivals(ladder, change, moving, ladder.model.dimensions.count(:grade))
  }
}

proof fn lower_grades_lose_the_arrivals(
  ladder: Ladder,
  change: Expression,
  moving: Expression,
  grade: Int,
) {
  require 0 <= grade,
    every lower in 0..grade {
      ladder.at(change, lower) == ladder.net_arrivals(moving, lower)
    }

  claim if ladder.total_below(change, grade) is some(total) {
    ladder.arrivals(moving, grade) is some(arrivals) and total.is_worth(arrivals.negated())
  }

  if grade > 0 {
    lower_grades_lose_the_arrivals(ladder, change, moving, grade - 1)
  }
}
