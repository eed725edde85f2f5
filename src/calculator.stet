// Calculates a cell's formula from the other cells, as a spreadsheet would.
import ./address { Address }
import ./cell_formula { Formula, Function, Infix, cells_between }
import ./number { Number }

// A kind of number that cells can be calculated in.
pub trait Quantity {
  from_exact(value: Number) -> Self
  add(self, other: Self) -> Self
  multiply(self, other: Self) -> Self
  divide(self, divisor: Self) -> Self?
  negate(self) -> Self
  order(self, other: Self) -> Int
  to_places(self, places: Size, mode: Round) -> Self
}

pub Number is Quantity {
  fn from_exact(value: Number) -> Number { value }
  fn add(self, other: Number) -> Number { @plus(other) }
  fn multiply(self, other: Number) -> Number { @times(other) }
  fn divide(self, divisor: Number) -> Number? { @divided_by(divisor) }
  fn negate(self) -> Number { @negated() }
  fn order(self, other: Number) -> Int { @compare(other) }
  fn to_places(self, places: Size, mode: Round) -> Number { @rounded(places, mode) }
}

// Returns none where a spreadsheet would show an error, and also for a reference to a cell with no
// number, which a spreadsheet would let pass.
pub fn calculate<Q: Quantity + Copy + Owned>(formula: Formula, value_at: fn(Address) -> Q?) -> Q? {
  match formula {
    :literal(value) => Q.from_exact(value)
    :cell(at) => value_at(at)
    :range(_, _) => none
    :minus(operand) => (try calculate(operand, value_at)).negate()
    :infix(infix, left, right) =>
      operate(infix, try calculate(left, value_at), try calculate(right, value_at))
    :call(function, arguments) => call(function, arguments, value_at)
  }
}

fn operate<Q: Quantity + Copy + Owned>(infix: Infix, left: Q, right: Q) -> Q? {
  is_true = match infix {
    :plus => return left.add(right)
    :minus => return left.add(right.negate())
    :times => return left.multiply(right)
    :over => return left.divide(right)
    :less_than => left.order(right) < 0
    :less_or_equal => left.order(right) <= 0
    :equal_to => left.order(right) == 0
    :not_equal => left.order(right) != 0
    :greater_or_equal => left.order(right) >= 0
    :greater_than => left.order(right) > 0
  }

  Q.from_exact(number.of(if is_true { 1 } else { 0 }))
}

fn call<Q: Quantity + Copy + Owned>(
  function: Function,
  arguments: [Formula],
  value_at: fn(Address) -> Q?,
) -> Q? {
  match function {
    :total => fold(arguments, value_at, (total, next) => total.add(next))
    :smallest =>
      fold(arguments, value_at, (best, next) => if next.order(best) < 0 { next } else { best })
    :largest =>
      fold(arguments, value_at, (best, next) => if next.order(best) > 0 { next } else { best })
    :nearest => round(arguments, value_at, :half_up)
    :away => round(arguments, value_at, :up)
    :toward => round(arguments, value_at, :down)
    :choose => {
      is_false = (try calculate(arguments[0], value_at)).order(Q.from_exact(number.of(0))) == 0
      calculate(arguments[if is_false { 2 } else { 1 }], value_at)
    }
  }
}

// Combines the arguments from left to right. A range counts as each of its cells.
fn fold<Q: Quantity + Copy + Owned>(
  arguments: [Formula],
  value_at: fn(Address) -> Q?,
  combine: fn(Q, Q) -> Q,
) -> Q? {
  var values = List<Q>()
  for argument in arguments {
    if argument is :range(first, last) {
      for at in cells_between(first, last) { values.push(try value_at(at)) }
    } else {
      values.push(try calculate(argument, value_at))
    }
  }

  var combined = copy try values.first()
  for value in values[1..] { combined = combine(combined, value) }
  combined
}

fn round<Q: Quantity + Copy + Owned>(
  arguments: [Formula],
  value_at: fn(Address) -> Q?,
  mode: Round,
) -> Q? {
  [operand, :literal(places)] = arguments else return none
  (try calculate(operand, value_at)).to_places(try Size.of(try places.exact_text().to_int()), mode)
}
