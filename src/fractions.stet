// Fractions as they're taught at school, which claims use to say what the right answer is.
// They share no code with Number, and are never reduced.
import big

pub spec data Fraction { top: Int, bottom: Int = 1 } where bottom > 0

pub spec fn Fraction.is_worth(self, other: Fraction) -> Bool {
  @top * other.bottom == other.top * @bottom
}

pub spec fn Fraction.is_below(self, other: Fraction) -> Bool {
  @top * other.bottom < other.top * @bottom
}

pub spec fn Fraction.negated(self) -> Fraction { Fraction { top: -@top, bottom: @bottom } }

pub spec fn Fraction.plus(self, other: Fraction) -> Fraction {
  Fraction { top: @top * other.bottom + other.top * @bottom, bottom: @bottom * other.bottom }
}

pub spec fn Fraction.minus(self, other: Fraction) -> Fraction {
  Fraction { top: @top * other.bottom - other.top * @bottom, bottom: @bottom * other.bottom }
}

pub spec fn Fraction.times(self, other: Fraction) -> Fraction {
  Fraction { top: @top * other.top, bottom: @bottom * other.bottom }
}

pub spec fn Fraction.over(self, other: Fraction) -> Fraction? {
  if other.top == 0 { return none }
  sign = if other.top < 0 { -1 } else { 1 }
  Fraction { top: sign * @top * other.bottom, bottom: sign * other.top * @bottom }
}

// A spreadsheet's ROUNDDOWN, ROUNDUP and ROUND, which all round the size and keep the sign.
pub spec fn Fraction.to_whole(self, mode: Round) -> Int {
  size = if @top < 0 { -@top } else { @top }
  whole = match mode {
    :down => size / @bottom
    :up => (size + @bottom - 1) / @bottom
    else => (2 * size + @bottom) / (2 * @bottom)
  }

  if @top < 0 { -whole } else { whole }
}

pub spec fn Fraction.rounded(self, places: Int, mode: Round) -> Fraction {
  scale = big.power(10, places)
  Fraction { top: Fraction { top: @top * scale, bottom: @bottom }.to_whole(mode), bottom: scale }
}

// It doesn't matter how a fraction is written: 1/2 and 2/4 give results of the same worth.
pub proof fn arithmetic_ignores_form(a: Fraction, b: Fraction, like_a: Fraction, like_b: Fraction) {
  require a.is_worth(like_a), b.is_worth(like_b)
  claim a.plus(b).is_worth(like_a.plus(like_b))
  claim a.minus(b).is_worth(like_a.minus(like_b))
  claim a.times(b).is_worth(like_a.times(like_b))
  claim if a.over(b) is some(share) { like_a.over(like_b) is some(like) and share.is_worth(like) }
}

pub proof fn rounding_ignores_form(a: Fraction, like_a: Fraction, places: Int, mode: Round) {
  require a.is_worth(like_a)
  claim a.rounded(places, mode) == like_a.rounded(places, mode)

  scale = big.power(10, places)
  (size, like_size) = (max(a.top, -a.top) * scale, max(like_a.top, -like_a.top) * scale)
  same_quotient(size, a.bottom, like_size, like_a.bottom)
  same_quotient(2 * size + a.bottom, 2 * a.bottom, 2 * like_size + like_a.bottom, 2 * like_a.bottom)
}

proof fn same_quotient(a: Int, b: Int, c: Int, d: Int) {
  require a >= 0, c >= 0, b > 0, d > 0, a * d == c * b
  claim a / b == c / d
  claim (a + b - 1) / b == (c + d - 1) / d
}
