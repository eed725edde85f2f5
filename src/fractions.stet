// Fractions as they're taught at school, which claims use to say what the right answer is.
// They share no code with Number, and are never reduced.
import big

pub spec data Fraction { top: Int, bottom: Int = 1 } where bottom > 0

pub spec fn Fraction.is_worth(self, other: Fraction) -> Bool {
  @top * other.bottom == other.top * @bottom
}

pub spec fn Fraction.is_below(self, other: Fraction) -> Bool {
  @top * other.bottom < other.top * @bottom
}

pub spec fn Fraction.negated(self) -> Fraction { Fraction { top: -@top, bottom: @bottom } }

pub spec fn Fraction.plus(self, other: Fraction) -> Fraction {
  Fraction { top: @top * other.bottom + other.top * @bottom, bottom: @bottom * other.bottom }
}

pub spec fn Fraction.minus(self, other: Fraction) -> Fraction {
  Fraction { top: @top * other.bottom - other.top * @bottom, bottom: @bottom * other.bottom }
}

pub spec fn Fraction.times(self, other: Fraction) -> Fraction {
  Fraction { top: @top * other.top, bottom: @bottom * other.bottom }
}

// A spreadsheet's ROUNDDOWN, ROUNDUP and ROUND, which all round the size and keep the sign.
pub spec fn Fraction.to_whole(self, mode: Round) -> Int {
  size = if @top < 0 { -@top } else { @top }
  whole = match mode {
    :down => size / @bottom
    :up => (size + @bottom - 1) / @bottom
    else => (2 * size + @bottom) / (2 * @bottom)
  }

  if @top < 0 { -whole } else { whole }
}

pub spec fn Fraction.rounded(self, places: Int, mode: Round) -> Fraction {
  scale = big.power(10, places)
  Fraction { top: Fraction { top: @top * scale, bottom: @bottom }.to_whole(mode), bottom: scale }
}
