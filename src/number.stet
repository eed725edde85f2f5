// Exact fractions of any size, which the model and the cells are both calculated in.
import big { Integer, Nat }
import ./fractions { Fraction }

const smallest_in_a_cell = 2.3e-308

// A spreadsheet drops the digits after these when a number is typed into it.
pub const max_significant_digits = 15

// Always in lowest terms, so `==` compares values.
pub type Number { numerator: Integer, denominator: Nat }
  claim @denominator.value() > 0

pub spec fn Number.exact(self) -> Fraction {
  Fraction { top: @numerator.value(), bottom: @denominator.value() }
}

pub spec fn Number.is_worth(self, fraction: Fraction) -> Bool { @exact().is_worth(fraction) }

pub fn of(whole: Int) -> Number {
  claim result.exact() == Fraction { top: whole }

  Number { numerator: Integer.from_int(whole), denominator: Nat.from_u64(1) }
}

fn reduced(numerator: Integer, denominator: Nat) -> Number {
  proved require denominator.value() > 0
  claim result.is_worth(Fraction { top: numerator.value(), bottom: denominator.value() })

  common = numerator.magnitude.gcd(denominator)
  Number {
    numerator: Integer.from_sign_and_magnitude(
      numerator.negative,
      quotient(numerator.magnitude, common),
    ),
    denominator: quotient(denominator, common),
  }
}

// The library's `gcd` isn't proved, so this checks that nothing is left over.
fn quotient(dividend: Nat, factor: Nat) -> Nat {
  claim result.value() * factor.value() == dividend.value()

  division = dividend.div_rem(factor) else panic("a denominator is never zero")
  if not division.remainder.is_zero() { panic("a common factor divides exactly") }
  division.quotient
}

fn scaled(value: Integer, factor: Nat) -> Integer {
  Integer.from_sign_and_magnitude(value.negative, value.magnitude.mul(factor))
}

fn power_of_ten(exponent: Size) -> Nat { Nat.from_u64(10).pow(exponent) }

// Reads digits with an optional decimal point, such as 12 or 0.035.
pub fn parse(text: Str) -> Number? {
  spec parts = text.cut('.')
  spec decimals = parts.1 else "0"
  claim if result is some(value) {
    value.is_worth(Fraction {
      top: value_of_digits(parts.0 + decimals, 10),
      bottom: big.power(10, decimals.size),
    })
  }

  (whole, after_point) = text.cut('.')
  fraction = after_point else "0"
  if whole.is_empty() or fraction.is_empty() { return none }
  digits = try Nat.parse_decimal("{whole}{fraction}")
  reduced(digits.to_integer(), power_of_ten(fraction.size))
}

// Reads a number as a spreadsheet saves it, such as -2.5000000000000001E-2, and rounds away the
// digits that come from binary. Returns none if it isn't one that a cell can hold.
pub fn parse_saved(text: Str) -> Number? {
  lowered = text.lower_ascii()
  (signed, power) = lowered.cut('e')
  (whole, after_point) = (signed.strip_prefix("-") else signed.trim_prefix("+")).cut('.')
  fraction = after_point else ""
  digits = "{whole}{fraction}"
  stated = try i32.of(try (power else "0").to_int())
  if digits.is_empty() or not digits.bytes.all(byte => byte.is_digit()) { return none }

  // The number is 0.SIGNIFICANT times ten to the exponent, which for a float is at most 309.
  significant = digits[digits.skip(0, "0")..]
  if significant.is_empty() { return of(0) }
  exponent = stated + significant.size - fraction.size
  if exponent.abs() > 309 { return none }

  mantissa = (try parse("0.{significant.first_bytes(max_significant_digits + 1)}")).rounded(
    max_significant_digits, :half_up,
  )
  value = reduced(
    scaled(mantissa.numerator, power_of_ten(max(exponent, 0))),
    mantissa.denominator.mul(power_of_ten(max(-exponent, 0))),
  )

  if not value.fits_in_a_cell() { return none }
  if signed.starts_with("-") { value.negated() } else { value }
}

pub fn Number.is_zero(self) -> Bool {
  claim result == (@exact().top == 0)

  @numerator.is_zero()
}

pub fn Number.is_whole(self) -> Bool { @denominator.to_u64() == 1 }

pub fn Number.negated(self) -> Number {
  claim result.exact() == @exact().negated()

  Number { numerator: @numerator.neg(), denominator: @denominator }
}

pub fn Number.plus(self, other: Number) -> Number {
  claim result.is_worth(@exact().plus(other.exact()))

  sum = scaled(@numerator, other.denominator).add(scaled(other.numerator, @denominator))
  reduced(sum, @denominator.mul(other.denominator))
}

pub fn Number.minus(self, other: Number) -> Number {
  claim result.is_worth(@exact().minus(other.exact()))

  @plus(other.negated())
}

pub fn Number.times(self, other: Number) -> Number {
  claim result.is_worth(@exact().times(other.exact()))

  reduced(@numerator.mul(other.numerator), @denominator.mul(other.denominator))
}

// Returns none if the divisor is zero.
pub fn Number.divided_by(self, divisor: Number) -> Number? {
  claim if result is some(share) {
    @exact().over(divisor.exact()) is some(exact) and share.is_worth(exact)
  }

  claim (result is none) == (divisor.exact().top == 0)
  claim if result is some(share) { @is_worth(share.exact().times(divisor.exact())) }

  if divisor.is_zero() { return none }
  @times(Number {
    numerator: Integer.from_sign_and_magnitude(divisor.numerator.negative, divisor.denominator),
    denominator: divisor.numerator.magnitude,
  })
}

// Returns a number that's below, at or above zero, as self is below, at or above `other`.
pub fn Number.compare(self, other: Number) -> Int {
  claim (result < 0) == @exact().is_below(other.exact())
  claim (result == 0) == @is_worth(other.exact())

  scaled(@numerator, other.denominator).compare(scaled(other.numerator, @denominator))
}

pub fn Number.rounded(self, places: Size, mode: Round) -> Number {
  claim if mode is :down | :up | :half_up { result.is_worth(@exact().rounded(places, mode)) }

  reduced(@in_units(places, mode), power_of_ten(places))
}

// Returns the value as a count of units of the given decimal place.
fn Number.in_units(self, places: Size, mode: Round) -> Integer {
  claim if mode is :down | :up | :half_up { result.value() == @exact().rounded(places, mode).top }

  dividend = scaled(@numerator, power_of_ten(places))
  units =
    dividend.div_rounded(@denominator.to_integer(), mode) else panic("a denominator is never zero")
  proof rounds_as_a_spreadsheet(units.value(), dividend.value(), @denominator.value(), mode)
  units
}

proof fn rounds_as_a_spreadsheet(whole: Int, top: Int, bottom: Int, mode: Round) {
  require bottom > 0, big.is_rounded_quotient(whole, top, bottom, mode)
  claim if mode is :down | :up | :half_up { whole == Fraction { top, bottom }.to_whole(mode) }
}

// Returns the nearest float, or none if the value is too large for one.
pub fn Number.to_float(self) -> F64? { @numerator.divide_to_float(@denominator.to_integer()) }

// Whether the value is within the range of a spreadsheet's numbers.
pub fn Number.fits_in_a_cell(self) -> Bool {
  if @bit_length() < 1000 { return true }  // A float's exponent goes beyond 1000 either way.
  @to_float() is some(nearest) and nearest.abs() >= smallest_in_a_cell
}

// The length of the longer of the numerator and the denominator.
pub fn Number.bit_length(self) -> Int {
  max(@numerator.magnitude.bit_length(), @denominator.bit_length())
}

// Writes the value with this many decimal places, rounding halves away from zero.
pub fn Number.to_fixed(self, places: Size) -> Text {
  units = @in_units(places, :half_up)
  sign = if units.negative { "-" } else { "" }
  digits = units.magnitude.decimal().pad_start(places + 1, '0')
  point = digits.size - places
  if places == 0 { "{sign}{digits}" } else { "{sign}{digits[..point]}.{digits[point..]}" }
}

// Writes the exact value: as a decimal if it has one, and otherwise as a fraction such as 1/3.
pub fn Number.exact_text(self) -> Text {
  if @is_whole() { return @numerator.decimal() }

  // A denominator that's made of twos and fives has fewer of either than it has bits.
  places = @denominator.bit_length()
  if @rounded(places, :down) != self { return "{@numerator}/{@denominator}" }
  var text = @to_fixed(places)
  while text.ends_with("0") { _ = text.pop() }
  text
}
