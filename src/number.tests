type Divisor = Int where it != 0

fn decimal(text: Str) -> Number { parse(text) else panic("not a decimal") }

fn fraction(numerator: Int, denominator: Divisor) -> Number {
  of(numerator).divided_by(of(denominator)) else panic("a Divisor isn't zero")
}

test "decimals are exact" {
  expect decimal("0.1").plus(decimal("0.2")) == decimal("0.3")
  expect decimal("0.29").times(of(100)) == of(29)
  expect fraction(1, 3).times(of(3)) == of(1)
  expect of(1).divided_by(of(0)) is none
}

test "only plain decimals are read" {
  expect parse(each("", ".", "1.", ".5", "1.2.3", "-1", "+1", "1.-2", "1e3")) is none
}

test "rounding follows a spreadsheet's rules" {
  expect fraction(5, 2).rounded(0, :half_up) == of(3)
  expect fraction(-5, 2).rounded(0, :half_up) == of(-3)
  expect fraction(-5, 2).rounded(0, :down) == of(-2)
  expect fraction(-21, 10).rounded(0, :up) == of(-3)
  expect fraction(2, 3).rounded(2, :half_up) == decimal("0.67")
}

test "values are written exactly, or to a fixed number of places" {
  expect of(-1200).exact_text() == "-1200"
  expect fraction(-7, 200).exact_text() == "-0.035"
  expect fraction(2, -6).exact_text() == "-1/3"
  expect fraction(-2, 3).to_fixed(2) == "-0.67"
  expect fraction(-1, 1000).to_fixed(2) == "0.00"
  expect fraction(5, 2).to_fixed(0) == "3"
}

test "arithmetic agrees with school fractions" (a: i16, b: i16, c: i16, d: i16) {
  if b == 0 or d == 0 { return }
  (left, right) = (fraction(a, b), fraction(c, d))
  (ad, cb, bd) = (Int(a) * d, Int(c) * b, Int(b) * d)
  expect left.plus(right) == fraction(ad + cb, bd)
  expect left.minus(right) == fraction(ad - cb, bd)
  expect left.times(right) == fraction(Int(a) * c, bd)
  expect left.compare(right).sign() == (ad - cb).sign() * bd.sign()
  if c != 0 { expect left.divided_by(right) == fraction(ad, cb) }
}

test "operations undo each other at any size" (a: Int, b: Divisor, c: Divisor, d: Divisor) {
  (left, right) = (fraction(a, b), fraction(c, d))
  expect left.plus(right).minus(right) == left
  expect left.times(right).divided_by(right) == left
  expect left.plus(right).compare(left).sign() == c.sign() * d.sign()
}

// The audit reads an input's value before it's written, so it can't see a slip in the writing.
test "a decimal is written as it was typed" (whole: u64, zeros: u8, digits: u32) {
  typed = "{whole}.{"0".repeat(zeros)}{digits}{each(1, 2, 5)}"
  expect decimal(typed).exact_text() == typed
  expect decimal(typed).negated().exact_text() == "-{typed}"
  expect decimal("{whole}.000").exact_text() == "{whole}"
}

test "a common factor of any size is canceled" (a: Int, b: Divisor, factor: Divisor, count: u8) {
  var top = of(a), bottom = of(b)
  for _ in 0..count {
    (top, bottom) = (top.times(of(factor)), bottom.times(of(factor)))
  }

  expect top.divided_by(bottom) == fraction(a, b)
}

test "a saved number is rounded to 15 significant digits" {
  (saved, expected) = each(
    ("2.5000000000000001E-2", "0.025"),
    ("0.28999999999999998", "0.29"),
    ("-1.000000000000005", "-1.00000000000001"),
    ("1.0000000000000049999", "1"),
    ("9999999999999999", "10000000000000000"),
    ("0.000123456789012345", "0.000123456789012345"),
    ("1.5e+020", "150000000000000000000"),
    ("+.5", "0.5"),
    ("-0", "0"),
    ("0E999", "0"),
  )
  expect parse_saved(saved)?.exact_text() == expected
}

test "a saved number has to be one that a cell can hold" {
  expect parse_saved(each("", "-", ".", "1e", "e1", "1.2.3", "--1", "1,5", "NaN", "INF")) is none
  expect parse_saved(each("1.8E308", "1E-308", "1E999999999", "1E-9223372036854775808")) is none
  expect parse_saved(each("1.7E308", "-3E-308")) is not none
}

type FifteenDigits = Int where -999_999_999_999_999 <= it <= 999_999_999_999_999

test "a typed number comes back from the float that a spreadsheet keeps" (
  units: FifteenDigits,
  places: u8,
) {
  typed = reduced(Integer.from_int(units), power_of_ten(places % 40))
  nearest = typed.to_float() else panic("it's small enough")
  expect parse_saved(typed.exact_text()) == typed
  expect parse_saved(nearest.to_fixed(60)) == typed
}
