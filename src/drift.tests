import ./compiler { compile }

fn drift_of(formulas: Str) -> (Text, F64?)? {
  compiled = compile("input rate = 29%\n{formulas}") catch _ { panic("the model compiles") }
  drift = try first_drift(compiled)
  (compiled.model.describe(drift.entry), drift.binary)
}

test "noise in the last digits isn't reported" {
  expect drift_of("x = 100 * rate / 3 + round(-2.5) + roundup(-1.25, 1) + max(1, 2)") is none
}

test "a rounding or a comparison that binary tips over is reported where it starts" {
  expect drift_of("y = x + 1\nx = rounddown(100 * rate)") == ("x", 28.0)
  expect drift_of("x = if(100 * rate >= 29, 1, 0)") == ("x", 0.0)
  expect drift_of("x = 1 / (rate + 0.00000000000000000001 - rate)") == ("x", none)
}

test "rounding off the noise first is a cure" {
  expect drift_of("x = rounddown(round(100 * rate, 9))") is none
}

test "rounding a price to its own cents doesn't hide a later cell that goes wrong" {
  expect drift_of("price = rounddown(19.99, 2)\nx = rounddown(100 * rate) + 0 * price")
    == ("x", 28.0)
}

type Places = Int where 0 <= it <= 15

test "rounding adds no noise of its own to a number that was typed" (
  whole: u16,
  part: u16,
  zeros: u8,
  places: Places,
) {
  typed = each("{whole}.{part}", "-{whole}.{part}", "{whole}{"0".repeat(Int(zeros) + 48)}")
  expect drift_of("x = {each("round", "roundup", "rounddown")}({typed}, {places})") is none
}

test "the warning's advice is a cure at any number of places" (
  people: i16,
  percent: u8,
  places: Places,
) {
  rounding = each("round", "roundup", "rounddown")
  expect drift_of("x = {rounding}(round({people} * {percent}.5%, 9), {places})") is none
}

test "noise in what's rounded is reported at any number of places that shows it" {
  expect drift_of("x = rounddown({each("", "-")}100 * rate, {each(0..=5)})") is not none
}

// In binary the product is 0.46499999999999997, and a hundred times that is 46.5 again.
test "noise that tips a half is reported" {
  expect drift_of("x = round(31 * 1.5%, 2)") == ("x", 0.46)
}
