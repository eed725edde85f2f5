// Finds cells that a spreadsheet may get visibly wrong, because it calculates in binary.
//
// 100 * 0.29 is 28.999999999999996 in binary, which is harmless until it's rounded down or
// compared. Spreadsheets correct some of these cases, each in its own way, so this assumes none.
import ./address { Address }
import ./calculator { Quantity, calculate }
import ./cell_formula
import ./compiler { Compiled }
import ./model { Entry }
import ./number { Number }

// A difference is visible if it's more than both of these.
const absolute_tolerance = 1e-6
const relative_tolerance = 1e-9

type Binary { value: F64 }

Binary is Quantity {
  fn from_exact(value: Number) -> Binary { Binary { value: value.to_float() else F64.infinity() } }

  fn add(self, other: Binary) -> Binary { Binary { value: @value + other.value } }
  fn multiply(self, other: Binary) -> Binary { Binary { value: @value * other.value } }
  fn negate(self) -> Binary { Binary { value: -@value } }

  fn divide(self, divisor: Binary) -> Binary? {
    if divisor.value == 0.0 { none } else { Binary { value: @value / divisor.value } }
  }

  fn order(self, other: Binary) -> Int {
    if @value < other.value { -1 } else if @value > other.value { 1 } else { 0 }
  }

  // This rounds the shortest decimal that identifies the float, so 19.99 is taken as written and
  // 28.999999999999996 keeps its noise. Scaling by a power of ten in binary would add more.
  fn to_places(self, places: Size, mode: Round) -> Binary {
    if not @value.is_finite() { return self }
    size = number.parse(@value.abs().without_exponent()) else panic("a finite float has a decimal")
    Binary { value: Binary.from_exact(size.rounded(places, mode)).value.copysign(@value) }
  }
}

// `binary` is none if the cell would show an error.
pub data Drift { entry: Entry, at: Address, binary: F64? }

// Returns the first cell to go wrong, which the others that do are likely to follow from.
pub fn first_drift(compiled: Compiled) -> Drift? {
  cells = compiled.layout.cells(compiled.model)
  var calculated = Map<Address, Binary>()
  for id in compiled.solution.dependencies.order {
    at = cells[id]
    exact = Binary.from_exact(compiled.solution.values[id])
    binary: Binary? = match (compiled.workbook.get(at) else panic("it's audited")).content {
      :formula(text, _) => {
        formula = cell_formula.parse(text, at.sheet) else panic("it's audited")
        calculate(formula, source => copy try calculated.get(source))
      }
      else => exact
    }

    if binary is some(found) and is_close(found.value, exact.value) {
      calculated[at] = found
    } else {
      entry = compiled.solution.dependencies.entry(compiled.model, id)
      return Drift { entry, at, binary: binary?.value }
    }
  }

  none
}

fn is_close(binary: F64, exact: F64) -> Bool {
  (binary - exact).abs() <= max(absolute_tolerance, relative_tolerance * exact.abs())
}
