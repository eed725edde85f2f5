import ./inference { read_model }
import ./samples { small_with }

// Returns the formulas of x, or else the mistake in the model.
fn lowered_in(source: Str) -> List<Text> {
  {
    model = read_model(source)
    layout = Layout.new(model)
    host = model.find("x") else panic("no x")
    shape = model.variables[host].shape
    lowering = Lowering.new(model, layout, host)
    model.dimensions.spread(shape, Point {}, shape.axes()).filter_map(at => lowering.formula(at))
  } catch e {
    [e.located(source)]
  }
}

fn lowered(formulas: Str) -> List<Text> { lowered_in(small_with(formulas)) }

test "a reference is anchored where it doesn't move with the cell" {
  expect lowered("x = opening * salary")[4] == "Inputs!D6*Inputs!D$11"
  expect lowered("x = opening * hires")[5] == "Inputs!$D5*Inputs!E$15"
  expect lowered("x = salary / salary[Junior]")[2] == "Inputs!E$11/Inputs!$C$11"
}

test "the previous month is the cell to the left" {
  expect lowered("x = previous(x, 0) + hires")
    == ["Inputs!C$15", "C$5+Inputs!D$15", "D$5+Inputs!E$15"]
}

test "a promotion takes from one grade what it gives to the next" {
  expect lowered("x = promote(salary)")
    == ["-Inputs!C$11", "Inputs!C$11-Inputs!D$11", "Inputs!D$11"]
}

test "totals are ranges of teams" {
  expect lowered("x = rollup(opening)[Lead]")[0] == "Workings!$E5"
  rolled = lowered("x = rollup(opening)")
  expect [rolled[0], rolled[3], rolled[6]]
    == ["SUM(Inputs!C5:C7)", "SUM(Inputs!C5:C6)", "Inputs!C5"]
  expect lowered("x = sum(opening, grade)")[1] == "SUM(Inputs!$C6:$E6)"
  expect lowered("x = sum(opening * hires, department, grade, month)")
    == ["SUM(Workings!$C$5:$E$13)"]
  expect lowered("y = opening * hires\nx = sum(y, grade)")[0] == "SUM(C5,C8,C11)"
}

test "listed departments that are neighbors share a range" {
  expect lowered("x = sum(opening, Sales, Data)")[1] == "SUM(Inputs!D$6:D$7)"
  expect lowered("x = sum(opening, Sales, Web)")[0] == "SUM(Inputs!C$5,Inputs!C$7)"
  expect lowered("x = sum(opening, Data)")[2] == "Inputs!E$6"
  expect lowered("x = sum(opening, Data, grade, Tech)") == ["SUM(Inputs!$C$5:$E$6)"]
  expect lowered("y = rollup(opening)\nx = sum(y, Sales, Web, Tech)")[0] == "SUM(C$6,C$9)"
  expect lowered("y = opening * hires\nx = sum(y, Sales, Web, grade)")[0]
    == "SUM(C$5,C$7:C$8,C$10:C$11,C$13)"
}

test "the order of a sum's list doesn't change its cells" (picks: List<u8>) {
  names = ["All", "Tech", "Web", "Data", "Sales"]
  list: List<Text> = ["Data", "grade"] + picks.first_items(6).map(pick => "{names[pick % 5]}")
  source = each("opening * hires", "rollup(opening * hires)")
  formulas = lowered("x = sum({source}, {list.join(", ")})")
  expect formulas.size == 3
  for reordered in [list.reversed(), list.sorted()] {
    expect lowered("x = sum({source}, {reordered.join(", ")})") == formulas
  }
}

test "a sum may list many departments, in up to 255 ranges" {
  teams = List.filled_by(600, at => "T{at}").join(", ")
  (count, step, fits) = each((600, 1, true), (255, 2, true), (256, 2, false))
  list = List.filled_by(count, at => "T{at * step}").join(", ")
  formula = lowered_in("departments {teams}\ninput y[department] = 1\nx = sum(y, {list})")[0]
  expect formula.starts_with("SUM(") == fits and formula.contains("255 arguments") != fits
}

test "a sum of too many ranges fits if its grades are added up first" {
  teams = List.filled_by(64, at => "T{at}").join(", ")
  list = List.filled_by(32, at => "T{at * 2}").join(", ")
  start = "departments {teams}\ngrades A, B, C, D, E, F, G, H\nmonths 2027-01 .. 2027-02\n"
    + "input y[department, grade, month] = 1\nx ="
  expect lowered_in("{start} sum(y, {list}, grade)")[0].contains("255 arguments")
  expect lowered_in("{start} sum(sum(y, grade), {list})")[0].starts_with("SUM(")
}

test "parentheses are kept only where they're needed" {
  expect lowered("x = ((1 + 2)) * (3 * 4) - (5 - 6) + (7 / 8)") == ["(1+2)*(3*4)-(5-6)+7/8"]
  expect lowered("x = 1 + -2 + (0 - (3 + 4))") == ["1-2-(3+4)"]
  expect lowered("x = -(1 + 2) - -3 * --4%") == ["-(1+2)-(-3*(-(-0.04)))"]
  expect lowered("x = if(1 + 1 <> -2, roundup(3, 1), min(4, 5))")
    == ["IF(1+1<>-2,ROUNDUP(3,1),MIN(4,5))"]
}

test "a formula has to be within a spreadsheet's limits" {
  expect lowered("x = " + "round(".repeat(64) + "1" + ")".repeat(64))[0].starts_with("ROUND(")
  expect lowered("x = " + "round(".repeat(65) + "1" + ")".repeat(65))
    == ["7:1: the formula for x nests more than the 64 functions that a spreadsheet allows"]
  expect lowered("x = min(1" + ", 1".repeat(254) + ")")[0].starts_with("MIN(")
  expect lowered("x = min(1" + ", 1".repeat(255) + ")")[0].contains("255 arguments")
  expect lowered("x = 1" + "+1".repeat(4000))[0].size == 8001
  expect lowered("x = hires" + " + hires".repeat(700))[0].contains("8,192 characters")
}
