import ./inference { read_model }
import ./samples { small_with }

// Returns what the entry reads, or else the mistake in the model.
fn read_by(entry: Str, formulas: Str) -> Text {
  source = small_with(formulas)
  model = read_model(source) catch e { return e.located(source) }
  found = Dependencies.new(model) catch e { return e.located(source) }
  wanted = found.order.first_where(id => model.describe(found.entry(model, id)) == entry)
    else panic("no such entry")
  found.reads(wanted).map(id => model.describe(found.entry(model, id))).join(" ")
}

test "the first month reads the opening value, and later ones the month before" {
  formula = "x = previous(x, salary[Lead]) + hires"
  expect read_by("x[2027-01]", formula) == "salary[Lead] hires[2027-01]"
  expect read_by("x[2027-03]", formula) == "x[2027-02] hires[2027-03]"
}

test "a subtotal reads teams, and no other subtotal" {
  expect read_by("x[All, Lead]", "x = rollup(opening)")
    == "opening[Web, Lead] opening[Data, Lead] opening[Sales, Lead]"
  expect read_by("x[Data, Lead]", "x = rollup(opening)") == "opening[Data, Lead]"
}

test "a circle is refused, even in a branch that isn't taken" {
  expect read_by("x", "x = y\ny = if(1 > 0, 1, x)") == "7:1: circular definition: x needs y needs x"
  expect read_by("x", "x = previous(y, 0)\ny = hires + sum(x, month)").contains("circular")
  expect read_by("x[Lead]", "x = below(x, 0) + salary") == "x[Senior] salary[Lead]"
}

test "a long circle is cut short" {
  ring = List.filled_by(9, i => "v{i} = v{(i + 1) % 9}").join("\n")
  expect read_by("v0", ring).ends_with("v4 needs v5 needs ... needs v0")
}
