import ./compiler { compile }
import ./number
import ./problem { Problem }
import ./query { find_entry }

const declarations = "departments A, \"B & C\"\ngrades J, S\nmonths 2027-01 .. 2027-03\n"

// Each change is an entry and its number, as in "x[A]=3".
fn rewrite_of(source: Str, changes: [Str]) -> Rewrite {
  compiled = compile(source)
  var edits = List<Edit>()
  for change in changes {
    (name, some(typed)) = change.cut('=') else panic("expected ENTRY=NUMBER")
    entry = compiled.solution.dependencies.entry(compiled.model, find_entry(compiled, name))
    value = number.parse_saved(typed) else panic("expected a number")
    edits.push(Edit { entry, number: value, workbooks: [] })
  }

  rewrite(source, compiled, edits)
}

// Takes and returns what follows `input x`.
fn edited(rest: Str, changes: [Str]) -> Text {
  start = "{declarations}input x"
  text = rewrite_of(start + rest, changes).text
  _ = compile(text)
  text.trim_prefix(start)
}

test "a number that stands for one entry is changed where it stands" {
  expect edited(" =  10%  # note\r\n", ["x=0.125"]) == " =  12.5%  # note\r\n"
  expect edited("[grade] = 60_000, 96_000", ["x[J]=65000"]) == "[grade] = 65000, 96_000"
  expect edited("[grade] = S: 1; J: 2", ["x[J]=30", "x[S]=40"]) == "[grade] = S: 40; J: 30"
  expect edited("[department, grade] = 0; A, J: 1; J: 2, 3", ["x[A, J]=9"])
    == "[department, grade] = 0; A, J: 1; J: 9, 3"
  expect rewrite_of("grades J\ninput x[grade] = 1", ["x[J]=2"]).text
    == "grades J\ninput x[grade] = 2"
}

test "a sign comes or goes, and what's between it and the digits stays" {
  expect edited("[grade] = -1, 2", ["x[J]=3", "x[S]=-4"]) == "[grade] = 3, -4"
  expect edited(" = - # loss\n 1", ["x=2"]) == " =  # loss\n 2"
  expect edited(" = - # loss\n 1", ["x=-2"]) == " = - # loss\n 2"
}

test "a number in a tight list doesn't come to look like thousands" {
  expect edited("[month] = 1,2,-3", ["x[2027-02]=200", "x[2027-03]=300.5"])
    == "[month] = 1, 200, 300.5"
  expect edited("[month] = 1,2,3", ["x[2027-02]=2000", "x[2027-03]=-300"])
    == "[month] = 1,2000,-300"
  expect edited("[grade] = 1%,2%", ["x[S]=2"]) == "[grade] = 1%,200%"
}

test "other edits become rows, with a line for each row of the sheet" {
  changes: List<Str> = [
    "x[J, 2027-01]=0.01", "x[J, 2027-03]=0", "x[S, 2027-01]=1", "x[S, 2027-02]=2",
    "x[S, 2027-03]=3",
  ]
  expect edited("[grade, month] = 5%;  # rate\n\n# next\ny = x\n", changes) == """
    [grade, month] = 5%;  # rate
      J, 2027-01: 1%; J, 2027-03: 0%
      S: 100%, 200%, 300%

    # next
    y = x

    """
  expect edited("[department] = 0", ["x[A]=1", `x["B & C"]=2`])
    == "[department] = 0\n  A: 1\n  \"B & C\": 2"
}

test "a default isn't changed, even if it's only left with one entry" {
  expect edited("[grade] = 50; S: 90\n", ["x[J]=60"]) == "[grade] = 50; S: 90\n  J: 60\n"
}

test "a new line is indented and ended like the one before" {
  expect edited("[grade] =\n\t0 # é\r\ny = 1", ["x[J]=1"])
    == "[grade] =\n\t0 # é\r\n\tJ: 1\r\ny = 1"
  expect edited("[grade] =\r\n 0 # end", ["x[J]=1"]) == "[grade] =\r\n 0 # end\r\n J: 1"
}

test "an edit goes in a list if an overridden row has its heading" {
  rows = "[grade, month] = 0; J, 2027-01: 1; J, 2027-03: 1; J: 2"
  expect edited(rows, ["x[J, 2027-01]=7", "x[J, 2027-03]=8"])
    == "{rows}\n  2027-01: 7, 0; 2027-03: 8, 0"

  both = "[department, grade] = A, J: 1; A, S: 1; J: 2; S: 3"
  expect edited(both, ["x[A, S]=7"]) == "{both}\n  A: 2, 7"

  down = "[grade, month] = J, 2027-01: 1; S, 2027-01: 1; J: 2; S: 3"
  expect edited(down, ["x[J, 2027-01]=7", "x[S, 2027-01]=8"]) == "{down}\n  2027-01: 7, 8"
}

test "an edit is refused if every heading over it is taken" {
  offset = "{declarations}input x[department, grade] = 0; ".size
  expect edited("[department, grade] = 0; A, J: 1; A: 2; J: 3", ["x[A, J]=7"]) fails Problem {
    offset: offset,
    ..,
  }
}

test "a place in the new text is found in the old" {
  source = "grades J, S\nk = 1\ninput x[grade] = 0\nq = 1\ninput y = 1_000_000\nz = 1"
  rewritten = rewrite_of(source, ["x[J]=5", "y=2"])
  name = each("k", "q", "z")
  expect rewritten.text.find_bytes(name).map(at => rewritten.old_offset(at))
    == source.find_bytes(name)
}
