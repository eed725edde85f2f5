import ./refusals { refusal }

fn spelled(source: Str) -> List<Text> {
  statements(source).map(tokens => tokens.map(token => token.spelling()).join(" ").trim())
}

test "a statement goes on over indented lines, past comments and blank lines" {
  expect spelled("\u{feff}a = 1 # one\r\n\n# more\n  + 2\nb=a<=\"R & D\"")
    == ["a = 1 + 2", "b = a <= \"R & D\""]
  expect spelled(each("", "\n", "# nothing")).is_empty()
}

test "a comment doesn't hide the line after a lone carriage return" {
  expect refusal(statements, "cost = pay # monthly\r  + bonus\n")
    == "1:21: a line has to end with LF or CR LF"
}

// These are all the places where Unicode says that a line must be broken.
table LineEnd         | text: Str {
  lf                  | "\n"
  cr_lf               | "\r\n"
  cr                  | "\r"
  vertical_tab        | "\u{b}"
  form_feed           | "\u{c}"
  next_line           | "\u{85}"
  line_separator      | "\u{2028}"
  paragraph_separator | "\u{2029}"
}

table Line     | text: Str {
  statement    | "a = 1"
  commented    | "b = 2 # two"
  continuation | "  + 3"
  comment      | "# café\t\u{200f}"
  blank        | ""
}

test "a model is read as the lines that an editor shows, or refused" (
  lines: List<(Line, LineEnd)>,
) {
  source = lines.map(((line, end)) => line.text + end.text).join("")
  found = spelled(source) catch _ {
    expect lines.any(((_, end)) => end is not :lf | :cr_lf)
    return
  }

  expect found == spelled(lines.map(((line, _)) => line.text).join("\n"))
}

test "a month is one token, and a subtraction isn't" {
  expect spelled("2027-01..2027-12 2027-100 2027 - 01")
    == ["2027-01 .. 2027-12 2027 - 100 2027 - 01"]
}

test "numbers may have underscores and a percent sign" {
  expect statements("90_000")[0][0].kind == :numeral(number.of(90_000))
  expect statements("2.5%")[0][0].kind is :numeral(value) and value.exact_text() == "0.025"
}

test "what a cell would misread is refused" {
  expect refusal(statements, "a = 90,000").starts_with("1:5: write thousands as in 90_000")
  expect refusal(statements, "a = 1,2,3") == "accepted"
  expect refusal(statements, "a = 1.000000000000001")
    == "1:5: a cell can't hold more than 15 significant digits"
  expect refusal(statements, "a = 0.000123456789012345000") == "accepted"
  expect refusal(statements, "a = 1.2.3") == "1:5: this isn't a number"
}

test "names in quotes are closed, printable and not blank" {
  expect refusal(statements, "a\n\"b\nc\"") == "2:3: expected a closing quote"
  expect refusal(statements, "\"b\u{1b}\"") == "1:3: expected a closing quote"
  expect refusal(statements, "\" \"") == "1:2: a name can't be blank"
  expect refusal(statements, "é").starts_with("1:1: unexpected character")
}

test "any text is split or refused" (source: Text) {
  all = statements(source) catch _ { return }
  expect all.all(tokens => tokens.size >= 2 and tokens[tokens.size - 1].kind is :end)
}
