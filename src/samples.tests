// A small organization with inputs, for tests to add formulas to. It takes six lines.
pub const small = """
  departments All(Tech(Web, Data), Sales)
  grades Junior, Senior, Lead
  months 2027-01 .. 2027-03
  input opening[department, grade] = Web: 4, 2, 1; Data: 10, 0, 1; Sales: 20, 6, 2
  input salary[grade] = 60, 90, 120
  input hires[month] = 1, 0, 2
  """

pub fn small_with(formulas: Str) -> Text { "{small}\n{formulas}" }

// An input for each set of dimensions.
pub const every_shape = """
  input a = 1
  input b[department] = 2
  input c[grade] = 3
  input d[month] = 4
  input e[department, grade] = 5
  input f[department, month] = 6
  input g[grade, month] = 7
  input h[department, grade, month] = 8
  """

// The first input is in Inputs!C5. The last starts at C9, and ends by D12.
pub fn ending_with(input: Str) -> Text {
  "departments A, B\ngrades G, H\nmonths 2027-01 .. 2027-02\ninput first = 1\n{input}"
}
