// Whole models, for the tests that run commands.

// The smallest that has all three sheets. It has no grades.
pub const growth_plan = """
  departments All(Web, Sales)
  months 2027-01 .. 2027-02
  input opening[department] = 1000, 20
  input growth = 2.5%
  people = previous(people, opening) * (1 + growth)
  total = rollup(people) * 2
  """

// Two divisions and a team with a quoted name, for sums to list. It takes eight lines.
pub const divisions_plan = """
  departments Co(Eng(Platform, Apps), Sales(East, West), "People & Finance")
  grades Junior, Senior
  months 2027-01 .. 2027-03
  input opening[department, grade] = Platform: 4, 2; Apps: 6, 3; East: 5, 1; West: 2, 2; "People & Finance": 1, 1
  input hires[department, grade, month] = 0; Apps, Junior: 1; West, Senior, 2027-03: 2
  input salary[grade] = 60_000, 96_000
  headcount = previous(headcount, opening) + hires
  budget = rollup(sum(headcount * salary / 12, grade, month))
  """

// The only small one with promotions. `office` lists departments that overlap.
pub const promotion_plan = """
  departments Co(Eng(Platform, Apps), Sales)
  grades Junior, Senior
  months 2027-01 .. 2027-02
  input opening[department, grade] = Platform: 10, 2; Apps: 20, 4; Sales: 5, 1
  input promotion_rate = 10%
  start = previous(headcount, opening)
  headcount = start + promote(round(start * promotion_rate))
  seniors = rollup(headcount[Senior])
  office = sum(seniors, Apps, Eng, Sales)
  """

// An input of each kind for `collect` to rewrite: lists, a default with a comment, and a
// percentage. `bonus` is in Inputs!C20.
pub const bonus_plan = """
  departments Co(Eng(Platform, Apps), Sales)
  grades Junior, Senior
  months 2027-01 .. 2027-03
  headcount = previous(headcount, opening) + hires
  budget = rollup(sum(headcount * salary * (1 + bonus) / 12, grade, month))
  input opening[department, grade] = Platform: 4, 2; Apps: 6, 3; Sales: 5, 1
  input hires[department, grade, month] = 0; Apps, Junior: 1  # one a month
  input bonus = 10%
  input salary[grade] = 60_000, 96_000

  """

// The same after the planner has added a team and raised a salary, which moves the input cells.
pub const later_bonus_plan = bonus_plan
  .replace("Eng(", "Eng(Data, ")
  .replace("= Platform", "= Data: 1, 1; Platform")
  .replace("96_000", "108_000")

// One input has row labels and one has none: `hires` is in Inputs!C5:E6, and `salary` in C10:D10.
pub const two_teams = """
  departments Apps, Sales
  grades Junior, Senior
  months 2027-01 .. 2027-03
  input hires[department, month] = 1
  input salary[grade] = 60_000, 96_000
  joiners = sum(hires, department)
  monthly = salary / 12
  """

// Just one input, in Inputs!C5:C7, and no formulas.
pub const three_teams = "departments A, B, C\ninput x[department] = 1, 2, 3"

// The full-sized plan that comes with the program.
pub const shipped_plan: Str = embed "../examples/plan.hc"
