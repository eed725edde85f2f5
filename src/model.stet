// A model once it has been read: variables, and how each one is defined.
import ./dimensions { Dimensions }
import ./inputs { Input }
import ./number { Number }
import ./shapes { Axis, Member, Point, Shape }
import ./sums { Spans }

pub data Model { dimensions: Dimensions, variables: List<Variable> }

// A step is a part of a formula that has a block of cells to itself. Its name is its text.
pub table Role | sheet: Str {
  input        | "Inputs"
  result       | "Results"
  step         | "Workings"
}

// `offset` is where it's defined, and `text` is its formula as it was written.
pub data Variable {
  name: Text,
  role: Role,
  offset: Size,
  text: Text,
  definition: Definition,
  shape: Shape = Shape {},
}

// A total is always a whole definition, so that its cells are plain sums of another block's.
pub type Definition =
  | given(Input)
  | formula(Expression)
  | sum(source: Size, spans: Spans)
  | rollup(source: Size)

pub type Expression =
  | constant(Number)
  | reference(Reference)
  | negated(Expression)
  | arithmetic(Operator, left: Expression, right: Expression)
  | extreme(Extreme, operands: List<Expression>)
  | rounded(Rounding, operand: Expression, places: Size)
  | choice(Comparison, left: Expression, right: Expression, chosen: Expression, other: Expression)
  | shifted(Shift, operand: Expression, at_edge: Expression)

// `pins` are the members in brackets, as in `cost[Senior]`.
pub data Reference { variable: Size, pins: List<Member>, offset: Size }

// One number of one variable.
pub data Entry { variable: Size, point: Point }

pub table Operator | symbol: Str | precedence: Int {
  add              | "+"         | 1
  subtract         | "-"         | 1
  multiply         | "*"         | 2
  divide           | "/"         | 2
}

pub table Comparison | symbol: Str {
  less               | "<"
  at_most            | "<="
  equal              | "="
  unequal            | "<>"
  at_least           | ">="
  greater            | ">"
}

pub type Extreme = min | max

pub table Rounding | mode: Round {
  round            | :half_up
  roundup          | :up
  rounddown        | :down
}

pub table Shift | axis: Axis | distance: Int {
  previous      | :month     | -1
  below         | :grade     | -1
  above         | :grade     | 1
}

pub fn Expression.operands(self) -> List<read Expression> {
  match self {
    :constant(_) | :reference(_) => []
    :negated(operand) | :rounded(_, operand, _) => [operand]
    :arithmetic(_, first, second) | :shifted(_, first, second) => [first, second]
    :choice(_, left, right, chosen, other) => [left, right, chosen, other]
    :extreme(_, operands) => {
      var all = List<read Expression>()
      for operand in operands { all.push(operand) }
      all
    }
  }
}

// The name, in a form that brackets can follow.
pub fn Variable.title(self) -> Text {
  if @role is :step { "({@name})" } else { @name }
}

pub fn Variable.definition_text(self) -> Text {
  if @role is :result { "{@name} = {@text}" } else { @name }
}

pub spec fn Model.has_entry(self, entry: Entry) -> Bool {
  entry.variable < @variables.size
    and @dimensions.has_point(@variables[entry.variable].shape, entry.point)
}

pub spec fn Model.has_plain_entry(self, entry: Entry) -> Bool {
  @has_entry(entry) and @variables[entry.variable].shape.is_plain(entry.point)
}

// Ids number all of a model's entries from 0, one variable after another.
pub spec fn Model.first_id(self, variable: Int) -> Int {
  claim result >= 0

  if not 0 < variable <= @variables.size { return 0 }
  @first_id(variable - 1) + @dimensions.entries_in(@variables[variable - 1].shape)
}

pub spec fn Model.id_count(self) -> Int { @first_id(@variables.size) }

pub spec fn Model.id_of(self, entry: Entry) -> Int {
  require entry.variable < @variables.size

  @first_id(entry.variable)
    + @dimensions.entries_before(@variables[entry.variable].shape, entry.point)
}

pub spec fn Model.is_same_entry(self, a: Entry, b: Entry) -> Bool {
  require @has_entry(a)

  a.variable == b.variable and @variables[a.variable].shape.is_same_entry(a.point, b.point)
}

// Whether every `rollup`, and every `sum` over all departments, is of a value by team, and so never
// of other subtotals.
pub spec fn Model.unlisted_totals_are_by_team(self) -> Bool {
  every variable in @variables {
    match variable.definition {
      :sum(source, spans) => if spans.has(:all(:department)) { @is_by_team(source) }
      :rollup(source) => @is_by_team(source)
      :given(_) | :formula(_) => true
    }
  }
}

pub spec fn Model.is_by_team(self, variable: Int) -> Bool {
  @variables.get(variable) is some(found) and found.shape.level is :teams
}

// A step's name may leave out the parentheses of its title.
pub fn Model.find(self, name: Str) -> Size? {
  @variables.find_where(variable => variable.title() == name)
    else @variables.find_where(variable => variable.name == name)
}

// As in "cost[Apps, Senior, 2027-03]".
pub fn Model.describe(self, entry: Entry) -> Text {
  variable = @variables[entry.variable]
  variable.title() + @dimensions.describe(variable.shape, entry.point)
}

pub proof fn Model.first_ids_rise(self, earlier: Int, later: Int) {
  require 0 <= earlier <= later <= @variables.size
  claim @first_id(earlier) <= @first_id(later)
}

// Every entry has an id, and no other entry has the same one.
pub proof fn Model.ids_differ(self, a: Entry, b: Entry) {
  require @has_entry(a), @has_entry(b)
  claim @first_id(a.variable) <= @id_of(a) < @first_id(a.variable + 1) <= @id_count()
  claim (@id_of(a) == @id_of(b)) == @is_same_entry(a, b)

  @dimensions.indexes_differ(@variables[a.variable].shape, a.point, a.point)
  @dimensions.indexes_differ(@variables[b.variable].shape, b.point, b.point)
  @first_ids_rise(a.variable + 1, @variables.size)
  if a.variable < b.variable { @first_ids_rise(a.variable + 1, b.variable) }
  if b.variable < a.variable { @first_ids_rise(b.variable + 1, a.variable) }
  if a.variable == b.variable {
    @dimensions.indexes_differ(@variables[a.variable].shape, a.point, b.point)
  }
}
