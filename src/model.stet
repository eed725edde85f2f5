// A model once it has been read: variables, and how each one is defined.
import ./dimensions { Dimensions }
import ./inputs { Input }
import ./number { Number }
import ./shapes { Axis, Member, Point, Shape }

pub data Model { dimensions: Dimensions, variables: List<Variable> }

// A step is a part of a formula that has a block of cells to itself. Its name is its text.
pub table Role | sheet: Str {
  input        | "Inputs"
  result       | "Results"
  step         | "Workings"
}

// `offset` is where it's defined, and `text` is its formula as it was written.
pub data Variable {
  name: Text,
  role: Role,
  offset: Size,
  text: Text,
  definition: Definition,
  shape: Shape = Shape {},
}

// A total is always a whole definition, so that its cells are plain sums of another block's.
pub type Definition =
  | given(Input)
  | formula(Expression)
  | sum(source: Size, axes: List<Axis>)
  | rollup(source: Size)

pub type Expression =
  | constant(Number)
  | reference(Reference)
  | negated(Expression)
  | arithmetic(Operator, left: Expression, right: Expression)
  | extreme(Extreme, operands: List<Expression>)
  | rounded(Rounding, operand: Expression, places: Size)
  | choice(Comparison, left: Expression, right: Expression, chosen: Expression, other: Expression)
  | shifted(Shift, operand: Expression, at_edge: Expression)

// `pins` are the members in brackets, as in `cost[Senior]`.
pub data Reference { variable: Size, pins: List<Member>, offset: Size }

// One number of one variable.
pub data Entry { variable: Size, point: Point }

pub table Operator | symbol: Str | precedence: Int {
  add              | "+"         | 1
  subtract         | "-"         | 1
  multiply         | "*"         | 2
  divide           | "/"         | 2
}

pub table Comparison | symbol: Str {
  less               | "<"
  at_most            | "<="
  equal              | "="
  unequal            | "<>"
  at_least           | ">="
  greater            | ">"
}

pub type Extreme = min | max

pub table Rounding | mode: Round {
  round            | :half_up
  roundup          | :up
  rounddown        | :down
}

pub table Shift | axis: Axis | distance: Int {
  previous      | :month     | -1
  below         | :grade     | -1
  above         | :grade     | 1
}

pub fn Expression.operands(self) -> List<read Expression> {
  match self {
    :constant(_) | :reference(_) => []
    :negated(operand) | :rounded(_, operand, _) => [operand]
    :arithmetic(_, first, second) | :shifted(_, first, second) => [first, second]
    :choice(_, left, right, chosen, other) => [left, right, chosen, other]
    :extreme(_, operands) => {
      var all = List<read Expression>()
      for operand in operands { all.push(operand) }
      all
    }
  }
}

// The name, in a form that brackets can follow.
pub fn Variable.title(self) -> Text {
  if @role is :step { "({@name})" } else { @name }
}

pub fn Variable.definition_text(self) -> Text {
  if @role is :result { "{@name} = {@text}" } else { @name }
}

pub fn Model.find(self, name: Str) -> Size? {
  @variables.find_where(variable => variable.name == name)
}

// As in "cost[Apps, Senior, 2027-03]".
pub fn Model.describe(self, entry: Entry) -> Text {
  variable = @variables[entry.variable]
  variable.title() + @dimensions.describe(variable.shape, entry.point)
}
