// Turns a model's text into a workbook that has been checked against it.
import ./address { Address }
import ./audit { first_mismatch, is_faithful }
import ./dimensions { Dimensions }
import ./evaluation { Solution, solve }
import ./generation { generate }
import ./inference { read_model }
import ./layout { Layout }
import ./meaning { depends_on }
import ./model { Entry, Model }
import ./number { Number }
import ./org { is_within }
import ./shapes { Shape }
import ./sums { Span, summed_points }
import ./workbook { Workbook }

part rules

// Only `compile` can make one, so an unchecked workbook can't be shown or saved.
pub type Compiled {
  pub readonly model: Model,
  pub readonly layout: Layout,
  pub readonly solution: Solution,
  pub readonly workbook: Workbook,
}
  claim @model.unlisted_totals_are_by_team()
  claim @layout.is_for(@model)
  claim @solution.solves(@model)
  claim any cells: List<Address> {
    @layout.is_listed_in(@model, cells) and is_faithful(@model, @solution, @workbook, cells)
  }

pub spec fn Compiled.number_of(self, entry: Entry) -> Number? {
  if entry.variable >= @model.variables.size { return none }
  @solution.values.get(@model.id_of(entry))
}

pub fn Compiled.value(self, entry: Entry) -> read Number {
  claim @number_of(entry) == result

  @solution.value(@model, entry)
}

// Fails with a Problem for a mistake in the model, and with a Mismatch for a bug in this program.
pub fn compile(source: Str) -> Compiled {
  claim if succeeds {
    first_mismatch(result.model, result.layout, result.solution, result.workbook) is none
  }

  // Nothing makes room for entries, or lists them, until the model is known to fit in a workbook.
  claim before Dimensions.entry_count(_, _) { Layout.new returned _ }
  claim before Dimensions.spread(_, _, _, _) { Layout.new returned _ }
  claim before summed_points(_, _, _, _) { Layout.new returned _ }
  claim before Dimensions.point_at(_, _, _) { Layout.new returned _ }

  model = read_model(source)
  layout = Layout.new(model)
  solution = solve(model)
  workbook = generate(source, model, layout, solution)
  if first_mismatch(model, layout, solution, workbook) is some(mismatch) { fail mismatch }
  Compiled { model, layout, solution, workbook }
}
