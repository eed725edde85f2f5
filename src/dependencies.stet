// Numbers all of a model's entries, and finds which ones each is calculated from.
//
// The cells are checked against what this finds. So it has its own ways to find a neighbor and a
// subtotal's teams, which mustn't be merged with the lowering's.
import graph { Graph }
import ./meaning { are_source_ids, are_sources, mentions, shifted_point }
import ./org { is_within }
import ./model { Entry, Expression, Model, Shift }
import ./problem { Problem, problem }
import ./shapes { Point }
import ./sums { summed_points }

const max_named_in_circle = 6

pub type Dependencies {
  starts: List<Size>,  // the id of each variable's first entry
  graph: Graph = Graph.new(),
  pub readonly order: List<u32> = [],  // every id, after all the ones that it reads
}

// Whether it lists what each of the model's entries depends on, and has an order to calculate them
// in.
pub spec fn Dependencies.is_for(self, model: Model) -> Bool {
  are_first_ids(model, @starts)
    and @graph.node_count == model.id_count()
    and @order.size == model.id_count()
    and has_sources(model, @graph)
    and @is_in_order()
}

spec fn are_first_ids(model: Model, starts: [Size]) -> Bool {
  starts.size == model.variables.size and every at, start in starts { start == model.first_id(at) }
}

spec fn has_sources(model: Model, edges: Graph) -> Bool {
  every entry: Entry {
    if model.has_plain_entry(entry) and 0 <= model.id_of(entry) < edges.node_count {
      are_source_ids(model, entry, edges.successors(model.id_of(entry)))
    }
  }
}

spec fn Dependencies.is_in_order(self) -> Bool {
  (every id in 0..@order.size {
    any other in @order { other == id }
  })
    and @order.all_distinct(id => id)
    and every step, id in @order {
      id < @graph.node_count
        and every source in @graph.successors(id) { @order[..step].has(source) }
    }
}

pub fn Dependencies.new(model: Model) -> Dependencies {
  claim if succeeds { result.is_for(model) }

  var starts = List<Size>(), count: Size = 0
  for variable in model.variables {
    invariant count == model.first_id(starts.size)
    invariant every at, start in starts { start == model.first_id(at) }

    starts.push(count)
    count += model.dimensions.entry_count(variable.shape)
  }

  var found = Dependencies { starts }
  teams = teams_by_department(model)
  for id in 0..count {
    invariant found.graph.node_count == id and has_sources(model, found.graph)

    entry = found.entry(model, id)
    ids = sources_of(model, teams, entry).map(source => u32(found.id(model, source)))
    prove are_source_ids(model, entry, ids)
    prove every other: Entry {
      if model.has_plain_entry(other) and model.id_of(other) == id { other == entry }
    } by {
      model.ids_differ(entry, other)
    }

    add_node(edit found.graph, ids)
  }

  found.order = found.graph.reverse_toposort() catch cycle { fail found.circular(model, cycle) }
  proof has_no_repeats(found.order)
  found
}

proof fn has_no_repeats(order: [u32]) {
  require order.size < 1 << 32, every id in 0..order.size { order.has(u32(id)) }
  claim order.all_distinct(id => id)

  pigeonhole(range_list(0, order.size), id => id, order.map(id => Int(id)))
}

fn add_node(edit edges: Graph, targets: [u32]) {
  proved require edges.first_edge(edges.node_count) == edges.targets.size
  claim edges.first_edge(edges.node_count) == edges.targets.size
  claim edges.node_count == old edges.node_count + 1
  claim edges.successors(old edges.node_count) == targets
  claim every node in 0..old edges.node_count {
    edges.successors(node) == (old edges).successors(node)
  }

  for target in targets { edges.add(target) }
  edges.end_node()
}

pub fn Dependencies.first_id(self, variable: Size) -> Size { @starts[variable] }

pub fn Dependencies.id(self, model: Model, entry: Entry) -> Size {
  claim entry.variable < model.variables.size
  claim if are_first_ids(model, @starts) { result == model.id_of(entry) }

  shape = model.variables[entry.variable].shape
  @starts[entry.variable] + model.dimensions.index_of(shape, entry.point)
}

pub fn Dependencies.entry(self, model: Model, id: Size) -> Entry {
  claim if are_first_ids(model, @starts) and id < model.id_count() {
    model.has_plain_entry(result) and model.id_of(result) == id
  }

  variable = @starts.partition_point(start => start <= id) - 1
  shape = model.variables[variable].shape
  Entry { variable, point: model.dimensions.point_at(shape, id - @starts[variable]) }
}

// The ids that an entry's definition mentions, once for each mention. Both branches of an `if`
// count, since editing an input can switch between them.
pub fn Dependencies.reads(self, id: Size) -> [u32] { @graph.successors(id) }

fn Dependencies.circular(self, model: Model, cycle: graph.Cycle) -> Problem {
  entries = cycle.nodes.map(id => @entry(model, id))
  var names = entries.first_items(max_named_in_circle).map(entry => model.describe(entry))
  if entries.size > names.size { names.push("...") }
  chain = (names + [names[0]]).join(" needs ")
  problem(model.variables[entries[0].variable].offset, "circular definition: {chain}")
}

// Whether each department's list has its teams once each, of those before position `end`.
spec fn lists_teams(model: Model, teams: [List<Size>], end: Int) -> Bool {
  every head, within in teams {
    within.all_distinct(team => team) and every team: Size {
      within.has(team) == (team < end and model.dimensions.org.has_team_within(team, head))
    }
  }
}

// Lists each team under itself and under every department above it.
fn teams_by_department(model: Model) -> List<List<Size>> {
  claim lists_teams(model, result, model.dimensions.count(:department))

  departments = model.dimensions.org.departments
  var teams = List.filled(departments.size, List<Size>())
  for team, department in departments {
    invariant lists_teams(model, teams, team)

    spec before = teams
    var above: Size? = if department.is_team() { team } else { none }
    while above is some(head) {
      invariant if above is some(next) {
        department.is_team() and every upper in 0..=next {
          is_within(departments, team, upper) == is_within(departments, next, upper)
        }
      }

      invariant every upper, within in teams {
        is_passed = if above is some(next) { upper > next }
        within
          == if is_passed and model.dimensions.org.has_team_within(team, upper) {
            before[upper] + [team]
          } else {
            before[upper]
          }
      }

      teams[head].push(team)
      above = departments[head].parent
    }
  }

  teams
}

fn sources_of(model: Model, teams: [List<Size>], entry: Entry) -> List<Entry> {
  proved require lists_teams(model, teams, model.dimensions.count(:department))
  claim are_sources(model, entry, result)

  match model.variables[entry.variable].definition {
    :given(_) => []
    :rollup(source) => teams[entry.point.department].map(team => {
      Entry { variable: source, point: entry.point.moved(:department, team) }
    })
    :sum(source, spans) => {
      points = summed_points(model.dimensions, model.variables[source].shape, spans, entry.point)
      points.map(point => Entry { variable: source, point })
    }
    :formula(expression) => {
      var sources = List<Entry>()
      add_sources(model, expression, entry.point, edit sources)
      sources
    }
  }
}

fn add_sources(model: Model, expression: Expression, point: Point, edit sources: List<Entry>) {
  claim every source: Entry {
    sources.has(source) == ((old sources).has(source) or mentions(model, expression, point, source))
  }

  match expression {
    :reference(reference) =>
      sources.push(Entry { variable: reference.variable, point: point.pinned(reference.pins) })
    :shifted(shift, operand, at_edge) => match neighbor(model, shift, point) {
      some(moved) => add_sources(model, operand, moved, edit sources)
      none => add_sources(model, at_edge, point, edit sources)
    }
    else => for operand in expression.operands() {
      add_sources(model, operand, point, edit sources)
    }
  }
}

// Returns none before the first month, and beyond the lowest or the highest grade.
pub fn neighbor(model: Model, shift: Shift, point: Point) -> Point? {
  claim result == shifted_point(model, shift, point)

  match shift {
    :previous if point.month > 0 => Point { ..point, month: point.month - 1 }
    :below if point.grade > 0 => Point { ..point, grade: point.grade - 1 }
    :above if point.grade + 1 < model.dimensions.count(:grade) => Point {
      ..point,
      grade: point.grade + 1,
    }
    else => none
  }
}
