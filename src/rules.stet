// What holds of any model that compiles: each entry has a cell of its own with its exact value, a
// formula refers to its sources' cells, and a total counts each team once, in any order.
//
// The rules are numbered as in NOTES.md. Those on promotions, saving files and collecting edits are
// claimed beside the code that keeps them.
part of compiler

spec fn Compiled.is_cell_of(self, entry: Entry, at: Address) -> Bool {
  @layout.places(@model, entry, at)
}

spec fn Compiled.is_input(self, entry: Entry) -> Bool {
  @model.variables.get(entry.variable) is some(variable) and variable.role is :input
}

// Rule 1: an entry's cell holds its exact value, as an editable number if it's an input, and
// otherwise as a formula that calculates to it.
pub proof fn a_cell_has_its_entrys_value(compiled: Compiled, entry: Entry, at: Address) {
  require compiled.is_cell_of(entry, at)

  spec id = compiled.model.id_of(entry)
  claim 0 <= id < compiled.solution.values.size
    and if compiled.is_input(entry) {
      audit.holds_input(compiled.workbook, at, compiled.solution.values[id])
    } else {
      audit.holds_formula(compiled.workbook, at, compiled.solution.values[id])
    }

  an_id_has_one_cell(compiled, entry, at)
}

// Rules 1 and 3: every number is some entry's, and every editable cell is an input's.
pub proof fn no_cell_is_stray(compiled: Compiled, at: Address) {
  claim if compiled.workbook.value(at) is not none {
    any entry: Entry { compiled.is_cell_of(entry, at) }
  }

  claim if compiled.workbook.get(at) is some(cell) and cell.style.look is :editable {
    any entry: Entry { compiled.is_cell_of(entry, at) and compiled.is_input(entry) }
  }
}

// Rule 2: no `sum` or `rollup` adds up a department along with another that's below it.
// - A formula may still add a chosen subtotal to anything.
pub proof fn a_total_never_overlaps(compiled: Compiled, total: Entry, upper: Entry, lower: Entry) {
  spec model = compiled.model

  require depends_on(model, total, upper), depends_on(model, total, lower)
  require model.variables[total.variable].definition is :sum(_, _) | :rollup(_)

  claim upper.point.department == lower.point.department
    or not is_within(
      model.dimensions.org.departments, lower.point.department, upper.point.department,
    )

  org.nothing_is_below_a_team(
    model.dimensions.org.departments, lower.point.department, upper.point.department,
  )
}

// Rule 2: by team or rolled up, a `sum` that lists departments covers each of their teams in just
// one of the departments that it adds up, and covers no other team.
pub proof fn a_listed_team_counts_once(
  dimensions: Dimensions,
  shape: Shape,
  listed: List<Size>,
  team: Size,
  a: Size,
  b: Size,
) {
  require dimensions.org.has_team(team)

  spec is_listed = any head in listed { is_within(dimensions.org.departments, team, head) }
  claim if is_listed {
    any summed: Size { covers(dimensions, shape, listed, summed, team) }
  }

  claim if covers(dimensions, shape, listed, a, team) { is_listed }
  claim if covers(dimensions, shape, listed, a, team)
      and covers(dimensions, shape, listed, b, team) {
    a == b
  }

  dimensions.org.has_an_outermost(team, listed)
  org.heads_are_nested(dimensions.org.departments, team, a, b)
  org.nothing_is_below_a_team(dimensions.org.departments, team, a)
}

spec fn covers(
  dimensions: Dimensions,
  shape: Shape,
  listed: List<Size>,
  summed: Size,
  team: Size,
) -> Bool {
  Span.listed(listed).takes_in(dimensions, shape, summed)
    and is_within(dimensions.org.departments, team, summed)
}

// Rule 3: a formula refers to the cell of every entry that it depends on.
pub proof fn a_formula_refers_to_its_sources(
  compiled: Compiled,
  entry: Entry,
  at: Address,
  source: Entry,
  source_at: Address,
) {
  require compiled.is_cell_of(entry, at), compiled.is_cell_of(source, source_at)
  require compiled.model.has_plain_entry(entry), not compiled.is_input(entry)
  claim if depends_on(compiled.model, entry, source) {
    audit.formula_at(compiled.workbook, at) is some(formula) and formula.references().has(source_at)
  }

  an_id_has_one_cell(compiled, entry, at)
  an_id_has_one_cell(compiled, source, source_at)
  (model, workbook) = (compiled.model, compiled.workbook)
  ids = compiled.solution.dependencies.reads(model.id_of(entry))
  prove meaning.are_source_ids(model, entry, ids)

  prove every cells: List<Address> {
    if compiled.layout.is_listed_in(model, cells)
        and is_faithful(model, compiled.solution, workbook, cells) {
      cells[model.id_of(source)] == source_at and audit.refers_to_just(workbook, at, cells, ids)
    }
  } by {
    prove audit.holds_entry(model, compiled.solution, workbook, cells, model.id_of(entry))
  }
}

// Rules 3 and 4: every entry has a cell.
pub proof fn an_entry_has_a_cell(compiled: Compiled, entry: Entry) {
  require compiled.model.has_entry(entry)
  claim any at: Address { compiled.is_cell_of(entry, at) }

  compiled.model.ids_differ(entry, entry)
  prove every other: Entry {
    if compiled.model.has_entry(other)
        and compiled.model.id_of(other) == compiled.model.id_of(entry) {
      every at: Address {
        if compiled.is_cell_of(other, at) { compiled.is_cell_of(entry, at) }
      }
    }
  } by {
    compiled.model.ids_differ(entry, other)
  }
}

// Rules 3 and 4: no entry has two cells, and no two entries share one.
pub proof fn an_entry_has_its_own_cell(
  compiled: Compiled,
  a: Entry,
  at_a: Address,
  b: Entry,
  at_b: Address,
) {
  require compiled.is_cell_of(a, at_a), compiled.is_cell_of(b, at_b)
  claim (at_a == at_b) == compiled.model.is_same_entry(a, b)

  compiled.layout.cells_differ(compiled.model, a, at_a, b, at_b)
}

// Rule 9: sums whose lists differ only in their order add up the same entries.
pub proof fn a_lists_order_is_ignored(model: Model, a: Entry, b: Entry, source: Entry) {
  require model.has_entry(a), model.has_entry(b), a.point == b.point
  claim if model.variables[a.variable].definition is :sum(summed, spans)
      and model.variables[b.variable].definition is :sum(other_summed, other_spans)
      and summed == other_summed
      and are_among(spans, other_spans)
      and are_among(other_spans, spans) {
    depends_on(model, a, source) == depends_on(model, b, source)
  }
}

// Whether each span is one of the others, but for the order of any departments that it lists.
spec fn are_among(spans: [Span], others: [Span]) -> Bool {
  every span in spans {
    any other in others {
      span == other
        or (span is :listed(heads)
          and other is :listed(other_heads)
          and is_permutation(heads, other_heads))
    }
  }
}

proof fn an_id_has_one_cell(compiled: Compiled, entry: Entry, at: Address) {
  require compiled.is_cell_of(entry, at)

  spec id = compiled.model.id_of(entry)
  claim 0 <= id < compiled.model.id_count()
  claim every other: Entry {
    every other_at: Address {
      if compiled.is_cell_of(other, other_at) and compiled.model.id_of(other) == id {
        other_at == at
      }
    }
  } by {
    // The same id means the same entry.
    compiled.model.ids_differ(entry, other)

    // The same entry means the same cell.
    an_entry_has_its_own_cell(compiled, entry, at, other, other_at)
  }

  compiled.model.ids_differ(entry, entry)
}
