// The first four rules in NOTES.md, for any model that compiles. The fifth is in promotion.stet,
// the sixth in main.stet, the seventh in revision.stet and the eighth in edits.stet.
part of compiler

spec fn Compiled.is_cell_of(self, entry: Entry, at: Address) -> Bool {
  @layout.places(@model, entry, at)
}

spec fn Compiled.is_input(self, entry: Entry) -> Bool {
  @model.variables.get(entry.variable) is some(variable) and variable.role is :input
}

// Rule 1: an entry's cell holds its exact value, as an editable number if it's an input, and
// otherwise as a formula that calculates to it.
pub proof fn a_cell_has_its_entrys_value(compiled: Compiled, entry: Entry, at: Address) {
  require compiled.is_cell_of(entry, at)

  spec id = compiled.model.id_of(entry)
  claim 0 <= id < compiled.solution.values.size
    and if compiled.is_input(entry) {
      audit.holds_input(compiled.workbook, at, compiled.solution.values[id])
    } else {
      audit.holds_formula(compiled.workbook, at, compiled.solution.values[id])
    }

  an_id_has_one_cell(compiled, entry, at)
}

// Rules 1 and 3: every number is some entry's, and every editable cell is an input's.
pub proof fn no_cell_is_stray(compiled: Compiled, at: Address) {
  claim if compiled.workbook.value(at) is not none {
    any entry: Entry { compiled.is_cell_of(entry, at) }
  }

  claim if compiled.workbook.get(at) is some(cell) and cell.style.look is :editable {
    any entry: Entry { compiled.is_cell_of(entry, at) and compiled.is_input(entry) }
  }
}

// Rule 2: no `sum` or `rollup` adds up a department along with another that's below it.
// - A formula may still add a chosen subtotal to anything.
pub proof fn a_total_never_overlaps(compiled: Compiled, total: Entry, upper: Entry, lower: Entry) {
  spec model = compiled.model

  require depends_on(model, total, upper), depends_on(model, total, lower)
  require model.variables[total.variable].definition is :sum(_, _, _) | :rollup(_)

  claim upper.point.department == lower.point.department
    or not is_within(
      model.dimensions.org.departments, lower.point.department, upper.point.department,
    )

  org.nothing_is_below_a_team(
    model.dimensions.org.departments, lower.point.department, upper.point.department,
  )
}

// Rule 3: a formula refers to the cell of every entry that it depends on.
pub proof fn a_formula_refers_to_its_sources(
  compiled: Compiled,
  entry: Entry,
  at: Address,
  source: Entry,
  source_at: Address,
) {
  require compiled.is_cell_of(entry, at), compiled.is_cell_of(source, source_at)
  require compiled.model.has_plain_entry(entry), not compiled.is_input(entry)
  claim if depends_on(compiled.model, entry, source) {
    audit.formula_at(compiled.workbook, at) is some(formula) and formula.references().has(source_at)
  }

  an_id_has_one_cell(compiled, entry, at)
  an_id_has_one_cell(compiled, source, source_at)
  (model, workbook) = (compiled.model, compiled.workbook)
  ids = compiled.solution.dependencies.reads(model.id_of(entry))
  prove meaning.are_source_ids(model, entry, ids)

  prove every cells: List<Address> {
    if compiled.layout.is_listed_in(model, cells)
        and is_faithful(model, compiled.solution, workbook, cells) {
      cells[model.id_of(source)] == source_at and audit.refers_to_just(workbook, at, cells, ids)
    }
  } by {
    prove audit.holds_entry(model, compiled.solution, workbook, cells, model.id_of(entry))
  }
}

// Rules 3 and 4: every entry has a cell.
pub proof fn an_entry_has_a_cell(compiled: Compiled, entry: Entry) {
  require compiled.model.has_entry(entry)
  claim any at: Address { compiled.is_cell_of(entry, at) }

  compiled.model.ids_differ(entry, entry)
  prove every other: Entry {
    if compiled.model.has_entry(other)
        and compiled.model.id_of(other) == compiled.model.id_of(entry) {
      every at: Address {
        if compiled.is_cell_of(other, at) { compiled.is_cell_of(entry, at) }
      }
    }
  } by {
    compiled.model.ids_differ(entry, other)
  }
}

// Rules 3 and 4: no entry has two cells, and no two entries share one.
pub proof fn an_entry_has_its_own_cell(
  compiled: Compiled,
  a: Entry,
  at_a: Address,
  b: Entry,
  at_b: Address,
) {
  require compiled.is_cell_of(a, at_a), compiled.is_cell_of(b, at_b)
  claim (at_a == at_b) == compiled.model.is_same_entry(a, b)

  compiled.layout.cells_differ(compiled.model, a, at_a, b, at_b)
}

proof fn an_id_has_one_cell(compiled: Compiled, entry: Entry, at: Address) {
  require compiled.is_cell_of(entry, at)

  spec id = compiled.model.id_of(entry)
  claim 0 <= id < compiled.model.id_count()
  claim every other: Entry {
    every other_at: Address {
      if compiled.is_cell_of(other, other_at) and compiled.model.id_of(other) == id {
        other_at == at
      }
    }
  } by {
    // The same id means the same entry.
    compiled.model.ids_differ(entry, other)

    // The same entry means the same cell.
    an_entry_has_its_own_cell(compiled, entry, at, other, other_at)
  }

  compiled.model.ids_differ(entry, entry)
}
