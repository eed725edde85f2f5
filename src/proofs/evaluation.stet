// Why `solve` ends with every entry right: a value that it stores never upsets an earlier one.
part of evaluation

spec fn are_solved(model: Model, dependencies: Dependencies, values: [Number], steps: Int) -> Bool {
  require dependencies.is_for(model), values.size == model.id_count(), 0 <= steps <= values.size

  every id in dependencies.order[..steps] {
    every entry: Entry {
      if model.has_plain_entry(entry) and model.id_of(entry) == id {
        meets_definition(model, values, entry, dependencies.reads(id), values[id])
      }
    }
  }
}

proof fn one_more_is_solved(
  model: Model,
  dependencies: Dependencies,
  before: [Number],
  step: Int,
  entry: Entry,
  value: Number,
) {
  require dependencies.is_for(model), before.size == model.id_count(), 0 <= step < before.size
  require are_solved(model, dependencies, before, step)

  spec id = dependencies.order[step]
  spec after = before.with_item_at(id, value)

  require model.has_plain_entry(entry), model.id_of(entry) == id
  require meets_definition(model, before, entry, dependencies.reads(id), value)

  claim are_solved(model, dependencies, after, step + 1)

  prove every done in dependencies.order[..step + 1] { not dependencies.reads(done).has(id) }
  prove every done in dependencies.order[..step + 1] {
    every other: Entry {
      if model.has_plain_entry(other) and model.id_of(other) == done {
        meets_definition(model, after, other, dependencies.reads(done), after[done])
      }
    }
  } by {
    model.ids_differ(entry, other)
    meaning.only_sources_matter(model, before, after, other, dependencies.reads(done), after[done])
  }
}
