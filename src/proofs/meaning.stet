// Lemmas that `depends_on` misses nothing: no other entry's value can change a definition's.
part of meaning

pub proof fn only_sources_matter(
  model: Model,
  before: [Number],
  after: [Number],
  entry: Entry,
  ids: [u32],
  value: Number,
) {
  require are_source_ids(model, entry, ids), every id in ids { before.get(id) == after.get(id) }
  claim meets_definition(model, before, entry, ids, value)
    == meets_definition(model, after, entry, ids, value)

  if model.variables[entry.variable].definition is :formula(expression) {
    only_mentions_matter(model, before, after, expression, entry.point)
  }
}

spec fn agree_on(
  model: Model,
  before: [Number],
  after: [Number],
  expression: Expression,
  point: Point,
) -> Bool {
  every source: Entry {
    if mentions(model, expression, point, source) {
      value_of_entry(model, before, source) == value_of_entry(model, after, source)
    }
  }
}

proof fn only_mentions_matter(
  model: Model,
  before: [Number],
  after: [Number],
  expression: Expression,
  point: Point,
) {
  require agree_on(model, before, after, expression, point)
  claim value_of(model, before, expression, point) == value_of(model, after, expression, point)

  if expression is :negated(operand) | :rounded(_, operand, _) {
    only_mentions_matter(model, before, after, operand, point)
  }

  if expression is :arithmetic(_, left, right) | :choice(_, left, right, _, _) {
    only_mentions_matter(model, before, after, left, point)
    only_mentions_matter(model, before, after, right, point)
  }

  if expression is :choice(_, _, _, chosen, other) {
    only_mentions_matter(model, before, after, chosen, point)
    only_mentions_matter(model, before, after, other, point)
  }

  if expression is :shifted(shift, operand, at_edge) {
    if shifted_point(model, shift, point) is some(moved) {
      only_mentions_matter(model, before, after, operand, moved)
    } else {
      only_mentions_matter(model, before, after, at_edge, point)
    }
  }

  if expression is :extreme(extreme, operands) {
    prove every operand in operands {
      value_of(model, before, operand, point) == value_of(model, after, operand, point)
    } by {
      only_mentions_matter(model, before, after, operand, point)
    }

    prove every count in 0..=operands.size {
      extreme_of(model, before, extreme, operands, count, point)
        == extreme_of(model, after, extreme, operands, count, point)
    }
  }
}
