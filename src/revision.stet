// Makes the new model, and checks it by compiling it.
import ./compiler { Compiled, compile }
import ./edits { Edit }
import ./model { Entry, Model }
import ./problem { Problem, problem }
import ./rewriting { rewrite }
import ./shapes { Point }

// The new text doesn't mean what it should, which is a bug in this program.
pub type Miswritten {}

// Rule 7 in NOTES.md.
spec fn is_revision(before: Compiled, after: Compiled, edits: [Edit]) -> Bool {
  have_same_formulas(before.model, after.model)
    and (every change in edits { after.number_of(change.entry) == change.number })
    and every entry: Entry {
      if before.model.has_plain_entry(entry)
          and before.model.variables[entry.variable].role is :input {
        (any change in edits { change.entry == entry })
          or after.number_of(entry) == before.number_of(entry)
      }
    }
}

spec fn have_same_formulas(before: Model, after: Model) -> Bool {
  after.dimensions == before.dimensions
    and after.variables.size == before.variables.size
    and every position, now in after.variables {
      was = before.variables[position]
      now.name == was.name
        and now.role == was.role
        and now.shape == was.shape
        and now.text == was.text
    }
}

// Returns the new model's text. A Problem's offset is in the old text.
pub fn revise(source: Str, compiled: Compiled, edits: [Edit]) -> Text {
  claim if succeeds {
    any compile(text) returned revised { text == result and is_revision(compiled, revised, edits) }
  }

  rewritten = rewrite(source, compiled, edits)
  revised = compile(rewritten.text) catch Problem(mistake) {
    fail problem(rewritten.old_offset(mistake.offset), "with the edits, {mistake.message}")
  }

  if not has_just_the_edits(compiled, revised, edits) { fail Miswritten {} }
  rewritten.text
}

fn has_just_the_edits(before: Compiled, after: Compiled, edits: [Edit]) -> Bool {
  claim if result { is_revision(before, after, edits) }

  if not differ_only_in_numbers(before.model, after.model) { return false }

  var edited = Set<Entry>()
  for at, change in edits {
    invariant every done in edits[..at] { after.number_of(done.entry) == done.number }
    invariant every entry in edited {
      any done in edits { done.entry == entry }
    }

    if after.value(change.entry) != change.number { return false }
    edited.add(change.entry)
  }

  for position, variable in before.model.variables {
    invariant every done in 0..position {
      if before.model.variables[done].role is :input {
        is_otherwise_same(before, after, edited, done)
      }
    }

    if variable.role is :input and not keeps_the_rest(before, after, edited, position) {
      return false
    }
  }

  true
}

spec fn is_otherwise_same(
  before: Compiled,
  after: Compiled,
  edited: Set<Entry>,
  variable: Int,
) -> Bool {
  every entry: Entry {
    if entry.variable == variable and before.model.has_plain_entry(entry) {
      edited.has(entry) or after.number_of(entry) == before.number_of(entry)
    }
  }
}

fn keeps_the_rest(before: Compiled, after: Compiled, edited: Set<Entry>, variable: Size) -> Bool {
  claim if result { is_otherwise_same(before, after, edited, variable) }

  shape = before.model.variables[variable].shape
  points = before.model.dimensions.spread(shape, Point {}, shape.axes())
  for at, point in points {
    invariant every done: Entry {
      if done.variable == variable and points[..at].has(done.point) {
        edited.has(done) or after.number_of(done) == before.number_of(done)
      }
    }

    entry = Entry { variable, point }
    if not edited.has(entry) and after.value(entry) != before.value(entry) { return false }
  }

  true
}

// Formulas are compared by their text, since their offsets may have moved.
fn differ_only_in_numbers(before: Model, after: Model) -> Bool {
  claim result == have_same_formulas(before, after)

  if after.dimensions != before.dimensions or after.variables.size != before.variables.size {
    return false
  }

  for position, was in before.variables {
    now = after.variables[position]
    if (now.name, now.role, now.shape, now.text) != (was.name, was.role, was.shape, was.text) {
      return false
    }
  }

  true
}
