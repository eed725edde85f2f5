// Makes the new model, and checks it by compiling it.
import ./compiler { Compiled, compile }
import ./edits { Edit }
import ./model { Entry, Model }
import ./problem { Problem, problem }
import ./rewriting { rewrite }
import ./shapes { Point }

// The new text doesn't mean what it should, which is a bug in this program.
pub type Miswritten {}

// Returns the new model's text. A Problem's offset is in the old text.
pub fn revise(source: Str, compiled: Compiled, edits: [Edit]) -> Text {
  rewritten = rewrite(source, compiled, edits)
  revised = compile(rewritten.text) catch Problem(mistake) {
    fail problem(rewritten.old_offset(mistake.offset), "with the edits, {mistake.message}")
  }

  if not has_just_the_edits(compiled, revised, edits) { fail Miswritten {} }
  rewritten.text
}

fn has_just_the_edits(before: Compiled, after: Compiled, edits: [Edit]) -> Bool {
  if not differ_only_in_numbers(before.model, after.model) { return false }

  var edited = Set<Entry>()
  for change in edits {
    if after.value(change.entry) != change.number { return false }
    edited.add(change.entry)
  }

  for position, variable in before.model.variables {
    if variable.role is not :input { continue }
    for point in before.model.dimensions.spread(variable.shape, Point {}, variable.shape.axes()) {
      entry = Entry { variable: position, point }
      if not edited.has(entry) and after.value(entry) != before.value(entry) { return false }
    }
  }

  true
}

// Formulas are compared by their text, since their offsets may have moved.
fn differ_only_in_numbers(before: Model, after: Model) -> Bool {
  if after.dimensions != before.dimensions or after.variables.size != before.variables.size {
    return false
  }

  for position, was in before.variables {
    now = after.variables[position]
    if (now.name, now.role, now.shape, now.text) != (was.name, was.role, was.shape, was.text) {
      return false
    }
  }

  true
}
