// Matches a sent workbook's input cells to a model's entries. The model may have changed since, so
// only their labels count, and not where they are.
import ./generation { value_heading }
import ./layout { axes_down, axis_across }
import ./model { Entry, Model }
import ./sent { Labels, Sent }
import ./shapes { Point }

// For each field, the entry of an input that its labels name in this model, if it has one.
pub fn entries_in(model: Model, sent: Sent) -> List<Entry?> {
  var inputs = Map<Text, Size>()
  for position, variable in model.variables {
    if variable.role is :input { inputs[variable.name] = position }
  }

  sent.fields.map(field => entry_in(model, try inputs.get(field.labels.input), field.labels))
}

fn entry_in(model: Model, variable: Size, labels: Labels) -> Entry? {
  shape = model.variables[variable].shape
  if labels.down.map(((axis, _)) => axis) != axes_down(shape) { return none }

  var named = copy labels.down, point = Point {}
  match axis_across(shape) {
    // A lone grade may be named that.
    some(axis) => named.push((axis, labels.across else value_heading))
    none => if labels.across is not none { return none }
  }

  for (axis, name) in named {
    member = try model.dimensions.member(name)
    if member.axis != axis or model.dimensions.is_group(member) { return none }
    point = point.moved(axis, member.position)
  }

  Entry { variable, point }
}
