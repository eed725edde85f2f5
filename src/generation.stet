// Fills a workbook with a labeled block for each of a model's variables.
import scan
import ./address { Address }
import ./blocks { label_columns }
import ./evaluation { Solution }
import ./layout { Layout, axes_down, axis_across }
import ./lowering { Lowering }
import ./model { Entry, Model, Role, Variable }
import ./number { Number }
import ./problem { problem }
import ./shapes { Axis, Member, Point, Shape }
import ./workbook { Cell, Content, Format, Look, Style, Workbook }

const max_label_characters = 32_767  // Excel's limit

// The heading of a block's only column, if no dimension runs across.
pub const value_heading = "value"

pub table sheet_title(sheet: Role) -> Str {
  :input  => "Inputs: change the yellow cells, and everything else follows"
  :result => "Results: calculated from the Inputs sheet"
  :step   => "Workings: parts of the formulas on the Results sheet"
}

type Generator { model: read Model, layout: read Layout, workbook: Workbook = Workbook.new() }

pub fn generate(source: Str, model: Model, layout: Layout, solution: Solution) -> Workbook {
  var generator = Generator { model, layout }
  lines = scan.LineIndex.new(source)
  for position, variable in model.variables {
    title = "{variable.definition_text()} (line {lines.line_at(variable.offset)})"
    generator.put_labels(position, title) catch LabelTooLong {} {
      fail problem(variable.offset, "a label for this is too long for a cell")
    }

    generator.put_entries(position, solution)
  }

  take generator.workbook
}

// Reads back a block's title, such as "hires (line 7)".
pub fn name_in_title(title: Str) -> Str? {
  (name, rest) = title.cut_text(" (line ")
  _ = try (try (try rest).strip_suffix(")")).to_u64()
  name
}

type LabelTooLong {}

fn Generator.put_label(edit self, at: Address, text: Str, style: Style) {
  if text.utf16_size() > max_label_characters { fail LabelTooLong {} }
  @workbook.put(at, Cell { content: :label(text), style })
}

fn Generator.put_labels(edit self, variable: Size, title: Str) {
  (block, shape) = (@layout.block(variable), @model.variables[variable].shape)
  corner = Address { sheet: block.sheet, row: 0, column: 0 }
  @put_label(corner, sheet_title(block.sheet), Style { look: :title })
  @put_label(Address { ..corner, row: block.title_row }, title, Style { look: :title })
  @put_headings(variable, Address { ..corner, row: block.first_row() - 1 })

  for point in @model.dimensions.spread(shape, Point {}, axes_down(shape)) {
    row = @layout.cell(@model, Entry { variable, point }).row
    for axis in axes_down(shape) {
      is_nested = axis is :department and shape.level is :rolled_up
      indent = if is_nested { @model.dimensions.org.depth(point.department) } else { 0 }
      name = @model.dimensions.name(axis, point.on(axis))
      at = Address { ..corner, row, column: label_column(axis) }
      @put_label(at, name, Style { look: @look_of_row(shape, point), indent })
    }
  }
}

pub fn label_column(axis: Axis) -> Size {
  if axis is :grade { 0 } else { 1 }
}

fn Generator.put_headings(edit self, variable: Size, start: Address) {
  shape = @model.variables[variable].shape
  style = Style { look: :heading }
  for column in 0..label_columns { @workbook.put(Address { ..start, column }, Cell { style }) }
  for axis in axes_down(shape) {
    @put_label(Address { ..start, column: label_column(axis) }, axis.name, style)
  }

  names: List<Text> = match axis_across(shape) {
    some(axis) =>
      List.filled_by(@model.dimensions.count(axis), at => "{@model.dimensions.name(axis, at)}")
    none => [value_heading]
  }

  for at, name in names {
    @put_label(Address { ..start, column: label_columns + at }, name, Style {
      ..style,
      is_right: true,
    })
  }
}

fn Generator.look_of_row(self, shape: Shape, point: Point) -> Look {
  department = Member { axis: :department, position: point.department }
  if shape.level is :rolled_up and @model.dimensions.is_group(department) {
    :subtotal
  } else {
    :plain
  }
}

fn Generator.put_entries(edit self, position: Size, solution: Solution) {
  variable = @model.variables[position]
  lowering = Lowering.new(@model, @layout, position)
  format = format_of(variable, solution.values_of(@model, position))
  for index, value in solution.values_of(@model, position) {
    point = @model.dimensions.point_at(variable.shape, index)
    content: Content = match take lowering.formula(point) {
      some(text) => :formula(text, value)
      none => :input(value)
    }

    look = if content is :input(_) { :editable } else { @look_of_row(variable.shape, point) }
    at = @layout.cell(@model, Entry { variable: position, point })
    @workbook.put(at, Cell { content, style: Style { look, format } })
  }
}

// An input shows whatever is typed into it, without rounding. Rates and shares get more places.
fn format_of(variable: Variable, values: [Number]) -> Format {
  if variable.definition is :given(input) {
    return if input.is_percent { :percent } else { :general }
  }

  if values.all(value => value.is_whole()) { return :whole }
  if values.all(value => value.rounded(0, :down).is_zero()) { :fraction } else { :decimal }
}
