// Chooses the entries that a `sum` adds up, both in the model and in its cell.
import ./dimensions { Dimensions }
import ./shapes { Axis, Point, Shape, combinations }

// What a sum adds up along one axis: all of it, or just some departments. So `sum(x, Eng, grade,
// West)` has one span for all the grades, and another that lists Eng and West.
pub type Span = all(Axis) | listed(departments: List<Size>)

// A sum has at most one span on each axis.
pub type Spans = List<Span>
  where every at, span in it {
    every earlier in 0..at { it[earlier].axis() != span.axis() }
  }

pub fn Span.axis(self) -> Axis {
  match self {
    :all(axis) => axis
    :listed(_) => :department
  }
}

// Whether the span takes in this position on its axis, for a value of this shape. A listed
// department stands for its teams, or for its own entry if the value is rolled up.
pub spec fn Span.takes_in(self, dimensions: Dimensions, shape: Shape, position: Size) -> Bool {
  match self {
    :all(axis) => dimensions.has_position(shape, axis, position)
    :listed(heads) if shape.level is :teams => any head in heads {
      dimensions.org.has_team_within(position, head)
    }
    :listed(heads) => dimensions.org.is_outermost(position, heads)
  }
}

// Whether the total at `point` adds the entry at `other`, which has to be within each span, and at
// `point` on the remaining axes.
pub spec fn is_summed(
  dimensions: Dimensions,
  shape: Shape,
  spans: [Span],
  point: Point,
  other: Point,
) -> Bool {
  (every span in spans { span.takes_in(dimensions, shape, other.on(span.axis())) })
    and every axis: Axis {
      other.on(axis) == point.on(axis) or any span in spans { span.axis() == axis }
    }
}

// Returns the points of a value of this shape that the total at `point` adds up.
pub fn summed_points(
  dimensions: Dimensions,
  shape: Shape,
  spans: Spans,
  point: Point,
) -> List<Point> {
  require spans.all(span => shape.has(span.axis()))
  claim every other: Point {
    result.has(other) == is_summed(dimensions, shape, spans, point, other)
  }

  claim result.all_distinct(other => other)

  combinations(
    summed_positions(dimensions, shape, spans, point, :department),
    summed_positions(dimensions, shape, spans, point, :grade),
    summed_positions(dimensions, shape, spans, point, :month),
  )
}

fn summed_positions(
  dimensions: Dimensions,
  shape: Shape,
  spans: Spans,
  point: Point,
  axis: Axis,
) -> List<Size> {
  proved require spans.all(span => shape.has(span.axis()))

  span = spans.first_where(span => span.axis() == axis) else return [point.on(axis)]
  span.positions(dimensions, shape)
}

fn Span.positions(self, dimensions: Dimensions, shape: Shape) -> List<Size> {
  proved require shape.has(@axis())
  claim every position: Size {
    result.has(position) == @takes_in(dimensions, shape, position)
  }

  claim result.all_distinct(position => position)

  match self {
    :all(axis) => dimensions.positions(shape, axis)
    :listed(heads) if shape.level is :teams => dimensions.org.teams_within_any(heads)
    :listed(heads) => dimensions.org.outermost(heads)
  }
}
