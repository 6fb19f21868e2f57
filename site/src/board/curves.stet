// Points and curves in the plane.

pub data Point { x: F64, y: F64 }

pub fn Point.moved(self, direction: Point, distance: F64) -> Point {
  Point { x: @x + direction.x * distance, y: @y + direction.y * distance }
}

pub fn Point.toward(self, other: Point, share: F64) -> Point {
  Point { x: @x + (other.x - @x) * share, y: @y + (other.y - @y) * share }
}

pub fn Point.distance_to(self, other: Point) -> F64 { (other.x - @x).hypot(other.y - @y) }

// A direction has length 1. If the two points are the same, it's to the right.
pub fn Point.direction_to(self, other: Point) -> Point {
  length = @distance_to(other)
  if length == 0.0 { return Point { x: 1.0, y: 0.0 } }
  Point { x: (other.x - @x) / length, y: (other.y - @y) / length }
}

pub fn Point.turned_left(self) -> Point { Point { x: @y, y: -@x } }

pub fn Point.svg(self) -> Text { "{@x.to_fixed(1)} {@y.to_fixed(1)}" }

// A quadratic Bézier curve. A share of 0 is its start, and 1 is its end.
pub data Curve { start: Point, bend: Point, end: Point }

pub fn Curve.at(self, share: F64) -> Point { @blend(share, share) }

pub fn Curve.between(self, from: F64, to: F64) -> Curve {
  Curve { start: @at(from), bend: @blend(from, to), end: @at(to) }
}

fn Curve.blend(self, first: F64, second: F64) -> Point {
  @start.toward(@bend, first).toward(@bend.toward(@end, first), second)
}

pub fn Curve.moved(self, direction: Point, distance: F64) -> Curve {
  Curve {
    start: @start.moved(direction, distance),
    bend: @bend.moved(direction, distance),
    end: @end.moved(direction, distance),
  }
}

pub fn Curve.reversed(self) -> Curve { Curve { start: @end, bend: @bend, end: @start } }

pub fn Curve.direction_at(self, share: F64) -> Point {
  @start.toward(@bend, share).direction_to(@bend.toward(@end, share))
}

pub fn Curve.svg(self) -> Text { "M {@start.svg()} Q {@bend.svg()} {@end.svg()}" }

// Evenly spaced shares of the curve, about `gap` apart.
pub fn Curve.shares(self, gap: F64) -> List<F64> {
  count = (@start.distance_to(@end) / gap).to_int_clamped(1, 200)
  List.filled_by(count, at => (F64(at) + 0.5) / F64(count))
}
