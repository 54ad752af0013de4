// Places in a picture. x grows to the right, and y grows downward.

pub data Point { x: Int, y: Int }

// Whether it comes first in reading order.
pub fn Point.is_before(self, other: Point) -> Bool {
  @y < other.y or (@y == other.y and @x < other.x)
}

// Whether the points are in reading order, with none repeated.
pub spec fn is_in_order(points: [Point]) -> Bool {
  every j in 0..points.size {
    every i in 0..j { (points[i].y, points[i].x) < (points[j].y, points[j].x) }
  }
}

// How far a source is from the flaw. The pixel at (x, y) takes its detail from (x + dx, y + dy).
pub data Offset { dx: Int, dy: Int }

// `right` and `bottom` are just outside the rectangle.
pub data Rect { left: Int, top: Int, right: Int, bottom: Int }

pub fn Rect.contains(self, x: Int, y: Int) -> Bool { @left <= x < @right and @top <= y < @bottom }

pub fn Rect.grown(self, margin: Int) -> Rect {
  Rect {
    left: @left - margin,
    top: @top - margin,
    right: @right + margin,
    bottom: @bottom + margin,
  }
}

pub fn Rect.intersection(self, other: Rect) -> Rect {
  Rect {
    left: max(@left, other.left),
    top: max(@top, other.top),
    right: min(@right, other.right),
    bottom: min(@bottom, other.bottom),
  }
}

// The smallest rectangle that holds both.
pub fn Rect.joined(self, other: Rect) -> Rect {
  Rect {
    left: min(@left, other.left),
    top: min(@top, other.top),
    right: max(@right, other.right),
    bottom: max(@bottom, other.bottom),
  }
}

// A rectangle of offsets, with dx across and dy down.
pub type Window = Rect

// The offsets that are at most `radius` from `center`, both across and down.
pub fn window_around(center: Offset, radius: Int) -> Window {
  Offset { dx, dy } = center
  Window { left: dx, top: dy, right: dx + 1, bottom: dy + 1 }.grown(radius)
}
