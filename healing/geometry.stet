// Places in a picture. x grows to the right, and y grows downward.

pub data Point { x: Int, y: Int }

// Whether it comes first in reading order.
pub fn Point.is_before(self, other: Point) -> Bool {
  @y < other.y or (@y == other.y and @x < other.x)
}

// Whether the points are in reading order, with none repeated.
pub spec fn is_in_order(points: [Point]) -> Bool {
  every j in 0..points.size {
    every i in 0..j { (points[i].y, points[i].x) < (points[j].y, points[j].x) }
  }
}

// How far a source is from the flaw. The pixel at (x, y) takes its detail from (x + dx, y + dy).
pub data Offset { dx: Int, dy: Int }

// `right` and `bottom` are just outside the rectangle.
pub data Rect { left: Int, top: Int, right: Int, bottom: Int }

pub fn Rect.around(center: Point, radius: Int) -> Rect {
  Rect { left: center.x, top: center.y, right: center.x + 1, bottom: center.y + 1 }.grown(radius)
}

pub fn Rect.contains(self, x: Int, y: Int) -> Bool { @left <= x < @right and @top <= y < @bottom }

pub fn Rect.grown(self, margin: Int) -> Rect {
  Rect {
    left: @left - margin,
    top: @top - margin,
    right: @right + margin,
    bottom: @bottom + margin,
  }
}

pub fn Rect.intersection(self, other: Rect) -> Rect {
  Rect {
    left: max(@left, other.left),
    top: max(@top, other.top),
    right: min(@right, other.right),
    bottom: min(@bottom, other.bottom),
  }
}

// The smallest rectangle that holds both.
pub fn Rect.joined(self, other: Rect) -> Rect {
  Rect {
    left: min(@left, other.left),
    top: min(@top, other.top),
    right: max(@right, other.right),
    bottom: max(@bottom, other.bottom),
  }
}
