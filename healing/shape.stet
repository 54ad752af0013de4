// Sets of pixels, kept as stretches of each row. Two rows can be compared without reading their
// pixels, and without visiting the stretches of one that lie in a gap of the other.

import ./geometry { Rect }

// Pixels that are side by side. `right` is just past the last of them.
pub data Span { left: Int, right: Int } where left < right

pub spec fn covers(spans: [Span], x: Int) -> Bool {
  any span in spans { span.left <= x < span.right }
}

// Whether the spans go from left to right, with a gap after each.
pub spec fn is_row(spans: [Span]) -> Bool {
  every j in 0..spans.size {
    every i in 0..j { spans[i].right < spans[j].left }
  }
}

// Joins the spans that overlap or touch.
pub fn merged(take spans: List<Span>) -> List<Span> {
  claim is_row(result)
  claim every x: Int { covers(result, x) == covers(old spans, x) }

  spans.sort_by(span => span.left)
  var row = List<Span>()
  var current = spans.first() else return row
  for done, span in spans {
    invariant every x: Int {
      (covers(row, x) or current.left <= x < current.right) == covers(spans[..max(done, 1)], x)
    }

    if span.left > current.right {
      row.push(current)
      current = span
    } else {
      current = Span { left: current.left, right: max(current.right, span.right) }
    }
  }

  row.push(current)
  row
}

// Whether it shares a pixel with `other`, once it has moved `dx` to the right.
pub spec fn Span.lands_on(self, other: Span, dx: Int) -> Bool {
  @left + dx < other.right and other.left < @right + dx
}

pub spec fn meets(moved: [Span], fixed: [Span], dx: Int) -> Bool {
  any a in moved {
    any b in fixed { a.lands_on(b, dx) }
  }
}

// Returns a span of `fixed` that the other row lands on at `dx`, if there is one. Of those that one
// span lands on, it's the last, which stays in the way the longest.
pub fn in_the_way(moved: [Span], fixed: [Span], dx: Int) -> Span? {
  proved require is_row(moved), is_row(fixed)

  claim (result is not none) == meets(moved, fixed, dx)
  claim if result is some(it) { fixed.has(it) }

  var i = 0, j = 0
  while i < moved.size and j < fixed.size {
    invariant every m, a in moved {
      every f, b in fixed {
        if m < i or f < j { not a.lands_on(b, dx) }
      }
    }

    (left, right) = (moved[i].left + dx, moved[i].right + dx)
    if fixed[j].right <= left {
      j = end_of(fixed, j, it => it.right <= left)
    } else if right <= fixed[j].left {
      i = end_of(moved, i, it => it.right + dx <= fixed[j].left)
    } else {
      return fixed[end_of(fixed, j, it => it.left < right) - 1]
    }
  }

  none
}

// Returns where the spans that pass a test end, given that the one at `start` does. Most often the
// two rows take turns, or one is over, so it tries those before a binary search.
inline fn end_of(row: [Span], start: Size, passes: fn(Span) -> Bool) -> Size {
  if passes(row[row.size - 1]) { return row.size }
  if not passes(row[start + 1]) { return start + 1 }
  start + 1 + row[start + 1..].partition_point(passes)
}

pub type Shape { pub readonly top: Size, pub readonly rows: List<List<Span>> }
  claim every row in @rows { is_row(row) }

pub fn Shape.of(top: Size, take rows: List<List<Span>>) -> Shape {
  proved require every row in rows { is_row(row) }

  Shape { top, rows }
}

pub spec fn Shape.row_spec(self, y: Int) -> [Span] {
  if @top <= y < @top + @rows.size { @rows[y - @top] } else { [] }
}

pub spec fn Shape.has(self, x: Int, y: Int) -> Bool { covers(@row_spec(y), x) }

pub inline fn Shape.row(self, y: Int) -> [Span] {
  claim result == @row_spec(y) and is_row(result)

  if @top <= y < @top + @rows.size { @rows[y - @top] } else { [] }
}

// Whether `area` has all of the shape's pixels above row `end`, and one of them on each of its
// sides.
pub spec fn Shape.is_bounded_by(self, area: Rect, end: Int) -> Bool {
  every x: Int, y: Int {
    if y < end and @has(x, y) { area.contains(x, y) }
  }
    and any y: Int { @has(area.left, y) }
    and any y: Int { @has(area.right - 1, y) }
    and any x: Int { @has(x, area.top) }
    and any x: Int { @has(x, area.bottom - 1) }
}

// The smallest rectangle that holds it, unless it's empty.
pub fn Shape.bounds(self) -> Rect? {
  claim if result is some(it) {
    @is_bounded_by(it, @top + @rows.size)
  } else {
    every row in @rows { row.is_empty() }
  }

  var bounds: Rect? = none
  for i, row in @rows {
    if row.is_empty() { continue }
    y = @top + i
    area = Rect { left: row[0].left, top: y, right: row[row.size - 1].right, bottom: y + 1 }
    prove @has(area.left, y) and @has(area.right - 1, y)
    bounds = area.joined(bounds else area)
  }

  bounds
}
