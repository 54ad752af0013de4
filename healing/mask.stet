// One of the caller's masks, of the flaws or of the subject, and the runs of pixels that it marks.

import ./geometry { Point, Rect, is_in_order }
import ./shape { Span }

// A byte for each pixel, row by row. Any but zero is masked.
pub data Mask { bytes: [u8], width: Size, height: Size } where bytes.size == width * height

// Masked pixels that are side by side in a row. `right` is just past the last of them.
pub data Run { y: Size, left: Size, right: Size }

pub spec fn Mask.is_inside(self, x: Int, y: Int) -> Bool { 0 <= x < @width and 0 <= y < @height }

pub spec fn Mask.is_masked(self, x: Int, y: Int) -> Bool {
  @is_inside(x, y) and (@bytes.get(y * @width + x) else 0) != 0
}

// Whether a run has a pixel, and only masked ones.
pub spec fn Mask.is_masked_run(self, run: Run) -> Bool {
  run.y < @height
    and run.left < run.right <= @width
    and every x in run.left..run.right { @is_masked(x, run.y) }
}

pub spec fn Run.has(self, x: Int, y: Int) -> Bool { y == @y and @left <= x < @right }

pub spec fn Run.is_near(self, x: Int, y: Int) -> Bool {
  @y - 2 <= y <= @y + 2 and @left - 2 <= x < @right + 2
}

// Whether the runs have every masked pixel.
spec fn Mask.is_listed(self, runs: [Run]) -> Bool {
  every y in 0..@height {
    every x in 0..@width {
      if @is_masked(x, y) {
        any run in runs { run.has(x, y) }
      }
    }
  }
}

// Whether the runs are in reading order, and don't overlap.
pub spec fn are_in_order(runs: [Run]) -> Bool {
  every j in 0..runs.size {
    every i in 0..j { (runs[i].y, runs[i].right) <= (runs[j].y, runs[j].left) }
  }
}

// The pixels of the runs, one run after another.
pub spec fn points_of(runs: [Run]) -> [Point] {
  run = runs.last() else return []
  points_of(runs[..runs.size - 1]) + run.points()
}

pub spec fn Run.points(self) -> [Point] {
  claim result.size == max(@right - @left, 0)
  claim every i, point in result { point.x == @left + i and point.y == @y }

  range_list(@left, @right).map(x => Point { x, y: @y })
}

// Whether these are the masked pixels, each once and in reading order.
pub spec fn Mask.has_just(self, points: [Point]) -> Bool {
  is_in_order(points) and every point: Point { points.has(point) == @is_masked(point.x, point.y) }
}

pub fn Mask.frame(self) -> Rect { Rect { left: 0, top: 0, right: @width, bottom: @height } }

pub fn Mask.row(self, y: Int) -> [u8] {
  require 0 <= y < @height

  claim result.size == @width
  claim every x in 0..@width { (result[x] != 0) == @is_masked(x, y) }

  @bytes[y * @width..y * @width + @width]
}

// Returns all the masked pixels, in reading order. Later steps work from these, so a thin cable
// across a large picture costs only as much as its own pixels.
pub fn Mask.runs(self) -> List<Run> {
  claim every run in result { @is_masked_run(run) }
  claim @is_listed(result) and are_in_order(result)

  var runs = List<Run>()
  for y in 0..@height { runs.append(@runs_at(y)) }

  runs
}

pub fn Mask.runs_at(self, y: Int) -> List<Run> {
  require 0 <= y < @height

  claim are_in_order(result) and every run in result { @is_masked_run(run) and run.y == y }
  claim every x in 0..@width {
    if @is_masked(x, y) {
      any run in result { run.has(x, y) }
    }
  }

  row = @row(y)
  var runs = List<Run>(), x = 0
  while row[x..].find_where(byte => byte != 0) is some(gap) {
    invariant are_in_order(runs)
      and every run in runs { @is_masked_run(run) and run.y == y and run.right <= x }

    left = x + gap
    x = left + row[left..].find_or_end(0)
    runs.push(Run { y, left, right: x })
  }

  runs
}

pub fn Run.span(self) -> Span { Span { left: @left, right: @right } }

pub fn Run.area(self) -> Rect { Rect { left: @left, top: @y, right: @right, bottom: @y + 1 } }

// Runs that are in order give points that are, and just those that they cover.
pub proof fn points_follow_runs(runs: [Run]) {
  require are_in_order(runs)

  claim is_in_order(points_of(runs))
  claim every point: Point {
    points_of(runs).has(point) == any run in runs { run.has(point.x, point.y) }
  }

  if runs.last() is some(last) {
    points_follow_runs(runs[..runs.size - 1])
    prove every point: Point {
      if last.has(point.x, point.y) { last.points()[point.x - last.left] == point }
    }
  }
}

pub proof fn blank_mask_has_no_pixel(mask: Mask) {
  claim (every byte in mask.bytes { byte == 0 }) == every y in 0..mask.height {
    every x in 0..mask.width { not mask.is_masked(x, y) }
  }

  if mask.bytes.find_where(byte => byte != 0) is some(i) {
    prove mask.is_masked(i % mask.width, i / mask.width)
  }
}
