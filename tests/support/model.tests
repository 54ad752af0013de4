// The rules of NOTES.md, worked out the slow and obvious way. It calls none of the library's code.

import /healing/geometry { Offset, Point }
import ./photos { Photo }
import ./sketches { Sketch }
import ./stages { Stage }

// Pixels that are healed from one source, in reading order.
pub data PlainFlaw { stage: Stage, points: List<Point> }

pub fn PlainFlaw.whole(stage: Stage) -> PlainFlaw {
  PlainFlaw { stage, points: stage.flawed_points() }
}

// All of a mask, with no subject, as `heal` takes it.
pub fn PlainFlaw.of(sketch: Sketch) -> PlainFlaw { PlainFlaw.whole(Stage.without_subject(sketch)) }

// Divides a mask as `heal_each` does.
pub fn plain_flaws(stage: Stage) -> List<PlainFlaw> {
  var flaws = List<PlainFlaw>(), rest = stage.flawed_points()
  while not rest.is_empty() {
    points = reached([rest[0]], rest, are_near)
    rest.retain(point => not points.has(point))
    flaws.push(PlainFlaw { stage, points })
  }

  flaws
}

pub fn PlainFlaw.border(self) -> List<Point> {
  @stage.sketch.points().filter(p => @stage.is_clean(p.x, p.y) and @points.any(q => are_near(p, q)))
}

// The pixels that aren't walled in.
pub fn PlainFlaw.open_part(self) -> List<Point> {
  reached(@border(), @points, (p, q) => (p.x - q.x).abs() + (p.y - q.y).abs() == 1)
}

// Every source within `radius` that qualifies, found by trying each pixel at each offset.
pub fn PlainFlaw.sources(self, radius: Int) -> List<Offset> {
  patch = @points + @border()
  var sources = List<Offset>()
  for dy in -radius..=radius {
    for dx in -radius..=radius {
      if patch.all(p => @stage.is_clean(p.x + dx, p.y + dy)) { sources.push(Offset { dx, dy }) }
    }
  }

  sources
}

// Compares every source within `radius`. Of those that tie, the first in reading order is kept.
pub fn PlainFlaw.best_source(self, photo: Photo, radius: Int) -> Offset? {
  border = @border()
  @sources(radius).min_by(offset => {
    (plain_mismatch(photo, border, offset), offset.dx * offset.dx + offset.dy * offset.dy)
  })
}

// Each repaired sample in one channel, before it's rounded or cut off.
pub fn PlainFlaw.levels(self, photo: Photo, source: Offset, channel: Int) -> List<F64> {
  Offset { dx, dy } = source
  (open, border) = (@open_part(), @border())
  solved = plain_solution(@stage, photo, open, source, channel)
  excess = border.sum(p => photo.at(p.x, p.y, channel) - photo.at(p.x + dx, p.y + dy, channel))
  mean = if border.is_empty() { 0.0 } else { F64(excess) / F64(border.size) }
  @points.map(p => if open.find(p) is some(i) {
    solved[i]
  } else {
    F64(photo.at(p.x + dx, p.y + dy, channel)) + mean
  })
}

// The variance of the borders' difference, worked out from every pair of pixels. A blank source's
// counts three times.
pub fn plain_mismatch(photo: Photo, border: [Point], offset: Offset) -> Int {
  var total = 0
  for channel in 0..photo.layout.channels {
    differences = border.map(p => {
      photo.at(p.x, p.y, channel) - photo.at(p.x + offset.dx, p.y + offset.dy, channel)
    })

    for a in differences { total += differences.sum(b => (a - b) * (a - b)) }
  }

  own = Set.of(border.map(p => photo.color(p.x, p.y)))
  found = Set.of(border.map(p => photo.color(p.x + offset.dx, p.y + offset.dy)))
  if found.size == 1 and not own.has_any(found) { 3 * total } else { total }
}

// Solves Poisson's equation as it's written in a textbook, by Gaussian elimination: each masked
// pixel differs from its neighbors, in total, by as much as its source does from theirs.
fn plain_solution(
  stage: Stage,
  photo: Photo,
  points: [Point],
  source: Offset,
  channel: Int,
) -> List<F64> {
  n = points.size
  var rows = List.filled(n, List.filled(n + 1, 0.0))
  for i, p in points {
    for (x, y) in [(p.x - 1, p.y), (p.x + 1, p.y), (p.x, p.y - 1), (p.x, p.y + 1)] {
      if not stage.is_backdrop(x, y) { continue }
      rows[i][i] += 1.0
      rows[i][n] += F64(photo.at(p.x + source.dx, p.y + source.dy, channel))
      rows[i][n] -= F64(photo.at(x + source.dx, y + source.dy, channel))
      if points.find_where(q => q.x == x and q.y == y) is some(j) {
        rows[i][j] = -1.0
      } else {
        rows[i][n] += F64(photo.at(x, y, channel))
      }
    }
  }

  for i in 0..n {
    for j in 0..n {
      if j == i or rows[j][i] == 0.0 { continue }
      factor = rows[j][i] / rows[i][i]
      for k in i..=n { rows[j][k] -= factor * rows[i][k] }
    }
  }

  List.filled_by(n, i => rows[i][n] / rows[i][i])
}

// Those of `points` that a chain of steps leads to from one of `starts`.
fn reached(starts: [Point], points: [Point], is_step: fn(Point, Point) -> Bool) -> List<Point> {
  var seen = Set.of(starts), waiting = copy starts
  while waiting.pop() is some(here) {
    for point in points {
      if is_step(here, point) and not seen.has(point) {
        seen.add(point)
        waiting.push(point)
      }
    }
  }

  points.filter(point => seen.has(point))
}

fn are_near(p: Point, q: Point) -> Bool { (p.x - q.x).abs() <= 2 and (p.y - q.y).abs() <= 2 }
