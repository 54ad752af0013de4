// A mask and a subject for tests, and their rules worked out the slow and obvious way.

import /healing/geometry { Offset, Point }
import /healing/mask { Run }
import /healing/scene { Scene }
import ./photos { noise }
import ./sketches { Extent, Scribble, Sketch }

pub data Stage { sketch: Sketch, subject: Sketch }

// Each # is a masked pixel, each S is subject, and each $ is in both masks.
pub fn Stage.drawn(rows: [Str]) -> Stage {
  Stage {
    sketch: Sketch.of(rows[0].size, rows.size, (x, y) => rows[y][x] is '#' | '$'),
    subject: Sketch.of(rows[0].size, rows.size, (x, y) => rows[y][x] is 'S' | '$'),
  }
}

pub fn Stage.scene(self) -> Scene { Scene { mask: @sketch.mask(), subject: @subject.mask() } }

pub fn Stage.is_backdrop(self, x: Int, y: Int) -> Bool {
  @sketch.contains(x, y) and not @subject.is_masked(x, y)
}

pub fn Stage.is_clean(self, x: Int, y: Int) -> Bool {
  @is_backdrop(x, y) and not @sketch.is_masked(x, y)
}

pub fn Stage.flawed_points(self) -> List<Point> {
  @sketch.masked_points().filter(point => @is_backdrop(point.x, point.y))
}

// Each flaw's pixels, in reading order.
pub fn Stage.flaws(self) -> List<List<Point>> {
  var flaws = List<List<Point>>(), rest = @flawed_points()
  while not rest.is_empty() {
    flaw = reached([rest[0]], rest, are_near)
    rest.retain(point => not flaw.has(point))
    flaws.push(flaw)
  }

  flaws
}

// The pixels of a flaw that aren't walled in.
pub fn Stage.open_part_of(self, flaw: [Point]) -> List<Point> {
  reached(@border_of(flaw), flaw, (p, q) => (p.x - q.x).abs() + (p.y - q.y).abs() == 1)
}

// Those of `points` that a chain of steps leads to from one of `starts`.
fn reached(starts: [Point], points: [Point], is_step: fn(Point, Point) -> Bool) -> List<Point> {
  var seen = Set.of(starts), waiting = copy starts
  while waiting.pop() is some(here) {
    for point in points {
      if is_step(here, point) and not seen.has(point) {
        seen.add(point)
        waiting.push(point)
      }
    }
  }

  points.filter(point => seen.has(point))
}

pub fn Stage.border_of(self, flaw: [Point]) -> List<Point> {
  @sketch.points().filter(p => @is_clean(p.x, p.y) and flaw.any(q => are_near(p, q)))
}

// Every source within `radius` that qualifies, found by trying each pixel at each offset.
pub fn Stage.sources_of(self, flaw: [Point], radius: Int) -> List<Offset> {
  patch = flaw + @border_of(flaw)
  var sources = List<Offset>()
  for dy in -radius..=radius {
    for dx in -radius..=radius {
      if patch.all(p => @is_clean(p.x + dx, p.y + dy)) { sources.push(Offset { dx, dy }) }
    }
  }

  sources
}

fn are_near(p: Point, q: Point) -> Bool { (p.x - q.x).abs() <= 2 and (p.y - q.y).abs() <= 2 }

pub type Margin = Int where 0 <= it <= 12
pub type Eighths = Int where 0 <= it <= 7

// What a test generates: a scribble with blocks or strands of a subject strewn over it, and some
// clean backdrop to its right and below it.
pub data Shoot {
  scribble: Scribble,
  margin: (Margin, Margin),
  block: (Extent, Extent),
  density: Eighths,
  seed: u8,
}

pub fn Shoot.stage(self) -> Stage {
  drawn = @scribble.sketch()
  (width, height) = (drawn.width + @margin.0, drawn.height + @margin.1)
  var subject = Sketch.of(width, height, (x, y) => {
    drawn.contains(x, y) and noise(x / @block.0, y / @block.1, @seed) % 8 < @density
  })

  for edit byte in subject.bytes { byte = min(byte, max(@seed, 1)) }

  Stage { sketch: Sketch.of(width, height, (x, y) => drawn.is_masked(x, y)), subject }
}

pub fn points_in(runs: [Run]) -> List<Point> {
  runs.flat_map(run => List.filled_by(run.right - run.left, i => Point {
    x: run.left + i,
    y: run.y,
  }))
}
