// A mask and a subject for tests.

import /healing/geometry { Point }
import /healing/mask { Run }
import /healing/scene { Scene }
import ./photos { noise }
import ./sketches { Extent, Scribble, Sketch }

pub data Stage { sketch: Sketch, subject: Sketch }

pub fn Stage.without_subject(sketch: Sketch) -> Stage {
  Stage { sketch, subject: Sketch.of(sketch.width, sketch.height, (_, _) => false) }
}

// Each # is a masked pixel, each S is subject, and each $ is in both masks.
pub fn Stage.drawn(rows: [Str]) -> Stage {
  Stage {
    sketch: Sketch.of(rows[0].size, rows.size, (x, y) => rows[y][x] is '#' | '$'),
    subject: Sketch.of(rows[0].size, rows.size, (x, y) => rows[y][x] is 'S' | '$'),
  }
}

pub fn Stage.scene(self) -> Scene { Scene { mask: @sketch.mask(), subject: @subject.mask() } }

pub fn Stage.is_backdrop(self, x: Int, y: Int) -> Bool {
  @sketch.contains(x, y) and not @subject.is_masked(x, y)
}

pub fn Stage.is_clean(self, x: Int, y: Int) -> Bool {
  @is_backdrop(x, y) and not @sketch.is_masked(x, y)
}

pub fn Stage.flawed_points(self) -> List<Point> {
  @sketch.masked_points().filter(point => @is_backdrop(point.x, point.y))
}

pub type Margin = Int where 0 <= it <= 12
pub type Eighths = Int where 0 <= it <= 7

// What a test generates: a scribble with blocks or strands of a subject strewn over it, and some
// clean backdrop to its right and below it.
pub data Shoot {
  scribble: Scribble,
  margin: (Margin, Margin),
  block: (Extent, Extent),
  density: Eighths,
  seed: u8,
}

pub fn Shoot.stage(self) -> Stage {
  drawn = @scribble.sketch()
  (width, height) = (drawn.width + @margin.0, drawn.height + @margin.1)
  var subject = Sketch.of(width, height, (x, y) => {
    drawn.contains(x, y) and noise(x / @block.0, y / @block.1, @seed) % 8 < @density
  })

  for edit byte in subject.bytes { byte = min(byte, max(@seed, 1)) }

  Stage { sketch: Sketch.of(width, height, (x, y) => drawn.is_masked(x, y)), subject }
}

pub fn points_in(runs: [Run]) -> List<Point> {
  runs.flat_map(run => List.filled_by(run.right - run.left, i => Point {
    x: run.left + i,
    y: run.y,
  }))
}
