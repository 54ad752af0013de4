// Flawed pixels that are dealt with together: the whole mask, one flaw or a part of one. A region's
// patch is its pixels and their border, and its obstacles are what a source has to keep clear of.

import parallel
import ./geometry { Point, is_in_order }
import ./mask { Run, are_in_order }
import ./scene { Scene, border_width }
import ./shape { Shape, Span, covers, is_row, merged }

pub type Region { pub readonly scene: Scene, pub readonly runs: List<Run> }
  claim are_in_order(@runs) and every run in @runs { @scene.is_flawed_run(run) }

pub fn Region.of(scene: Scene, take runs: List<Run>) -> Region {
  proved require are_in_order(runs) and every run in runs { scene.is_flawed_run(run) }

  Region { scene, runs }
}

// All of the flawed pixels, as one region.
pub fn Region.whole(scene: Scene) -> Region {
  claim result.scene == scene and result.runs.is_empty() == scene.is_flawless()
  claim result.is_whole()

  Region.of(scene, scene.runs())
}

pub spec fn Region.has(self, x: Int, y: Int) -> Bool {
  any run in @runs { run.has(x, y) }
}

pub spec fn Region.is_whole(self) -> Bool {
  every x: Int, y: Int { @has(x, y) == @scene.is_flawed(x, y) }
}

pub spec fn Region.size(self) -> Int { @runs.sum(run => run.right - run.left) }

pub spec fn Region.is_apart_from(self, other: Region) -> Bool {
  every x: Int, y: Int { not (@has(x, y) and other.has(x, y)) }
}

pub spec fn Region.is_split_into(self, a: Region, b: Region) -> Bool {
  a.scene == @scene
    and b.scene == @scene
    and a.is_apart_from(b)
    and every x: Int, y: Int { @has(x, y) == (a.has(x, y) or b.has(x, y)) }
}

// Whether these are its pixels, each once and in reading order.
pub spec fn Region.has_just(self, points: [Point]) -> Bool {
  is_in_order(points) and every point: Point { points.has(point) == @has(point.x, point.y) }
}

pub fn Region.is_near_subject(self) -> Bool {
  @runs.any(run => @scene.has_subject_in(@scene.surroundings(run)))
}

// Returns all that a source has to keep clear of.
pub fn Region.obstacles(self) -> Shape {
  proved require @is_whole()

  claim @scene.are_obstacles(result)

  // Leaving out the rows above and below the mask keeps a small repair's memory small.
  (top, bottom) = if @scene.subject is none and not @runs.is_empty() {
    (@runs[0].y, @runs[@runs.size - 1].y + 1)
  } else {
    (0, @scene.mask.height)
  }

  Shape.of(top, parallel.filled_by(bottom - top, i => @obstacles_at(top + i)))
}

fn Region.obstacles_at(self, y: Int) -> List<Span> {
  claim is_row(result) and every x: Int {
    covers(result, x) == (@has(x, y) or (@scene.subject is some(it) and it.is_masked(x, y)))
  }

  var spans = @runs_near(y, 0).map(run => run.span())
  if @scene.subject is some(subject) { spans.append(subject.runs_at(y).map(run => run.span())) }
  merged(spans)
}

// Whether a pixel is in the region or its border.
pub spec fn Region.is_in_patch(self, x: Int, y: Int) -> Bool {
  @scene.is_backdrop_spec(x, y) and any run in @runs { run.is_near(x, y) }
}

// Returns the region and its border.
pub fn Region.patch(self) -> Shape {
  require not @runs.is_empty()

  claim every x: Int, y: Int { result.has(x, y) == @is_in_patch(x, y) }

  top = @scene.surroundings(@runs[0]).top
  bottom = @scene.surroundings(@runs[@runs.size - 1]).bottom
  Shape.of(top, parallel.filled_by(bottom - top, i => @patch_at(top + i)))
}

fn Region.patch_at(self, y: Int) -> List<Span> {
  claim is_row(result) and every x: Int { covers(result, x) == @is_in_patch(x, y) }

  var spans = List<Span>()
  near = @runs_near(y, border_width)
  for done, run in near {
    invariant every x: Int {
      covers(spans, x)
        == (@scene.is_backdrop_spec(x, y) and any it in near[..done] { it.is_near(x, y) })
    }

    spans.append(@scene.backdrop_near(run, y))
  }

  merged(spans)
}

// Returns each pixel of the border once, in reading order.
pub fn Region.border(self) -> List<Point> {
  if @runs.is_empty() { [] } else { @border_in(@patch()) }
}

// The same, for a caller that already has the region's patch. The border is its clean pixels.
pub fn Region.border_in(self, patch: Shape) -> List<Point> {
  var border = List<Point>()
  for i, spans in patch.rows {
    // A patch has none of the subject, so only the mask needs reading.
    y = patch.top + i
    row = @scene.mask.row(y)
    for span in spans {
      for x in span.left..span.right {
        if row[x] == 0 { border.push(Point { x, y }) }
      }
    }
  }

  border
}

// The runs that are at most `distance` rows from `y`.
fn Region.runs_near(self, y: Int, distance: Size) -> [Run] {
  claim every run: Run {
    result.has(run) == (@runs.has(run) and y - distance <= run.y <= y + distance)
  }

  start = @runs.partition_point(run => run.y < y - distance)
  @runs[start..@runs.partition_point(run => run.y <= y + distance)]
}
