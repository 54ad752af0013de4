// The caller's two masks together. Each pixel of the picture is subject or backdrop, and each pixel
// of the backdrop is flawed or clean.

import parallel
import ./geometry { Point, Rect, is_in_order }
import ./mask { Mask, Run, are_in_order, border_width }
import ./shape { Shape, Span, covers, is_row, merged }

pub data Scene { mask: Mask, subject: Mask? = none }
  where if subject is some(it) { it.width == mask.width and it.height == mask.height } else { true }

pub spec fn Scene.is_backdrop_spec(self, x: Int, y: Int) -> Bool {
  @mask.is_inside(x, y) and not (@subject is some(subject) and subject.is_masked(x, y))
}

pub spec fn Scene.is_flawed(self, x: Int, y: Int) -> Bool {
  @is_backdrop_spec(x, y) and @mask.is_masked(x, y)
}

pub spec fn Scene.is_clean_spec(self, x: Int, y: Int) -> Bool {
  @is_backdrop_spec(x, y) and not @mask.is_masked(x, y)
}

pub spec fn Scene.is_flawless(self) -> Bool {
  every y in 0..@mask.height {
    every x in 0..@mask.width { not @is_flawed(x, y) }
  }
}

// Whether a run has a pixel, and only flawed ones.
pub spec fn Scene.is_flawed_run(self, run: Run) -> Bool {
  @mask.is_masked_run(run) and every x in run.left..run.right { @is_backdrop_spec(x, run.y) }
}

// Whether a shape has just those pixels of the picture that aren't clean.
pub spec fn Scene.are_obstacles(self, obstacles: Shape) -> Bool {
  every x: Int, y: Int {
    @is_clean_spec(x, y) == (@mask.is_inside(x, y) and not obstacles.has(x, y))
  }
}

pub inline fn Scene.is_backdrop(self, x: Int, y: Int) -> Bool {
  claim result == @is_backdrop_spec(x, y)

  @mask.frame().contains(x, y) and not (@subject is some(subject) and subject.row(y)[x] != 0)
}

pub fn Scene.is_clean(self, x: Int, y: Int) -> Bool {
  claim result == @is_clean_spec(x, y)

  @is_backdrop(x, y) and @mask.row(y)[x] == 0
}

// Returns all the flawed pixels, in reading order.
fn Scene.runs(self) -> List<Run> {
  claim are_in_order(result) and every run in result { @is_flawed_run(run) }
  claim every x: Int, y: Int {
    if @is_flawed(x, y) {
      any run in result { run.has(x, y) }
    }
  }

  strokes = @mask.runs()
  var runs = List<Run>()
  for at, stroke in strokes {
    invariant every run in runs {
      at == strokes.size or (run.y, run.right) <= (strokes[at].y, strokes[at].left)
    }

    invariant every done in 0..at {
      every x in strokes[done].left..strokes[done].right {
        if @is_backdrop_spec(x, strokes[done].y) {
          any run in runs { run.has(x, strokes[done].y) }
        }
      }
    }

    runs.append(@backdrop_in(stroke))
  }

  runs
}

// Returns the parts of a run that aren't on the subject.
fn Scene.backdrop_in(self, run: Run) -> List<Run> {
  require run.y < @mask.height, run.left < run.right <= @mask.width

  claim are_in_order(result) and every part in result {
    part.y == run.y
      and run.left <= part.left < part.right <= run.right
      and every x in part.left..part.right { @is_backdrop_spec(x, run.y) }
  }

  claim every x in run.left..run.right {
    if @is_backdrop_spec(x, run.y) {
      any part in result { part.has(x, run.y) }
    }
  }

  subject = @subject else return [run]
  row = subject.row(run.y)
  var parts = List<Run>(), x = run.left
  while row[x..run.right].find(0) is some(gap) {
    left = x + gap
    x = left + (row[left..run.right].find_where(byte => byte != 0) else (run.right - left))
    parts.push(Run { y: run.y, left, right: x })
  }

  parts
}

// Returns what one row has of a flawed run and its border.
fn Scene.backdrop_near(self, run: Run, y: Int) -> List<Span> {
  require (y - run.y).abs() <= border_width

  claim every x: Int {
    covers(result, x) == (run.is_near(x, y) and @is_backdrop_spec(x, y))
  }

  Rect { left, right, .. } = @mask.surroundings(run)
  @backdrop_in(Run { y, left, right }).map(part => part.span())
}

fn Scene.has_subject_in(self, area: Rect) -> Bool {
  proved require area.intersection(@mask.frame()) == area

  claim if not result {
    every x: Int, y: Int {
      if area.contains(x, y) { @is_backdrop_spec(x, y) }
    }
  }

  subject = @subject else return false
  for y in area.top..area.bottom {
    if subject.row(y)[area.left..area.right].any(byte => byte != 0) { return true }
  }

  false
}

// Flawed pixels that are dealt with together.
pub type Region { pub readonly scene: Scene, pub readonly runs: List<Run> }
  claim are_in_order(@runs) and every run in @runs { @scene.is_flawed_run(run) }

pub fn Region.of(scene: Scene, take runs: List<Run>) -> Region {
  proved require are_in_order(runs) and every run in runs { scene.is_flawed_run(run) }

  Region { scene, runs }
}

// All of the flawed pixels, as one region.
pub fn Scene.whole(self) -> Region {
  claim result.scene == self and result.runs.is_empty() == @is_flawless()
  claim result.is_whole()

  Region.of(self, @runs())
}

pub spec fn Region.has(self, x: Int, y: Int) -> Bool {
  any run in @runs { run.has(x, y) }
}

pub spec fn Region.is_whole(self) -> Bool {
  every x: Int, y: Int { @has(x, y) == @scene.is_flawed(x, y) }
}

pub spec fn Region.size(self) -> Int { @runs.sum(run => run.right - run.left) }

pub spec fn Region.is_apart_from(self, other: Region) -> Bool {
  every x: Int, y: Int { not (@has(x, y) and other.has(x, y)) }
}

pub spec fn Region.is_split_into(self, a: Region, b: Region) -> Bool {
  a.scene == @scene
    and b.scene == @scene
    and a.is_apart_from(b)
    and every x: Int, y: Int { @has(x, y) == (a.has(x, y) or b.has(x, y)) }
}

// Whether these are its pixels, each once and in reading order.
pub spec fn Region.has_just(self, points: [Point]) -> Bool {
  is_in_order(points) and every point: Point { points.has(point) == @has(point.x, point.y) }
}

// Returns each pixel of the border once, in reading order.
pub fn Region.border(self) -> List<Point> {
  var border = @scene.mask.border(@runs)
  border.retain(point => @scene.is_backdrop(point.x, point.y))
  border
}

pub fn Region.is_near_subject(self) -> Bool {
  @runs.any(run => @scene.has_subject_in(@scene.mask.surroundings(run)))
}

// Returns all that a source has to keep clear of.
pub fn Region.obstacles(self) -> Shape {
  proved require @is_whole()

  claim @scene.are_obstacles(result)

  // Leaving out the rows above and below the mask keeps a small repair's memory small.
  (top, bottom) = if @scene.subject is none and not @runs.is_empty() {
    (@runs[0].y, @runs[@runs.size - 1].y + 1)
  } else {
    (0, @scene.mask.height)
  }

  Shape.of(top, parallel.filled_by(bottom - top, i => @obstacles_at(top + i)))
}

fn Region.obstacles_at(self, y: Int) -> List<Span> {
  claim is_row(result) and every x: Int {
    covers(result, x) == (@has(x, y) or (@scene.subject is some(it) and it.is_masked(x, y)))
  }

  var spans = @runs_near(y, 0).map(run => run.span())
  if @scene.subject is some(subject) { spans.append(subject.runs_at(y).map(run => run.span())) }
  merged(spans)
}

// Whether a pixel is in the region or its border.
pub spec fn Region.is_in_patch(self, x: Int, y: Int) -> Bool {
  @scene.is_backdrop_spec(x, y) and any run in @runs { run.is_near(x, y) }
}

// Returns the region and its border.
pub fn Region.patch(self) -> Shape {
  require not @runs.is_empty()

  claim every x: Int, y: Int { result.has(x, y) == @is_in_patch(x, y) }

  top = @scene.mask.surroundings(@runs[0]).top
  bottom = @scene.mask.surroundings(@runs[@runs.size - 1]).bottom
  Shape.of(top, parallel.filled_by(bottom - top, i => @patch_at(top + i)))
}

fn Region.patch_at(self, y: Int) -> List<Span> {
  claim is_row(result) and every x: Int { covers(result, x) == @is_in_patch(x, y) }

  var spans = List<Span>()
  near = @runs_near(y, border_width)
  for done, run in near {
    invariant every x: Int {
      covers(spans, x)
        == (@scene.is_backdrop_spec(x, y) and any it in near[..done] { it.is_near(x, y) })
    }

    spans.append(@scene.backdrop_near(run, y))
  }

  merged(spans)
}

// The runs that are at most `distance` rows from `y`.
fn Region.runs_near(self, y: Int, distance: Size) -> [Run] {
  claim every run: Run {
    result.has(run) == (@runs.has(run) and y - distance <= run.y <= y + distance)
  }

  start = @runs.partition_point(run => run.y < y - distance)
  @runs[start..@runs.partition_point(run => run.y <= y + distance)]
}
