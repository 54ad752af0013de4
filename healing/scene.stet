// The caller's two masks together. Each pixel of the picture is subject or backdrop, and each pixel
// of the backdrop is flawed or clean.

import ./geometry { Rect }
import ./mask { Mask, Run, are_in_order }
import ./shape { Shape, Span, covers }

// A flaw's border is every clean pixel that's this close to one of its own, diagonals included.
pub const border_width = 2

pub data Scene { mask: Mask, subject: Mask? = none }
  where if subject is some(it) { it.width == mask.width and it.height == mask.height } else { true }

pub spec fn Scene.is_backdrop_spec(self, x: Int, y: Int) -> Bool {
  @mask.is_inside(x, y) and not (@subject is some(subject) and subject.is_masked(x, y))
}

pub spec fn Scene.is_flawed(self, x: Int, y: Int) -> Bool {
  @is_backdrop_spec(x, y) and @mask.is_masked(x, y)
}

pub spec fn Scene.is_clean_spec(self, x: Int, y: Int) -> Bool {
  @is_backdrop_spec(x, y) and not @mask.is_masked(x, y)
}

pub spec fn Scene.is_flawless(self) -> Bool {
  every y in 0..@mask.height {
    every x in 0..@mask.width { not @is_flawed(x, y) }
  }
}

// Whether a run has a pixel, and only flawed ones.
pub spec fn Scene.is_flawed_run(self, run: Run) -> Bool {
  @mask.is_masked_run(run) and every x in run.left..run.right { @is_backdrop_spec(x, run.y) }
}

// Whether a shape has just those pixels of the picture that aren't clean.
pub spec fn Scene.are_obstacles(self, obstacles: Shape) -> Bool {
  every x: Int, y: Int {
    @is_clean_spec(x, y) == (@mask.is_inside(x, y) and not obstacles.has(x, y))
  }
}

pub inline fn Scene.is_backdrop(self, x: Int, y: Int) -> Bool {
  claim result == @is_backdrop_spec(x, y)

  @mask.frame().contains(x, y) and not (@subject is some(subject) and subject.row(y)[x] != 0)
}

pub fn Scene.is_clean(self, x: Int, y: Int) -> Bool {
  claim result == @is_clean_spec(x, y)

  @is_backdrop(x, y) and @mask.row(y)[x] == 0
}

// Returns all the flawed pixels, in reading order.
pub fn Scene.runs(self) -> List<Run> {
  claim are_in_order(result) and every run in result { @is_flawed_run(run) }
  claim every x: Int, y: Int {
    if @is_flawed(x, y) {
      any run in result { run.has(x, y) }
    }
  }

  strokes = @mask.runs()
  var runs = List<Run>()
  for at, stroke in strokes {
    invariant every run in runs {
      at == strokes.size or (run.y, run.right) <= (strokes[at].y, strokes[at].left)
    }

    invariant every done in 0..at {
      every x in strokes[done].left..strokes[done].right {
        if @is_backdrop_spec(x, strokes[done].y) {
          any run in runs { run.has(x, strokes[done].y) }
        }
      }
    }

    runs.append(@backdrop_in(stroke))
  }

  runs
}

// Returns the parts of a run that aren't on the subject.
fn Scene.backdrop_in(self, run: Run) -> List<Run> {
  require run.y < @mask.height, run.left < run.right <= @mask.width

  claim are_in_order(result) and every part in result {
    part.y == run.y
      and run.left <= part.left < part.right <= run.right
      and every x in part.left..part.right { @is_backdrop_spec(x, run.y) }
  }

  claim every x in run.left..run.right {
    if @is_backdrop_spec(x, run.y) {
      any part in result { part.has(x, run.y) }
    }
  }

  subject = @subject else return [run]
  row = subject.row(run.y)
  var parts = List<Run>(), x = run.left
  while row[x..run.right].find(0) is some(gap) {
    left = x + gap
    x = left + (row[left..run.right].find_where(byte => byte != 0) else (run.right - left))
    parts.push(Run { y: run.y, left, right: x })
  }

  parts
}

// The pixels of a run, and all those of the picture that are within `border_width` of them.
pub fn Scene.surroundings(self, run: Run) -> Rect {
  run.area().grown(border_width).intersection(@mask.frame())
}

// Returns what one row has of a flawed run and its border.
pub fn Scene.backdrop_near(self, run: Run, y: Int) -> List<Span> {
  require (y - run.y).abs() <= border_width

  claim every x: Int {
    covers(result, x) == (run.is_near(x, y) and @is_backdrop_spec(x, y))
  }

  Rect { left, right, .. } = @surroundings(run)
  @backdrop_in(Run { y, left, right }).map(part => part.span())
}

pub fn Scene.has_subject_in(self, area: Rect) -> Bool {
  proved require area.intersection(@mask.frame()) == area

  claim if not result {
    every x: Int, y: Int {
      if area.contains(x, y) { @is_backdrop_spec(x, y) }
    }
  }

  subject = @subject else return false
  for y in area.top..area.bottom {
    if subject.row(y)[area.left..area.right].any(byte => byte != 0) { return true }
  }

  false
}
