// Decides which sources qualify. A source is the flaw and its border, moved by an offset. It
// qualifies if it's wholly inside the picture, and includes no masked pixel.

import ./geometry { Offset, Rect }
import ./mask { Mask, Run }

// A mask that covers something, with its runs.
pub type Flaw { pub readonly mask: Mask, pub readonly runs: List<Run>, pub readonly bounds: Rect }

// Returns none if no pixel is masked. `bounds` holds the flaw and its border.
pub fn Flaw.of(mask: Mask) -> Flaw? {
  runs = mask.runs()
  var bounds = mask.surroundings(try runs.first())
  for run in runs { bounds = bounds.joined(mask.surroundings(run)) }
  Flaw { mask, runs, bounds }
}

// The offsets that keep the source inside the picture, with dx across and dy down.
pub fn Flaw.leeway(self) -> Rect {
  Rect {
    left: -@bounds.left,
    top: -@bounds.top,
    right: @mask.width - @bounds.right + 1,
    bottom: @mask.height - @bounds.bottom + 1,
  }
}

pub fn Flaw.qualifies(self, offset: Offset) -> Bool {
  @leeway().contains(offset.dx, offset.dy) and @overlap(offset) == 0
}

// Returns a source that qualifies, if any offset in `window` gives one.
pub fn Flaw.first_source(self, window: Rect) -> Offset? {
  offsets = window.intersection(@leeway())
  for dy in offsets.top..offsets.bottom {
    var dx = offsets.left
    while dx < offsets.right {
      overlap = @overlap(Offset { dx, dy })
      if overlap == 0 { return Offset { dx, dy } }
      dx += overlap
    }
  }

  none
}

// Returns 0 if the source includes no masked pixel. Otherwise it has to move at least this far to
// the right before it can be clear.
fn Flaw.overlap(self, offset: Offset) -> Size {
  require @leeway().contains(offset.dx, offset.dy)

  // An overlap usually takes in many rows, so a few runs from all over the flaw find it early.
  for i in 0..16 {
    overlap = run_overlap(@mask, @runs[(2 * i + 1) * @runs.size / 32], offset)
    if overlap > 0 { return overlap }
  }

  for run in @runs {
    overlap = run_overlap(@mask, run, offset)
    if overlap > 0 { return overlap }
  }

  0
}

// The same, for just the part of the source that one run and its border make up.
fn run_overlap(mask: Mask, run: Run, offset: Offset) -> Size {
  area = mask.surroundings(run)
  for y in area.top..area.bottom {
    stretch = mask.row(y + offset.dy)[area.left + offset.dx..area.right + offset.dx]
    if stretch.find_last_where(byte => byte != 0) is some(last) { return last + 1 }
  }

  0
}
