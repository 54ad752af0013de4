// Decides which sources qualify. A source is the flaw and its border, moved by an offset. It
// qualifies if it's wholly inside the picture, and includes no masked pixel.

import ./geometry { Offset, Rect }
import ./mask { Mask, Run, are_in_order }

// The rule, pixel by pixel: whatever is within two pixels of a masked one has a source that's
// inside the picture and isn't masked.
pub spec fn is_source(mask: Mask, dx: Int, dy: Int) -> Bool {
  every y in 0..mask.height {
    every x in 0..mask.width {
      if mask.is_masked(x, y) { is_clear(mask, x - 2, y - 2, x + 3, y + 3, dx, dy) }
    }
  }
}

// Whether that's so for each of the picture's pixels in a rectangle.
spec fn is_clear(
  mask: Mask,
  left: Int,
  top: Int,
  right: Int,
  bottom: Int,
  dx: Int,
  dy: Int,
) -> Bool {
  every y in top..bottom {
    every x in left..right {
      if mask.is_inside(x, y) {
        mask.is_inside(x + dx, y + dy) and not mask.is_masked(x + dx, y + dy)
      }
    }
  }
}

spec fn is_run_clear(mask: Mask, run: Run, dx: Int, dy: Int) -> Bool {
  is_clear(mask, run.left - 2, run.y - 2, run.right + 2, run.y + 3, dx, dy)
}

// Whether no offset in `window` gives a source.
pub spec fn has_no_source(mask: Mask, window: Rect) -> Bool {
  every dy in window.top..window.bottom {
    every dx in window.left..window.right { not is_source(mask, dx, dy) }
  }
}

// Whether every source keeps `area` inside the picture.
spec fn is_kept_inside(mask: Mask, area: Rect) -> Bool {
  every dx: Int, dy: Int {
    if is_source(mask, dx, dy) {
      0 <= area.left + dx
        and area.right + dx <= mask.width
        and 0 <= area.top + dy
        and area.bottom + dy <= mask.height
    }
  }
}

// A mask that covers something, with its runs.
pub type Flaw { pub readonly mask: Mask, pub readonly runs: List<Run>, pub readonly bounds: Rect }
  claim every run in @runs { @mask.covers(run) }
  claim @mask.is_listed(@runs, @mask.height) and are_in_order(@runs)
  claim is_kept_inside(@mask, @bounds)

// Returns none if no pixel is masked. `bounds` holds the flaw and its border.
pub fn Flaw.of(mask: Mask) -> Flaw? {
  claim if result is some(flaw) { flaw.mask == mask }
  claim (result is none) == every byte in mask.bytes { byte == 0 }

  runs = mask.runs()
  prove every run in runs { is_kept_inside(mask, mask.surroundings(run)) } by {
    run_is_kept_inside(mask, run)
  }

  var bounds = mask.surroundings(try runs.first())
  for run in runs { bounds = bounds.joined(mask.surroundings(run)) }

  Flaw { mask, runs, bounds }
}

// The offsets that keep the source inside the picture, with dx across and dy down.
pub fn Flaw.leeway(self) -> Rect {
  Rect {
    left: -@bounds.left,
    top: -@bounds.top,
    right: @mask.width - @bounds.right + 1,
    bottom: @mask.height - @bounds.bottom + 1,
  }
}

pub fn Flaw.qualifies(self, offset: Offset) -> Bool {
  claim result == is_source(@mask, offset.dx, offset.dy)

  @leeway().contains(offset.dx, offset.dy) and @overlap(offset, @runs.size / 2) is none
}

// Returns a source that qualifies, if any offset in `window` gives one.
pub fn Flaw.first_source(self, window: Rect) -> Offset? {
  claim if result is some(it) {
    is_source(@mask, it.dx, it.dy) and window.contains(it.dx, it.dy)
  }

  claim if result is none { has_no_source(@mask, window) }

  offsets = window.intersection(@leeway())

  // The run that overlaps at one offset is next to the one that did at the offset before it, or
  // above it. Without that hint, a coiled cable takes minutes, as so few of its runs ever overlap.
  var suspect_above = 0
  for dy in offsets.top..offsets.bottom {
    var dx = offsets.left, suspect = suspect_above
    while dx < offsets.right {
      invariant every passed in offsets.left..dx { not is_source(@mask, passed, dy) }

      overlap = @overlap(Offset { dx, dy }, suspect) else return Offset { dx, dy }
      suspect = overlap.run
      if dx == offsets.left { suspect_above = suspect }
      dx += overlap.depth
    }
  }

  none
}

// A run whose source includes a masked pixel, and will until it has moved `depth` to the right.
data Overlap { run: Size, depth: Size }

// Returns none if the source includes no masked pixel. It looks outward from the run `suspect`.
fn Flaw.overlap(self, offset: Offset, suspect: Size) -> Overlap? {
  require @leeway().contains(offset.dx, offset.dy), suspect < @runs.size

  claim if result is none { is_source(@mask, offset.dx, offset.dy) }
  claim if result is some(it) {
    it.depth > 0
      and every dx in offset.dx..offset.dx + it.depth { not is_source(@mask, dx, offset.dy) }
  }

  var start = suspect, end = suspect
  while end - start < @runs.size {
    invariant every i in start..end { is_run_clear(@mask, @runs[i], offset.dx, offset.dy) }

    is_onward = start == 0 or (end < @runs.size and end - suspect <= suspect - start)
    run = if is_onward { end } else { start - 1 }
    depth = overlap_depth(@mask, @runs[run], offset)
    prove every dx in offset.dx..offset.dx + depth { not is_source(@mask, dx, offset.dy) } by {
      source_clears_run(@mask, @runs[run], dx, offset.dy)
    }

    if depth > 0 { return Overlap { run, depth } }
    if is_onward { end += 1 } else { start -= 1 }
  }

  none
}

// Returns 0 if the source of one run and its border includes no masked pixel.
fn overlap_depth(mask: Mask, run: Run, offset: Offset) -> Size {
  claim if result == 0 { is_run_clear(mask, run, offset.dx, offset.dy) }
  claim every dx in offset.dx..offset.dx + result { not is_run_clear(mask, run, dx, offset.dy) }

  area = mask.surroundings(run)
  for y in area.top..area.bottom {
    invariant is_clear(mask, run.left - 2, run.y - 2, run.right + 2, y, offset.dx, offset.dy)

    stretch = mask.row(y + offset.dy)[area.left + offset.dx..area.right + offset.dx]
    if stretch.find_last_where(byte => byte != 0) is some(last) { return last + 1 }
  }

  0
}

// A run's surroundings are those of its pixels put together.
proof fn source_clears_run(mask: Mask, run: Run, dx: Int, dy: Int) {
  require mask.covers(run)

  claim if is_source(mask, dx, dy) { is_run_clear(mask, run, dx, dy) }
}

// A rectangle is inside the picture if two opposite corners are.
proof fn run_is_kept_inside(mask: Mask, run: Run) {
  require mask.covers(run)

  claim is_kept_inside(mask, mask.surroundings(run))

  area = mask.surroundings(run)
  prove every dx: Int, dy: Int {
    if is_source(mask, dx, dy) {
      mask.is_inside(area.left + dx, area.top + dy)
        and mask.is_inside(area.right - 1 + dx, area.bottom - 1 + dy)
    }
  } by {
    source_clears_run(mask, run, dx, dy)
  }
}
