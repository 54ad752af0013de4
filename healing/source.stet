// Decides which sources qualify. A source is the flaw and its border, moved by an offset. It
// qualifies if it's wholly inside the picture, and includes no masked pixel.

import ./geometry { Offset, Rect }
import ./mask { Mask, Run, are_in_order }

// The rule, pixel by pixel: whatever is within two pixels of a masked one has a source that's
// inside the picture and isn't masked.
pub spec fn is_source(mask: Mask, dx: Int, dy: Int) -> Bool {
  every y in 0..mask.height {
    every x in 0..mask.width {
      if mask.is_masked(x, y) { is_clear(mask, x - 2, y - 2, x + 3, y + 3, dx, dy) }
    }
  }
}

// Whether that's so for each of the picture's pixels in a rectangle.
spec fn is_clear(
  mask: Mask,
  left: Int,
  top: Int,
  right: Int,
  bottom: Int,
  dx: Int,
  dy: Int,
) -> Bool {
  every y in top..bottom {
    every x in left..right {
      if mask.is_inside(x, y) {
        mask.is_inside(x + dx, y + dy) and not mask.is_masked(x + dx, y + dy)
      }
    }
  }
}

spec fn is_run_clear(mask: Mask, run: Run, dx: Int, dy: Int) -> Bool {
  is_clear(mask, run.left - 2, run.y - 2, run.right + 2, run.y + 3, dx, dy)
}

spec fn are_sources(offsets: [Offset], mask: Mask, window: Rect) -> Bool {
  every it in offsets {
    is_source(mask, it.dx, it.dy) and window.contains(it.dx, it.dy)
  }
}

spec fn has_every_source(sources: [Offset], mask: Mask, window: Rect) -> Bool {
  every dy in window.top..window.bottom {
    every dx in window.left..window.right {
      if is_source(mask, dx, dy) { sources.has(Offset { dx, dy }) }
    }
  }
}

// Whether every source keeps `area` inside the picture.
spec fn is_kept_inside(mask: Mask, area: Rect) -> Bool {
  every dx: Int, dy: Int {
    if is_source(mask, dx, dy) {
      0 <= area.left + dx
        and area.right + dx <= mask.width
        and 0 <= area.top + dy
        and area.bottom + dy <= mask.height
    }
  }
}

// A mask that covers something, with its runs.
pub type Flaw { pub readonly mask: Mask, pub readonly runs: List<Run>, pub readonly bounds: Rect }
  claim every run in @runs { @mask.covers(run) }
  claim @mask.is_listed(@runs, @mask.height) and are_in_order(@runs)
  claim is_kept_inside(@mask, @bounds)

// Returns none if no pixel is masked. `bounds` holds the flaw and its border.
pub fn Flaw.of(mask: Mask) -> Flaw? {
  claim if result is some(flaw) { flaw.mask == mask }
  claim (result is none) == every byte in mask.bytes { byte == 0 }

  runs = mask.runs()
  prove every run in runs { is_kept_inside(mask, mask.surroundings(run)) } by {
    run_is_kept_inside(mask, run)
  }

  var bounds = mask.surroundings(try runs.first())
  for run in runs { bounds = bounds.joined(mask.surroundings(run)) }

  Flaw { mask, runs, bounds }
}

// The offsets that keep the source inside the picture, with dx across and dy down.
pub fn Flaw.leeway(self) -> Rect {
  Rect {
    left: -@bounds.left,
    top: -@bounds.top,
    right: @mask.width - @bounds.right + 1,
    bottom: @mask.height - @bounds.bottom + 1,
  }
}

pub fn Flaw.qualifies(self, offset: Offset) -> Bool {
  claim result == is_source(@mask, offset.dx, offset.dy)

  @leeway().contains(offset.dx, offset.dy) and @overlap(offset, @runs.size / 2) is none
}

// Returns the first `limit` sources in `window` that qualify, in reading order.
pub fn Flaw.sources(self, window: Rect, limit: Size) -> List<Offset> {
  require limit >= 1

  claim are_sources(result, @mask, window)

  // A list that's shorter has them all.
  claim if result.size < limit { has_every_source(result, @mask, window) }

  offsets = window.intersection(@leeway())

  // In a flaw of one piece, the run that overlaps at one offset is next to the one that did at the
  // offset before it, or above it. In dust it could be any, so the further off the suspect was, the
  // more of the row is left to the sieve.
  var sources = List<Offset>(), suspect_above = 0
  for dy in offsets.top..offsets.bottom {
    invariant are_sources(sources, @mask, window)
    invariant has_every_source(sources, @mask, Rect { ..offsets, bottom: dy })

    var dx = offsets.left, suspect = suspect_above, sieve = Sieve.of(offsets, dy)
    while dx < offsets.right {
      invariant are_sources(sources, @mask, window)
      invariant has_every_source(sources, @mask, Rect { ..offsets, bottom: dy })
      invariant every passed in offsets.left..dx {
        if is_source(@mask, passed, dy) { sources.has(Offset { dx: passed, dy }) }
      }

      invariant sieve.is_sound(@mask)

      if @overlap(Offset { dx, dy }, suspect) is some(overlap) {
        sieve.sift(self, pairs_per_run * ((overlap.run - suspect).abs() + 1))
        suspect = overlap.run
        if dx == offsets.left { suspect_above = suspect }
        dx = sieve.next_open(min(dx + overlap.depth, offsets.right))
      } else {
        wanted = min(limit - sources.size, offsets.right - dx)
        count = 1 + @clearance(Offset { dx, dy }, wanted - 1)
        sources.append(List.filled_by(count, i => Offset { dx: dx + i, dy }))
        prove every added in dx..dx + count { sources.has(Offset { dx: added, dy }) } by {
          prove sources[sources.size - count + added - dx] == Offset { dx: added, dy }
        }

        if sources.size == limit { return sources }
        dx += count
      }
    }
  }

  sources
}

// A run whose source includes a masked pixel, and will until it has moved `depth` to the right.
data Overlap { run: Size, depth: Size }

// Returns none if the source includes no masked pixel. It looks outward from the run `suspect`.
fn Flaw.overlap(self, offset: Offset, suspect: Size) -> Overlap? {
  require @leeway().contains(offset.dx, offset.dy), suspect < @runs.size

  claim if result is none { is_source(@mask, offset.dx, offset.dy) }
  claim if result is some(it) {
    it.depth > 0
      and every dx in offset.dx..offset.dx + it.depth { not is_source(@mask, dx, offset.dy) }
  }

  var start = suspect, end = suspect
  while end - start < @runs.size {
    invariant every i in start..end { is_run_clear(@mask, @runs[i], offset.dx, offset.dy) }

    is_onward = start == 0 or (end < @runs.size and end - suspect <= suspect - start)
    run = if is_onward { end } else { start - 1 }
    depth = overlap_depth(@mask, @runs[run], offset)
    prove every dx in offset.dx..offset.dx + depth { not is_source(@mask, dx, offset.dy) } by {
      source_clears_run(@mask, @runs[run], dx, offset.dy)
    }

    if depth > 0 { return Overlap { run, depth } }
    if is_onward { end += 1 } else { start -= 1 }
  }

  none
}

// Returns 0 if the source of one run and its border includes no masked pixel.
fn overlap_depth(mask: Mask, run: Run, offset: Offset) -> Size {
  claim if result == 0 { is_run_clear(mask, run, offset.dx, offset.dy) }
  claim every dx in offset.dx..offset.dx + result { not is_run_clear(mask, run, dx, offset.dy) }

  area = mask.surroundings(run)
  for y in area.top..area.bottom {
    invariant is_clear(mask, run.left - 2, run.y - 2, run.right + 2, y, offset.dx, offset.dy)

    stretch = mask.row(y + offset.dy)[area.left + offset.dx..area.right + offset.dx]
    if stretch.find_last_where(byte => byte != 0) is some(last) { return last + 1 }
  }

  0
}

// How far a source can move to the right and still qualify, up to `most`. This only reads what it
// would move onto, which for a broad stain is far less than the whole of each source.
fn Flaw.clearance(self, source: Offset, most: Size) -> Size {
  proved require is_source(@mask, source.dx, source.dy)

  claim result <= most
  claim every dx in source.dx..source.dx + result + 1 { is_source(@mask, dx, source.dy) }

  var room = most
  for done, run in @runs {
    invariant every dx in source.dx..source.dx + room + 1 {
      every i in 0..done { is_run_clear(@mask, @runs[i], dx, source.dy) }
    }

    room = run_clearance(@mask, run, source, room)
  }

  room
}

fn run_clearance(mask: Mask, run: Run, source: Offset, most: Size) -> Size {
  proved require is_run_clear(mask, run, source.dx, source.dy)

  claim result <= most
  claim every dx in source.dx..source.dx + result + 1 { is_run_clear(mask, run, dx, source.dy) }

  area = mask.surroundings(run)
  var room = most
  for y in area.top..area.bottom {
    invariant every dx in source.dx..source.dx + room + 1 {
      is_clear(mask, run.left - 2, run.y - 2, run.right + 2, y, dx, source.dy)
    }

    ahead = mask.row(y + source.dy)[area.right + source.dx..area.right + source.dx + room]
    room = ahead.find_where(byte => byte != 0) else room
  }

  room
}

// The sieve gets through about this many pairs of runs while `overlap` looks one run further each
// way. Giving the two equal time keeps the sieve from costing much where it's of no use.
const pairs_per_run = 16

// Rules out offsets in one row, from `left` on. Taking a run along the whole row finds everything
// that it lands on, for little more than it costs to try at one offset. An offset that's still open
// may not qualify either.
type Sieve { left: Int, dy: Int, is_blocked: List<Bool>, turn: u32 = 0, budget: Int = 0 }

spec fn Sieve.is_sound(self, mask: Mask) -> Bool {
  every i, is_blocked in @is_blocked { not (is_blocked and is_source(mask, @left + i, @dy)) }
}

fn Sieve.of(offsets: Rect, dy: Int) -> Sieve {
  width = max(offsets.right - offsets.left, 0)
  Sieve { left: offsets.left, dy, is_blocked: List.filled(width, false) }
}

// Returns the first offset from `dx` on that isn't ruled out, or the end of the row.
fn Sieve.next_open(self, dx: Int) -> Int {
  claim result >= dx and every passed in dx..result { @is_blocked.get(passed - @left) == true }

  rest = @is_blocked[dx - @left..]
  dx + (rest.find(false) else rest.size)
}

// Does about as much work as it takes to compare so many pairs of runs.
fn Sieve.sift(edit self, flaw: Flaw, pairs: Int) {
  claim if (old self).is_sound(flaw.mask) { @is_sound(flaw.mask) }

  @budget += pairs
  while @budget > 0 {
    // Neighboring runs rule out much the same offsets. Steps of the golden ratio keep them apart.
    @turn = @turn +% 0x9e3779b9
    run = flaw.runs[Int((i128(@turn) * i128(flaw.runs.size)) >> 32)]
    area = flaw.mask.surroundings(run)
    @budget -= pairs_per_run

    for other in flaw.runs[flaw.runs.partition_point(it => it.y < area.top + @dy)..] {
      invariant if (old self).is_sound(flaw.mask) { @is_sound(flaw.mask) }

      if other.y >= area.bottom + @dy { break }
      prove every dx in other.left - area.right + 1..other.right - area.left {
        not is_source(flaw.mask, dx, @dy)
      } by {
        source_misses_run(flaw.mask, run, other, dx, @dy)
      }

      start = max(other.left - area.right + 1 - @left, 0)
      end = min(other.right - area.left - @left, @is_blocked.size)
      if start < end { @is_blocked[start..end].fill(true) }
      @budget -= 1
    }
  }
}

// An offset that moves one run's surroundings onto another run gives no source.
proof fn source_misses_run(mask: Mask, run: Run, other: Run, dx: Int, dy: Int) {
  require mask.covers(run), mask.covers(other)
  require mask.surroundings(run).top <= other.y - dy < mask.surroundings(run).bottom
  require other.left - mask.surroundings(run).right < dx < other.right - mask.surroundings(run).left

  claim not is_source(mask, dx, dy)

  x = max(mask.surroundings(run).left, other.left - dx)
  prove mask.is_inside(x, other.y - dy) and mask.is_masked(x + dx, other.y)
  source_clears_run(mask, run, dx, dy)
}

// A run's surroundings are those of its pixels put together.
proof fn source_clears_run(mask: Mask, run: Run, dx: Int, dy: Int) {
  require mask.covers(run)

  claim if is_source(mask, dx, dy) { is_run_clear(mask, run, dx, dy) }
}

// A rectangle is inside the picture if two opposite corners are.
proof fn run_is_kept_inside(mask: Mask, run: Run) {
  require mask.covers(run)

  claim is_kept_inside(mask, mask.surroundings(run))

  area = mask.surroundings(run)
  prove every dx: Int, dy: Int {
    if is_source(mask, dx, dy) {
      mask.is_inside(area.left + dx, area.top + dy)
        and mask.is_inside(area.right - 1 + dx, area.bottom - 1 + dy)
    }
  } by {
    source_clears_run(mask, run, dx, dy)
  }
}
