// Decides which sources qualify. A source is the flaw and its border, moved by an offset. It
// qualifies if it's wholly inside the picture, and includes no masked pixel and none of the
// subject.

import ./geometry { Offset, Point, Rect, Window }
import ./region { Region }
import ./shape { Shape, Span, in_the_way, meets }

// The rule, pixel by pixel: whatever backdrop is within two pixels of the flaw has a clean source.
pub spec fn qualifies_spec(region: Region, dx: Int, dy: Int) -> Bool {
  every y in 0..region.scene.mask.height {
    every x in 0..region.scene.mask.width {
      if region.is_in_patch(x, y) { region.scene.is_clean_spec(x + dx, y + dy) }
    }
  }
}

spec fn are_sources(offsets: [Offset], region: Region, window: Window) -> Bool {
  every it in offsets {
    qualifies_spec(region, it.dx, it.dy) and window.contains(it.dx, it.dy)
  }
}

spec fn has_every_source(sources: [Offset], region: Region, window: Window) -> Bool {
  every dy in window.top..window.bottom {
    every dx in window.left..window.right {
      if qualifies_spec(region, dx, dy) { sources.has(Offset { dx, dy }) }
    }
  }
}

// A flaw's shape, which can be laid on the picture at any offset to see whether that source
// qualifies. `patch` is the flaw's region and its border, and `bounds` holds that.
pub type Stencil {
  pub readonly region: read Region,
  patch: Shape,
  bounds: Rect,
  obstacles: read Shape,
}
  claim every dx: Int, dy: Int {
    qualifies_spec(@region, dx, dy)
      == (stays_inside(@region, @bounds, dx, dy) and misses(@patch, @obstacles, dx, dy))
  }

spec fn stays_inside(region: Region, area: Rect, dx: Int, dy: Int) -> Bool {
  0 <= area.left + dx
    and area.right + dx <= region.scene.mask.width
    and 0 <= area.top + dy
    and area.bottom + dy <= region.scene.mask.height
}

spec fn misses(patch: Shape, obstacles: Shape, dx: Int, dy: Int) -> Bool {
  every i, row in patch.rows { not meets(row, obstacles.row_spec(patch.top + i + dy), dx) }
}

// Returns none if the region is empty.
pub fn Stencil.of(region: Region, obstacles: Shape) -> Stencil? {
  proved require region.scene.are_obstacles(obstacles)

  claim if result is some(stencil) { stencil.region == region }
  claim (result is none) == region.runs.is_empty()

  if region.runs.is_empty() { return none }
  patch = region.patch()
  bounds = try patch.bounds()
  prove every dx: Int, dy: Int {
    qualifies_spec(region, dx, dy)
      == (stays_inside(region, bounds, dx, dy) and misses(patch, obstacles, dx, dy))
  } by {
    spans_decide(region, patch, bounds, obstacles, dx, dy)
  }

  Stencil { region, patch, bounds, obstacles }
}

pub fn Stencil.border(self) -> List<Point> { @region.border_in(@patch) }

// The offsets that keep the source inside the picture.
pub fn Stencil.leeway(self) -> Window {
  Window {
    left: -@bounds.left,
    top: -@bounds.top,
    right: @region.scene.mask.width - @bounds.right + 1,
    bottom: @region.scene.mask.height - @bounds.bottom + 1,
  }
}

pub fn Stencil.qualifies(self, offset: Offset) -> Bool {
  claim result == qualifies_spec(@region, offset.dx, offset.dy)

  @leeway().contains(offset.dx, offset.dy) and @overlap(offset, @patch.rows.size / 2) is none
}

// Returns the first `limit` sources in `window` that qualify, in reading order.
pub fn Stencil.sources(self, window: Window, limit: Size) -> List<Offset> {
  require limit >= 1

  claim are_sources(result, @region, window)

  // A list that's shorter has them all.
  claim if result.size < limit { has_every_source(result, @region, window) }

  offsets = window.intersection(@leeway())

  // In a flaw of one piece, the row that overlaps at one offset is next to the one that did at the
  // offset before it, or above it. In dust it could be any, so the further off the suspect was, the
  // more is left to the sieve.
  var sources = List<Offset>(), suspect_above = 0
  for dy in offsets.top..offsets.bottom {
    // It has listed all the sources in the rows above.
    invariant has_every_source(sources, @region, Window { ..offsets, bottom: dy })

    var dx = offsets.left, suspect = suspect_above, sieve = Sieve.of(offsets, dy)
    while dx < offsets.right {
      // And those to the left in this row.
      invariant every passed in offsets.left..dx {
        if qualifies_spec(@region, passed, dy) { sources.has(Offset { dx: passed, dy }) }
      }

      invariant sieve.is_sound(@region)

      if @overlap(Offset { dx, dy }, suspect) is some(overlap) {
        sieve.rule_out(@patch.rows[overlap.row], [overlap.obstacle])
        sieve.sift(self, pairs_per_row * ((overlap.row - suspect).abs() + 1))
        suspect = overlap.row
        if dx == offsets.left { suspect_above = suspect }
        dx = sieve.next_open(dx + 1)
      } else {
        sources.push(Offset { dx, dy })
        if sources.size == limit { return sources }
        dx += 1
      }
    }
  }

  sources
}

// A row of the patch, and what its source lands on.
data Overlap { row: Size, obstacle: Span }

// Returns none if the whole source is clean. It looks outward from the row `suspect`.
fn Stencil.overlap(self, offset: Offset, suspect: Size) -> Overlap? {
  require @leeway().contains(offset.dx, offset.dy), suspect < @patch.rows.size

  claim (result is none) == qualifies_spec(@region, offset.dx, offset.dy)
  claim if result is some(it) {
    it.row < @patch.rows.size
      and @obstacles.row_spec(@patch.top + it.row + offset.dy).has(it.obstacle)
  }

  rows = @patch.rows
  var start = suspect, end = suspect
  while end - start < rows.size {
    invariant 0 <= start <= end <= rows.size
    invariant every i in start..end {
      not meets(rows[i], @obstacles.row_spec(@patch.top + i + offset.dy), offset.dx)
    }

    is_onward = start == 0 or (end < rows.size and end - suspect <= suspect - start)
    row = if is_onward { end } else { start - 1 }
    others = @obstacles.row(@patch.top + row + offset.dy)
    if in_the_way(rows[row], others, offset.dx) is some(obstacle) {
      return Overlap { row, obstacle }
    }

    if is_onward { end += 1 } else { start -= 1 }
  }

  none
}

// The sieve gets through about this many pairs of a span and an obstacle while `overlap` looks one
// row further each way. Giving the two equal time keeps the sieve from costing much where it's of
// no use.
const pairs_per_row = 16

// Rules out offsets in one row, from `left` on. Taking a span along the whole row finds everything
// that it lands on, for little more than it costs to try at one offset. An offset that's still open
// may not qualify either.
type Sieve { left: Int, dy: Int, is_blocked: List<Bool>, turn: u32 = 0, budget: Int = 0 }

spec fn Sieve.is_sound(self, region: Region) -> Bool {
  every i, is_blocked in @is_blocked { not (is_blocked and qualifies_spec(region, @left + i, @dy)) }
}

fn Sieve.of(offsets: Window, dy: Int) -> Sieve {
  width = max(offsets.right - offsets.left, 0)
  Sieve { left: offsets.left, dy, is_blocked: List.filled(width, false) }
}

// Returns the first offset from `dx` on that isn't ruled out, or the end of the row.
fn Sieve.next_open(self, dx: Int) -> Int {
  claim result >= dx and every passed in dx..result { @is_blocked.get(passed - @left) == true }

  rest = @is_blocked[dx - @left..]
  dx + (rest.find(false) else rest.size)
}

// Does about as much work as it takes to compare so many pairs.
fn Sieve.sift(edit self, stencil: Stencil, pairs: Int) {
  claim if (old self).is_sound(stencil.region) { @is_sound(stencil.region) }

  @budget += pairs
  while @budget > 0 {
    // Neighboring rows rule out much the same offsets. Steps of the golden ratio keep them apart.
    @turn = @turn +% 0x9e3779b9
    row = Int((i128(@turn) * i128(stencil.patch.rows.size)) >> 32)
    spans = stencil.patch.rows[row]
    others = stencil.obstacles.row(stencil.patch.top + row + @dy)
    @budget -= pairs_per_row
    if spans.is_empty() or others.is_empty() { continue }

    @rule_out([spans[Int(@turn) % spans.size]], others)
    @budget -= others.size
  }
}

// Rules out each offset at which one of `spans` lands on one of `others`.
fn Sieve.rule_out(edit self, spans: [Span], others: [Span]) {
  claim @is_blocked.size == (old @is_blocked).size
  claim every i, is_blocked in @is_blocked {
    if is_blocked { (old @is_blocked)[i] or meets(spans, others, @left + i) }
  }

  for span in spans {
    for other in others {
      start = max(other.left - span.right + 1 - @left, 0)
      end = min(other.right - span.left - @left, @is_blocked.size)
      if start < end { @is_blocked[start..end].fill(true) }
    }
  }
}

// A source qualifies just if its bounds are inside the picture, and none of its spans is on an
// obstacle.
proof fn spans_decide(
  region: Region,
  patch: Shape,
  bounds: Rect,
  obstacles: Shape,
  dx: Int,
  dy: Int,
) {
  require every x: Int, y: Int { patch.has(x, y) == region.is_in_patch(x, y) }
  require patch.is_bounded_by(bounds, patch.top + patch.rows.size),
    region.scene.are_obstacles(obstacles)

  claim qualifies_spec(region, dx, dy)
    == (stays_inside(region, bounds, dx, dy) and misses(patch, obstacles, dx, dy))

  prove stays_inside(region, bounds, dx, dy) == every x: Int, y: Int {
    if patch.has(x, y) { region.scene.mask.is_inside(x + dx, y + dy) }
  }

  spans_miss_as_pixels_do(patch, obstacles, dx, dy)
}

proof fn spans_miss_as_pixels_do(patch: Shape, obstacles: Shape, dx: Int, dy: Int) {
  claim misses(patch, obstacles, dx, dy)
    == every x: Int, y: Int { not (patch.has(x, y) and obstacles.has(x + dx, y + dy)) }

  // Two spans that meet share the first pixel of one of them.
  prove every i, row in patch.rows {
    every a in row {
      every b in obstacles.row_spec(patch.top + i + dy) {
        (x, y) = (max(a.left, b.left - dx), patch.top + i)
        if a.lands_on(b, dx) { patch.has(x, y) and obstacles.has(x + dx, y + dy) }
      }
    }
  }
}
