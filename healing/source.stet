// Decides which sources qualify. A source is the flaw and its border, moved by an offset. It
// qualifies if it's wholly inside the picture, and includes no masked pixel and none of the
// subject.

import ./geometry { Offset, Rect }
import ./mask { Mask, Run }
import ./scene { Region, Scene }

// The rule, pixel by pixel: whatever backdrop is within two pixels of the flaw has a clean source.
pub spec fn is_source(region: Region, dx: Int, dy: Int) -> Bool {
  every y in 0..region.scene.mask.height {
    every x in 0..region.scene.mask.width {
      if is_in_patch(region, x, y) { region.scene.is_clean(x + dx, y + dy) }
    }
  }
}

// Whether a pixel is in the region or its border.
spec fn is_in_patch(region: Region, x: Int, y: Int) -> Bool {
  region.scene.is_backdrop(x, y) and any run in region.runs { run.is_near(x, y) }
}

// Whether each pixel of `area` has a clean source.
spec fn is_clear(scene: Scene, area: Rect, dx: Int, dy: Int) -> Bool {
  misses(scene.mask, area, dx, dy) and if scene.subject is some(it) { misses(it, area, dx, dy) }
}

// Whether the source of `area` is inside the picture, and has no pixel of one of the two masks.
spec fn misses(mask: Mask, area: Rect, dx: Int, dy: Int) -> Bool {
  every y in area.top..area.bottom {
    every x in area.left..area.right {
      mask.is_inside(x + dx, y + dy) and not mask.is_masked(x + dx, y + dy)
    }
  }
}

spec fn are_sources(offsets: [Offset], region: Region, window: Rect) -> Bool {
  every it in offsets {
    is_source(region, it.dx, it.dy) and window.contains(it.dx, it.dy)
  }
}

spec fn has_every_source(sources: [Offset], region: Region, window: Rect) -> Bool {
  every dy in window.top..window.bottom {
    every dx in window.left..window.right {
      if is_source(region, dx, dy) { sources.has(Offset { dx, dy }) }
    }
  }
}

// Whether every source keeps `area` inside the picture.
spec fn is_kept_inside(region: Region, area: Rect) -> Bool {
  every dx: Int, dy: Int {
    if is_source(region, dx, dy) {
      0 <= area.left + dx
        and area.right + dx <= region.scene.mask.width
        and 0 <= area.top + dy
        and area.bottom + dy <= region.scene.mask.height
    }
  }
}

// A region that's to have one source. `areas` together hold it and its border, and `bounds` holds
// those.
pub type Flaw {
  pub readonly region: read Region,
  areas: List<Rect>,
  bounds: Rect,
  obstacles: [Run],
}
  claim every area in @areas { area.left < area.right and area.top < area.bottom }
  claim every dx: Int, dy: Int {
    is_source(@region, dx, dy) == every area in @areas { is_clear(@region.scene, area, dx, dy) }
  }

  claim is_kept_inside(@region, @bounds)
  claim @region.scene.are_obstacles(@obstacles)

// Returns none if the region is empty. The scene's `obstacles` only serve to speed up the search.
pub fn Flaw.of(region: Region, obstacles: [Run]) -> Flaw? {
  proved require region.scene.are_obstacles(obstacles)

  claim if result is some(flaw) { flaw.region == region }
  claim (result is none) == region.runs.is_empty()

  areas = areas_of(region)
  prove if region.runs.first() is some(run) { is_in_patch(region, run.left, run.y) }
  prove every dx: Int, dy: Int {
    is_source(region, dx, dy) == every area in areas { is_clear(region.scene, area, dx, dy) }
  } by {
    areas_decide(region, areas, dx, dy)
  }

  prove every area in areas { is_kept_inside(region, area) } by {
    area_is_kept_inside(region, area)
  }

  var bounds = try areas.first()
  for area in areas {
    invariant is_kept_inside(region, bounds)

    bounds = bounds.joined(area)
  }

  Flaw { region, areas, bounds, obstacles }
}

spec fn are_areas_of(region: Region, areas: [Rect]) -> Bool {
  every x: Int, y: Int {
    is_in_patch(region, x, y) == any area in areas { area.contains(x, y) }
  }
}

fn areas_of(region: Region) -> List<Rect> {
  claim every area in result { area.left < area.right and area.top < area.bottom }
  claim are_areas_of(region, result)

  var areas = List<Rect>()
  for run in region.runs { areas.append(region.scene.surroundings(run)) }

  areas
}

// The offsets that keep the source inside the picture, with dx across and dy down.
pub fn Flaw.leeway(self) -> Rect {
  Rect {
    left: -@bounds.left,
    top: -@bounds.top,
    right: @region.scene.mask.width - @bounds.right + 1,
    bottom: @region.scene.mask.height - @bounds.bottom + 1,
  }
}

pub fn Flaw.qualifies(self, offset: Offset) -> Bool {
  claim result == is_source(@region, offset.dx, offset.dy)

  @leeway().contains(offset.dx, offset.dy) and @overlap(offset, @areas.size / 2) is none
}

// Returns the first `limit` sources in `window` that qualify, in reading order.
pub fn Flaw.sources(self, window: Rect, limit: Size) -> List<Offset> {
  require limit >= 1

  claim are_sources(result, @region, window)

  // A list that's shorter has them all.
  claim if result.size < limit { has_every_source(result, @region, window) }

  offsets = window.intersection(@leeway())

  // In a flaw of one piece, the area that overlaps at one offset is next to the one that did at the
  // offset before it, or above it. In dust it could be any, so the further off the suspect was, the
  // more of the row is left to the sieve.
  var sources = List<Offset>(), suspect_above = 0
  for dy in offsets.top..offsets.bottom {
    invariant are_sources(sources, @region, window)
    invariant has_every_source(sources, @region, Rect { ..offsets, bottom: dy })

    var dx = offsets.left, suspect = suspect_above, sieve = Sieve.of(offsets, dy)
    while dx < offsets.right {
      invariant are_sources(sources, @region, window)
      invariant has_every_source(sources, @region, Rect { ..offsets, bottom: dy })
      invariant every passed in offsets.left..dx {
        if is_source(@region, passed, dy) { sources.has(Offset { dx: passed, dy }) }
      }

      invariant sieve.is_sound(@region)

      if @overlap(Offset { dx, dy }, suspect) is some(overlap) {
        sieve.sift(self, pairs_per_area * ((overlap.area - suspect).abs() + 1))
        suspect = overlap.area
        if dx == offsets.left { suspect_above = suspect }
        dx = sieve.next_open(min(dx + overlap.depth, offsets.right))
      } else {
        wanted = min(limit - sources.size, offsets.right - dx)
        count = 1 + @clearance(Offset { dx, dy }, wanted - 1)
        stretch = List.filled_by(count, i => Offset { dx: dx + i, dy })
        prove are_sources(stretch, @region, window)  // Without this, the proof takes a long search.

        sources.append(stretch)
        prove every added in dx..dx + count { sources.has(Offset { dx: added, dy }) } by {
          prove sources[sources.size - count + added - dx] == Offset { dx: added, dy }
        }

        if sources.size == limit { return sources }
        dx += count
      }
    }
  }

  sources
}

// An area whose source isn't clean, and won't be until it has moved `depth` to the right.
data Overlap { area: Size, depth: Size }

// Returns none if the whole source is clean. It looks outward from the area `suspect`.
fn Flaw.overlap(self, offset: Offset, suspect: Size) -> Overlap? {
  require @leeway().contains(offset.dx, offset.dy), suspect < @areas.size

  claim if result is none { is_source(@region, offset.dx, offset.dy) }
  claim if result is some(it) {
    it.depth > 0
      and every dx in offset.dx..offset.dx + it.depth { not is_source(@region, dx, offset.dy) }
  }

  scene = @region.scene
  var start = suspect, end = suspect
  while end - start < @areas.size {
    invariant every i in start..end { is_clear(scene, @areas[i], offset.dx, offset.dy) }

    is_onward = start == 0 or (end < @areas.size and end - suspect <= suspect - start)
    area = if is_onward { end } else { start - 1 }
    var depth = overlap_depth(scene.mask, @areas[area], offset)
    if scene.subject is some(subject) {
      depth = max(depth, overlap_depth(subject, @areas[area], offset))
    }

    if depth > 0 { return Overlap { area, depth } }
    if is_onward { end += 1 } else { start -= 1 }
  }

  none
}

// Returns 0 if the source of one area includes no pixel of `mask`.
fn overlap_depth(mask: Mask, area: Rect, offset: Offset) -> Size {
  claim if result == 0 { misses(mask, area, offset.dx, offset.dy) }
  claim every dx in offset.dx..offset.dx + result { not misses(mask, area, dx, offset.dy) }

  for y in area.top..area.bottom {
    stretch = mask.row(y + offset.dy)[area.left + offset.dx..area.right + offset.dx]
    if stretch.find_last_where(byte => byte != 0) is some(last) { return last + 1 }
  }

  0
}

// How far a source can move to the right and still qualify, up to `most`. This only reads what it
// would move onto, which for a broad stain is far less than the whole of each source.
fn Flaw.clearance(self, source: Offset, most: Size) -> Size {
  proved require is_source(@region, source.dx, source.dy)

  claim result <= most
  claim every dx in source.dx..source.dx + result + 1 { is_source(@region, dx, source.dy) }

  scene = @region.scene
  var room = most
  for done, area in @areas {
    invariant every dx in source.dx..source.dx + room + 1 {
      every i in 0..done { is_clear(scene, @areas[i], dx, source.dy) }
    }

    room = area_clearance(scene.mask, area, source, room)
    if scene.subject is some(subject) { room = area_clearance(subject, area, source, room) }
  }

  room
}

fn area_clearance(mask: Mask, area: Rect, source: Offset, most: Size) -> Size {
  proved require misses(mask, area, source.dx, source.dy)

  claim result <= most
  claim every dx in source.dx..source.dx + result + 1 { misses(mask, area, dx, source.dy) }

  var room = most
  for y in area.top..area.bottom {
    ahead = mask.row(y + source.dy)[area.right + source.dx..area.right + source.dx + room]
    room = ahead.find_where(byte => byte != 0) else room
  }

  room
}

// The sieve gets through about this many pairs of an area and an obstacle while `overlap` looks one
// area further each way. Giving the two equal time keeps the sieve from costing much where it's of
// no use.
const pairs_per_area = 16

// Rules out offsets in one row, from `left` on. Taking an area along the whole row finds everything
// that it lands on, for little more than it costs to try at one offset. An offset that's still open
// may not qualify either.
type Sieve { left: Int, dy: Int, is_blocked: List<Bool>, turn: u32 = 0, budget: Int = 0 }

spec fn Sieve.is_sound(self, region: Region) -> Bool {
  every i, is_blocked in @is_blocked { not (is_blocked and is_source(region, @left + i, @dy)) }
}

fn Sieve.of(offsets: Rect, dy: Int) -> Sieve {
  width = max(offsets.right - offsets.left, 0)
  Sieve { left: offsets.left, dy, is_blocked: List.filled(width, false) }
}

// Returns the first offset from `dx` on that isn't ruled out, or the end of the row.
fn Sieve.next_open(self, dx: Int) -> Int {
  claim result >= dx and every passed in dx..result { @is_blocked.get(passed - @left) == true }

  rest = @is_blocked[dx - @left..]
  dx + (rest.find(false) else rest.size)
}

// Does about as much work as it takes to compare so many pairs.
fn Sieve.sift(edit self, flaw: Flaw, pairs: Int) {
  claim if (old self).is_sound(flaw.region) { @is_sound(flaw.region) }

  @budget += pairs
  while @budget > 0 {
    // Neighboring areas rule out much the same offsets. Steps of the golden ratio keep them apart.
    @turn = @turn +% 0x9e3779b9
    area = flaw.areas[Int((i128(@turn) * i128(flaw.areas.size)) >> 32)]
    @budget -= pairs_per_area

    for other in flaw.obstacles[flaw.obstacles.partition_point(it => it.y < area.top + @dy)..] {
      invariant if (old self).is_sound(flaw.region) { @is_sound(flaw.region) }

      if other.y >= area.bottom + @dy { break }
      prove every dx in other.left - area.right + 1..other.right - area.left {
        not is_source(flaw.region, dx, @dy)
      } by {
        obstacle_is_in_the_way(flaw, area, other, dx, @dy)
      }

      start = max(other.left - area.right + 1 - @left, 0)
      end = min(other.right - area.left - @left, @is_blocked.size)
      if start < end { @is_blocked[start..end].fill(true) }
      @budget -= 1
    }
  }
}

// An offset that moves an area onto an obstacle gives no source.
proof fn obstacle_is_in_the_way(flaw: Flaw, area: Rect, other: Run, dx: Int, dy: Int) {
  require flaw.areas.has(area), flaw.obstacles.has(other)
  require area.top <= other.y - dy < area.bottom
  require other.left - area.right < dx < other.right - area.left

  claim not is_source(flaw.region, dx, dy)

  x = max(area.left, other.left - dx)
  prove area.contains(x, other.y - dy) and not flaw.region.scene.is_clean(x + dx, other.y)
  prove not is_clear(flaw.region.scene, area, dx, dy)
}

// A source qualifies just if each of its areas is clear.
proof fn areas_decide(region: Region, areas: [Rect], dx: Int, dy: Int) {
  require are_areas_of(region, areas)

  claim is_source(region, dx, dy) == every area in areas { is_clear(region.scene, area, dx, dy) }
}

// A rectangle is inside the picture if two opposite corners are.
proof fn area_is_kept_inside(region: Region, area: Rect) {
  require area.left < area.right, area.top < area.bottom
  require every dx: Int, dy: Int {
    if is_source(region, dx, dy) { is_clear(region.scene, area, dx, dy) }
  }

  claim is_kept_inside(region, area)

  prove every dx: Int, dy: Int {
    if is_source(region, dx, dy) {
      region.scene.mask.is_inside(area.left + dx, area.top + dy)
        and region.scene.mask.is_inside(area.right - 1 + dx, area.bottom - 1 + dy)
    }
  }
}
