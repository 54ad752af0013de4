// Chooses the nearby source whose border is most like the flaw's.

import ./geometry { Offset, Point, Rect }
import ./picture { Picture }
import ./scene { Region }
import ./source { Stencil, qualifies_spec }
import ./rating { Candidate, mismatch_at, rank_of, rate, rate_grid }

// Even a speck gets this much of a choice.
const least_radius = 32

// A longer border makes each offset dearer to rate, so it gets a grid with fewer of them, and a
// very long one is thinned out. That bounds the time that a grid takes.
const max_border = 8192
const least_grid_side = 2 * least_radius + 1
const most_grid_side = 257
const comparisons_per_grid = max_border * least_grid_side * least_grid_side

// A mask of many pieces may leave so few sources that a coarse grid lands on none. So this many are
// rated whether they're on it or not.
const listed_sources = 256

// A coarse grid may be out of step with a weave, so every source this near its choice is compared.
const neighborhood = 16

pub spec fn is_within(radius: Size?, dx: Int, dy: Int) -> Bool {
  if radius is some(limit) { -limit <= dx <= limit and -limit <= dy <= limit } else { true }
}

pub spec fn has_no_source_within(region: Region, radius: Size?) -> Bool {
  every dx: Int, dy: Int {
    not (is_within(radius, dx, dy) and qualifies_spec(region, dx, dy))
  }
}

// Whether the search reaches this far when the caller gives no radius: 32 pixels, doubled until
// that's at least twice as far as the nearest source.
spec fn is_default_reach(region: Region, reach: Int) -> Bool {
  is_doubled_from(32, reach)
    and not is_blocked_out_to(region, reach / 2)
    and (reach == 32 or is_blocked_out_to(region, reach / 4))
}

// Whether no source is within `reach` pixels, both across and down.
spec fn is_blocked_out_to(region: Region, reach: Int) -> Bool {
  every dy in -reach..reach + 1 {
    every dx in -reach..reach + 1 { not qualifies_spec(region, dx, dy) }
  }
}

spec fn is_doubled_from(start: Int, number: Int) -> Bool {
  number == start or (number > 0 and number % 2 == 0 and is_doubled_from(start, number / 2))
}

pub spec fn is_within_default_reach(region: Region, dx: Int, dy: Int) -> Bool {
  any reach: Int {
    is_default_reach(region, reach) and max(dx.abs(), dy.abs()) <= reach
  }
}

spec fn may_choose(region: Region, radius: Size?, dx: Int, dy: Int) -> Bool {
  qualifies_spec(region, dx, dy)
    and if radius is none {
      is_within_default_reach(region, dx, dy)
    } else {
      is_within(radius, dx, dy)
    }
}

// Whether a source qualifies, and is within `radius` if that's given. The offset may be any at all.
pub fn is_usable(stencil: Stencil, radius: Size?, source: Offset) -> Bool {
  is_too_far = radius is some(limit) and not offsets_within(limit).contains(source.dx, source.dy)
  not is_too_far and stencil.qualifies(source)
}

// Returns none only if no source qualifies: within `radius` if that's given, and otherwise
// anywhere.
pub fn best_source(picture: Picture, stencil: Stencil, radius: Size?) -> Offset? {
  claim if result is some(it) {
    qualifies_spec(stencil.region, it.dx, it.dy) and is_within(radius, it.dx, it.dy)
  }

  claim if result is some(it) and radius is none {
    is_within_default_reach(stencil.region, it.dx, it.dy)
  }

  claim if result is none { has_no_source_within(stencil.region, radius) }

  // No source within 16 pixels of it, that the search was allowed to use, has a smaller mismatch.
  claim if result is some(it) {
    matched = border_to_match(picture, stencil)
    every dy in it.dy - 16..it.dy + 17 {
      every dx in it.dx - 16..it.dx + 17 {
        if may_choose(stencil.region, radius, dx, dy) {
          mismatch_at(picture, matched, it.dx, it.dy) <= mismatch_at(picture, matched, dx, dy)
        }
      }
    }
  }

  (first, window) = try nearby(stencil, radius)
  proof if radius is none { default_reach_is_unique(stencil.region, window.right - 1) }
  border = border_to_match(picture, stencil)
  best = best_in(picture, stencil, border, window, first)

  // A wider window has a coarser grid, which may step over what the default one finds. Neither
  // search starts from the other's answer, since that would change where it looks closely.
  if radius is not none and default_window(stencil, radius) is some((usual_first, usual_window)) {
    usual = best_in(picture, stencil, border, usual_window, usual_first)
    if rate(picture, border, usual) < rate(picture, border, best) {
      // It may have neighbors that are beyond the default reach.
      return refined(picture, stencil, border, window, usual)
    }
  }

  best
}

// Returns the best source that it finds in `window`, where `first` is one.
fn best_in(
  picture: Picture,
  stencil: Stencil,
  border: [Int],
  window: Rect,
  first: Offset,
) -> Offset {
  proved require qualifies_spec(stencil.region, first.dx, first.dy),
    window.contains(first.dx, first.dy)

  claim qualifies_spec(stencil.region, result.dx, result.dy)
    and window.contains(result.dx, result.dy)
  claim is_unbeaten(picture, stencil.region, border, neighbors(result, window), result)

  // A flaw that the subject surrounds may have no border.
  grid_side = min((comparisons_per_grid / max(border.size, 1)).isqrt(), most_grid_side)

  var offsets = window.intersection(stencil.leeway())
  if max(offsets.right - offsets.left, offsets.bottom - offsets.top) <= grid_side {
    return best_of_all(picture, stencil, border, window, first)
  }

  // A window with too many offsets is tried on a coarse grid, and then again around the best so
  // far.
  var best = rate(picture, border, first)
  loop {
    invariant qualifies_spec(stencil.region, best.dx, best.dy) and window.contains(best.dx, best.dy)
    invariant offsets.intersection(window) == offsets

    across = (offsets.right - offsets.left).ceil_div(grid_side)
    down = (offsets.bottom - offsets.top).ceil_div(grid_side)
    best = best_that_qualifies(stencil, rate_grid(picture, border, offsets, across, down), best)
    if across <= 1 and down <= 1 { break }
    offsets = offsets.intersection(Rect.around(Point { x: best.dx, y: best.dy }, max(across, down)))
  }

  for source in stencil.sources(window, listed_sources) {
    candidate = rate(picture, border, source)
    if candidate < best { best = candidate }
  }

  refined(picture, stencil, border, window, best.offset())
}

// Moves from `start` to its best neighbor in `window`, again and again, until none is better.
fn refined(
  picture: Picture,
  stencil: Stencil,
  border: [Int],
  window: Rect,
  start: Offset,
) -> Offset {
  proved require qualifies_spec(stencil.region, start.dx, start.dy),
    window.contains(start.dx, start.dy)

  claim qualifies_spec(stencil.region, result.dx, result.dy)
    and window.contains(result.dx, result.dy)
  claim is_unbeaten(picture, stencil.region, border, neighbors(result, window), result)
  claim rank_of(picture, border, result) <= rank_of(picture, border, start)

  var best = start
  loop {
    next = best_of_all(picture, stencil, border, neighbors(best, window), best)
    if next == best { return best }
    best = extended(picture, stencil, border, window, best, next)
  }
}

// Doubles the step from `origin` to `start` for as long as that gives a better source. Specks can
// leave a lane of sources that's thousands of pixels long, and comparing all along it would take
// seconds.
fn extended(
  picture: Picture,
  stencil: Stencil,
  border: [Int],
  window: Rect,
  origin: Offset,
  start: Offset,
) -> Offset {
  proved require qualifies_spec(stencil.region, start.dx, start.dy),
    window.contains(start.dx, start.dy)

  claim qualifies_spec(stencil.region, result.dx, result.dy)
    and window.contains(result.dx, result.dy)
  claim rank_of(picture, border, result) <= rank_of(picture, border, start)

  var best = start
  loop {
    next = Offset { dx: 2 * best.dx - origin.dx, dy: 2 * best.dy - origin.dy }
    if not (window.contains(next.dx, next.dy) and stencil.qualifies(next)) { return best }
    if rate(picture, border, next) >= rate(picture, border, best) { return best }
    best = next
  }
}

fn neighbors(source: Offset, window: Rect) -> Rect {
  window.intersection(Rect.around(Point { x: source.dx, y: source.dy }, neighborhood))
}

// Compares every source in `window`, where `first` is one.
fn best_of_all(
  picture: Picture,
  stencil: Stencil,
  border: [Int],
  window: Rect,
  first: Offset,
) -> Offset {
  proved require qualifies_spec(stencil.region, first.dx, first.dy),
    window.contains(first.dx, first.dy)

  claim qualifies_spec(stencil.region, result.dx, result.dy)
    and window.contains(result.dx, result.dy)
  claim is_unbeaten(picture, stencil.region, border, window, result)
  claim rank_of(picture, border, result) <= rank_of(picture, border, first)

  candidates = rate_grid(picture, border, window.intersection(stencil.leeway()), 1, 1)
  best_that_qualifies(stencil, candidates, rate(picture, border, first)).offset()
}

// Whether no source in `window` has a smaller mismatch than `chosen`.
spec fn is_unbeaten(
  picture: Picture,
  region: Region,
  border: [Int],
  window: Rect,
  chosen: Offset,
) -> Bool {
  every dx: Int, dy: Int {
    if window.contains(dx, dy) and qualifies_spec(region, dx, dy) {
      mismatch_at(picture, border, chosen.dx, chosen.dy) <= mismatch_at(picture, border, dx, dy)
    }
  }
}

// A radius of at least the default reach gives the source that no radius does, or a better one.
pub proof fn wider_is_no_worse(picture: Picture, stencil: Stencil, radius: Size, reach: Int) {
  require is_default_reach(stencil.region, reach), radius >= reach

  claim if best_source(picture, stencil, none) returns some(usual)
      and best_source(picture, stencil, radius) returns some(wide) {
    border = border_to_match(picture, stencil)
    rank_of(picture, border, wide) <= rank_of(picture, border, usual)
  }

  default_reach_is_unique(stencil.region, reach)
}

// Returns the offsets that count as nearby, and one of them that qualifies.
fn nearby(stencil: Stencil, radius: Size?) -> (Offset, Rect)? {
  claim if result is some((first, window)) {
    qualifies_spec(stencil.region, first.dx, first.dy)
      and window.contains(first.dx, first.dy)
      and window == offsets_within(radius else window.right - 1)
      and if radius is none { is_default_reach(stencil.region, window.right - 1) }
  }

  claim if result is none { has_no_source_within(stencil.region, radius) }

  given = radius else return default_window(stencil, none)
  (try stencil.sources(offsets_within(given), 1).first(), offsets_within(given))
}

// Returns the offsets within the default reach, and one of them that qualifies. They reach at least
// twice as far as a source has to move to be clear of the flaw, which is little for a long cable
// and much for a broad stain. It returns none as soon as the reach would pass `limit`.
fn default_window(stencil: Stencil, limit: Size?) -> (Offset, Rect)? {
  claim if result is some((first, window)) {
    reach = window.right - 1
    is_default_reach(stencil.region, reach)
      and is_within(limit, reach, reach)
      and window == offsets_within(reach)
      and stencil.sources(offsets_within(reach / 2), 1).first() == first
      and qualifies_spec(stencil.region, first.dx, first.dy)
      and window.contains(first.dx, first.dy)
  }

  claim if result is none and limit is none { has_no_source_within(stencil.region, none) }
  claim if result is none {
    every reach: Int {
      not (is_default_reach(stencil.region, reach) and is_within(limit, reach, reach))
    }
  }

  leeway = stencil.leeway()
  var half = least_radius / 2
  loop {
    invariant is_doubled_from(32, 2 * half) and half >= 16
    invariant half == 16 or is_blocked_out_to(stencil.region, half / 2)

    prove every reach: Int {
      if is_default_reach(stencil.region, reach) { 2 * half <= reach }
    } by {
      reach_is_at_least(stencil.region, reach, 2 * half)
    }

    if limit is some(most) and 2 * half > most { return none }
    window = offsets_within(half)
    if stencil.sources(window, 1).first() is some(first) {
      return (first, offsets_within(2 * half))
    }

    if window.intersection(leeway) == leeway { return none }
    half *= 2
  }
}

fn offsets_within(radius: Int) -> Rect { Rect.around(Point { x: 0, y: 0 }, radius) }

// Where the pixels that sources are matched on are, among the picture's samples.
fn border_to_match(picture: Picture, stencil: Stencil) -> List<Int> {
  thinned(stencil.region.border()).map(point => picture.layout.index(point))
}

// Keeps one pixel from each of `max_border` equal stretches. Which one varies, or on a straight
// cable they could all be on the same side.
fn thinned(take border: List<Point>) -> List<Point> {
  if border.size <= max_border { return border }
  List.filled_by(
    max_border,
    i => border[i * border.size / max_border + i % (border.size / max_border)],
  )
}

// It takes reading all of a source to see that it qualifies, so the best are tried first.
fn best_that_qualifies(
  stencil: Stencil,
  candidates: [Candidate],
  best_so_far: Candidate,
) -> Candidate {
  claim result == best_so_far
    or (candidates.has(result) and qualifies_spec(stencil.region, result.dx, result.dy))
  claim result <= best_so_far
  claim every it in candidates {
    if qualifies_spec(stencil.region, it.dx, it.dy) { result <= it }
  }

  for candidate in candidates.filter(it => it < best_so_far).sorted() {
    if stencil.qualifies(candidate.offset()) { return candidate }
  }

  best_so_far
}

proof fn default_reach_is_unique(region: Region, reach: Int) {
  require is_default_reach(region, reach)

  claim every other: Int {
    if is_default_reach(region, other) { other == reach }
  } by {
    reach_is_at_least(region, reach, other)
    reach_is_at_least(region, other, reach)
  }
}

// The doubling doesn't stop short of `step`, if the step before it found no source.
proof fn reach_is_at_least(region: Region, reach: Int, step: Int) {
  require is_default_reach(region, reach), is_doubled_from(32, step)
  require step == 32 or is_blocked_out_to(region, step / 4)

  claim step <= reach

  doublings_are_apart(reach, step)
}

proof fn doublings_are_apart(less: Int, more: Int) {
  require is_doubled_from(32, less), is_doubled_from(32, more)

  claim less >= 32 and if less < more { 2 * less <= more }

  if less != 32 and more != 32 { doublings_are_apart(less / 2, more / 2) }
}
