// Chooses the nearby source whose border is most like the flaw's.

import ./geometry { Offset, Window, window_around }
import ./matched_border { border_to_match, max_border }
import ./picture { Picture }
import ./rating { Candidate, mismatch_at, rank_of, rate, rate_grid }
import ./reach {
  default_reach, default_reach_is_unique, has_no_source_within, is_default_reach, is_within,
  is_within_default_reach, least_radius, may_choose, reach_for,
}
import ./scene { Region }
import ./source { Stencil, qualifies_spec }

// A longer border makes each offset dearer to rate, so it gets a grid with fewer of them. That
// bounds the time that a grid takes.
const least_grid_side = 2 * least_radius + 1
const most_grid_side = 257
const comparisons_per_grid = max_border * least_grid_side * least_grid_side

// A mask of many pieces may leave so few sources that a coarse grid lands on none. So this many are
// rated whether they're on it or not.
const listed_sources = 256

// A coarse grid may be out of step with a weave, so every source this near its choice is compared.
const neighborhood = 16

// Returns none only if no source qualifies: within `radius` if that's given, and otherwise
// anywhere.
pub fn best_source(picture: Picture, stencil: Stencil, radius: Size?) -> Offset? {
  claim if result is some(it) {
    qualifies_spec(stencil.region, it.dx, it.dy) and is_within(radius, it.dx, it.dy)
  }

  claim if result is some(it) and radius is none {
    is_within_default_reach(stencil.region, it.dx, it.dy)
  }

  claim if result is none { has_no_source_within(stencil.region, radius) }

  // No source within 16 pixels of it, that the search was allowed to use, has a smaller mismatch.
  claim if result is some(it) {
    matched = border_to_match(picture, stencil.region)
    every dy in it.dy - 16..it.dy + 17 {
      every dx in it.dx - 16..it.dx + 17 {
        if may_choose(stencil.region, radius, dx, dy) {
          mismatch_at(picture, matched, it.dx, it.dy) <= mismatch_at(picture, matched, dx, dy)
        }
      }
    }
  }

  full = try reach_for(stencil, radius)
  proof if radius is none { default_reach_is_unique(stencil.region, full.radius) }
  border = border_to_match(picture, stencil.region)
  best = best_in(picture, stencil, border, full.window(), full.start)

  // A wider window has a coarser grid, which may step over what the default one finds. Neither
  // search starts from the other's answer, since that would change where it looks closely.
  if radius is not none and default_reach(stencil, radius) is some(nearer) {
    usual = best_in(picture, stencil, border, nearer.window(), nearer.start)
    if rate(picture, border, usual) < rate(picture, border, best) {
      // It may have neighbors that are beyond the default reach.
      return refined(picture, stencil, border, full.window(), usual)
    }
  }

  best
}

// Returns the best source that it finds in `window`, where `first` is one.
fn best_in(
  picture: Picture,
  stencil: Stencil,
  border: [Int],
  window: Window,
  first: Offset,
) -> Offset {
  proved require qualifies_spec(stencil.region, first.dx, first.dy),
    window.contains(first.dx, first.dy)

  claim qualifies_spec(stencil.region, result.dx, result.dy)
    and window.contains(result.dx, result.dy)
  claim is_unbeaten(picture, stencil.region, border, neighbors(result, window), result)

  // A flaw that the subject surrounds may have no border.
  grid_side = min((comparisons_per_grid / max(border.size, 1)).isqrt(), most_grid_side)

  var offsets = window.intersection(stencil.leeway())
  if max(offsets.right - offsets.left, offsets.bottom - offsets.top) <= grid_side {
    return best_of_all(picture, stencil, border, window, first)
  }

  // A window with too many offsets is tried on a coarse grid, and then again around the best so
  // far.
  var best = rate(picture, border, first)
  loop {
    invariant qualifies_spec(stencil.region, best.dx, best.dy) and window.contains(best.dx, best.dy)
    invariant offsets.intersection(window) == offsets

    across = (offsets.right - offsets.left).ceil_div(grid_side)
    down = (offsets.bottom - offsets.top).ceil_div(grid_side)
    best = best_that_qualifies(stencil, rate_grid(picture, border, offsets, across, down), best)
    if across <= 1 and down <= 1 { break }
    offsets = offsets.intersection(window_around(best.offset(), max(across, down)))
  }

  for source in stencil.sources(window, listed_sources) {
    candidate = rate(picture, border, source)
    if candidate < best { best = candidate }
  }

  refined(picture, stencil, border, window, best.offset())
}

// Moves from `start` to its best neighbor in `window`, again and again, until none is better.
fn refined(
  picture: Picture,
  stencil: Stencil,
  border: [Int],
  window: Window,
  start: Offset,
) -> Offset {
  proved require qualifies_spec(stencil.region, start.dx, start.dy),
    window.contains(start.dx, start.dy)

  claim qualifies_spec(stencil.region, result.dx, result.dy)
    and window.contains(result.dx, result.dy)
  claim is_unbeaten(picture, stencil.region, border, neighbors(result, window), result)
  claim rank_of(picture, border, result) <= rank_of(picture, border, start)

  var best = start
  loop {
    next = best_of_all(picture, stencil, border, neighbors(best, window), best)
    if next == best { return best }
    best = extended(picture, stencil, border, window, best, next)
  }
}

// Doubles the step from `origin` to `start` for as long as that gives a better source. Specks can
// leave a lane of sources that's thousands of pixels long, and comparing all along it would take
// seconds.
fn extended(
  picture: Picture,
  stencil: Stencil,
  border: [Int],
  window: Window,
  origin: Offset,
  start: Offset,
) -> Offset {
  proved require qualifies_spec(stencil.region, start.dx, start.dy),
    window.contains(start.dx, start.dy)

  claim qualifies_spec(stencil.region, result.dx, result.dy)
    and window.contains(result.dx, result.dy)
  claim rank_of(picture, border, result) <= rank_of(picture, border, start)

  var best = start
  loop {
    next = Offset { dx: 2 * best.dx - origin.dx, dy: 2 * best.dy - origin.dy }
    if not (window.contains(next.dx, next.dy) and stencil.qualifies(next)) { return best }
    if rate(picture, border, next) >= rate(picture, border, best) { return best }
    best = next
  }
}

fn neighbors(source: Offset, window: Window) -> Window {
  window.intersection(window_around(source, neighborhood))
}

// Compares every source in `window`, where `first` is one.
fn best_of_all(
  picture: Picture,
  stencil: Stencil,
  border: [Int],
  window: Window,
  first: Offset,
) -> Offset {
  proved require qualifies_spec(stencil.region, first.dx, first.dy),
    window.contains(first.dx, first.dy)

  claim qualifies_spec(stencil.region, result.dx, result.dy)
    and window.contains(result.dx, result.dy)
  claim is_unbeaten(picture, stencil.region, border, window, result)
  claim rank_of(picture, border, result) <= rank_of(picture, border, first)

  candidates = rate_grid(picture, border, window.intersection(stencil.leeway()), 1, 1)
  best_that_qualifies(stencil, candidates, rate(picture, border, first)).offset()
}

// Whether no source in `window` has a smaller mismatch than `chosen`.
spec fn is_unbeaten(
  picture: Picture,
  region: Region,
  border: [Int],
  window: Window,
  chosen: Offset,
) -> Bool {
  every dx: Int, dy: Int {
    if window.contains(dx, dy) and qualifies_spec(region, dx, dy) {
      mismatch_at(picture, border, chosen.dx, chosen.dy) <= mismatch_at(picture, border, dx, dy)
    }
  }
}

// A radius of at least the default reach gives the source that no radius does, or a better one.
pub proof fn wider_is_no_worse(picture: Picture, stencil: Stencil, radius: Size, reach: Int) {
  require is_default_reach(stencil.region, reach), radius >= reach

  claim if best_source(picture, stencil, none) returns some(usual)
      and best_source(picture, stencil, radius) returns some(wide) {
    border = border_to_match(picture, stencil.region)
    rank_of(picture, border, wide) <= rank_of(picture, border, usual)
  }

  default_reach_is_unique(stencil.region, reach)
}

// It takes reading all of a source to see that it qualifies, so the best are tried first.
fn best_that_qualifies(
  stencil: Stencil,
  candidates: [Candidate],
  best_so_far: Candidate,
) -> Candidate {
  claim result == best_so_far
    or (candidates.has(result) and qualifies_spec(stencil.region, result.dx, result.dy))
  claim result <= best_so_far
  claim every it in candidates {
    if qualifies_spec(stencil.region, it.dx, it.dy) { result <= it }
  }

  for candidate in candidates.filter(it => it < best_so_far).sorted() {
    if stencil.qualifies(candidate.offset()) { return candidate }
  }

  best_so_far
}
