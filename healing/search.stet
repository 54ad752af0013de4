// Chooses the nearby source whose border is most like the flaw's.

import ./geometry { Offset, Window, window_around }
import ./matched_border { border_to_match, max_border }
import ./picture { Picture }
import ./rating { Candidate, mismatch_at, rank_of, rate, rate_grid }
import ./reach {
  Reach, default_reach, default_reach_is_unique, has_no_source_within, is_default_reach, is_within,
  is_within_default_reach, least_radius, may_choose, reach_for,
}
import ./source { Stencil, qualifies_spec }

// A longer border makes each offset dearer to rate, so it gets a grid with fewer of them. That
// bounds the time that a grid takes.
const least_grid_side = 2 * least_radius + 1
const most_grid_side = 257
const comparisons_per_grid = max_border * least_grid_side * least_grid_side

// A mask of many pieces may leave so few sources that a coarse grid lands on none. So this many are
// rated whether they're on it or not.
const listed_sources = 256

// A coarse grid may be out of step with a weave, so every source this near its choice is compared.
const neighborhood = 16

// Returns none only if no source qualifies: within `radius` if that's given, and otherwise
// anywhere.
pub fn best_source(picture: Picture, stencil: Stencil, radius: Size?) -> Offset? {
  claim if result is some(it) {
    qualifies_spec(stencil.region, it.dx, it.dy) and is_within(radius, it.dx, it.dy)
  }

  claim if result is some(it) and radius is none {
    is_within_default_reach(stencil.region, it.dx, it.dy)
  }

  claim if result is none { has_no_source_within(stencil.region, radius) }

  // No source within 16 pixels of it, that the search was allowed to use, has a smaller mismatch.
  claim if result is some(it) {
    matched = border_to_match(picture, stencil)
    every dy in it.dy - 16..it.dy + 17 {
      every dx in it.dx - 16..it.dx + 17 {
        if may_choose(stencil.region, radius, dx, dy) {
          mismatch_at(picture, matched, it.dx, it.dy) <= mismatch_at(picture, matched, dx, dy)
        }
      }
    }
  }

  full_reach = try reach_for(stencil, radius)
  proof if radius is none { default_reach_is_unique(stencil.region, full_reach.radius) }
  border = border_to_match(picture, stencil)
  search = Search { picture, stencil, border, reach: full_reach }
  best = search.run()

  // A wider reach has a coarser grid, which may step over what the default one finds. Neither
  // search starts from the other's answer, since that would change where it looks closely.
  if radius is not none and default_reach(stencil, radius) is some(usual_reach) {
    usual = Search { ..search, reach: usual_reach }.run()

    // It may have neighbors that are beyond the default reach.
    if search.rate(usual) < search.rate(best) { return search.follow_better_neighbors(usual) }
  }

  best
}

// A radius of at least the default reach gives the source that no radius does, or a better one.
pub proof fn wider_is_no_worse(picture: Picture, stencil: Stencil, radius: Size, reach: Int) {
  require is_default_reach(stencil.region, reach), radius >= reach

  claim if best_source(picture, stencil, none) returns some(usual)
      and best_source(picture, stencil, radius) returns some(wide) {
    border = border_to_match(picture, stencil)
    rank_of(picture, border, wide) <= rank_of(picture, border, usual)
  }

  default_reach_is_unique(stencil.region, reach)
}

// The search for one flaw's source within one reach. `border` is what sources are matched on.
type Search { picture: Picture, stencil: read Stencil, border: [Int], reach: Reach }

spec fn Search.allows(self, source: Offset) -> Bool { @reach.allows(@stencil.region, source) }

// Whether no source in `window` has a smaller mismatch than `chosen`.
spec fn Search.is_unbeaten(self, chosen: Offset, window: Window) -> Bool {
  every dx: Int, dy: Int {
    if window.contains(dx, dy) and qualifies_spec(@stencil.region, dx, dy) {
      mismatch_at(@picture, @border, chosen.dx, chosen.dy) <= mismatch_at(@picture, @border, dx, dy)
    }
  }
}

// Returns the best source that it finds, which is the very best if one grid holds all the offsets.
fn Search.run(self) -> Offset {
  proved require @allows(@reach.start)

  claim @allows(result) and @is_unbeaten(result, @neighbors(result))

  // A flaw that the subject surrounds may have no border.
  grid_side = min((comparisons_per_grid / max(@border.size, 1)).isqrt(), most_grid_side)

  window = @reach.window()
  offsets = window.intersection(@stencil.leeway())
  prove @reach.includes(window) and @reach.includes(offsets)
  if max(offsets.right - offsets.left, offsets.bottom - offsets.top) <= grid_side {
    return @compare_all(window, @reach.start)
  }

  var best = @coarse_to_fine(offsets, grid_side)
  for source in @stencil.sources(window, listed_sources) {
    invariant @allows(best.offset())

    candidate = @rate(source)
    if candidate < best { best = candidate }
  }

  @follow_better_neighbors(best.offset())
}

// Returns the best of all the sources in `window`, where `start` is one.
fn Search.compare_all(self, window: Window, start: Offset) -> Offset {
  proved require @allows(start), @reach.includes(window), window.contains(start.dx, start.dy)

  claim @allows(result) and window.contains(result.dx, result.dy)
  claim @is_unbeaten(result, window)
  claim rank_of(@picture, @border, result) <= rank_of(@picture, @border, start)

  candidates = rate_grid(@picture, @border, window.intersection(@stencil.leeway()), 1, 1)
  @best_that_qualifies(candidates, @rate(start)).offset()
}

// Tries `offsets` on a coarse grid, and then on finer ones around the best so far.
fn Search.coarse_to_fine(self, offsets: Window, grid_side: Int) -> Candidate {
  proved require @allows(@reach.start), @reach.includes(offsets)

  claim @allows(result.offset())

  var best = @rate(@reach.start), window = offsets
  loop {
    invariant @allows(best.offset()) and @reach.includes(window)

    across = (window.right - window.left).ceil_div(grid_side)
    down = (window.bottom - window.top).ceil_div(grid_side)
    best = @best_that_qualifies(rate_grid(@picture, @border, window, across, down), best)
    if across <= 1 and down <= 1 { return best }
    window = window.intersection(window_around(best.offset(), max(across, down)))
  }
}

// Moves from `start` to its best neighbor, again and again, until none is better.
fn Search.follow_better_neighbors(self, start: Offset) -> Offset {
  proved require @allows(start)

  claim @allows(result) and @is_unbeaten(result, @neighbors(result))
  claim rank_of(@picture, @border, result) <= rank_of(@picture, @border, start)

  var best = start
  loop {
    next = @compare_all(@neighbors(best), best)
    if next == best { return best }
    best = @lengthen_step(best, next)
  }
}

// Doubles the step from `origin` to `start` for as long as that gives a better source. Specks can
// leave a lane of sources that's thousands of pixels long, and comparing all along it would take
// seconds.
fn Search.lengthen_step(self, origin: Offset, start: Offset) -> Offset {
  proved require @allows(start)

  claim @allows(result)
  claim rank_of(@picture, @border, result) <= rank_of(@picture, @border, start)

  var best = start
  loop {
    next = Offset { dx: 2 * best.dx - origin.dx, dy: 2 * best.dy - origin.dy }
    if not (@reach.window().contains(next.dx, next.dy) and @stencil.qualifies(next)) { return best }
    if @rate(next) >= @rate(best) { return best }
    best = next
  }
}

// A grid is rated without asking which of its offsets qualify. Trying the best first means that
// only those that would win have to be checked.
fn Search.best_that_qualifies(self, candidates: [Candidate], best_so_far: Candidate) -> Candidate {
  claim result == best_so_far
    or (candidates.has(result) and qualifies_spec(@stencil.region, result.dx, result.dy))
  claim result <= best_so_far
  claim every it in candidates {
    if qualifies_spec(@stencil.region, it.dx, it.dy) { result <= it }
  }

  for candidate in candidates.filter(it => it < best_so_far).sorted() {
    if @stencil.qualifies(candidate.offset()) { return candidate }
  }

  best_so_far
}

fn Search.neighbors(self, source: Offset) -> Window {
  @reach.window().intersection(window_around(source, neighborhood))
}

fn Search.rate(self, source: Offset) -> Candidate { rate(@picture, @border, source) }
