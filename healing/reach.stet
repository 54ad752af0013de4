// How far from the flaw a source may be: the caller's radius, or else a reach that grows with the
// flaw.

import ./geometry { Offset, Window, window_around }
import ./region { Region }
import ./source { Stencil, qualifies_spec }

// Even a speck gets this much of a choice.
pub const least_radius = 32

pub spec fn is_within(radius: Size?, dx: Int, dy: Int) -> Bool {
  if radius is some(limit) { -limit <= dx <= limit and -limit <= dy <= limit } else { true }
}

pub spec fn has_no_source_within(region: Region, radius: Size?) -> Bool {
  every dx: Int, dy: Int {
    not (is_within(radius, dx, dy) and qualifies_spec(region, dx, dy))
  }
}

// Whether the search reaches this far when the caller gives no radius: 32 pixels, doubled until
// that's at least twice as far as the nearest source.
pub spec fn is_default_reach(region: Region, reach: Int) -> Bool {
  is_doubled_from(32, reach)
    and not is_blocked_out_to(region, reach / 2)
    and (reach == 32 or is_blocked_out_to(region, reach / 4))
}

// Whether no source is within `reach` pixels, both across and down.
spec fn is_blocked_out_to(region: Region, reach: Int) -> Bool {
  every dy in -reach..reach + 1 {
    every dx in -reach..reach + 1 { not qualifies_spec(region, dx, dy) }
  }
}

spec fn is_doubled_from(start: Int, number: Int) -> Bool {
  number == start or (number > 0 and number % 2 == 0 and is_doubled_from(start, number / 2))
}

pub spec fn is_within_default_reach(region: Region, dx: Int, dy: Int) -> Bool {
  any reach: Int {
    is_default_reach(region, reach) and max(dx.abs(), dy.abs()) <= reach
  }
}

// Whether a source qualifies, and the search reaches it.
pub spec fn may_choose(region: Region, radius: Size?, dx: Int, dy: Int) -> Bool {
  qualifies_spec(region, dx, dy)
    and if radius is none {
      is_within_default_reach(region, dx, dy)
    } else {
      is_within(radius, dx, dy)
    }
}

// How far a search goes, both across and down. `start` is a source within that, which qualifies.
pub data Reach { radius: Int, start: Offset }

pub fn Reach.window(self) -> Window { offsets_within(@radius) }

fn offsets_within(radius: Int) -> Window { window_around(Offset { dx: 0, dy: 0 }, radius) }

// Whether a source qualifies, and is within this reach.
pub spec fn Reach.allows(self, region: Region, source: Offset) -> Bool {
  qualifies_spec(region, source.dx, source.dy)
    and -@radius <= source.dx <= @radius
    and -@radius <= source.dy <= @radius
}

pub spec fn Reach.includes(self, window: Window) -> Bool {
  -@radius <= min(window.left, window.top) and max(window.right, window.bottom) <= @radius + 1
}

// Reaches as far as `radius` if that's given, and otherwise as far as the flaw needs. Returns none
// if that has no source.
pub fn reach_for(stencil: Stencil, radius: Size?) -> Reach? {
  claim if result is some(it) {
    it.allows(stencil.region, it.start)
      and if radius is none {
        is_default_reach(stencil.region, it.radius)
      } else {
        radius == it.radius
      }
  }

  claim if result is none { has_no_source_within(stencil.region, radius) }

  given = radius else return default_reach(stencil, none)
  Reach { radius: given, start: try stencil.sources(offsets_within(given), 1).first() }
}

// Reaches at least twice as far as a source has to move to be clear of the flaw, which is little
// for a long cable and much for a broad stain. Returns none as soon as that would pass `limit`.
pub fn default_reach(stencil: Stencil, limit: Size?) -> Reach? {
  claim if result is some(it) {
    is_default_reach(stencil.region, it.radius)
      and is_within(limit, it.radius, it.radius)
      and stencil.sources(offsets_within(it.radius / 2), 1).first() == it.start
      and it.allows(stencil.region, it.start)
  }

  claim if result is none and limit is none { has_no_source_within(stencil.region, none) }
  claim if result is none {
    every reach: Int {
      not (is_default_reach(stencil.region, reach) and is_within(limit, reach, reach))
    }
  }

  leeway = stencil.leeway()
  var half = least_radius / 2
  loop {
    invariant is_doubled_from(32, 2 * half) and half >= 16
    invariant half == 16 or is_blocked_out_to(stencil.region, half / 2)

    prove every reach: Int {
      if is_default_reach(stencil.region, reach) { 2 * half <= reach }
    } by {
      reach_is_at_least(stencil.region, reach, 2 * half)
    }

    if limit is some(most) and 2 * half > most { return none }
    window = offsets_within(half)
    if stencil.sources(window, 1).first() is some(start) {
      return Reach { radius: 2 * half, start }
    }

    if window.intersection(leeway) == leeway { return none }
    half *= 2
  }
}

// Whether a source qualifies, and is within `radius` if that's given. The offset may be any at all.
pub fn is_usable(stencil: Stencil, radius: Size?, source: Offset) -> Bool {
  is_too_far = radius is some(limit) and not offsets_within(limit).contains(source.dx, source.dy)
  not is_too_far and stencil.qualifies(source)
}

pub proof fn default_reach_is_unique(region: Region, reach: Int) {
  require is_default_reach(region, reach)

  claim every other: Int {
    if is_default_reach(region, other) { other == reach }
  } by {
    reach_is_at_least(region, reach, other)
    reach_is_at_least(region, other, reach)
  }
}

// The doubling doesn't stop short of `step`, if the step before it found no source.
proof fn reach_is_at_least(region: Region, reach: Int, step: Int) {
  require is_default_reach(region, reach), is_doubled_from(32, step)
  require step == 32 or is_blocked_out_to(region, step / 4)

  claim step <= reach

  doublings_are_apart(reach, step)
}

proof fn doublings_are_apart(less: Int, more: Int) {
  require is_doubled_from(32, less), is_doubled_from(32, more)

  claim less >= 32 and if less < more { 2 * less <= more }

  if less != 32 and more != 32 { doublings_are_apart(less / 2, more / 2) }
}
