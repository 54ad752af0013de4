// Chooses the nearby source whose border is most like the flaw's.

import ./geometry { Offset, Point, Rect }
import ./picture { Picture }
import ./source { Flaw }

// Even a speck gets this much of a choice.
const least_radius = 32

// Returns none only if no source qualifies: within `radius` if that's given, and otherwise
// anywhere.
pub fn best_source(picture: Picture, flaw: Flaw, radius: Size?) -> Offset? {
  // No source can be further away than the picture is long.
  longest_side = max(flaw.mask.width, flaw.mask.height)
  window = offsets_within(min(radius else natural_radius(flaw, longest_side), longest_side))
  first = try flaw.first_source(window)

  border = flaw.mask.border(flaw.runs).map(point => picture.layout.index(point))
  var best = rated(picture, border, first)
  offsets = window.intersection(flaw.leeway())
  for dy in offsets.top..offsets.bottom {
    for dx in offsets.left..offsets.right {
      candidate = rated(picture, border, Offset { dx, dy })
      if candidate < best and flaw.qualifies(candidate.offset()) { best = candidate }
    }
  }

  best.offset()
}

fn offsets_within(radius: Int) -> Rect { Rect.around(Point { x: 0, y: 0 }, radius) }

// What's nearby depends on how far a source has to move to be clear of the flaw, which is little
// for a long cable and much for a broad stain. This is at least twice that far.
fn natural_radius(flaw: Flaw, longest_side: Size) -> Int {
  var half = least_radius / 2
  while half < longest_side and flaw.first_source(offsets_within(half)) is none { half *= 2 }
  2 * half
}

// The lesser of two is the better match. A tie goes to the nearer, and then by reading order.
data Candidate { mismatch: i128, distance_squared: i128, dy: Int, dx: Int }

Candidate is Ordered

fn Candidate.offset(self) -> Offset { Offset { dx: @dx, dy: @dy } }

fn rated(picture: Picture, border: [Int], offset: Offset) -> Candidate {
  Offset { dx, dy } = offset
  Candidate {
    mismatch: mismatch(picture, border, picture.layout.shift(offset)),
    distance_squared: i128(dx) * i128(dx) + i128(dy) * i128(dy),
    dy,
    dx,
  }
}

// How much the difference between the two borders varies: its variance, added up over the channels,
// times the square of the border's size. A source that's just lighter or of another tint matches
// perfectly, since blending removes that.
fn mismatch(picture: Picture, border: [Int], shift: Int) -> i128 {
  var total = i128(0)
  for channel in 0..picture.layout.channels {
    var sum = 0, squares = 0
    for pixel in border {
      at = pixel + channel
      difference = Int(picture.samples[at]) - Int(picture.samples[at + shift])
      sum += difference
      squares += difference * difference
    }

    total += i128(border.size) * i128(squares) - i128(sum) * i128(sum)
  }

  total
}
