// Rates how well the border of a source matches that of the flaw.

import parallel
import ./geometry { Offset, Window }
import ./picture { Picture }

// Two unrelated grains differ by twice as much as either does from a flat area. So if a blank
// source's mismatch only counted once, it would beat every source that has the right kind of grain.
const blank_weight = 3

// One source's mismatch, as NOTES.md defines it, times the square of the border's size.
pub spec fn mismatch_at(picture: Picture, border: [Int], dx: Int, dy: Int) -> Int {
  shift = dy * picture.layout.stride + dx * picture.layout.channels
  variance = variance_at(picture, border, shift)
  if is_blank_spec(picture, border, shift) { 3 * variance } else { variance }
}

spec fn variance_at(picture: Picture, border: [Int], shift: Int) -> Int {
  channels = picture.layout.channels
  border.size * sum_of_squares(picture, border, shift)
    - squared_sums(picture, border, shift, channels)
}

// The sum of the borders' differences in one channel.
spec fn sum_in(picture: Picture, border: [Int], shift: Int, channel: Int) -> Int {
  border.sum(pixel => picture.excess(pixel + channel, shift))
}

spec fn squared_sums(picture: Picture, border: [Int], shift: Int, channels: Int) -> Int {
  range_list(0, channels).sum(channel => squared(sum_in(picture, border, shift, channel)))
}

spec fn sum_of_squares(picture: Picture, border: [Int], shift: Int) -> Int {
  border.sum(pixel => squares_at(picture, pixel, shift, picture.layout.channels))
}

spec fn squares_at(picture: Picture, pixel: Int, shift: Int, channels: Int) -> Int {
  range_list(0, channels).sum(channel => squared(picture.excess(pixel + channel, shift)))
}

spec fn is_blank_spec(picture: Picture, border: [Int], shift: Int) -> Bool {
  first = border.first() else return false
  every pixel in border {
    picture.is_same_color_spec(pixel + shift, first + shift)
      and not picture.is_same_color_spec(pixel, first + shift)
  }
}

spec fn squared(number: Int) -> Int { number * number }

// The lesser of two is the better match. A tie goes to the nearer, and then by reading order.
pub data Candidate { mismatch: i128, distance_squared: i128, dy: Int, dx: Int }

Candidate is Ordered

pub fn Candidate.offset(self) -> Offset { Offset { dx: @dx, dy: @dy } }

pub spec fn rank_of(picture: Picture, border: [Int], source: Offset) -> (Int, Int, Int, Int) {
  Offset { dx, dy } = source
  (mismatch_at(picture, border, dx, dy), squared(dx) + squared(dy), dy, dx)
}

pub spec fn Candidate.is_rated(self, picture: Picture, border: [Int]) -> Bool {
  rank = rank_of(picture, border, @offset())
  @mismatch == rank.0 and @distance_squared == rank.1
}

pub fn rate(picture: Picture, border: [Int], offset: Offset) -> Candidate {
  claim result.offset() == offset and result.is_rated(picture, border)

  rate_row(picture, border, offset, 1, 1)[0]
}

// Rates the offsets that are `across` apart in rows that are `down` apart.
pub fn rate_grid(
  picture: Picture,
  border: [Int],
  offsets: Window,
  across: Int,
  down: Int,
) -> List<Candidate> {
  require across >= 1, down >= 1

  claim every it in result {
    offsets.contains(it.dx, it.dy) and it.is_rated(picture, border)
  }

  claim if across == 1 and down == 1 {
    every dx: Int, dy: Int {
      if offsets.contains(dx, dy) {
        any it in result { it.dx == dx and it.dy == dy }
      }
    }
  }

  columns = (offsets.right - offsets.left).ceil_div(across)
  rows = parallel.filled_by((offsets.bottom - offsets.top).ceil_div(down), row => {
    start = Offset { dx: offsets.left, dy: offsets.top + row * down }
    rate_row(picture, border, start, across, columns)
  })

  grid = rows.flatten()
  prove every dx: Int, dy: Int {
    if across == 1 and down == 1 and offsets.contains(dx, dy) {
      it = rows[dy - offsets.top][dx - offsets.left]
      it.dx == dx and it.dy == dy and grid.has(it)
    }
  }

  grid
}

// Rates `count` offsets that are `step` apart in a row. Doing them together reads the picture along
// its rows, which is faster than going around one source after another.
//
// A mismatch is how much the difference between the two borders varies: its variance, added up over
// the channels, times the square of the border's size. A source that's just lighter or of another
// tint matches perfectly, since blending removes that. A blank one's mismatch counts for more.
fn rate_row(
  picture: Picture,
  border: [Int],
  start: Offset,
  step: Int,
  count: Size,
) -> List<Candidate> {
  claim result.size == count
  claim every i, it in result { it.dx == start.dx + i * step and it.dy == start.dy }
  claim every it in result { it.is_rated(picture, border) }

  layout = picture.layout
  (sums, squares) = differences(picture, border, layout.shift(start), step * layout.channels, count)
  List.filled_by(count, i => {
    (dx, dy) = (start.dx + i * step, start.dy)
    variance = i128(border.size) * i128(squares[i]) - sums.sum(it => i128(it[i]) * i128(it[i]))

    // On a plain backdrop, leaving out the perfect matches saves reading each source again.
    is_weighted = variance != 0 and is_blank(picture, border, layout.shift(Offset { dx, dy }))
    Candidate {
      mismatch: if is_weighted { blank_weight * variance } else { variance },
      distance_squared: i128(dx) * i128(dx) + i128(dy) * i128(dy),
      dy,
      dx,
    }
  })
}

// For each of `count` sources that are `step` samples apart, returns the sum of the borders'
// differences in each channel, and the sum of their squares in all.
fn differences(
  picture: Picture,
  border: [Int],
  shift: Int,
  step: Size,
  count: Size,
) -> (List<List<Int>>, List<Int>) {
  claim result.0.size == picture.layout.channels and result.1.size == count
  claim every channel, it in result.0 {
    it.size == count
      and every i in 0..count { it[i] == sum_in(picture, border, shift + i * step, channel) }
  }

  claim every i in 0..count {
    result.1[i] == sum_of_squares(picture, border, shift + i * step)
  }

  Picture { samples, layout } = picture
  var sums = List.filled(layout.channels, List.filled(count, 0)), squares = List.filled(count, 0)
  for done, pixel in border {
    // Each source has the sums that it would by itself, over the pixels that are done.
    invariant every i in 0..count {
      squares[i] == sum_of_squares(picture, border[..done], shift + i * step)
    }

    invariant every c, it in sums {
      it.size == count and every i in 0..count {
        it[i] == sum_in(picture, border[..done], shift + i * step, c)
      }
    }

    spec (sums_before, squares_before) = (sums, squares)
    for channel in 0..layout.channels {
      invariant every c, it in sums {
        it.size == count and every i in 0..count {
          it[i]
            == sums_before[c][i]
              + if c < channel { picture.excess(pixel + c, shift + i * step) } else { 0 }
        }
      }

      invariant every i in 0..count {
        squares[i] == squares_before[i] + squares_at(picture, pixel, shift + i * step, channel)
      }

      at = pixel + channel
      add_differences(samples[at], samples[at + shift..], step, edit sums[channel], edit squares)
    }
  }

  (sums, squares)
}

fn add_differences(target: u16, sources: [u16], step: Size, edit sums: [Int], edit squares: [Int]) {
  require squares.size == sums.size

  claim every i in 0..sums.size {
    excess = Int(target) - Int(sources.get(i * step) else 0)
    sums[i] == (old sums)[i] + excess and squares[i] == (old squares)[i] + squared(excess)
  }

  for i in 0..sums.size {
    difference = Int(target) - Int(sources[i * step])
    sums[i] += difference
    squares[i] += difference * difference
  }
}

// Whether the border of the source that's `shift` samples further on is all one color, which no
// pixel of the flaw's own border has.
fn is_blank(picture: Picture, border: [Int], shift: Int) -> Bool {
  claim result == is_blank_spec(picture, border, shift)

  first = border.first() else return false
  color = first + shift
  border.all(
    it => picture.is_same_color(it + shift, color) and not picture.is_same_color(it, color)
  )
}
