import /tests/support/model { PlainFlaw, plain_mismatch }
import /tests/support/photos { Channels, Photo, noise }
import /tests/support/sketches { Scribble, Side, Sketch }
import ./geometry { Point }
import ./matched_border { thinned }
import ./reach { is_usable }
import ./region { Region }
import ./scene { Scene }

// Searches for one source for all of a scene's flawed pixels.
pub fn search_in(photo: Photo, scene: Scene, radius: Size?) -> Offset? {
  region = Region.whole(scene)
  obstacles = region.obstacles()
  stencil = Stencil.of(region, obstacles) else panic("the mask is empty")
  best_source(photo.picture(), stencil, radius)
}

fn search(photo: Photo, sketch: Sketch, radius: Size? = none) -> Offset? {
  search_in(photo, sketch.scene(), radius)
}

test "it chooses what a plain search does" (scribble: Scribble, channels: Channels, radius: u8?) {
  sketch = scribble.sketch()

  // The fewer levels a picture has, the more of its sources tie.
  levels = each(65_536, 2, 1)
  photo = Photo.of(sketch, channels, (x, y, channel) => noise(x, y, channel) % levels)
  limit = radius.map(it => Int(it % 21))
  expect search(photo, sketch, limit) == PlainFlaw.of(sketch).best_source(photo, limit else 20)
}

test "it chooses what a plain search does, out to the default reach" (x: u8, y: u8, seed: u8) {
  sketch = Sketch.of(90, 90, (across, down) => across == x % 90 and down == y % 90)
  photo = Photo.of(sketch, 1, (across, down, _) => noise(across, down, seed))
  expect search(photo, sketch) == PlainFlaw.of(sketch).best_source(photo, 32)
}

test "it chooses what a plain search does, beside a flat area or in one" (
  scribble: Scribble,
  channels: Channels,
  edge: Side,
  seed: u8,
) {
  set_time_limit(120s)
  drawn = scribble.sketch()
  sketch = Sketch.of(45, drawn.height, (x, y) => drawn.is_masked(x, y))

  // With two levels, a border often has each of a color's samples, though not in one pixel. The
  // area may have grain in one channel, or a stray pixel here and there.
  levels = each(65_536, 2)
  (grainy_channel, has_strays) = (Int(seed % 16), seed % 3 == 0)
  photo = Photo.of(sketch, channels, (x, y, channel) => {
    is_stray = has_strays and noise(x, y, seed) % 32 == 0
    is_flat = x >= edge and channel + 1 != grainy_channel and not is_stray
    (if is_flat { noise(seed, 99, channel) } else { noise(x, y, channel) }) % levels
  })

  expect search(photo, sketch, 32) == PlainFlaw.of(sketch).best_source(photo, 32)
}

test "a blank source's mismatch counts just three times, and a tie goes to the nearer" {
  // Against the flaw's border of 1, 1, 2 and 2, a blank source has a mismatch of 4.
  (blank, of_11, of_12) = ([9, 9, 9, 9, 9], [1, 2, 0, 2, 4], [1, 1, 0, 2, 4])
  (near, far, dx) = each((blank, of_12, 6), (of_12, blank, 6), (blank, of_11, 12))
  row = [1, 1, 0, 2, 2, 99][..] + near + [99] + far
  sketch = Sketch.of(row.size, 1, (x, _) => x == 2)
  photo = Photo.of(sketch, 1, (x, _, _) => if x % 6 == 2 { 500 } else { row[x] })
  expect search(photo, sketch) == Offset { dx, dy: 0 }
}

test "in a long border, only the pixels that are matched decide whether a source is blank" {
  // A cable from edge to edge, with white above it and grain below.
  sketch = Sketch.of(4100, 15, (_, y) => y == 7)
  border = sketch.region().border()
  matched = Set.of(thinned(border))
  is_matched = each(false, true)
  odd = border.first_where(point => matched.has(point) == is_matched) else panic("there's none")

  // Either one pixel of the flaw's border is white, or one of the white source's isn't.
  odd_row = odd.y - each(0, 5)
  photo = Photo.of(sketch, 1, (x, y, _) => {
    if (y < 5) != (x == odd.x and y == odd_row) { 65_535 } else { noise(x, y, 0) / 2 }
  })

  expect (search(photo, sketch) == Offset { dx: 0, dy: -5 }) == is_matched
}

test "the same texture is found under other light" {
  sketch = Sketch.of(60, 40, (x, y) => 10 <= x < 14 and 10 <= y < 14)
  photo = Photo.of(sketch, 3, (x, y, channel) => {
    if x < 25 {
      noise(x, y, channel) / 8
    } else {
      noise(x - 27, y - 9, channel) / 8 + 9000 * channel
    }
  })

  expect search(photo, sketch) == Offset { dx: 27, dy: 9 }
}

test "where all match alike, the nearest wins" {
  sketch = Sketch.of(30, 30, (x, y) => 10 <= x < 20 and y == 15)
  expect search(Photo.of(sketch, 1, (_, _, _) => 500), sketch) == Offset { dx: 0, dy: -3 }
}

test "nearness is measured in a straight line" {
  // Five pixels straight up would do too, and is as many steps away.
  sketch = Sketch.of(40, 40, (x, y) => x == y and 10 <= x < 30)
  expect search(Photo.of(sketch, 1, (_, _, _) => 500), sketch) == Offset { dx: 2, dy: -3 }
}

test "a tie goes to the higher, and then to the one further left" {
  // A speck in the middle, one near the top, and one in a picture of a single row.
  (height, y, expected) = each(
    (15, 7, Offset { dx: 0, dy: -3 }),
    (15, 2, Offset { dx: -3, dy: 0 }),
    (1, 0, Offset { dx: -3, dy: 0 }),
  )

  sketch = Sketch.of(15, height, (across, down) => across == 7 and down == y)
  expect search(Photo.of(sketch, 1, (_, _, _) => 500), sketch) == expected
}

// Noise, with a copy of the flaw's border at `offset`. No other source matches, or comes close.
fn with_match_at(sketch: Sketch, offset: Offset) -> Photo {
  var photo = Photo.of(sketch, 1, noise)
  for point in sketch.region().border() {
    at = (point.y + offset.dy) * photo.layout.stride + point.x + offset.dx
    photo.samples[at] = u16(noise(point.x, point.y, 0))
  }

  photo
}

test "a speck's search reaches 32 pixels to each side and corner, and no further" {
  sketch = Sketch.of(81, 81, (x, y) => x == 40 and y == 40)
  (across, down) = (each(-1, 0, 1), each(-1, 0, 1))
  if across == 0 and down == 0 { return }

  edge = Offset { dx: 32 * across, dy: 32 * down }
  expect search(with_match_at(sketch, edge), sketch) == edge

  beyond = Offset { dx: 33 * across, dy: 33 * down }
  photo = with_match_at(sketch, beyond)
  expect search(photo, sketch) != beyond
  expect search(photo, sketch, 33) == beyond
}

test "the reach is doubled until it's twice as far as the nearest source" {
  (nearest, reach) = each((16, 32), (17, 64), (32, 64), (33, 128), (64, 128))

  // A bar along a picture that's one pixel thick, which has to move by its length and its border.
  (across, down) = each((1, 0), (-1, 0), (0, 1), (0, -1))
  sketch = Sketch.of(1 + 500 * across.abs(), 1 + 500 * down.abs(), (x, y) => {
    200 <= x + y < 200 + nearest - 2
  })

  bar = PlainFlaw.of(sketch)
  expect bar.sources(nearest - 1).is_empty() and not bar.sources(nearest).is_empty()

  edge = Offset { dx: reach * across, dy: reach * down }
  expect search(with_match_at(sketch, edge), sketch) == edge

  beyond = Offset { dx: (reach + 1) * across, dy: (reach + 1) * down }
  expect search(with_match_at(sketch, beyond), sketch) != beyond
}

test "every offset within 32 pixels is tried, however long the border is" {
  sketch = Sketch.of(2200, 71, (x, y) => 40 <= x < 2160 and y == 35)
  offset = Offset { dx: 31, dy: -19 }
  expect search(with_match_at(sketch, offset), sketch) == offset
}

test "the search reaches as far as the flaw needs, unless the caller limits it" {
  sketch = Sketch.of(200, 1, (x, _) => x < 99)
  photo = Photo.of(sketch, 1, noise)
  expect search(photo, sketch) == Offset { dx: 99, dy: 0 }
  expect search(photo, sketch, 99) == Offset { dx: 99, dy: 0 }
  expect search(photo, sketch, 98) is none
  expect search(photo, sketch, 1 << 56) == search(photo, sketch)
}

test "a match that lies between the coarse grid's offsets is found" {
  sketch = Sketch.of(1000, 1, (x, _) => 10 <= x < 14)
  dx = each(700..704)

  // A slope that steepens along the row, so that it's like the flaw's in just one place.
  photo = Photo.of(sketch, 1, (x, _, _) => {
    along = if x < 30 { x + dx } else { x }
    if along < 600 { 0 } else { min((along - 600) * (along - 600), 65_535) }
  })

  expect search(photo, sketch, 1000) == Offset { dx, dy: 0 }
}

test "a thick cable's match is found between the coarse grid's rows" {
  // It runs from the left edge to the right, so it can only move up or down. The grid has
  // every second row of the shorter picture, and every third of the taller.
  sketch = Sketch.of(8, each(640, 900), (_, y) => 10 <= y < 150)
  dy = each(450..453)

  // A slope that steepens down the picture, so that it's like the flaw's in just one place.
  photo = Photo.of(sketch, 1, (_, y, _) => {
    along = if y < 200 { y + dy } else { y }
    if along < 400 { 0 } else { (along - 400) * (along - 400) / 4 }
  })

  expect search(photo, sketch) == Offset { dx: 0, dy }
}

test "a match is found between both the coarse grid's rows and its columns" {
  sketch = Sketch.of(300, 540, (x, y) => x == 5 and y == 5)
  offset = Offset { dx: each(200..202), dy: each(400..403) }

  // A bowl, whose slope is like the flaw's in just one place. It's cut off where it would be white.
  photo = Photo.of(sketch, 1, (x, y, _) => {
    (across, down) = if x < 10 and y < 10 {
      (x - 5, y - 5)
    } else {
      (x - 5 - offset.dx, y - 5 - offset.dy)
    }

    min((across + 30).pow(2) + (down + 30).pow(2), 65_535)
  })

  expect search(photo, sketch, 600) == offset
}

type Period = Int where 2 <= it <= 16
type Length = Int where 1 <= it <= 80
type Widening = Int where 0 <= it <= 400

// A flaw on a square of cloth, whose weave repeats across and down, on a plain backdrop.
data Cloth { across: Period, down: Period, half_side: u8, has_grain: Bool, flaw: (Length, Length) }

fn Cloth.sketch(self) -> Sketch {
  Sketch.of(600, 600, (x, y) => 0 <= x - 260 < @flaw.0 and 0 <= y - 260 < @flaw.1)
}

fn Cloth.sample(self, x: Int, y: Int) -> Int {
  is_on_cloth = max((x - 260).abs(), (y - 260).abs()) <= @half_side
  level = if is_on_cloth { 26_000 + noise(x % @across, y % @down, 0) / 8 } else { 30_000 }
  if @has_grain { level + noise(x, y, 1) / 256 } else { level }
}

// The flaw's nearest source is across its shorter side and its border.
fn Cloth.default_reach(self) -> Int {
  var reach = 32
  while reach < 2 * (min(@flaw.0, @flaw.1) + 2) { reach *= 2 }
  reach
}

test "widening the search beyond the default never gives a worse source" (
  cloth: Cloth,
  widening: Widening,
) {
  set_time_limit(120s)
  sketch = cloth.sketch()
  photo = Photo.of(sketch, 1, (x, y, _) => cloth.sample(x, y))
  border = sketch.region().border()
  ranks = [none, cloth.default_reach() + widening].map(radius => {
    source = search(photo, sketch, radius) else panic("there's no source")
    Offset { dx, dy } = source
    (plain_mismatch(photo, border, source), dx * dx + dy * dy, dy, dx)
  })

  expect ranks[1] <= ranks[0]
}

test "no source within 16 pixels of the chosen one matches better" (
  cloth: Cloth,
  radius: Widening?,
) {
  set_time_limit(120s)
  sketch = cloth.sketch()
  photo = Photo.of(sketch, 1, (x, y, _) => cloth.sample(x, y))
  chosen = search(photo, sketch, radius) else return

  region = sketch.region()
  obstacles = region.obstacles()
  stencil = Stencil.of(region, obstacles) else panic("the mask is empty")
  border = border_to_match(photo.picture(), stencil)
  best = rate(photo.picture(), border, chosen)
  near = window_around(chosen, 16).intersection(stencil.leeway())
  for other in rate_grid(photo.picture(), border, near, 1, 1) {
    is_allowed = is_usable(stencil, radius else cloth.default_reach(), other.offset())
    if is_allowed { expect best <= other }
  }
}

test "better sources are followed 16 pixels at a time, past the default reach but not the radius" {
  // A speck in a picture that's one pixel thick. Each copy of its border is more faithful than the
  // last, and the coarse grid steps over most of them.
  (across, down) = each((1, 0), (-1, 0), (0, 1), (0, -1))
  sketch = Sketch.of(1 + 6000 * across.abs(), 1 + 6000 * down.abs(), (x, y) => x + y == 3000)
  radius = each(2015, 2016, 2999)
  photo = Photo.of(sketch, 1, (x, y, _) => {
    along = (x + y - 3000) * (across + down) + 2
    (copies, place) = (along.floor_div(16), along.floor_mod(16))
    if copies == 0 or (2 <= copies <= 150 and place < 5) {
      error = if copies == 0 or place > 0 { 0 } else { 151 - copies }
      noise(place, 0, 1) / 2 + error
    } else {
      noise(x, y, 0)
    }
  })

  furthest = 16 * min(radius / 16, 150)
  expect search(photo, sketch, radius) == Offset { dx: furthest * across, dy: furthest * down }
}

test "a good source nearby doesn't hide a better one between the coarse grid's offsets" {
  sketch = Sketch.of(1000, 1, (x, _) => 10 <= x < 14)
  dx = each(700..704)

  // The flaw's slope is at `dx`. Its border is also 21 pixels away, with one sample a level off.
  // The coarse grid steps over that, and would lose its way to `dx` if it started from there.
  var photo = Photo.of(sketch, 1, (x, _, _) => {
    along = if x < 20 { x + dx } else { x }
    if along < 600 { 0 } else { min((along - 600) * (along - 600), 65_535) }
  })

  for x in [8, 9, 14, 15] { photo.samples[x + 21] = photo.samples[x] }
  photo.samples[8 + 21] += 1

  expect search(photo, sketch) == Offset { dx: 21, dy: 0 }
  expect search(photo, sketch, 1000) == Offset { dx, dy: 0 }
}

test "the only source is found, even if the coarse grid misses it" {
  // The mask fits only at the far end of the row, and there are too many offsets to rate them all.
  length = each(600..604)
  sketch = Sketch.of(2 * length + 2, 1, (x, _) => x < length)
  expect search(Photo.of(sketch, 1, noise), sketch) == Offset { dx: length, dy: 0 }
}

type Move = Int where 3 <= it <= 99

// Specks so dense that hardly any offset gives a source, placed so that those in `spared` do.
fn dust_sparing(spared: [Offset], seed: Int) -> Sketch {
  var sketch = Sketch.of(400, 400, (_, _) => false)
  for i in 0..1500 {
    (x, y) = (noise(i, 0, seed) % 298, noise(i, 1, seed) % 298)
    is_in_the_way = spared.any(it => {
      is_near_mask(sketch, x + it.dx, y + it.dy) or is_near_mask(sketch, x - it.dx, y - it.dy)
    })

    if not is_in_the_way { sketch.bytes[y * 400 + x] = 255 }
  }

  sketch
}

fn is_near_mask(sketch: Sketch, x: Int, y: Int) -> Bool {
  steps = [-2, -1, 0, 1, 2]
  steps.any(down => steps.any(across => sketch.is_masked(x + across, y + down)))
}

test "the best of a few sources is chosen, wherever they lie" (moves: [(Move, Move); 3], seed: u8) {
  set_time_limit(120s)
  spared = moves.map(((dx, dy)) => Offset { dx, dy })
  sketch = dust_sparing(spared, seed)
  expect search(with_match_at(sketch, spared[0]), sketch, 99) == spared[0]
}

test "every source is compared, if there are up to 256" {
  // These have a dx from 600 to 855, and the coarse grid only has every fourth.
  sketch = Sketch.of(1457, 1, (x, _) => x < 600)
  offset = Offset { dx: each(600, 601, 727, 854, 855), dy: 0 }
  expect search(with_match_at(sketch, offset), sketch) == offset
}

test "a closed loop only has a source if it can move clear of itself" {
  (side, has_source) = each((100, true), (60, false))
  sketch = Sketch.ring(20, 20, side)
  expect (search(Photo.of(sketch, 1, noise), sketch) is not none) == has_source
}
