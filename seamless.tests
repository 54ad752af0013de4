import ./healing/photos { Channels, Photo, noise }
import ./healing/sketches { Scribble, Sketch }

fn Photo.heal(edit self, sketch: Sketch, options: Options = Options {}) -> Repair {
  heal(edit @samples, @layout, sketch.bytes, options)
}

fn square() -> Sketch { Sketch.of(30, 24, (x, y) => 10 <= x < 16 and 9 <= y < 14) }

// Solves Poisson's equation as it's written in a textbook, by Gaussian elimination: each masked
// pixel differs from its neighbors, in total, by as much as its source does from theirs.
fn plain_repair(photo: Photo, sketch: Sketch, source: Offset, channel: Int) -> List<F64> {
  points = sketch.masked_points()
  n = points.size
  var rows = List.filled(n, List.filled(n + 1, 0.0))
  for i, p in points {
    for (x, y) in [(p.x - 1, p.y), (p.x + 1, p.y), (p.x, p.y - 1), (p.x, p.y + 1)] {
      if not sketch.contains(x, y) { continue }
      rows[i][i] += 1.0
      rows[i][n] += F64(photo.at(p.x + source.dx, p.y + source.dy, channel))
      rows[i][n] -= F64(photo.at(x + source.dx, y + source.dy, channel))
      if points.find_where(q => q.x == x and q.y == y) is some(j) {
        rows[i][j] = -1.0
      } else {
        rows[i][n] += F64(photo.at(x, y, channel))
      }
    }
  }

  for i in 0..n {
    for j in 0..n {
      if j == i or rows[j][i] == 0.0 { continue }
      factor = rows[j][i] / rows[i][i]
      for k in i..=n { rows[j][k] -= factor * rows[i][k] }
    }
  }

  List.filled_by(n, i => rows[i][n] / rows[i][i])
}

test "a repair solves Poisson's equation, and changes nothing else" (
  scribble: Scribble,
  channels: Channels,
) {
  sketch = scribble.sketch()
  before = Photo.of(sketch, channels, noise)
  sources = sketch.sources(20)
  var photo = copy before
  if sources.is_empty() {
    expect photo.heal(sketch) fails :no_source
    expect photo == before
    return
  }

  repair = photo.heal(sketch)
  expect sources.has(repair.source)

  var expected = copy before.samples
  for channel in 0..channels {
    exact = plain_repair(before, sketch, repair.source, channel)
    for i, point in sketch.masked_points() {
      at = point.y * before.layout.stride + point.x * channels + channel
      expect (F64(photo.samples[at]) - exact[i].clamp(0.0, 65535.0)).abs() <= 0.625
      expected[at] = photo.samples[at]
    }
  }

  expect photo.samples == expected
}

test "nothing of the flaw shows in the repair" (scribble: Scribble, channels: Channels) {
  sketch = scribble.sketch()
  var dark =
    Photo.of(sketch, channels, (x, y, c) => if sketch.is_masked(x, y) { 0 } else { noise(x, y, c) })
  var mottled = Photo.of(sketch, channels, noise)
  repair = dark.heal(sketch) catch :no_source {
    expect mottled.heal(sketch) fails :no_source
    return
  }

  expect mottled.heal(sketch) == repair
  expect mottled == dark
}

// A woven cloth, under light that falls off in another direction for each channel.
fn cloth(x: Int, y: Int, channel: Int) -> Int {
  20_000 + noise(x % 5, y % 7, channel) / 16 + (300 - 200 * channel) * x + 150 * y
}

test "a scuff on woven cloth under uneven light is undone exactly" {
  sketch = square()
  var photo =
    Photo.of(sketch, 3, (x, y, c) => if sketch.is_masked(x, y) { 0 } else { cloth(x, y, c) })
  expect photo.heal(sketch) == Repair { source: Offset { dx: 0, dy: -7 }, clipped_samples: 0 }
  expect photo == Photo.of(sketch, 3, cloth)
}

test "a cable from one edge to the other is undone too" {
  sketch = Sketch.of(30, 30, (x, y) => 0 <= y - 10 - x / 6 < 2)
  var photo =
    Photo.of(sketch, 3, (x, y, c) => if sketch.is_masked(x, y) { 0 } else { cloth(x, y, c) })
  expect photo.heal(sketch).source == Offset { dx: 0, dy: -7 }
  expect photo == Photo.of(sketch, 3, cloth)
}

test "detail that would pass black or white is cut off there, and counted" {
  sketch = Sketch.drawn(["..#....."])
  layout = Layout { width: 8, height: 1, channels: 1, stride: 8 }
  var light: List<u16> = [9, 65_000, 0, 65_000, 100, 1000, 100, 9]
  expect heal(edit light, layout, sketch.bytes).clipped_samples == 1
  expect light[2] == 65_535

  var dark: List<u16> = [9, 500, 7, 500, 1000, 100, 1000, 9]
  expect heal(edit dark, layout, sketch.bytes).clipped_samples == 1
  expect dark[2] == 0
}

test "a call that fails changes nothing" {
  sketch = square()
  before = Photo.of(sketch, 3, noise)
  var photo = copy before
  expect photo.heal(sketch, Options { max_iterations: 1 }) fails :unsettled
  expect photo.heal(sketch, Options { search_radius: 6 }) fails :no_source
  expect photo.heal(Sketch.of(30, 24, (_, _) => true)) fails :no_source
  expect photo.heal(Sketch.of(30, 24, (_, _) => false)) fails :empty_mask
  expect photo.heal(Sketch.of(30, each(23, 25), (x, y) => x == y)) fails :wrong_mask_size
  expect heal(edit photo.samples[1..], before.layout, sketch.bytes) fails :bad_layout
  expect photo == before
}

test "a channel that doesn't settle holds back those that did" {
  sketch = square()
  before =
    Photo.of(sketch, 2, (x, y, c) => if sketch.is_masked(x, y) { 9 } else { c * noise(x, y, 0) })
  var flat = Photo.of(sketch, 1, (_, _, _) => 0)
  var photo = copy before
  options = Options { max_iterations: 4 }
  _ = flat.heal(sketch, options)
  expect photo.heal(sketch, options) fails :unsettled
  expect photo == before
}

test "the solver gets 200 iterations, unless the caller sets another limit" {
  expect Options {} == Options { search_radius: none, max_iterations: 200 }

  // A long, thin flaw is among the slowest to settle. This one takes over 30 iterations.
  sketch = Sketch.of(60_010, 1, (x, _) => 1 <= x < 30_000)
  var photo = Photo.of(sketch, 1, noise)
  expect photo.heal(sketch) succeeds
}
