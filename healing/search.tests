import ./photos { Channels, Photo, noise }
import ./sketches { Scribble, Sketch }

fn search(photo: Photo, sketch: Sketch, radius: Size? = none) -> Offset? {
  best_source(photo.picture(), Flaw.of(sketch.mask()) else panic("the mask is empty"), radius)
}

// The variance of the borders' difference, worked out from every pair of pixels.
fn plain_mismatch(photo: Photo, border: [Point], offset: Offset) -> Int {
  var total = 0
  for channel in 0..photo.layout.channels {
    differences = border.map(p => {
      photo.at(p.x, p.y, channel) - photo.at(p.x + offset.dx, p.y + offset.dy, channel)
    })

    for a in differences { total += differences.sum(b => (a - b) * (a - b)) }
  }

  total
}

test "it chooses what a plain search does" (scribble: Scribble, channels: Channels, radius: u8?) {
  sketch = scribble.sketch()
  photo = Photo.of(sketch, channels, noise)
  border = sketch.border_points()
  limit = radius.map(it => Int(it % 21))
  expected = sketch.sources(limit else 20).min_by(offset => {
    (plain_mismatch(photo, border, offset), offset.dx * offset.dx + offset.dy * offset.dy)
  })

  expect search(photo, sketch, limit) == expected
}

test "the same texture is found under other light" {
  sketch = Sketch.of(60, 40, (x, y) => 10 <= x < 14 and 10 <= y < 14)
  photo = Photo.of(sketch, 3, (x, y, channel) => {
    if x < 25 {
      noise(x, y, channel) / 8
    } else {
      noise(x - 27, y - 9, channel) / 8 + 9000 * channel
    }
  })

  expect search(photo, sketch) == Offset { dx: 27, dy: 9 }
}

test "where all match alike, the nearest wins" {
  sketch = Sketch.of(30, 30, (x, y) => 10 <= x < 20 and y == 15)
  expect search(Photo.of(sketch, 1, (_, _, _) => 500), sketch) == Offset { dx: 0, dy: -3 }
}

test "the search reaches as far as the flaw needs, unless the caller limits it" {
  sketch = Sketch.of(200, 1, (x, _) => x < 99)
  photo = Photo.of(sketch, 1, noise)
  expect search(photo, sketch) == Offset { dx: 99, dy: 0 }
  expect search(photo, sketch, 99) == Offset { dx: 99, dy: 0 }
  expect search(photo, sketch, 98) is none
  expect search(photo, sketch, 1 << 56) == search(photo, sketch)
}

test "a match that lies between the coarse grid's offsets is found" {
  sketch = Sketch.of(1000, 1, (x, _) => 10 <= x < 14)
  dx = each(700..704)

  // A slope that steepens along the row, so that it's like the flaw's in just one place.
  photo = Photo.of(sketch, 1, (x, _, _) => {
    along = if x < 30 { x + dx } else { x }
    if along < 600 { 0 } else { min((along - 600) * (along - 600), 65_535) }
  })

  expect search(photo, sketch, 1000) == Offset { dx, dy: 0 }
}

test "the only source is found, even if the coarse grid misses it" {
  // The mask fits only at the far end of the row, and there are too many offsets to rate them all.
  length = each(600..604)
  sketch = Sketch.of(2 * length + 2, 1, (x, _) => x < length)
  expect search(Photo.of(sketch, 1, noise), sketch) == Offset { dx: length, dy: 0 }
}

test "a long border is thinned evenly, on all of its sides" {
  border = List.filled_by(4 * max_border, i => Point { x: i % 4, y: i / 4 })
  kept = thinned(border)
  expect kept.map(point => point.y) == List.filled_by(max_border, y => y)
  for x in 0..4 { expect kept.count(point => point.x == x) == max_border / 4 }
}
