import ./geometry { Point }
import ./sketches { Scribble, Sketch }

fn flaw_of(sketch: Sketch) -> Flaw { Flaw.of(sketch.mask()) else panic("the mask is empty") }

test "an empty mask has no flaw" { expect Flaw.of(Sketch.drawn(["...", "..."]).mask()) is none }

test "a source's border must be clear of the mask and inside the picture" {
  sketch = Sketch.drawn(["..#......"])
  flaw = flaw_of(sketch)
  expect not flaw.qualifies(Offset { dx: 2, dy: 0 })
  expect flaw.qualifies(Offset { dx: 3, dy: 0 })
  expect flaw.qualifies(Offset { dx: 4, dy: 0 })
  expect not flaw.qualifies(Offset { dx: 5, dy: 0 })
}

test "a source has the flaw's shape, so a slanting cable's lies close beside it" {
  sketch = Sketch.of(60, 60, (x, y) => x == y and 10 <= x < 50)
  expect flaw_of(sketch).qualifies(Offset { dx: 3, dy: -2 })
}

test "an overlap in any one row of a tall flaw is found" (row: u8) {
  sketch = Sketch.of(20, 256, (x, y) => x == 2 or (x == 8 and y == row))
  expect not flaw_of(sketch).qualifies(Offset { dx: 6, dy: 0 })
}

test "the sources that qualify are those that a search of each pixel finds" (scribble: Scribble) {
  sketch = scribble.sketch()
  flaw = flaw_of(sketch)
  var found = List<Offset>()
  for dy in -20..=20 {
    for dx in -20..=20 {
      if flaw.qualifies(Offset { dx, dy }) { found.push(Offset { dx, dy }) }
    }
  }

  expect found == sketch.sources(20)
}

test "skipping past an overlap never misses a source" (scribble: Scribble, size: u8) {
  sketch = scribble.sketch()
  radius = Int(size % 21)
  window = Rect.around(Point { x: 0, y: 0 }, radius)
  limit = each(1, 7, 1000)
  expect flaw_of(sketch).sources(window, limit) == sketch.sources(radius).first_items(limit)
}
