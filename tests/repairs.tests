// Repairs that restore a backdrop, and how their samples are rounded and cut off.

import /seamless { HealedFlaw, Layout, Offset, Repair, heal }
import ./support/canvases { flawed_canvas, spoiled, stage_of }
import ./support/photos { Photo }
import ./support/shorthand { area, healed, pixel }
import ./support/sketches { Scatter, Sketch, square }
import ./support/textures { burlap, canvas, canvas_weave, grain, lit_burlap }

test "a scuff on woven cloth under uneven light is undone exactly" {
  sketch = square()
  var photo =
    Photo.of(sketch, 3, (x, y, c) => if sketch.is_masked(x, y) { 0 } else { lit_burlap(x, y, c) })
  expect photo.heal(sketch) == Repair { source: Offset { dx: 0, dy: -7 }, clipped_samples: 0 }
  expect photo == Photo.of(sketch, 3, lit_burlap)
}

test "a cable from one edge to the other is undone too" {
  sketch = Sketch.of(30, 30, (x, y) => 0 <= y - 10 - x / 6 < 2)
  var photo =
    Photo.of(sketch, 3, (x, y, c) => if sketch.is_masked(x, y) { 0 } else { lit_burlap(x, y, c) })
  expect photo.heal(sketch).source == Offset { dx: 0, dy: -7 }
  expect photo == Photo.of(sketch, 3, lit_burlap)
}

test "dust that leaves few sources is undone from one whose weave is in step" {
  sketch = Scatter { count: 140, side: 4 }.sketch(500, 700, 2)
  var photo =
    Photo.of(sketch, 1, (x, y, c) => if sketch.is_masked(x, y) { 0 } else { burlap(x, y, c) })
  Offset { dx, dy } = photo.heal(sketch).source
  expect (dx % 5, dy % 7) == (0, 0)
  expect photo == Photo.of(sketch, 1, burlap)
}

test "a scuff that's too wide for every source to be compared is healed in step with the weave" {
  sketch = Sketch.of(600, 400, (x, y) => area(23, 102, 20, 99).contains(x, y))
  expect spoiled(sketch, canvas).healed_by_both(sketch).1
    == Photo.of(sketch, 1, (x, y, _) => canvas(x, y))

  (repair, _) = spoiled(sketch, (x, y) => canvas(x, y) + grain(x, y)).healed_by_both(sketch)
  expect (repair.source.dx % 12, repair.source.dy % 8) == (0, 0)
}

test "a cable from corner to corner has no source, but is restored in halves" {
  cable = Sketch.of(900, 600, (x, y) => (3 * y - 2 * x).abs() < 9)
  right_half = Sketch.of(900, 600, (x, y) => x >= 450 and cable.is_masked(x, y))
  clean = Photo.of(cable, 1, (x, y, _) => canvas_weave(x, y) + x + y)
  var photo = spoiled(cable, (x, y) => clean.at(x, y, 0))
  expect photo.refusal(cable, none).problem == :no_source
  expect photo.heal_each(cable, right_half.bytes).map(it => it.source) == [Offset { dx: 0, dy: 16 }]
  expect photo.heal_each(right_half).map(it => it.source) == [Offset { dx: 0, dy: -16 }]
  expect photo == clean
}

test "detail that would pass black or white is cut off there, and counted" {
  sketch = Sketch.drawn(["..#....."])
  layout = Layout { width: 8, height: 1, channels: 1, stride: 8 }
  var light: List<u16> = [9, 65_000, 0, 65_000, 100, 1000, 100, 9]
  expect heal(edit light, layout, sketch.bytes).clipped_samples == 1
  expect light[2] == 65_535

  var dark: List<u16> = [9, 500, 7, 500, 1000, 100, 1000, 9]
  expect heal(edit dark, layout, sketch.bytes).clipped_samples == 1
  expect dark[2] == 0
}

test "a sample that just reaches black or white isn't counted as clipped" {
  // The source's middle pixel is `peak` above its neighbors, and the flaw's are at `around`.
  (around, peak, expected, clipped) = each(
    (65_000, 534, 65_534, 0),
    (65_000, 535, 65_535, 0),
    (65_000, 536, 65_535, 1),
    (500, -499, 1, 0),
    (500, -500, 0, 0),
    (500, -501, 0, 1),
  )

  sketch = Sketch.drawn(["..#....."])
  row = [9, around, 7, around, 1000, 1000 + peak, 1000, 9]
  var photo = Photo.of(sketch, 1, (x, _, _) => row[x])
  expect photo.heal(sketch).clipped_samples == clipped
  expect photo.at(2, 0, 0) == expected
}

test "a sample is rounded to the nearest level before it's cut off" {
  // The flaw is the mean of its four neighbors, plus how far its source is above the mean of its
  // own.
  (around, quarters, expected, clipped) = each(
    (30_000, 1, 30_000, 0),
    (30_000, 3, 30_001, 0),
    (65_535, 1, 65_535, 0),
    (65_535, 3, 65_535, 1),
    (0, -1, 0, 0),
    (0, -3, 0, 1),
  )

  sketch = Sketch.of(8, 5, (x, y) => x == 2 and y == 2)
  var photo = Photo.of(sketch, 1, (x, y, _) => {
    if x < 4 { around } else if x == 5 and y == 1 { 1000 - quarters } else { 1000 }
  })

  expect photo.heal(sketch).clipped_samples == clipped
  expect photo.at(2, 2, 0) == expected
}

test "each flaw has its own count of clipped samples" {
  stage = stage_of([pixel(20, 20), pixel(80, 60)])
  var photo = flawed_canvas(stage).with_sample(20, 12, 65_535)
  expect photo.heal_each(stage.sketch) == [
    HealedFlaw { ..healed(pixel(20, 20), 0, -8), clipped_samples: 1 },
    healed(pixel(80, 60), 0, -8),
  ]

  expect (photo.at(20, 20, 0), photo.at(80, 60, 0)) == (65_535, 35_480)
}
