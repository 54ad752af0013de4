// Flaws that touch the subject, pass behind it or are walled in by it.

import /seamless { Offset, Options, Rect, Refusal }
import ./support/canvases { brushed, coat, flawed_canvas, restore, stage_of }
import ./support/photos { Photo, noise }
import ./support/shorthand { area, healed, naming, pixel, place }
import ./support/sketches { Sketch }
import ./support/stages { Stage }
import ./support/textures { canvas }

// A flaw that the subject surrounds, so thickly that it has no border.
fn gap_in_subject() -> (Rect, Stage) {
  gap = area(58, 61, 38, 41)
  around = [area(55, 64, 35, 37), area(55, 57, 38, 41), area(62, 64, 38, 41), area(55, 64, 42, 44)]
  (gap, stage_of([gap], around))
}

test "a scuff that touches a coat is restored, whatever the coat is like" {
  stage = stage_of([area(45, 57, 30, 39)], [coat()])
  report = restore(stage)
  expect report == [healed(area(50, 57, 30, 39), 12, 0)]

  shade: Int? = each(65_535, none)
  clean = Photo.of(stage.sketch, 1, (x, y, _) => if x < 50 {
    shade else noise(x, y, 0)
  } else {
    canvas(x, y)
  })

  var photo = copy clean
  for point in stage.flawed_points() {
    photo.samples[point.y * photo.layout.stride + point.x] = 5000
  }

  expect photo.heal_each(stage.sketch, stage.subject.bytes) == report
  expect photo == clean
}

test "a scuff that touches a coat is restored from a named source" {
  expect restore(stage_of([area(45, 57, 30, 39)], [coat()]), naming(36, -16))
    == [healed(area(50, 57, 30, 39), 36, -16)]
}

test "a cable that's brushed straight across the legs is three flaws" {
  model = [area(40, 49, 0, 79), area(60, 69, 0, 79), area(40, 69, 0, 35)]
  expect restore(stage_of([area(0, 119, 40, 42)], model)) == [
    healed(area(0, 39, 40, 42), 0, -8),
    healed(area(50, 59, 40, 42), 0, 8),
    healed(area(70, 119, 40, 42), 0, -8),
  ]
}

test "a cable from corner to corner is restored in one call if it passes behind the subject" {
  cable = Sketch.of(120, 80, (x, y) => (3 * y - 2 * x).abs() < 4)
  stage = Stage { sketch: cable, subject: brushed([area(55, 64, 0, 79)]) }
  expect restore(stage) == [healed(area(0, 54, 0, 37), 0, 8), healed(area(65, 119, 43, 79), 0, -8)]
  expect flawed_canvas(stage).refusal(cable, none)
    == Refusal { problem: :no_source, flaws: [place(area(0, 119, 0, 79))] }
}

test "a pixel that's walled in takes the light of its flaw's border" {
  ring = [area(59, 61, 39, 39), pixel(59, 40), pixel(61, 40), area(59, 61, 41, 41)]
  expect canvas(60, 40) == 28_400
  expect restore(stage_of([area(60, 65, 39, 41)], ring))
    == [healed(area(60, 65, 39, 41), 0, -8, indent: 2)]
}

test "a flaw with no border is a copy of the nearest source" {
  (gap, stage) = gap_in_subject()
  before = flawed_canvas(stage)
  var photo = copy before
  expect photo.heal_each(stage.sketch, stage.subject.bytes) == [healed(gap, 0, -7)]
  expect photo.at(58, 38, 0) == 31_130
  expect photo == Photo.of(
    stage.sketch,
    1,
    (x, y, _) => before.at(x, if gap.contains(x, y) { y - 7 } else { y }, 0),
  )
}

test "a flaw with no border is a copy of the named source" {
  (gap, stage) = gap_in_subject()
  before = flawed_canvas(stage)
  var photo = copy before
  expect photo.heal_each(stage.sketch, stage.subject.bytes, naming(12, 8)) == [healed(gap, 12, 8)]
  expect photo.at(58, 38, 0) == 34_460
  expect photo == Photo.of(stage.sketch, 1, (x, y, _) => if gap.contains(x, y) {
    canvas(x, y) + 480
  } else {
    before.at(x, y, 0)
  })
}

test "a broad stroke across strands of hair settles well within the limit" {
  set_time_limit(120s)

  // The strands slant down from a ragged hairline, and the gaps between them are dead ends.
  (spacing, slant) = (each(3, 6), each(0, 2))
  hair = Sketch.of(420, 180, (x, y) => {
    along = x + y * slant / 5
    x < 200 and y < 150 and (along % spacing == 0 or y < 20 + noise(along / spacing, 0, 0) % 70)
  })

  stroke = Sketch.of(420, 180, (x, y) => 20 <= x < 180 and 10 <= y < 170)
  var photo = Photo.of(stroke, 1, noise)
  expect photo.heal_each(stroke, hair.bytes, Options { max_iterations: 50 }) succeeds
}

test "a subject that matches a flaw perfectly doesn't lead a wide search astray" {
  sketch = Sketch.of(1000, 1, (x, _) => 10 <= x < 14)
  subject = Sketch.of(1000, 1, (x, _) => 100 <= x < 500)
  dx = each(700..704)

  // Of the backdrop, only the slope at `dx` is nearly like the flaw's. The subject may be just like
  // it.
  subject_slope = each(0, 100)
  var photo = Photo.of(sketch, 1, (x, _, _) => {
    match x {
      8..=15 => 100 * x
      100..=499 => subject_slope * x
      else => min(max(x - dx + 39, 0).pow(2) * 99 / 100, 65_535)
    }
  })

  expect photo.heal_each(sketch, subject.bytes, Options { search_radius: 1000 })[0].source
    == Offset { dx, dy: 0 }
}
