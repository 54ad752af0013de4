import /tests/support/photos { Photo }
import /tests/support/sketches { Sketch }
import /tests/support/stages { Stage }

fn mend_of(stage: Stage, photo: Photo, source: Offset, max_iterations: Size) -> Mend {
  mend(photo.picture(), Region.whole(stage.scene()), source, max_iterations)
    else panic("it didn't settle")
}

test "a walled-in pixel gets the border's mean, rounded and cut off, with no iterations" {
  (around, source, expected, clipped) = each(
    (1002, 500, 502, 0),
    (998, 500, 498, 0),
    (1002, 65_533, 65_535, 0),
    (1002, 65_534, 65_535, 1),
    (998, 3, 1, 0),
    (998, 1, 0, 1),
  )

  stage = Stage.drawn([".S#S......"])
  row = [around, 9, 9, 9, around - 1, 1000, 9, source, 9, 1000]
  photo = Photo.of(stage.sketch, 1, (x, _, _) => row[x])
  mended = mend_of(stage, photo, Offset { dx: 5, dy: 0 }, 0)
  expect mended.relit.samples == [u16(expected)] and mended.clipped() == clipped
}

test "the mean is of the whole border, even one that's too long to be matched whole" {
  // A cable whose first pixel is walled in. Its border has 4 * 3,000 - 2 pixels.
  stage = Stage {
    sketch: Sketch.of(3000, 10, (_, y) => y == 2),
    subject: Sketch.of(3000, 10, (x, y) => x + (y - 2).abs() == 1),
  }

  bright = each(1000..1004)
  photo = Photo.of(stage.sketch, 1, (x, y, _) => if (x, y) == (bright, 0) { 5 * 11_998 } else { 0 })
  expect mend_of(stage, photo, Offset { dx: 0, dy: 5 }, 200).relit.samples == [5]
}
