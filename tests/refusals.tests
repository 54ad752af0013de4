// Calls that are refused, and the solver's limit on iterations.

import /seamless { Options, Refusal, heal }
import ./support/canvases { brushed, coat, flawed_canvas, restore, stage_of }
import ./support/photos { Photo, noise }
import ./support/shorthand { area, healed, pixel, place }
import ./support/sketches { Sketch, square }

test "a call that fails changes nothing" {
  sketch = square()
  before = Photo.of(sketch, 3, noise)
  var photo = copy before
  expect photo.heal(sketch, Options { max_iterations: 1 }) fails :unsettled
  expect photo.heal(sketch, Options { search_radius: 6 }) fails :no_source
  expect photo.heal(Sketch.of(30, 24, (_, _) => true)) fails :no_source
  expect photo.heal(Sketch.of(30, 24, (_, _) => false)) fails :empty_mask
  expect photo.heal(Sketch.of(30, each(23, 25), (x, y) => x == y)) fails :wrong_mask_size
  expect heal(edit photo.samples[1..], before.layout, sketch.bytes) fails :bad_layout
  expect photo == before
}

test "a bad layout, a mask of the wrong size and one that's all subject are refused in that order" {
  stage = stage_of([area(45, 57, 30, 39)], [coat()])
  (photo, subject, on_coat) =
    (flawed_canvas(stage), stage.subject.bytes, brushed([area(45, 49, 30, 39)]))
  misfit = List.filled(each(0, 9599, 9601), u8(0))
  wrong_size = Refusal { problem: :wrong_mask_size }
  expect photo.refusal(stage.sketch, misfit) == wrong_size
  expect photo.refusal(brushed([]), misfit) == wrong_size
  expect photo.refusal(square(), square().bytes) == wrong_size
  expect photo.refusal(on_coat, subject) == Refusal { problem: :empty_mask }
  expect photo.refusal(brushed([]), none) == Refusal { problem: :empty_mask }
  expect Photo { ..photo, samples: [] }.refusal(on_coat, misfit) == Refusal { problem: :bad_layout }
}

test "flaws that have no source are listed, and hold back those that have one" {
  (speck, lower, upper) = (pixel(10, 10), area(30, 39, 30, 39), area(80, 89, 20, 29))
  stage = stage_of([speck, lower, upper])
  expect flawed_canvas(stage).refusal(stage.sketch, none, Options { search_radius: 8 })
    == Refusal { problem: :no_source, flaws: [place(upper), place(lower)] }
  expect flawed_canvas(stage)
      .refusal(stage.sketch, none, Options { search_radius: 8, max_iterations: 0 }).problem
    == :no_source
  expect restore(stage, Options { search_radius: 12 })
    == [healed(speck, 0, -8), healed(upper, -12, 0), healed(lower, -12, 0)]
}

test "flaws that don't settle are listed, and hold back those that did" {
  stage = stage_of([pixel(10, 10), area(30, 39, 30, 39), pixel(90, 70)])
  expect flawed_canvas(stage).refusal(stage.sketch, none, Options { max_iterations: 1 })
    == Refusal { problem: :unsettled, flaws: [place(area(30, 39, 30, 39))] }
}

test "a channel that doesn't settle holds back those that did" {
  sketch = square()
  before =
    Photo.of(sketch, 2, (x, y, c) => if sketch.is_masked(x, y) { 9 } else { c * noise(x, y, 0) })
  var flat = Photo.of(sketch, 1, (_, _, _) => 0)
  var photo = copy before
  options = Options { max_iterations: 4 }
  _ = flat.heal(sketch, options)
  expect photo.heal(sketch, options) fails :unsettled
  expect photo == before
}

test "the solver gets 200 iterations, unless the caller sets another limit" {
  expect Options {} == Options { search_radius: none, max_iterations: 200 }

  // A long, thin flaw is among the slowest to settle. This one takes over 30 iterations.
  sketch = Sketch.of(60_010, 1, (x, _) => 1 <= x < 30_000)
  var photo = Photo.of(sketch, 1, noise)
  expect photo.heal(sketch) succeeds
}
