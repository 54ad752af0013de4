// Calls that name their source.

import /seamless { Options, Rect, Refusal }
import ./support/canvases { clean_canvas, flawed_canvas, restore, stage_of }
import ./support/shorthand { area, healed, naming, pixel, place, repair_from }

fn tape_mark() -> Rect { area(50, 57, 30, 39) }

test "a knot that the search would copy is avoided by naming another source" {
  stage = stage_of([tape_mark()])
  knotted = flawed_canvas(stage).with_sample(41, 34, 60_000)
  restored = clean_canvas().with_sample(41, 34, 60_000)
  searched = knotted.healed_by_both(stage.sketch)
  expect searched == (repair_from(-12, 0), restored.with_sample(53, 34, 60_240))
  expect knotted.healed_by_both(stage.sketch, naming(-12, 0)) == searched
  expect knotted.healed_by_both(stage.sketch, naming(12, 0)) == (repair_from(12, 0), restored)
  expect restored.at(53, 34, 0) == 28_800
}

test "a named source is used even if it's out of step with the weave" {
  stage = stage_of([pixel(60, 40)])
  photo = flawed_canvas(stage)
  expect photo.healed_by_both(stage.sketch)
    == (repair_from(0, -8), photo.with_sample(60, 40, 28_400))
  expect photo.healed_by_both(stage.sketch, naming(5, 3))
    == (repair_from(5, 3), photo.with_sample(60, 40, 28_540))
}

test "a named source may lie beyond the default reach" {
  stage = stage_of([area(10, 13, 10, 13)])
  expect flawed_canvas(stage).healed_by_both(stage.sketch, naming(96, 56))
    == (repair_from(96, 56), clean_canvas())
}

test "one named source serves every flaw, and each is still listed" {
  (speck, lower, upper) = (pixel(10, 10), area(30, 39, 30, 39), area(80, 89, 20, 29))
  stage = stage_of([speck, lower, upper])
  expect restore(stage, naming(24, 16)) == [speck, upper, lower].map(it => healed(it, 24, 16))

  var photo = flawed_canvas(stage)
  expect photo.heal(stage.sketch, naming(24, 16)) == repair_from(24, 16)
  expect photo == clean_canvas()
}

test "a repair from a named source is clipped, and limited in iterations, as any other is" {
  stage = stage_of([tape_mark()])
  before = flawed_canvas(stage).with_sample(65, 34, 100)
  expected = clean_canvas().with_sample(65, 34, 100).with_sample(53, 34, 0)
  expect before.healed_by_both(stage.sketch, naming(12, 0))
    == (repair_from(12, 0, clipped_samples: 1), expected)

  options = Options { ..naming(12, 0), max_iterations: 0 }
  expect before.refused_by_both(stage.sketch, options)
    == Refusal { problem: :unsettled, flaws: [place(tape_mark())] }
}

test "a named source is refused as soon as its border is off the picture or on the mask" {
  (good, bad) = each(
    (naming(-48, 0), naming(-49, 0)),
    (naming(60, 0), naming(61, 0)),
    (naming(0, -28), naming(0, -29)),
    (naming(0, 38), naming(0, 39)),
    (naming(10, 0), naming(9, 0)),
    (naming(0, -12), naming(0, -11)),
  )

  stage = stage_of([tape_mark()])
  expect good.source == flawed_canvas(stage).healed_by_both(stage.sketch, good).0.source
  expect flawed_canvas(stage).refused_by_both(stage.sketch, bad)
    == Refusal { problem: :bad_source, flaws: [place(tape_mark())] }
}

test "the flaw itself is refused as a source, and so is an offset that's absurdly large" {
  distances = [0, 1 << 32, Int.min_value(), Int.max_value()]
  options = naming(each(distances), each(distances))
  stage = stage_of([tape_mark()])
  expect flawed_canvas(stage).refused_by_both(stage.sketch, options).problem == :bad_source
}

test "a radius is a hard limit on a named source too" {
  options = each(naming(24, 0), naming(-24, 8), naming(0, 24), naming(12, -24))
  stage = stage_of([tape_mark()])
  (within, beyond) =
    (Options { ..options, search_radius: 24 }, Options { ..options, search_radius: 23 })
  expect flawed_canvas(stage).healed_by_both(stage.sketch, within).1 == clean_canvas()
  expect flawed_canvas(stage).refused_by_both(stage.sketch, beyond).problem == :bad_source
}

test "flaws whose named source is on another flaw or the subject are listed, and hold back the rest" {
  (onto_flaw, onto_subject) = (pixel(10, 10), pixel(60, 50))
  stage = stage_of([onto_flaw, pixel(34, 26), onto_subject], [pixel(84, 66)])
  options = Options { ..naming(24, 16), max_iterations: each(0, 200) }
  expect flawed_canvas(stage).refusal(stage.sketch, stage.subject.bytes, options)
    == Refusal { problem: :bad_source, flaws: [place(onto_flaw), place(onto_subject)] }
}
