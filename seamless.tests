// Tests of both calls.

import ./tests/support/canvases {
  brushed, clean_canvas, coat, flawed_canvas, restore, spoiled, stage_of,
}
import ./tests/support/model { PlainFlaw, plain_flaws }
import ./tests/support/photos { Channels, Photo, noise }
import ./tests/support/shorthand { area, healed, naming, pixel, place, repair_from }
import ./tests/support/sketches { Scatter, Scribble, Sketch, square }
import ./tests/support/stages { Shoot, Stage }
import ./tests/support/textures { burlap, canvas, canvas_weave, grain, lit_burlap }

// Expects the model's samples, rounded and cut off, to within the solver's error. A sample that's
// within that error of being cut off may be counted or not.
fn expect_plain_repair(flaw: PlainFlaw, before: Photo, after: Photo, repair: Repair) {
  var surely_clipped = 0, maybe_clipped = 0
  for channel in 0..before.layout.channels {
    for i, level in flaw.levels(before, repair.source, channel) {
      Point { x, y } = flaw.points[i]
      expect (F64(after.at(x, y, channel)) - level.clamp(0.0, 65535.0)).abs() <= 0.625
      if not -0.625 <= level <= 65535.625 { surely_clipped += 1 }
      if not -0.375 < level < 65535.375 { maybe_clipped += 1 }
    }
  }

  expect surely_clipped <= repair.clipped_samples <= maybe_clipped
}

// This compares the padding too.
fn expect_unchanged_outside(points: [Point], before: Photo, after: Photo) {
  Layout { channels, stride, .. } = before.layout
  var expected = copy before.samples
  for point in points {
    start = point.y * stride + point.x * channels
    for at in start..start + channels { expected[at] = after.samples[at] }
  }

  expect after.samples == expected
}

test "a repair solves Poisson's equation, and changes nothing else" (
  scribble: Scribble,
  channels: Channels,
) {
  sketch = scribble.sketch()
  before = Photo.of(sketch, channels, noise)
  flaw = PlainFlaw.of(sketch)
  sources = flaw.sources(20)
  var photo = copy before
  if sources.is_empty() {
    expect photo.heal(sketch) fails :no_source
    expect photo == before
    return
  }

  repair = photo.heal(sketch)
  expect sources.has(repair.source)

  expect_plain_repair(flaw, before, photo, repair)
  expect_unchanged_outside(flaw.points, before, photo)
}

test "nothing of the flaw shows in the repair" (scribble: Scribble, channels: Channels) {
  sketch = scribble.sketch()
  var dark =
    Photo.of(sketch, channels, (x, y, c) => if sketch.is_masked(x, y) { 0 } else { noise(x, y, c) })
  var mottled = Photo.of(sketch, channels, noise)
  repair = dark.heal(sketch) catch :no_source {
    expect mottled.heal(sketch) fails :no_source
    return
  }

  expect mottled.heal(sketch) == repair
  expect mottled == dark
}

test "a scuff on woven cloth under uneven light is undone exactly" {
  sketch = square()
  var photo =
    Photo.of(sketch, 3, (x, y, c) => if sketch.is_masked(x, y) { 0 } else { lit_burlap(x, y, c) })
  expect photo.heal(sketch) == Repair { source: Offset { dx: 0, dy: -7 }, clipped_samples: 0 }
  expect photo == Photo.of(sketch, 3, lit_burlap)
}

test "a cable from one edge to the other is undone too" {
  sketch = Sketch.of(30, 30, (x, y) => 0 <= y - 10 - x / 6 < 2)
  var photo =
    Photo.of(sketch, 3, (x, y, c) => if sketch.is_masked(x, y) { 0 } else { lit_burlap(x, y, c) })
  expect photo.heal(sketch).source == Offset { dx: 0, dy: -7 }
  expect photo == Photo.of(sketch, 3, lit_burlap)
}

test "dust that leaves few sources is undone from one whose weave is in step" {
  sketch = Scatter { count: 140, side: 4 }.sketch(500, 700, 2)
  var photo =
    Photo.of(sketch, 1, (x, y, c) => if sketch.is_masked(x, y) { 0 } else { burlap(x, y, c) })
  Offset { dx, dy } = photo.heal(sketch).source
  expect (dx % 5, dy % 7) == (0, 0)
  expect photo == Photo.of(sketch, 1, burlap)
}

// A plain backdrop of 3,000 by 2,000 with pieces of cloth on it, before and after it got a flaw.
data StillLife { clean: Photo, flawed: Photo, sketch: Sketch }

fn StillLife.of(cloths: [Rect], flaw: Rect) -> StillLife {
  layout = Layout { width: 3000, height: 2000, channels: 1, stride: 3000 }
  var clean = List.filled(3000 * 2000, u16(30_000))
  for piece in cloths {
    for y in piece.top..piece.bottom {
      for x in piece.left..piece.right { clean[y * 3000 + x] = u16(canvas_weave(x, y)) }
    }
  }

  var flawed = copy clean, bytes = List.filled(3000 * 2000, u8(0))
  for y in flaw.top..flaw.bottom {
    flawed[y * 3000 + flaw.left..y * 3000 + flaw.right].fill(5000)
    bytes[y * 3000 + flaw.left..y * 3000 + flaw.right].fill(255)
  }

  StillLife {
    clean: Photo { samples: clean, layout },
    flawed: Photo { samples: flawed, layout },
    sketch: Sketch { bytes, width: 3000, height: 2000 },
  }
}

// Heals a copy, and returns the source and whether that restored the picture.
fn StillLife.healed(self, search_radius: Size?) -> (Offset, Bool) {
  var photo = copy @flawed
  source = photo.heal(@sketch, Options { search_radius }).source
  (source, photo == @clean)
}

fn scuff() -> Rect { area(1495, 1504, 995, 1004) }

test "a scuff on a piece of cloth is restored, however wide the search is" {
  scene = StillLife.of([area(1400, 1599, 900, 1099)], scuff())
  radius: Size? = each(none, 300, 1000, 3000, 4_294_967_295)
  expect scene.healed(radius) == (Offset { dx: -12, dy: 0 }, true)
}

test "a radius that's less than the default reach is a hard limit" {
  scene = StillLife.of([area(1400, 1599, 900, 1099)], scuff())
  expect scene.healed(12) == (Offset { dx: -12, dy: 0 }, true)

  var photo = copy scene.flawed
  expect photo.heal(scene.sketch, Options { search_radius: 11 }) fails :no_source
  expect photo == scene.flawed
}

test "on a plain backdrop, a wide search breaks a tie as the default one does" {
  radius: Size? = each(none, 1000)
  expect StillLife.of([], scuff()).healed(radius) == (Offset { dx: 0, dy: -12 }, true)
}

test "a stain whose default reach is 128 is restored with that radius, or a wider one" {
  scene = StillLife.of([area(1380, 1619, 880, 1119)], area(1470, 1529, 970, 1029))
  radius: Size? = each(none, 128, 300, 3000)
  expect scene.healed(radius) == (Offset { dx: 0, dy: -64 }, true)
}

test "a better source beyond the default reach is found, if it's within the radius" {
  scene = StillLife.of([area(1493, 1506, 993, 1006), area(1577, 1590, 993, 1006)], scuff())
  for radius in [84, 100] {
    expect scene.healed(radius) == (Offset { dx: 84, dy: 0 }, true)
  }

  expect scene.healed(none).0 == Offset { dx: -12, dy: 0 }
  expect scene.healed(83).0 == Offset { dx: -12, dy: 0 }
}

test "detail that would pass black or white is cut off there, and counted" {
  sketch = Sketch.drawn(["..#....."])
  layout = Layout { width: 8, height: 1, channels: 1, stride: 8 }
  var light: List<u16> = [9, 65_000, 0, 65_000, 100, 1000, 100, 9]
  expect heal(edit light, layout, sketch.bytes).clipped_samples == 1
  expect light[2] == 65_535

  var dark: List<u16> = [9, 500, 7, 500, 1000, 100, 1000, 9]
  expect heal(edit dark, layout, sketch.bytes).clipped_samples == 1
  expect dark[2] == 0
}

test "a sample that just reaches black or white isn't counted as clipped" {
  // The source's middle pixel is `peak` above its neighbors, and the flaw's are at `around`.
  (around, peak, expected, clipped) = each(
    (65_000, 534, 65_534, 0),
    (65_000, 535, 65_535, 0),
    (65_000, 536, 65_535, 1),
    (500, -499, 1, 0),
    (500, -500, 0, 0),
    (500, -501, 0, 1),
  )

  sketch = Sketch.drawn(["..#....."])
  row = [9, around, 7, around, 1000, 1000 + peak, 1000, 9]
  var photo = Photo.of(sketch, 1, (x, _, _) => row[x])
  expect photo.heal(sketch).clipped_samples == clipped
  expect photo.at(2, 0, 0) == expected
}

test "a sample is rounded to the nearest level before it's cut off" {
  // The flaw is the mean of its four neighbors, plus how far its source is above the mean of its
  // own.
  (around, quarters, expected, clipped) = each(
    (30_000, 1, 30_000, 0),
    (30_000, 3, 30_001, 0),
    (65_535, 1, 65_535, 0),
    (65_535, 3, 65_535, 1),
    (0, -1, 0, 0),
    (0, -3, 0, 1),
  )

  sketch = Sketch.of(8, 5, (x, y) => x == 2 and y == 2)
  var photo = Photo.of(sketch, 1, (x, y, _) => {
    if x < 4 { around } else if x == 5 and y == 1 { 1000 - quarters } else { 1000 }
  })

  expect photo.heal(sketch).clipped_samples == clipped
  expect photo.at(2, 2, 0) == expected
}

test "a call that fails changes nothing" {
  sketch = square()
  before = Photo.of(sketch, 3, noise)
  var photo = copy before
  expect photo.heal(sketch, Options { max_iterations: 1 }) fails :unsettled
  expect photo.heal(sketch, Options { search_radius: 6 }) fails :no_source
  expect photo.heal(Sketch.of(30, 24, (_, _) => true)) fails :no_source
  expect photo.heal(Sketch.of(30, 24, (_, _) => false)) fails :empty_mask
  expect photo.heal(Sketch.of(30, each(23, 25), (x, y) => x == y)) fails :wrong_mask_size
  expect heal(edit photo.samples[1..], before.layout, sketch.bytes) fails :bad_layout
  expect photo == before
}

test "a channel that doesn't settle holds back those that did" {
  sketch = square()
  before =
    Photo.of(sketch, 2, (x, y, c) => if sketch.is_masked(x, y) { 9 } else { c * noise(x, y, 0) })
  var flat = Photo.of(sketch, 1, (_, _, _) => 0)
  var photo = copy before
  options = Options { max_iterations: 4 }
  _ = flat.heal(sketch, options)
  expect photo.heal(sketch, options) fails :unsettled
  expect photo == before
}

test "the solver gets 200 iterations, unless the caller sets another limit" {
  expect Options {} == Options { search_radius: none, max_iterations: 200 }

  // A long, thin flaw is among the slowest to settle. This one takes over 30 iterations.
  sketch = Sketch.of(60_010, 1, (x, _) => 1 <= x < 30_000)
  var photo = Photo.of(sketch, 1, noise)
  expect photo.heal(sketch) succeeds
}

fn corners() -> List<Rect> {
  [area(0, 3, 0, 3), area(116, 119, 0, 3), area(0, 3, 76, 79), area(116, 119, 76, 79)]
}

test "a speck in each corner is restored from its own source, where one source won't do" {
  (specks, stage) = (corners(), stage_of(corners()))
  report = restore(stage)
  expect report == [
    healed(specks[0], 0, 8),
    healed(specks[1], 0, 8),
    healed(specks[2], 0, -8),
    healed(specks[3], 0, -8),
  ]

  var photo = flawed_canvas(stage)
  unsettled = Refusal { problem: :unsettled, flaws: specks.map(it => place(it)) }
  expect photo.refusal(stage.sketch, none, Options { max_iterations: 0 }) == unsettled
  expect photo.heal(stage.sketch) fails :no_source

  // A subject mask of zeros is the same as none.
  expect photo.heal_each(stage.sketch, List.filled(9600, u8(0))) == report
  expect photo == clean_canvas()
}

test "two pixels are one flaw or two, and one flaw is never another's source" {
  expect restore(stage_of([pixel(42, 40), pixel(40, 42)]))
    == [healed(area(40, 42, 40, 42), 0, -8, indent: 2)]
  expect restore(stage_of([pixel(43, 40), pixel(40, 42)]))
    == [healed(pixel(43, 40), 0, -8), healed(pixel(40, 42), 0, -8)]
  expect restore(stage_of([pixel(40, 32), pixel(40, 40)]))
    == [healed(pixel(40, 32), 0, -8), healed(pixel(40, 40), 0, 8)]

  stage = stage_of([pixel(42, 40), pixel(40, 42)])
  var photo = flawed_canvas(stage)
  expect photo.heal(stage.sketch).source == Offset { dx: 0, dy: -8 }
}

test "a scuff that touches a coat is restored, whatever the coat is like" {
  stage = stage_of([area(45, 57, 30, 39)], [coat()])
  report = restore(stage)
  expect report == [healed(area(50, 57, 30, 39), 12, 0)]

  shade: Int? = each(65_535, none)
  clean = Photo.of(stage.sketch, 1, (x, y, _) => if x < 50 {
    shade else noise(x, y, 0)
  } else {
    canvas(x, y)
  })

  var photo = copy clean
  for point in stage.flawed_points() {
    photo.samples[point.y * photo.layout.stride + point.x] = 5000
  }

  expect photo.heal_each(stage.sketch, stage.subject.bytes) == report
  expect photo == clean
}

test "a cable that's brushed straight across the legs is three flaws" {
  model = [area(40, 49, 0, 79), area(60, 69, 0, 79), area(40, 69, 0, 35)]
  expect restore(stage_of([area(0, 119, 40, 42)], model)) == [
    healed(area(0, 39, 40, 42), 0, -8),
    healed(area(50, 59, 40, 42), 0, 8),
    healed(area(70, 119, 40, 42), 0, -8),
  ]
}

test "a pixel that's walled in takes the light of its flaw's border" {
  ring = [area(59, 61, 39, 39), pixel(59, 40), pixel(61, 40), area(59, 61, 41, 41)]
  expect canvas(60, 40) == 28_400
  expect restore(stage_of([area(60, 65, 39, 41)], ring))
    == [healed(area(60, 65, 39, 41), 0, -8, indent: 2)]
}

test "a flaw with no border is a copy of the nearest source" {
  gap = area(58, 61, 38, 41)
  stage = stage_of(
    [gap],
    [area(55, 64, 35, 37), area(55, 57, 38, 41), area(62, 64, 38, 41), area(55, 64, 42, 44)],
  )
  before = flawed_canvas(stage)
  var photo = copy before
  expect photo.heal_each(stage.sketch, stage.subject.bytes) == [healed(gap, 0, -7)]
  expect photo.at(58, 38, 0) == 31_130
  expect photo == Photo.of(
    stage.sketch,
    1,
    (x, y, _) => before.at(x, if gap.contains(x, y) { y - 7 } else { y }, 0),
  )
}

test "flaws that have no source are listed, and hold back those that have one" {
  (speck, lower, upper) = (pixel(10, 10), area(30, 39, 30, 39), area(80, 89, 20, 29))
  stage = stage_of([speck, lower, upper])
  expect flawed_canvas(stage).refusal(stage.sketch, none, Options { search_radius: 8 })
    == Refusal { problem: :no_source, flaws: [place(upper), place(lower)] }
  expect flawed_canvas(stage)
      .refusal(stage.sketch, none, Options { search_radius: 8, max_iterations: 0 }).problem
    == :no_source
  expect restore(stage, Options { search_radius: 12 })
    == [healed(speck, 0, -8), healed(upper, -12, 0), healed(lower, -12, 0)]
}

test "flaws that don't settle are listed, and hold back those that did" {
  stage = stage_of([pixel(10, 10), area(30, 39, 30, 39), pixel(90, 70)])
  expect flawed_canvas(stage).refusal(stage.sketch, none, Options { max_iterations: 1 })
    == Refusal { problem: :unsettled, flaws: [place(area(30, 39, 30, 39))] }
}

test "a bad layout, a mask of the wrong size and one that's all subject are refused in that order" {
  stage = stage_of([area(45, 57, 30, 39)], [coat()])
  (photo, subject, on_coat) =
    (flawed_canvas(stage), stage.subject.bytes, brushed([area(45, 49, 30, 39)]))
  misfit = List.filled(each(0, 9599, 9601), u8(0))
  wrong_size = Refusal { problem: :wrong_mask_size }
  expect photo.refusal(stage.sketch, misfit) == wrong_size
  expect photo.refusal(brushed([]), misfit) == wrong_size
  expect photo.refusal(square(), square().bytes) == wrong_size
  expect photo.refusal(on_coat, subject) == Refusal { problem: :empty_mask }
  expect photo.refusal(brushed([]), none) == Refusal { problem: :empty_mask }
  expect Photo { ..photo, samples: [] }.refusal(on_coat, misfit) == Refusal { problem: :bad_layout }
}

fn plain_place(flaw: [Point]) -> Place {
  (xs, ys) = (flaw.map(point => point.x).sorted(), flaw.map(point => point.y).sorted())
  Place { first_pixel: flaw[0], bounds: area(xs[0], xs[xs.size - 1], ys[0], ys[ys.size - 1]) }
}

test "each flaw is healed as a plain search and solver would, and nothing else changes" (
  shoot: Shoot,
  channels: Channels,
  radius: u8?,
) {
  set_time_limit(120s)
  stage = shoot.stage()
  before = Photo.of(stage.sketch, channels, noise)
  options = Options { search_radius: radius.map(it => Int(it % 40)) }
  sources = plain_flaws(stage).map(flaw => flaw.best_source(before, options.search_radius else 32))
  stage.expect_plain_answer(before, options, sources, :no_source)
}

// Expects each flaw to be healed from its entry in `sources`, or those with none to have `problem`.
fn Stage.expect_plain_answer(
  self,
  before: Photo,
  options: Options,
  sources: [Offset?],
  problem: Problem,
) {
  flaws = plain_flaws(self)
  if flaws.is_empty() or sources.has(none) {
    var expected = Refusal { problem: if flaws.is_empty() { :empty_mask } else { problem } }
    for i, flaw in flaws {
      if sources[i] is none { expected.flaws.push(plain_place(flaw.points)) }
    }

    expect before.refusal(@sketch, @subject.bytes, options) == expected
    return
  }

  var photo = copy before
  report = photo.heal_each(@sketch, @subject.bytes, options)
  expect report.map(it => it.place) == flaws.map(flaw => plain_place(flaw.points))
  for f, flaw in flaws {
    HealedFlaw { source, clipped_samples, .. } = report[f]
    expect sources[f] == source
    expect_plain_repair(flaw, before, photo, Repair { source, clipped_samples })
  }

  expect_unchanged_outside(@flawed_points(), before, photo)
}

test "nothing of the subject or of any flaw gets into a repair" (shoot: Shoot, shade: u16) {
  stage = shoot.stage()
  var mottled = Photo.of(stage.sketch, 2, noise)
  var plain = Photo.of(stage.sketch, 2, (x, y, c) => if stage.is_clean(x, y) {
    noise(x, y, c)
  } else {
    shade
  })

  report = plain.heal_each(stage.sketch, stage.subject.bytes) catch refusal {
    expect mottled.refusal(stage.sketch, stage.subject.bytes) == refusal
    return
  }

  expect mottled.heal_each(stage.sketch, stage.subject.bytes) == report
  expect plain == Photo.of(stage.sketch, 2, (x, y, c) => if stage.is_backdrop(x, y) {
    mottled.at(x, y, c)
  } else {
    shade
  })
}

test "one flaw with no subject gets just what heal gives" (scribble: Scribble, channels: Channels) {
  drawn = scribble.sketch()
  flaw = plain_flaws(Stage.without_subject(drawn))[0].points
  sketch = Sketch.of(45, drawn.height, (x, y) => flaw.has(Point { x, y }))
  var photo = Photo.of(sketch, channels, noise), expected = Photo.of(sketch, channels, noise)
  Repair { source, clipped_samples } = expected.heal(sketch)
  expect photo.heal_each(sketch)
    == [HealedFlaw { place: plain_place(flaw), source, clipped_samples }]
  expect photo == expected
}

test "a broad stroke across strands of hair settles well within the limit" {
  set_time_limit(120s)

  // The strands slant down from a ragged hairline, and the gaps between them are dead ends.
  (spacing, slant) = (each(3, 6), each(0, 2))
  hair = Sketch.of(420, 180, (x, y) => {
    along = x + y * slant / 5
    x < 200 and y < 150 and (along % spacing == 0 or y < 20 + noise(along / spacing, 0, 0) % 70)
  })

  stroke = Sketch.of(420, 180, (x, y) => 20 <= x < 180 and 10 <= y < 170)
  var photo = Photo.of(stroke, 1, noise)
  expect photo.heal_each(stroke, hair.bytes, Options { max_iterations: 50 }) succeeds
}

test "a subject that matches a flaw perfectly doesn't lead a wide search astray" {
  sketch = Sketch.of(1000, 1, (x, _) => 10 <= x < 14)
  subject = Sketch.of(1000, 1, (x, _) => 100 <= x < 500)
  dx = each(700..704)

  // Of the backdrop, only the slope at `dx` is nearly like the flaw's. The subject may be just like
  // it.
  subject_slope = each(0, 100)
  var photo = Photo.of(sketch, 1, (x, _, _) => {
    match x {
      8..=15 => 100 * x
      100..=499 => subject_slope * x
      else => min(max(x - dx + 39, 0).pow(2) * 99 / 100, 65_535)
    }
  })

  expect photo.heal_each(sketch, subject.bytes, Options { search_radius: 1000 })[0].source
    == Offset { dx, dy: 0 }
}

fn tape_mark() -> Rect { area(50, 57, 30, 39) }

test "a knot that the search would copy is avoided by naming another source" {
  stage = stage_of([tape_mark()])
  knotted = flawed_canvas(stage).with_sample(41, 34, 60_000)
  restored = clean_canvas().with_sample(41, 34, 60_000)
  searched = knotted.healed_by_both(stage.sketch)
  expect searched == (repair_from(-12, 0), restored.with_sample(53, 34, 60_240))
  expect knotted.healed_by_both(stage.sketch, naming(-12, 0)) == searched
  expect knotted.healed_by_both(stage.sketch, naming(12, 0)) == (repair_from(12, 0), restored)
  expect restored.at(53, 34, 0) == 28_800
}

test "a named source is used even if it's out of step with the weave" {
  stage = stage_of([pixel(60, 40)])
  photo = flawed_canvas(stage)
  expect photo.healed_by_both(stage.sketch)
    == (repair_from(0, -8), photo.with_sample(60, 40, 28_400))
  expect photo.healed_by_both(stage.sketch, naming(5, 3))
    == (repair_from(5, 3), photo.with_sample(60, 40, 28_540))
}

test "a named source may lie beyond the default reach" {
  stage = stage_of([area(10, 13, 10, 13)])
  expect flawed_canvas(stage).healed_by_both(stage.sketch, naming(96, 56))
    == (repair_from(96, 56), clean_canvas())
}

test "one named source serves every flaw, and each is still listed" {
  (speck, lower, upper) = (pixel(10, 10), area(30, 39, 30, 39), area(80, 89, 20, 29))
  stage = stage_of([speck, lower, upper])
  expect restore(stage, naming(24, 16)) == [speck, upper, lower].map(it => healed(it, 24, 16))

  var photo = flawed_canvas(stage)
  expect photo.heal(stage.sketch, naming(24, 16)) == repair_from(24, 16)
  expect photo == clean_canvas()
}

test "a repair from a named source is clipped, and limited in iterations, as any other is" {
  stage = stage_of([tape_mark()])
  before = flawed_canvas(stage).with_sample(65, 34, 100)
  expected = clean_canvas().with_sample(65, 34, 100).with_sample(53, 34, 0)
  expect before.healed_by_both(stage.sketch, naming(12, 0))
    == (repair_from(12, 0, clipped_samples: 1), expected)

  options = Options { ..naming(12, 0), max_iterations: 0 }
  expect before.refused_by_both(stage.sketch, options)
    == Refusal { problem: :unsettled, flaws: [place(tape_mark())] }
}

test "a scuff that touches a coat is restored from a named source" {
  expect restore(stage_of([area(45, 57, 30, 39)], [coat()]), naming(36, -16))
    == [healed(area(50, 57, 30, 39), 36, -16)]
}

test "a flaw with no border is a copy of the named source" {
  gap = area(58, 61, 38, 41)
  stage = stage_of(
    [gap],
    [area(55, 64, 35, 37), area(55, 57, 38, 41), area(62, 64, 38, 41), area(55, 64, 42, 44)],
  )
  before = flawed_canvas(stage)
  var photo = copy before
  expect photo.heal_each(stage.sketch, stage.subject.bytes, naming(12, 8)) == [healed(gap, 12, 8)]
  expect photo.at(58, 38, 0) == 34_460
  expect photo == Photo.of(stage.sketch, 1, (x, y, _) => if gap.contains(x, y) {
    canvas(x, y) + 480
  } else {
    before.at(x, y, 0)
  })
}

test "a named source is refused as soon as its border is off the picture or on the mask" {
  (good, bad) = each(
    (naming(-48, 0), naming(-49, 0)),
    (naming(60, 0), naming(61, 0)),
    (naming(0, -28), naming(0, -29)),
    (naming(0, 38), naming(0, 39)),
    (naming(10, 0), naming(9, 0)),
    (naming(0, -12), naming(0, -11)),
  )

  stage = stage_of([tape_mark()])
  expect good.source == flawed_canvas(stage).healed_by_both(stage.sketch, good).0.source
  expect flawed_canvas(stage).refused_by_both(stage.sketch, bad)
    == Refusal { problem: :bad_source, flaws: [place(tape_mark())] }
}

test "the flaw itself is refused as a source, and so is an offset that's absurdly large" {
  distances = [0, 1 << 32, Int.min_value(), Int.max_value()]
  options = naming(each(distances), each(distances))
  stage = stage_of([tape_mark()])
  expect flawed_canvas(stage).refused_by_both(stage.sketch, options).problem == :bad_source
}

test "a radius is a hard limit on a named source too" {
  options = each(naming(24, 0), naming(-24, 8), naming(0, 24), naming(12, -24))
  stage = stage_of([tape_mark()])
  (within, beyond) =
    (Options { ..options, search_radius: 24 }, Options { ..options, search_radius: 23 })
  expect flawed_canvas(stage).healed_by_both(stage.sketch, within).1 == clean_canvas()
  expect flawed_canvas(stage).refused_by_both(stage.sketch, beyond).problem == :bad_source
}

test "flaws whose named source is on another flaw or the subject are listed, and hold back the rest" {
  (onto_flaw, onto_subject) = (pixel(10, 10), pixel(60, 50))
  stage = stage_of([onto_flaw, pixel(34, 26), onto_subject], [pixel(84, 66)])
  options = Options { ..naming(24, 16), max_iterations: each(0, 200) }
  expect flawed_canvas(stage).refusal(stage.sketch, stage.subject.bytes, options)
    == Refusal { problem: :bad_source, flaws: [place(onto_flaw), place(onto_subject)] }
}

test "a named source is used or refused as a plain check and solver would" (
  shoot: Shoot,
  channels: Channels,
  radius: u8?,
  pick: u16,
) {
  set_time_limit(120s)
  stage = shoot.stage()
  flaws = plain_flaws(stage)

  // Few offsets qualify, so this tries one that suits some flaw, as well as one taken blindly.
  blind = Offset { dx: Int(pick % 25) - 12, dy: Int(pick / 25 % 25) - 12 }
  likely = flaws.flat_map(flaw => flaw.sources(32)) + [blind]
  for named in [likely[Int(pick) % likely.size], blind] {
    options = Options { search_radius: radius.map(it => Int(it % 40)), source: named }
    sources = flaws.map(flaw => {
      is_listed = flaw.sources(options.search_radius else 32).has(named)
      if is_listed { options.source } else { none }
    })

    stage.expect_plain_answer(
      Photo.of(stage.sketch, channels, noise),
      options,
      sources,
      :bad_source,
    )
  }
}

test "naming the source that heal reported repeats its repair" (
  scribble: Scribble,
  channels: Channels,
  radius: u8?,
) {
  drawn = scribble.sketch()
  sketch = Sketch.of(45, drawn.height, (x, y) => drawn.is_masked(x, y))
  options = Options { search_radius: radius.map(it => Int(it % 80)) }
  var first = Photo.of(sketch, channels, noise), again = Photo.of(sketch, channels, noise)
  repair = first.heal(sketch, options) catch :no_source { return }
  expect again.heal(sketch, Options { ..options, source: repair.source }) == repair
  expect again == first
}

test "naming the source that heal_each reported for a single flaw repeats its repair" (
  shoot: Shoot,
  channels: Channels,
  radius: u8?,
) {
  stage = shoot.stage()
  flaw = plain_flaws(stage).first() else return
  sketch = Sketch.of(45, stage.sketch.height, (x, y) => flaw.points.has(Point { x, y }))
  subject = Sketch.of(45, sketch.height, (x, y) => stage.subject.is_masked(x, y))
  options = Options { search_radius: radius.map(it => Int(it % 80)) }
  var first = Photo.of(sketch, channels, noise), again = Photo.of(sketch, channels, noise)
  report = first.heal_each(
    sketch, subject.bytes, options,
  ) catch Refusal { problem: :no_source, .. } {
    return
  }

  named = Options { ..options, source: report[0].source }
  expect again.heal_each(sketch, subject.bytes, named) == report
  expect again == first
}

fn healed_smudge(sample: fn(Int, Int) -> Int, options: Options = Options {}) -> (Repair, Photo) {
  sketch = brushed([area(50, 61, 30, 41)])
  spoiled(sketch, sample).healed_by_both(sketch, options)
}

fn grain_beside(level: Int, x: Int, y: Int) -> Int {
  if x <= 39 { level } else { 29_000 + grain(x, y) }
}

test "a repair beside a blown-out or black area keeps its grain" {
  level = each(65_535, 0, 61_000)
  (repair, photo) = healed_smudge((x, y) => grain_beside(level, x, y))
  expect repair == repair_from(-4, 32)

  (_, usual) = healed_smudge((x, y) => 29_000 + grain(x, y))
  expect photo
    == Photo.of(brushed([]), 1, (x, y, _) => if x <= 39 { level } else { usual.at(x, y, 0) })
}

test "a white source isn't blank if the flaw lies in the white" {
  (repair, _) = healed_smudge((x, y) => {
    if (x, y) == (49, 35) { 65_000 } else if x <= 69 { 65_535 } else { 29_000 + grain(x, y) }
  })

  expect repair.source == Offset { dx: 0, dy: -14 }
}

test "a blank source wins if it's the best even when counted three times" {
  (repair, _) = healed_smudge((x, y) => {
    is_smooth = area(48, 63, 28, 43).contains(x, y)
    if is_smooth { 30_000 + 100 * ((x + y) % 2) } else { grain_beside(65_535, x, y) }
  })

  expect repair == repair_from(-24, 0)
}

test "a blank source may be named" {
  (repair, _) = healed_smudge((x, y) => grain_beside(65_535, x, y), naming(-24, 0))
  expect repair == repair_from(-24, 0)
}

test "a scuff that's too wide for every source to be compared is healed in step with the weave" {
  sketch = Sketch.of(600, 400, (x, y) => area(23, 102, 20, 99).contains(x, y))
  expect spoiled(sketch, canvas).healed_by_both(sketch).1
    == Photo.of(sketch, 1, (x, y, _) => canvas(x, y))

  (repair, _) = spoiled(sketch, (x, y) => canvas(x, y) + grain(x, y)).healed_by_both(sketch)
  expect (repair.source.dx % 12, repair.source.dy % 8) == (0, 0)
}

test "a cable from corner to corner has no source, but is restored in halves" {
  cable = Sketch.of(900, 600, (x, y) => (3 * y - 2 * x).abs() < 9)
  right_half = Sketch.of(900, 600, (x, y) => x >= 450 and cable.is_masked(x, y))
  clean = Photo.of(cable, 1, (x, y, _) => canvas_weave(x, y) + x + y)
  var photo = spoiled(cable, (x, y) => clean.at(x, y, 0))
  expect photo.refusal(cable, none).problem == :no_source
  expect photo.heal_each(cable, right_half.bytes).map(it => it.source) == [Offset { dx: 0, dy: 16 }]
  expect photo.heal_each(right_half).map(it => it.source) == [Offset { dx: 0, dy: -16 }]
  expect photo == clean
}

test "two flaws may take the very same source" {
  expect restore(stage_of([pixel(40, 2), pixel(40, 18)]))
    == [healed(pixel(40, 2), 0, 8), healed(pixel(40, 18), 0, -8)]
}

test "a flaw inside a loop is its own flaw, and its source may lie outside the loop" {
  outline = [area(50, 62, 30, 30), area(50, 50, 30, 42), area(62, 62, 30, 42), area(50, 62, 42, 42)]
  expect restore(stage_of(outline[..] + [pixel(56, 36)]))
    == [healed(area(50, 62, 30, 42), 0, -16), healed(pixel(56, 36), -12, 0)]
}

test "a cable from corner to corner is restored in one call if it passes behind the subject" {
  cable = Sketch.of(120, 80, (x, y) => (3 * y - 2 * x).abs() < 4)
  stage = Stage { sketch: cable, subject: brushed([area(55, 64, 0, 79)]) }
  expect restore(stage) == [healed(area(0, 54, 0, 37), 0, 8), healed(area(65, 119, 43, 79), 0, -8)]
  expect flawed_canvas(stage).refusal(cable, none)
    == Refusal { problem: :no_source, flaws: [place(area(0, 119, 0, 79))] }
}

test "each flaw has its own count of clipped samples" {
  stage = stage_of([pixel(20, 20), pixel(80, 60)])
  var photo = flawed_canvas(stage).with_sample(20, 12, 65_535)
  expect photo.heal_each(stage.sketch) == [
    HealedFlaw { ..healed(pixel(20, 20), 0, -8), clipped_samples: 1 },
    healed(pixel(80, 60), 0, -8),
  ]

  expect (photo.at(20, 20, 0), photo.at(80, 60, 0)) == (65_535, 35_480)
}

test "an area that's only nearly flat isn't blank, and giving it as the subject keeps it out" {
  stage = stage_of([area(50, 61, 30, 41)], [area(0, 39, 0, 79)])
  var photo = spoiled(stage.sketch, (x, y) => grain_beside(65_535 - (x + y) % 2, x, y))
  expect photo.healed_by_both(stage.sketch).0.source == Offset { dx: -24, dy: -1 }
  expect photo.heal_each(stage.sketch, stage.subject.bytes).map(it => it.source)
    == [Offset { dx: -4, dy: 32 }]
}
