// Both calls on generated masks and subjects, against the slow model and against each other. The
// examples are in tests/, by topic.

import ./tests/support/model { PlainFlaw, plain_flaws }
import ./tests/support/photos { Channels, Photo, noise }
import ./tests/support/shorthand { area }
import ./tests/support/sketches { Scribble, Sketch }
import ./tests/support/stages { Shoot, Stage }

fn plain_place(flaw: [Point]) -> Place {
  (xs, ys) = (flaw.map(point => point.x).sorted(), flaw.map(point => point.y).sorted())
  Place { first_pixel: flaw[0], bounds: area(xs[0], xs[xs.size - 1], ys[0], ys[ys.size - 1]) }
}

// Expects the model's samples, rounded and cut off, to within the solver's error. A sample that's
// within that error of being cut off may be counted or not.
fn expect_plain_repair(flaw: PlainFlaw, before: Photo, after: Photo, repair: Repair) {
  var surely_clipped = 0, maybe_clipped = 0
  for channel in 0..before.layout.channels {
    for i, level in flaw.levels(before, repair.source, channel) {
      Point { x, y } = flaw.points[i]
      expect (F64(after.at(x, y, channel)) - level.clamp(0.0, 65535.0)).abs() <= 0.625
      if not -0.625 <= level <= 65535.625 { surely_clipped += 1 }
      if not -0.375 < level < 65535.375 { maybe_clipped += 1 }
    }
  }

  expect surely_clipped <= repair.clipped_samples <= maybe_clipped
}

// This compares the padding too.
fn expect_unchanged_outside(points: [Point], before: Photo, after: Photo) {
  Layout { channels, stride, .. } = before.layout
  var expected = copy before.samples
  for point in points {
    start = point.y * stride + point.x * channels
    for at in start..start + channels { expected[at] = after.samples[at] }
  }

  expect after.samples == expected
}

// Expects each flaw to be healed from its entry in `sources`, or those with none to have `problem`.
fn Stage.expect_plain_answer(
  self,
  before: Photo,
  options: Options,
  sources: [Offset?],
  problem: Problem,
) {
  flaws = plain_flaws(self)
  if flaws.is_empty() or sources.has(none) {
    var expected = Refusal { problem: if flaws.is_empty() { :empty_mask } else { problem } }
    for i, flaw in flaws {
      if sources[i] is none { expected.flaws.push(plain_place(flaw.points)) }
    }

    expect before.refusal(@sketch, @subject.bytes, options) == expected
    return
  }

  var photo = copy before
  report = photo.heal_each(@sketch, @subject.bytes, options)
  expect report.map(it => it.place) == flaws.map(flaw => plain_place(flaw.points))
  for f, flaw in flaws {
    HealedFlaw { source, clipped_samples, .. } = report[f]
    expect sources[f] == source
    expect_plain_repair(flaw, before, photo, Repair { source, clipped_samples })
  }

  expect_unchanged_outside(@flawed_points(), before, photo)
}

test "a repair solves Poisson's equation, and changes nothing else" (
  scribble: Scribble,
  channels: Channels,
) {
  sketch = scribble.sketch()
  before = Photo.of(sketch, channels, noise)
  flaw = PlainFlaw.of(sketch)
  sources = flaw.sources(20)
  var photo = copy before
  if sources.is_empty() {
    expect photo.heal(sketch) fails :no_source
    expect photo == before
    return
  }

  repair = photo.heal(sketch)
  expect sources.has(repair.source)

  expect_plain_repair(flaw, before, photo, repair)
  expect_unchanged_outside(flaw.points, before, photo)
}

test "each flaw is healed as a plain search and solver would, and nothing else changes" (
  shoot: Shoot,
  channels: Channels,
  radius: u8?,
) {
  set_time_limit(120s)
  stage = shoot.stage()
  before = Photo.of(stage.sketch, channels, noise)
  options = Options { search_radius: radius.map(it => Int(it % 40)) }
  sources = plain_flaws(stage).map(flaw => flaw.best_source(before, options.search_radius else 32))
  stage.expect_plain_answer(before, options, sources, :no_source)
}

test "a named source is used or refused as a plain check and solver would" (
  shoot: Shoot,
  channels: Channels,
  radius: u8?,
  pick: u16,
) {
  set_time_limit(120s)
  stage = shoot.stage()
  flaws = plain_flaws(stage)

  // Few offsets qualify, so this tries one that suits some flaw, as well as one taken blindly.
  blind = Offset { dx: Int(pick % 25) - 12, dy: Int(pick / 25 % 25) - 12 }
  likely = flaws.flat_map(flaw => flaw.sources(32)) + [blind]
  for named in [likely[Int(pick) % likely.size], blind] {
    options = Options { search_radius: radius.map(it => Int(it % 40)), source: named }
    sources = flaws.map(flaw => {
      is_listed = flaw.sources(options.search_radius else 32).has(named)
      if is_listed { options.source } else { none }
    })

    stage.expect_plain_answer(
      Photo.of(stage.sketch, channels, noise),
      options,
      sources,
      :bad_source,
    )
  }
}

test "nothing of the flaw shows in the repair" (scribble: Scribble, channels: Channels) {
  sketch = scribble.sketch()
  var dark =
    Photo.of(sketch, channels, (x, y, c) => if sketch.is_masked(x, y) { 0 } else { noise(x, y, c) })
  var mottled = Photo.of(sketch, channels, noise)
  repair = dark.heal(sketch) catch :no_source {
    expect mottled.heal(sketch) fails :no_source
    return
  }

  expect mottled.heal(sketch) == repair
  expect mottled == dark
}

test "nothing of the subject or of any flaw gets into a repair" (shoot: Shoot, shade: u16) {
  stage = shoot.stage()
  var mottled = Photo.of(stage.sketch, 2, noise)
  var plain = Photo.of(stage.sketch, 2, (x, y, c) => if stage.is_clean(x, y) {
    noise(x, y, c)
  } else {
    shade
  })

  report = plain.heal_each(stage.sketch, stage.subject.bytes) catch refusal {
    expect mottled.refusal(stage.sketch, stage.subject.bytes) == refusal
    return
  }

  expect mottled.heal_each(stage.sketch, stage.subject.bytes) == report
  expect plain == Photo.of(stage.sketch, 2, (x, y, c) => if stage.is_backdrop(x, y) {
    mottled.at(x, y, c)
  } else {
    shade
  })
}

test "one flaw with no subject gets just what heal gives" (scribble: Scribble, channels: Channels) {
  drawn = scribble.sketch()
  flaw = plain_flaws(Stage.without_subject(drawn))[0].points
  sketch = Sketch.of(45, drawn.height, (x, y) => flaw.has(Point { x, y }))
  var photo = Photo.of(sketch, channels, noise), expected = Photo.of(sketch, channels, noise)
  Repair { source, clipped_samples } = expected.heal(sketch)
  expect photo.heal_each(sketch)
    == [HealedFlaw { place: plain_place(flaw), source, clipped_samples }]
  expect photo == expected
}

test "naming the source that heal reported repeats its repair" (
  scribble: Scribble,
  channels: Channels,
  radius: u8?,
) {
  drawn = scribble.sketch()
  sketch = Sketch.of(45, drawn.height, (x, y) => drawn.is_masked(x, y))
  options = Options { search_radius: radius.map(it => Int(it % 80)) }
  var first = Photo.of(sketch, channels, noise), again = Photo.of(sketch, channels, noise)
  repair = first.heal(sketch, options) catch :no_source { return }
  expect again.heal(sketch, Options { ..options, source: repair.source }) == repair
  expect again == first
}

test "naming the source that heal_each reported for a single flaw repeats its repair" (
  shoot: Shoot,
  channels: Channels,
  radius: u8?,
) {
  stage = shoot.stage()
  flaw = plain_flaws(stage).first() else return
  sketch = Sketch.of(45, stage.sketch.height, (x, y) => flaw.points.has(Point { x, y }))
  subject = Sketch.of(45, sketch.height, (x, y) => stage.subject.is_masked(x, y))
  options = Options { search_radius: radius.map(it => Int(it % 80)) }
  var first = Photo.of(sketch, channels, noise), again = Photo.of(sketch, channels, noise)
  report = first.heal_each(
    sketch, subject.bytes, options,
  ) catch Refusal { problem: :no_source, .. } {
    return
  }

  named = Options { ..options, source: report[0].source }
  expect again.heal_each(sketch, subject.bytes, named) == report
  expect again == first
}
