// Heals a masked flaw in a sixteen-bit picture with nearby texture, blended to meet the light
// around it.

pub module

import parallel
import ./healing/blend { blend, is_blend }
import ./healing/geometry
import ./healing/mask { Mask, blank_mask_has_no_pixel, points_follow_runs, points_of }
import ./healing/mend { Mend, mend }
import ./healing/paste {
  is_masked_sample, is_mended, is_pasted, mends_follow_flaws, paste, paste_all,
}
import ./healing/picture { Picture }
import ./healing/pieces { flaws_in }
import ./healing/reach { has_no_source_within, is_usable, is_within, is_within_default_reach }
import ./healing/region { Region }
import ./healing/scene { Scene }
import ./healing/search { best_source }
import ./healing/shape { Shape }
import ./healing/source { Stencil, qualifies_spec }

pub type Layout = picture.Layout
pub type Offset = geometry.Offset
pub type Point = geometry.Point
pub type Rect = geometry.Rect

export const default_max_iterations = 200

pub data Options {
  // The source is at most this many pixels away, both across and down. With none, the search
  // reaches as far as the flaw needs. A radius of at least that never gives a worse source.
  search_radius: Size? = none,
  // How long the solver may work on each channel before it gives up.
  max_iterations: Size = default_max_iterations,
  // Takes the detail from here, with no search. It may be beyond the default reach, but it has to
  // qualify as any source does, and be within `search_radius` if that's given.
  source: Offset? = none,
}

pub data Repair {
  // Where the detail came from.
  source: Offset,
  // How many samples would have been darker than 0 or lighter than 65,535, and were cut off there.
  clipped_samples: Size,
}

pub type Problem = bad_layout | wrong_mask_size | empty_mask | no_source | unsettled | bad_source

export fn Problem.message(self) -> Str {
  match self {
    :bad_layout => "the layout doesn't describe a picture within the samples"
    :wrong_mask_size => "the mask doesn't have one byte for each pixel"
    :empty_mask => "no pixel is masked"
    :no_source => "no source within reach is inside the picture and clear of the mask"
    :unsettled => "the solver didn't settle within its limit on iterations"
    :bad_source => "the named source is off the picture, on the mask or subject, or past the radius"
  }
}

Problem is Shown {
  fn text(self) -> Text { @message() }
}

// Where one flaw is.
pub data Place {
  // The first of its pixels in reading order.
  first_pixel: Point,
  // The smallest rectangle that holds its pixels. `right` and `bottom` are just outside it.
  bounds: Rect,
}

pub data HealedFlaw { place: Place, source: Offset, clipped_samples: Size }

// `flaws` lists those that have the problem, if it's `no_source`, `bad_source` or `unsettled`.
pub data Refusal { problem: Problem, flaws: List<Place> = [] }

// Heals the masked pixels in place, and says where their detail came from. `mask` has a byte for
// each pixel, row by row with no padding, and any but zero is masked. A call that fails changes
// nothing.
export fn heal(
  edit samples: [u16],
  layout: Layout,
  mask: [u8],
  options: Options = Options {},
) -> Repair fails Problem {
  // Every sample outside the mask stays the same, and so does the padding between rows.
  claim every i in 0..samples.size {
    is_masked_sample(layout, mask, i) or samples[i] == (old samples)[i]
  }

  // The source is within the radius, lies wholly inside the picture and includes no masked pixel.
  claim if succeeds {
    Offset { dx, dy } = result.source
    qualifies_spec(whole_mask(layout, mask, none), dx, dy)
      and is_within(options.search_radius, dx, dy)
  }

  // If a source is named, no other is used.
  claim if succeeds and options.source is some(named) { result.source == named }

  // With no source named and no radius given, it's no further away than the flaw needs.
  claim if succeeds and options.source is none and options.search_radius is none {
    is_within_default_reach(whole_mask(layout, mask, none), result.source.dx, result.source.dy)
  }

  // Unless it's named, it's the search's choice, so what's proved of that holds for the caller too.
  claim if succeeds and options.source is none {
    all = whole_mask(layout, mask, none)
    Stencil.of(all, all.obstacles()) is some(stencil)
      and best_source(Picture { samples: old samples, layout }, stencil, options.search_radius)
        == result.source
  }

  // Every masked pixel is repaired from the source that's reported.
  claim if succeeds {
    any points: List<Point>, blended: List<u16> {
      mask_of(layout, mask).has_just(points)
        and is_blend(
          Picture { samples: old samples, layout },
          whole_mask(layout, mask, none).scene,
          points,
          result.source,
          blended,
        )
        and is_pasted(Picture { samples, layout }, points, blended)
    }
  }

  // A call is refused for the first of these problems that it has, and never for one that it
  // hasn't.
  claim if not fits_spec(layout, samples.size) {
    fails :bad_layout
  } else if mask.size != layout.width * layout.height {
    fails :wrong_mask_size
  } else if every byte in mask { byte == 0 } {
    fails :empty_mask
  } else if lacks_source(whole_mask(layout, mask, none), options) {
    if options.source is none { fails :no_source } else { fails :bad_source }
  } else {
    succeeds or fails :unsettled
  }

  // `unsettled` only comes from the blend, which is given all of the caller's iterations.
  claim if fails :unsettled { blend(max_iterations: options.max_iterations) returned none }

  // A call that fails leaves the picture unchanged.
  claim if fails { samples == old samples }

  whole = checked_mask(layout, samples.size, mask, none)
  original = Picture { samples, layout }
  source =
    choose_source(original, whole, whole.obstacles(), options) else fail options.source_problem()
  blended = blend(original, whole, source, options.max_iterations) else fail :unsettled

  // This is the only write, and nothing can fail after it.
  paste(edit samples, layout, whole, blended.samples)
  Repair { source, clipped_samples: blended.clipped }
}

// Heals each flaw in the mask from its own source, and keeps clear of the subject. `subject` has
// the same form as `mask`, and a pixel that's in both is subject. Flaws are listed in reading order
// of their first pixels. A call that fails changes nothing.
export fn heal_each(
  edit samples: [u16],
  layout: Layout,
  mask: [u8],
  subject: [u8]? = none,
  options: Options = Options {},
) -> List<HealedFlaw> fails Refusal {
  // The subject stays the same, and so does every sample outside the mask, and the padding.
  claim every i in 0..samples.size {
    is_subject = subject is some(bytes) and is_masked_sample(layout, bytes, i)
    if is_subject or not is_masked_sample(layout, mask, i) { samples[i] == (old samples)[i] }
  }

  // Each flaw's source is the one that's named, or else is nearby. It lies wholly inside the
  // picture, and is clear of the subject and of every flaw.
  claim if succeeds {
    regions = flaws_in(whole_mask(layout, mask, subject))
    result.size == regions.size and every i, region in regions {
      result[i].place == place_of(region) and is_allowed_source(region, options, result[i].source)
    }
  }

  // Unless one is named, each is the search's choice, so what's proved of that holds for each flaw.
  claim if succeeds and options.source is none {
    all = whole_mask(layout, mask, subject)
    every i, region in flaws_in(all) {
      Stencil.of(region, all.obstacles()) is some(it)
        and best_source(Picture { samples: old samples, layout }, it, options.search_radius)
          == result[i].source
    }
  }

  // Every flaw is repaired from the source that's reported, as that was before any repair.
  claim if succeeds {
    every i, region in flaws_in(whole_mask(layout, mask, subject)) {
      any it: Mend {
        it.is_of(Picture { samples: old samples, layout }, region, result[i].source)
          and is_mended(Picture { samples, layout }, it)
      }
    }
  }

  // However the mask is divided, no flawed pixel goes unreported, or lacks a clean source.
  claim if succeeds { reports_each_pixel(scene_of(layout, mask, subject), result) }

  // A call is refused for the first of these problems that it has, and never for one that it
  // hasn't.
  claim if not fits_spec(layout, samples.size) {
    fails Refusal { problem: :bad_layout, .. }
  } else if mask.size != layout.width * layout.height
      or (subject is some(bytes) and bytes.size != layout.width * layout.height) {
    fails Refusal { problem: :wrong_mask_size, .. }
  } else if scene_of(layout, mask, subject).is_flawless() {
    fails Refusal { problem: :empty_mask, .. }
  } else if any region in flaws_in(whole_mask(layout, mask, subject)) {
    lacks_source(region, options)
  } {
    if options.source is none {
      fails Refusal { problem: :no_source, .. }
    } else {
      fails Refusal { problem: :bad_source, .. }
    }
  } else {
    succeeds or fails Refusal { problem: :unsettled, .. }
  }

  // A call that fails leaves the picture unchanged.
  claim if fails { samples == old samples }

  whole = checked_mask(layout, samples.size, mask, subject) catch problem {
    fail Refusal { problem }
  }

  original = Picture { samples, layout }
  flaws = flaws_in(whole)
  sources =
    all_or_refuse(choose_sources(original, whole, flaws, options), flaws, options.source_problem())
  attempts = parallel.filled_by(
    flaws.size,
    i => mend(original, flaws[i], sources[i], options.max_iterations),
  )
  mends = all_or_refuse(attempts, flaws, :unsettled)
  report = List.filled_by(flaws.size, i => {
    HealedFlaw {
      place: place_of(flaws[i]),
      source: sources[i],
      clipped_samples: mends[i].clipped(),
    }
  })

  proof mends_follow_flaws(whole.scene, flaws, mends)
  proof report_follows_flaws(whole, flaws, report)

  // This is the only write, and nothing can fail after it.
  paste_all(edit samples, layout, mends)
  report
}

spec fn reports_each_pixel(pixels: Scene, report: [HealedFlaw]) -> Bool {
  every y in 0..pixels.mask.height {
    every x in 0..pixels.mask.width {
      if pixels.is_flawed(x, y) {
        any it in report {
          it.place.bounds.contains(x, y)
            and pixels.is_clean_spec(x + it.source.dx, y + it.source.dy)
        }
      }
    }
  }
}

spec fn is_allowed_source(flaw: Region, options: Options, source: Offset) -> Bool {
  Offset { dx, dy } = source
  qualifies_spec(flaw, dx, dy)
    and is_within(options.search_radius, dx, dy)
    and if options.source is some(named) {
      source == named
    } else {
      options.search_radius is not none or is_within_default_reach(flaw, dx, dy)
    }
}

// Whether the source that's named won't do, or if none is named, no source will.
spec fn lacks_source(flaw: Region, options: Options) -> Bool {
  named = options.source else return has_no_source_within(flaw, options.search_radius)
  not (qualifies_spec(flaw, named.dx, named.dy)
    and is_within(options.search_radius, named.dx, named.dy))
}

// Returns the source that's named, if that's usable. It only searches if none is named.
fn choose_source(picture: Picture, flaw: Region, obstacles: Shape, options: Options) -> Offset? {
  proved require flaw.scene.are_obstacles(obstacles), not flaw.runs.is_empty()

  claim if result is some(source) {
    is_allowed_source(flaw, options, source)
  } else {
    lacks_source(flaw, options)
  }

  claim if options.source is none {
    Stencil.of(flaw, obstacles) is some(it)
      and result == best_source(picture, it, options.search_radius)
  }

  stencil = try Stencil.of(flaw, obstacles)
  named = options.source else return best_source(picture, stencil, options.search_radius)
  if is_usable(stencil, options.search_radius, named) { named } else { none }
}

// Why a flaw was left without a source. A named one that won't do doesn't mean that there's none.
fn Options.source_problem(self) -> Problem {
  if @source is none { :no_source } else { :bad_source }
}

fn choose_sources(
  picture: Picture,
  whole: Region,
  flaws: [Region],
  options: Options,
) -> List<Offset?> {
  proved require whole.is_whole()
  proved require every flaw in flaws { flaw.scene == whole.scene and not flaw.runs.is_empty() }

  claim result.size == flaws.size and every i, flaw in flaws {
    if result[i] is some(source) {
      is_allowed_source(flaw, options, source)
    } else {
      lacks_source(flaw, options)
    }
  }

  claim if options.source is none {
    every i, flaw in flaws {
      Stencil.of(flaw, whole.obstacles()) is some(it)
        and result[i] == best_source(picture, it, options.search_radius)
    }
  }

  obstacles = whole.obstacles()
  parallel.map(flaws, flaw => choose_source(picture, flaw, obstacles, options))
}

// Returns every flaw's answer, or else fails with those that have none.
fn all_or_refuse<T>(take answers: List<T?>, flaws: [Region], problem: Problem) -> List<T> {
  require answers.size == flaws.size

  claim if succeeds {
    result.size == answers.size
      and every i, it in result { answers[i] is some(answer) and identical(answer, it) }
  }

  claim if any answer in answers { answer is none } {
    fails refusal and refusal.problem == problem
  } else {
    succeeds
  }

  var found = List<T>(), lacking = List<Place>()
  for i, answer in take answers {
    if take answer is some(it) { found.push(it) } else { lacking.push(place_of(flaws[i])) }
  }

  if not lacking.is_empty() { fail Refusal { problem, flaws: lacking } }
  found
}

fn place_of(flaw: Region) -> Place {
  claim every x: Int, y: Int {
    if flaw.has(x, y) { result.bounds.contains(x, y) }
  }

  first = flaw.runs[0]
  var bounds = first.area()
  for at, run in flaw.runs {
    invariant every it in flaw.runs[..at] {
      bounds.left <= it.left and it.right <= bounds.right and bounds.top <= it.y < bounds.bottom
    }

    bounds = bounds.joined(run.area())
  }

  Place { first_pixel: Point { x: first.left, y: first.y }, bounds }
}

// Checks what the caller passed, and returns the pixels that are to be healed.
fn checked_mask(layout: Layout, sample_count: Size, mask: [u8], subject: [u8]?) -> Region
    fails Problem {
  if not layout.fits(sample_count) { fail :bad_layout }
  if mask.size != layout.width * layout.height or (subject is some(it) and it.size != mask.size) {
    fail :wrong_mask_size
  }

  whole = whole_mask(layout, mask, subject)
  if whole.runs.is_empty() { fail :empty_mask }
  whole
}

// All the masked pixels that aren't subject.
fn whole_mask(layout: Layout, mask: [u8], subject: [u8]?) -> Region {
  claim result.scene == scene_of(layout, mask, subject)
  claim if subject is none { mask_of(layout, mask).has_just(points_of(result.runs)) } by {
    points_follow_runs(result.runs)
  }

  claim if subject is none {
    result.runs.is_empty() == every byte in mask { byte == 0 }
  } by {
    blank_mask_has_no_pixel(mask_of(layout, mask))
  }

  Region.whole(scene_of(layout, mask, subject))
}

fn scene_of(layout: Layout, mask: [u8], subject: [u8]?) -> Scene {
  claim result.mask.bytes == mask
  claim if subject is some(bytes) {
    result.subject is some(it) and it.bytes == bytes
  } else {
    result.subject is none
  }

  Scene { mask: mask_of(layout, mask), subject: subject.map(bytes => mask_of(layout, bytes)) }
}

fn mask_of(layout: Layout, bytes: [u8]) -> Mask {
  Mask { bytes, width: layout.width, height: layout.height }
}

// Whether there's a pixel, no row runs into the next, and the last pixel is within the samples.
spec fn fits_spec(layout: Layout, sample_count: Int) -> Bool {
  Layout { width, height, channels, stride } = layout
  last_sample = (height - 1) * stride + (width - 1) * channels + (channels - 1)
  min(width, min(height, channels)) >= 1
    and width * channels <= stride
    and last_sample < sample_count
}

proof fn report_follows_flaws(whole: Region, flaws: [Region], report: [HealedFlaw]) {
  require whole.is_whole()
  require every run in whole.runs {
    any flaw in flaws { flaw.runs.has(run) }
  }

  require report.size == flaws.size and every i, flaw in flaws {
    flaw.scene == whole.scene
      and qualifies_spec(flaw, report[i].source.dx, report[i].source.dy)
      and every x: Int, y: Int {
        if flaw.has(x, y) { report[i].place.bounds.contains(x, y) }
      }
  }

  claim reports_each_pixel(whole.scene, report)

  prove every i, flaw in flaws {
    every x: Int, y: Int {
      if flaw.has(x, y) {
        whole.scene.is_clean_spec(x + report[i].source.dx, y + report[i].source.dy)
      }
    }
  }
}
