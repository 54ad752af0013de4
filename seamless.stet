// Heals a masked flaw in a sixteen-bit picture with nearby texture, blended to meet the light
// around it.

pub module

part calls/setup, calls/choice, calls/report

import parallel
import ./healing/blend { blend, is_blend }
import ./healing/geometry
import ./healing/mask { Mask, blank_mask_has_no_pixel, points_follow_runs, points_of }
import ./healing/mend { Mend, mend }
import ./healing/paste {
  is_masked_sample, is_mended, is_pasted, mends_follow_flaws, paste, paste_all,
}
import ./healing/picture { Picture }
import ./healing/pieces { flaws_in }
import ./healing/reach { has_no_source_within, is_usable, is_within, is_within_default_reach }
import ./healing/region { Region }
import ./healing/scene { Scene }
import ./healing/search { best_source }
import ./healing/shape { Shape }
import ./healing/source { Stencil, qualifies_spec }

pub type Layout = picture.Layout
pub type Offset = geometry.Offset
pub type Point = geometry.Point
pub type Rect = geometry.Rect

export const default_max_iterations = 200

pub data Options {
  // The source is at most this many pixels away, both across and down. With none, the search
  // reaches as far as the flaw needs. A radius of at least that never gives a worse source.
  search_radius: Size? = none,
  // How long the solver may work on each channel before it gives up.
  max_iterations: Size = default_max_iterations,
  // Takes the detail from here, with no search. It may be beyond the default reach, but it has to
  // qualify as any source does, and be within `search_radius` if that's given.
  source: Offset? = none,
}

pub data Repair {
  // Where the detail came from.
  source: Offset,
  // How many samples would have been darker than 0 or lighter than 65,535, and were cut off there.
  clipped_samples: Size,
}

pub type Problem = bad_layout | wrong_mask_size | empty_mask | no_source | unsettled | bad_source

export fn Problem.message(self) -> Str {
  match self {
    :bad_layout => "the layout doesn't describe a picture within the samples"
    :wrong_mask_size => "the mask doesn't have one byte for each pixel"
    :empty_mask => "no pixel is masked"
    :no_source => "no source within reach is inside the picture and clear of the mask"
    :unsettled => "the solver didn't settle within its limit on iterations"
    :bad_source => "the named source is off the picture, on the mask or subject, or past the radius"
  }
}

Problem is Shown {
  fn text(self) -> Text { @message() }
}

// Where one flaw is.
pub data Place {
  // The first of its pixels in reading order.
  first_pixel: Point,
  // The smallest rectangle that holds its pixels. `right` and `bottom` are just outside it.
  bounds: Rect,
}

pub data HealedFlaw { place: Place, source: Offset, clipped_samples: Size }

// `flaws` lists those that have the problem, if it's `no_source`, `bad_source` or `unsettled`.
pub data Refusal { problem: Problem, flaws: List<Place> = [] }

// Heals the masked pixels in place, and says where their detail came from. `mask` has a byte for
// each pixel, row by row with no padding, and any but zero is masked. A call that fails changes
// nothing.
export fn heal(
  edit samples: [u16],
  layout: Layout,
  mask: [u8],
  options: Options = Options {},
) -> Repair fails Problem {
  // Every sample outside the mask stays the same, and so does the padding between rows.
  claim every i in 0..samples.size {
    is_masked_sample(layout, mask, i) or samples[i] == (old samples)[i]
  }

  // The source is within the radius, lies wholly inside the picture and includes no masked pixel.
  claim if succeeds {
    Offset { dx, dy } = result.source
    qualifies_spec(whole_mask(layout, mask, none), dx, dy)
      and is_within(options.search_radius, dx, dy)
  }

  // If a source is named, no other is used.
  claim if succeeds and options.source is some(named) { result.source == named }

  // With no source named and no radius given, it's no further away than the flaw needs.
  claim if succeeds and options.source is none and options.search_radius is none {
    is_within_default_reach(whole_mask(layout, mask, none), result.source.dx, result.source.dy)
  }

  // Unless it's named, it's the search's choice, so what's proved of that holds for the caller too.
  claim if succeeds and options.source is none {
    all = whole_mask(layout, mask, none)
    Stencil.of(all, all.obstacles()) is some(stencil)
      and best_source(Picture { samples: old samples, layout }, stencil, options.search_radius)
        == result.source
  }

  // Every masked pixel is repaired from the source that's reported.
  claim if succeeds {
    any points: List<Point>, blended: List<u16> {
      mask_of(layout, mask).has_just(points)
        and is_blend(
          Picture { samples: old samples, layout },
          whole_mask(layout, mask, none).scene,
          points,
          result.source,
          blended,
        )
        and is_pasted(Picture { samples, layout }, points, blended)
    }
  }

  // A call is refused for the first of these problems that it has, and never for one that it
  // hasn't.
  claim if not fits_spec(layout, samples.size) {
    fails :bad_layout
  } else if mask.size != layout.width * layout.height {
    fails :wrong_mask_size
  } else if every byte in mask { byte == 0 } {
    fails :empty_mask
  } else if lacks_source(whole_mask(layout, mask, none), options) {
    if options.source is none { fails :no_source } else { fails :bad_source }
  } else {
    succeeds or fails :unsettled
  }

  // `unsettled` only comes from the blend, which is given all of the caller's iterations.
  claim if fails :unsettled { blend(max_iterations: options.max_iterations) returned none }

  // A call that fails leaves the picture unchanged.
  claim if fails { samples == old samples }

  whole = checked_mask(layout, samples.size, mask, none)
  original = Picture { samples, layout }
  source =
    choose_source(original, whole, whole.obstacles(), options) else fail options.source_problem()
  blended = blend(original, whole, source, options.max_iterations) else fail :unsettled

  // This is the only write, and nothing can fail after it.
  paste(edit samples, layout, whole, blended.samples)
  Repair { source, clipped_samples: blended.clipped }
}

// Heals each flaw in the mask from its own source, and keeps clear of the subject. `subject` has
// the same form as `mask`, and a pixel that's in both is subject. Flaws are listed in reading order
// of their first pixels. A call that fails changes nothing.
export fn heal_each(
  edit samples: [u16],
  layout: Layout,
  mask: [u8],
  subject: [u8]? = none,
  options: Options = Options {},
) -> List<HealedFlaw> fails Refusal {
  // The subject stays the same, and so does every sample outside the mask, and the padding.
  claim every i in 0..samples.size {
    is_subject = subject is some(bytes) and is_masked_sample(layout, bytes, i)
    if is_subject or not is_masked_sample(layout, mask, i) { samples[i] == (old samples)[i] }
  }

  // Each flaw's source is the one that's named, or else is nearby. It lies wholly inside the
  // picture, and is clear of the subject and of every flaw.
  claim if succeeds {
    regions = flaws_in(whole_mask(layout, mask, subject))
    result.size == regions.size and every i, region in regions {
      result[i].place == place_of(region) and is_allowed_source(region, options, result[i].source)
    }
  }

  // Unless one is named, each is the search's choice, so what's proved of that holds for each flaw.
  claim if succeeds and options.source is none {
    all = whole_mask(layout, mask, subject)
    every i, region in flaws_in(all) {
      Stencil.of(region, all.obstacles()) is some(it)
        and best_source(Picture { samples: old samples, layout }, it, options.search_radius)
          == result[i].source
    }
  }

  // Every flaw is repaired from the source that's reported, as that was before any repair.
  claim if succeeds {
    every i, region in flaws_in(whole_mask(layout, mask, subject)) {
      any it: Mend {
        it.is_of(Picture { samples: old samples, layout }, region, result[i].source)
          and is_mended(Picture { samples, layout }, it)
      }
    }
  }

  // However the mask is divided, no flawed pixel goes unreported, or lacks a clean source.
  claim if succeeds { reports_each_pixel(scene_of(layout, mask, subject), result) }

  // A call is refused for the first of these problems that it has, and never for one that it
  // hasn't.
  claim if not fits_spec(layout, samples.size) {
    fails Refusal { problem: :bad_layout, .. }
  } else if mask.size != layout.width * layout.height
      or (subject is some(bytes) and bytes.size != layout.width * layout.height) {
    fails Refusal { problem: :wrong_mask_size, .. }
  } else if scene_of(layout, mask, subject).is_flawless() {
    fails Refusal { problem: :empty_mask, .. }
  } else if any region in flaws_in(whole_mask(layout, mask, subject)) {
    lacks_source(region, options)
  } {
    if options.source is none {
      fails Refusal { problem: :no_source, .. }
    } else {
      fails Refusal { problem: :bad_source, .. }
    }
  } else {
    succeeds or fails Refusal { problem: :unsettled, .. }
  }

  // A call that fails leaves the picture unchanged.
  claim if fails { samples == old samples }

  whole = checked_mask(layout, samples.size, mask, subject) catch problem {
    fail Refusal { problem }
  }

  original = Picture { samples, layout }
  flaws = flaws_in(whole)
  sources =
    all_or_refuse(choose_sources(original, whole, flaws, options), flaws, options.source_problem())
  attempts = parallel.filled_by(
    flaws.size,
    i => mend(original, flaws[i], sources[i], options.max_iterations),
  )
  mends = all_or_refuse(attempts, flaws, :unsettled)
  report = List.filled_by(flaws.size, i => {
    HealedFlaw {
      place: place_of(flaws[i]),
      source: sources[i],
      clipped_samples: mends[i].clipped(),
    }
  })

  proof mends_follow_flaws(whole.scene, flaws, mends)
  proof report_follows_flaws(whole, flaws, report)

  // This is the only write, and nothing can fail after it.
  paste_all(edit samples, layout, mends)
  report
}

// The terms that those claims use.

// Whether there's a pixel, no row runs into the next, and the last pixel is within the samples.
spec fn fits_spec(layout: Layout, sample_count: Int) -> Bool {
  Layout { width, height, channels, stride } = layout
  last_sample = (height - 1) * stride + (width - 1) * channels + (channels - 1)
  min(width, min(height, channels)) >= 1
    and width * channels <= stride
    and last_sample < sample_count
}

// Whether a source qualifies, and is the one that's named or else is within the search's reach.
spec fn is_allowed_source(flaw: Region, options: Options, source: Offset) -> Bool {
  Offset { dx, dy } = source
  qualifies_spec(flaw, dx, dy)
    and is_within(options.search_radius, dx, dy)
    and if options.source is some(named) {
      source == named
    } else {
      options.search_radius is not none or is_within_default_reach(flaw, dx, dy)
    }
}

// Whether the source that's named won't do, or if none is named, no source will.
spec fn lacks_source(flaw: Region, options: Options) -> Bool {
  named = options.source else return has_no_source_within(flaw, options.search_radius)
  not (qualifies_spec(flaw, named.dx, named.dy)
    and is_within(options.search_radius, named.dx, named.dy))
}

// Whether each flawed pixel is in the bounds of a reported flaw, whose source for it is clean.
spec fn reports_each_pixel(pixels: Scene, report: [HealedFlaw]) -> Bool {
  every y in 0..pixels.mask.height {
    every x in 0..pixels.mask.width {
      if pixels.is_flawed(x, y) {
        any it in report {
          it.place.bounds.contains(x, y)
            and pixels.is_clean_spec(x + it.source.dx, y + it.source.dy)
        }
      }
    }
  }
}
