// Writes repairs to the picture. Nothing else does.

import ./geometry { Point }
import ./mask { Run, points_follow_runs, points_of }
import ./mend { Mend }
import ./picture { Layout, Picture }
import ./region { Region }
import ./scene { Scene }

// Whether the sample at `index` is a channel of a masked pixel.
pub spec fn is_masked_sample(layout: Layout, mask: [u8], index: Int) -> Bool {
  if layout.stride < 1 or layout.channels < 1 { return false }
  (x, y) = (index % layout.stride / layout.channels, index / layout.stride)
  x < layout.width and y < layout.height and (mask.get(y * layout.width + x) else 0) != 0
}

// Whether the sample at `index` is a channel of one of the region's pixels.
spec fn is_sample_of(layout: Layout, region: Region, index: Int) -> Bool {
  layout.stride >= 1
    and layout.channels >= 1
    and region.has(index % layout.stride / layout.channels, index / layout.stride)
}

// Whether the picture has `blended` at `points`.
pub spec fn is_pasted(picture: Picture, points: [Point], blended: [u16]) -> Bool {
  channels = picture.layout.channels
  every i, point in points {
    every channel in 0..channels {
      blended.get(i * channels + channel) == picture.at(point.x, point.y, channel)
    }
  }
}

// Whether the region is of a picture of this size, and `blended` has a value for each of its
// samples.
spec fn can_paste(layout: Layout, region: Region, blended: [u16]) -> Bool {
  region.scene.mask.width == layout.width
    and region.scene.mask.height == layout.height
    and blended.size == region.size() * layout.channels
}

pub spec fn is_mended(picture: Picture, mend: Mend) -> Bool {
  is_pasted(picture, points_of(mend.open.runs), mend.blended.samples)
    and is_pasted(picture, points_of(mend.walled_in.runs), mend.relit.samples)
}

// Whether no pixel is in two mends, or in both parts of one.
spec fn are_apart(mends: [Mend]) -> Bool {
  every j, later in mends {
    later.open.is_apart_from(later.walled_in) and every i in 0..j {
      every x: Int, y: Int { not (mends[i].has(x, y) and later.has(x, y)) }
    }
  }
}

pub fn paste_all(edit samples: [u16], layout: Layout, mends: [Mend]) {
  proved require layout.fits(samples.size), are_apart(mends)
  proved require every it in mends {
    can_paste(layout, it.open, it.blended.samples)
      and can_paste(layout, it.walled_in, it.relit.samples)
  }

  claim every i in 0..samples.size {
    samples[i] == (old samples)[i] or any it in mends {
      is_sample_of(layout, it.open, i) or is_sample_of(layout, it.walled_in, i)
    }
  }

  claim every it in mends { is_mended(Picture { samples, layout }, it) }

  // Once it starts to write, it finishes, so no flaw is healed without the rest.
  claim never panics
  claim never allocates

  for at, it in mends {
    invariant every i in 0..at { is_mended(Picture { samples, layout }, mends[i]) }

    paste(edit samples, layout, it.open, it.blended.samples)
    paste(edit samples, layout, it.walled_in, it.relit.samples)
  }
}

// Writes `blended` over the region's pixels, in reading order.
pub fn paste(edit samples: [u16], layout: Layout, region: Region, blended: [u16]) {
  proved require layout.fits(samples.size), can_paste(layout, region, blended)

  claim every i in 0..samples.size {
    is_sample_of(layout, region, i) or samples[i] == (old samples)[i]
  }

  claim is_pasted(Picture { samples, layout }, points_of(region.runs), blended)

  // What was pasted elsewhere stays.
  claim every other: Region, kept: List<u16> {
    if can_paste(layout, other, kept)
        and other.is_apart_from(region)
        and is_pasted(Picture { samples: old samples, layout }, points_of(other.runs), kept) {
      is_pasted(Picture { samples, layout }, points_of(other.runs), kept)
    }
  } by {
    stays_pasted(old samples, samples, layout, region, other, kept)
  }

  // Once it starts to write, it finishes, so a repair is never left half done.
  claim never panics
  claim never allocates

  var done = 0
  for at, run in region.runs {
    invariant done == region.runs[..at].sum(it => it.right - it.left) * layout.channels
    invariant done == points_of(region.runs[..at]).size * layout.channels
    invariant is_pasted(Picture { samples, layout }, points_of(region.runs[..at]), blended)
    invariant every point in points_of(region.runs[..at]) {
      at == region.runs.size
        or point.y * layout.stride + (point.x + 1) * layout.channels
          <= region.runs[at].y * layout.stride + region.runs[at].left * layout.channels
    }

    start = run.y * layout.stride + run.left * layout.channels
    size = (run.right - run.left) * layout.channels
    prove every i in start..start + size { is_sample_of(layout, region, i) } by {
      sample_is_in_run(layout, run, i)
    }

    samples[start..start + size].copy_from(blended[done..done + size])
    done += size
  }
}

proof fn sample_is_in_run(layout: Layout, run: Run, index: Int) {
  require layout.channels >= 1, layout.width * layout.channels <= layout.stride
  require run.right <= layout.width
  require run.left * layout.channels <= index - run.y * layout.stride < run.right * layout.channels

  claim run.has(index % layout.stride / layout.channels, index / layout.stride)

  // Dividing the index by the stride gives back the run's row, and the place in that row.
  index_splits(run.y, index - run.y * layout.stride, layout.stride)
}

proof fn stays_pasted(
  before: [u16],
  after: [u16],
  layout: Layout,
  region: Region,
  other: Region,
  kept: [u16],
) {
  require after.size == before.size,
    layout.channels >= 1,
    layout.width * layout.channels <= layout.stride
  require every i in 0..after.size { is_sample_of(layout, region, i) or after[i] == before[i] }
  require can_paste(layout, other, kept), other.is_apart_from(region)

  claim every point in points_of(other.runs) {
    every channel in 0..layout.channels {
      index = point.y * layout.stride + point.x * layout.channels + channel
      after.get(index) == before.get(index)
    }
  } by {
    points_follow_runs(other.runs)
    prove other.has(point.x, point.y) and not region.has(point.x, point.y)
    sample_is_of_its_pixel(layout, point, channel)
  }
}

proof fn sample_is_of_its_pixel(layout: Layout, point: Point, channel: Int) {
  require 0 <= channel < layout.channels, layout.width * layout.channels <= layout.stride
  require 0 <= point.x < layout.width, point.y >= 0

  spec index = point.y * layout.stride + point.x * layout.channels + channel
  claim layout.stride >= 1
    and index % layout.stride / layout.channels == point.x
    and index / layout.stride == point.y

  // Dividing by the stride gives back the row.
  index_splits(point.y, point.x * layout.channels + channel, layout.stride)

  // Dividing the rest by the channels gives back the column.
  index_splits(point.x, channel, layout.channels)
}

pub proof fn mends_follow_flaws(scene: Scene, flaws: [Region], mends: [Mend]) {
  require mends.size == flaws.size
  require every i, flaw in flaws {
    flaw.scene == scene and flaw.is_split_into(mends[i].open, mends[i].walled_in)
  }

  require every j in 0..flaws.size {
    every i in 0..j { flaws[i].is_apart_from(flaws[j]) }
  }

  claim are_apart(mends)
  claim every it in mends {
    every x: Int, y: Int {
      if it.has(x, y) { scene.is_flawed(x, y) }
    }
  }
}
