// Writes repairs to the picture. Nothing else does.

import ./geometry { Point }
import ./mask { Run, points_of }
import ./mend { Mend }
import ./picture { Layout, Picture }
import ./scene { Region }

// Whether the sample at `index` is a channel of a masked pixel.
pub spec fn is_masked_sample(layout: Layout, mask: [u8], index: Int) -> Bool {
  if layout.stride < 1 or layout.channels < 1 { return false }
  (x, y) = (index % layout.stride / layout.channels, index / layout.stride)
  x < layout.width and y < layout.height and (mask.get(y * layout.width + x) else 0) != 0
}

// Whether the sample at `index` is a channel of one of the region's pixels.
spec fn is_sample_of(layout: Layout, region: Region, index: Int) -> Bool {
  layout.stride >= 1
    and layout.channels >= 1
    and region.has(index % layout.stride / layout.channels, index / layout.stride)
}

// Whether the picture has `blended` at `points`.
pub spec fn is_pasted(picture: Picture, points: [Point], blended: [u16]) -> Bool {
  channels = picture.layout.channels
  every i, point in points {
    every channel in 0..channels {
      blended.get(i * channels + channel) == picture.at(point.x, point.y, channel)
    }
  }
}

// Whether the region is of a picture of this size, and `blended` has a value for each of its
// samples.
spec fn can_paste(layout: Layout, region: Region, blended: [u16]) -> Bool {
  region.scene.mask.width == layout.width
    and region.scene.mask.height == layout.height
    and blended.size == region.size() * layout.channels
}

pub fn paste_all(edit samples: [u16], layout: Layout, mends: [Mend]) {
  proved require layout.fits(samples.size)
  proved require every it in mends {
    can_paste(layout, it.open, it.blended.samples)
      and can_paste(layout, it.walled_in, it.relit.samples)
  }

  claim every i in 0..samples.size {
    samples[i] == (old samples)[i] or any it in mends {
      is_sample_of(layout, it.open, i) or is_sample_of(layout, it.walled_in, i)
    }
  }

  // Once it starts to write, it finishes, so no flaw is healed without the rest.
  claim never panics
  claim never allocates

  for it in mends {
    paste(edit samples, layout, it.open, it.blended.samples)
    paste(edit samples, layout, it.walled_in, it.relit.samples)
  }
}

// Writes `blended` over the region's pixels, in reading order.
pub fn paste(edit samples: [u16], layout: Layout, region: Region, blended: [u16]) {
  proved require layout.fits(samples.size), can_paste(layout, region, blended)

  claim every i in 0..samples.size {
    is_sample_of(layout, region, i) or samples[i] == (old samples)[i]
  }

  claim is_pasted(Picture { samples, layout }, points_of(region.runs), blended)

  // Once it starts to write, it finishes, so a repair is never left half done.
  claim never panics
  claim never allocates

  var done = 0
  for at, run in region.runs {
    invariant done == region.runs[..at].sum(it => it.right - it.left) * layout.channels
    invariant done == points_of(region.runs[..at]).size * layout.channels
    invariant is_pasted(Picture { samples, layout }, points_of(region.runs[..at]), blended)
    invariant every point in points_of(region.runs[..at]) {
      at == region.runs.size
        or point.y * layout.stride + (point.x + 1) * layout.channels
          <= region.runs[at].y * layout.stride + region.runs[at].left * layout.channels
    }

    start = run.y * layout.stride + run.left * layout.channels
    size = (run.right - run.left) * layout.channels
    prove every i in start..start + size { is_sample_of(layout, region, i) } by {
      sample_is_in_run(layout, run, i)
    }

    samples[start..start + size].copy_from(blended[done..done + size])
    done += size
  }
}

proof fn sample_is_in_run(layout: Layout, run: Run, index: Int) {
  require layout.channels >= 1, layout.width * layout.channels <= layout.stride
  require run.right <= layout.width
  require run.left * layout.channels <= index - run.y * layout.stride < run.right * layout.channels

  claim run.has(index % layout.stride / layout.channels, index / layout.stride)

  // Dividing the index by the stride gives back the run's row, and the place in that row.
  index_splits(run.y, index - run.y * layout.stride, layout.stride)
}
