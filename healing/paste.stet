// Writes repairs to the picture. Nothing else does.

import ./geometry { Point }
import ./mask { Mask, Run, points_of }
import ./mend { Mend }
import ./picture { Layout, Picture }
import ./scene { Region, Scene }

// Whether the sample at `index` is a channel of a masked pixel.
pub spec fn is_masked_sample(layout: Layout, mask: [u8], index: Int) -> Bool {
  if layout.stride < 1 or layout.channels < 1 { return false }
  (x, y) = (index % layout.stride / layout.channels, index / layout.stride)
  x < layout.width and y < layout.height and (mask.get(y * layout.width + x) else 0) != 0
}

// Whether the picture has `blended` at `points`.
pub spec fn is_pasted(picture: Picture, points: [Point], blended: [u16]) -> Bool {
  channels = picture.layout.channels
  every i, point in points {
    every channel in 0..channels {
      blended.get(i * channels + channel) == picture.at(point.x, point.y, channel)
    }
  }
}

spec fn is_sized_for(layout: Layout, scene: Scene) -> Bool {
  scene.mask.width == layout.width and scene.mask.height == layout.height
}

pub fn paste_all(edit samples: [u16], layout: Layout, mends: [Mend]) {
  proved require layout.fits(samples.size)
  proved require every it in mends {
    is_sized_for(layout, it.open.scene) and is_sized_for(layout, it.walled_in.scene)
  }

  for it in mends {
    paste(edit samples, layout, it.open, it.blended.samples)
    paste(edit samples, layout, it.walled_in, it.relit.samples)
  }
}

// Writes `blended` over the masked pixels, in reading order.
pub fn paste(edit samples: [u16], layout: Layout, region: Region, blended: [u16]) {
  require blended.size == region.runs.sum(run => run.right - run.left) * layout.channels
  proved require layout.fits(samples.size)
  proved require is_sized_for(layout, region.scene)

  claim every i in 0..samples.size {
    is_masked_sample(layout, region.scene.mask.bytes, i) or samples[i] == (old samples)[i]
  }

  claim is_pasted(Picture { samples, layout }, points_of(region.runs), blended)

  // Once it starts to write, it finishes, so a repair is never left half done.
  claim never panics
  claim never allocates

  var done = 0
  for at, run in region.runs {
    invariant done == region.runs[..at].sum(it => it.right - it.left) * layout.channels
    invariant done == points_of(region.runs[..at]).size * layout.channels
    invariant is_pasted(Picture { samples, layout }, points_of(region.runs[..at]), blended)
    invariant every point in points_of(region.runs[..at]) {
      at == region.runs.size
        or point.y * layout.stride + (point.x + 1) * layout.channels
          <= region.runs[at].y * layout.stride + region.runs[at].left * layout.channels
    }

    start = run.y * layout.stride + run.left * layout.channels
    size = (run.right - run.left) * layout.channels
    prove every i in start..start + size {
      is_masked_sample(layout, region.scene.mask.bytes, i)
    } by {
      sample_of_run_is_masked(layout, region.scene.mask, run, i)
    }

    samples[start..start + size].copy_from(blended[done..done + size])
    done += size
  }
}

proof fn sample_of_run_is_masked(layout: Layout, mask: Mask, run: Run, index: Int) {
  require layout.channels >= 1, layout.width * layout.channels <= layout.stride
  require mask.width == layout.width, mask.height == layout.height, mask.covers(run)
  require run.left * layout.channels <= index - run.y * layout.stride < run.right * layout.channels

  claim is_masked_sample(layout, mask.bytes, index)

  // Dividing the index by the stride gives back the run's row, and the place in that row.
  index_splits(run.y, index - run.y * layout.stride, layout.stride)
}
