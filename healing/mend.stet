// Works out the repair of one flaw, part of which the subject may wall in.

import ./blend { Blend, blend, is_blend, is_relit, relight }
import ./geometry { Offset }
import ./mask { points_of }
import ./picture { Picture }
import ./pieces { open_and_walled_in }
import ./region { Region }

// The two parts of a flaw, and their new samples. Either may be empty.
pub data Mend { open: Region, blended: Blend, walled_in: Region, relit: Blend }

pub spec fn Mend.has(self, x: Int, y: Int) -> Bool { @open.has(x, y) or @walled_in.has(x, y) }

// Whether this repairs each of the flaw's pixels from `source`, in one way or the other.
pub spec fn Mend.is_of(self, picture: Picture, flaw: Region, source: Offset) -> Bool {
  flaw.is_split_into(@open, @walled_in)
    and is_blend(picture, flaw.scene, points_of(@open.runs), source, @blended.samples)
    and is_relit(picture, points_of(@walled_in.runs), source, @relit.samples)
    and @blended.samples.size == @open.size() * picture.layout.channels
    and @relit.samples.size == @walled_in.size() * picture.layout.channels
}

// Returns none if the solver doesn't settle.
pub fn mend(picture: Picture, flaw: Region, source: Offset, max_iterations: Size) -> Mend? {
  from flaw

  claim if result is some(it) { it.is_of(picture, flaw, source) }

  (open, walled_in) = open_and_walled_in(flaw)
  blended = try blend(picture, open, source, max_iterations)

  // Listing a long border takes time, and few flaws need it.
  border = if walled_in.runs.is_empty() { [] } else { flaw.border() }
  relit = relight(picture, walled_in, source, border)
  Mend { open, blended, walled_in, relit }
}

pub fn Mend.clipped(self) -> Size { @blended.clipped + @relit.clipped }
