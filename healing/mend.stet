// Works out the repair of one flaw, part of which the subject may wall in.

import ./blend { Blend, blend, relight }
import ./geometry { Offset }
import ./picture { Picture }
import ./pieces { open_and_walled_in }
import ./scene { Region }

// The two parts of a flaw, and their new samples. Either may be empty.
pub data Mend { open: Region, blended: Blend, walled_in: Region, relit: Blend }

// Returns none if the solver doesn't settle.
pub fn mend(picture: Picture, flaw: Region, source: Offset, max_iterations: Size) -> Mend? {
  from flaw

  claim if result is some(it) {
    it.open.scene == flaw.scene
      and it.walled_in.scene == flaw.scene
      and it.blended.samples.size == it.open.size() * picture.layout.channels
      and it.relit.samples.size == it.walled_in.size() * picture.layout.channels
  }

  (open, walled_in) = open_and_walled_in(flaw)
  blended = try blend(picture, open, source, max_iterations)

  // Listing a long border takes time, and few flaws need it.
  border = if walled_in.runs.is_empty() { [] } else { flaw.border() }
  relit = relight(picture, walled_in, source, border)
  Mend { open, blended, walled_in, relit }
}

pub fn Mend.clipped(self) -> Size { @blended.clipped + @relit.clipped }
