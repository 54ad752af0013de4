// The pictures of one channel that most examples are set on.

import /seamless { HealedFlaw, Options, Rect }
import ./photos { Photo }
import ./shorthand { area }
import ./sketches { Sketch }
import ./stages { Stage }
import ./textures { canvas }

// A mask of 120 by 80.
pub fn brushed(areas: [Rect]) -> Sketch {
  Sketch.of(120, 80, (x, y) => areas.any(it => it.contains(x, y)))
}

pub fn stage_of(mask: [Rect], subject: [Rect] = []) -> Stage {
  Stage { sketch: brushed(mask), subject: brushed(subject) }
}

pub fn coat() -> Rect { area(0, 49, 0, 79) }

// A picture of one channel, in which each masked sample is 5,000.
pub fn spoiled(sketch: Sketch, sample: fn(Int, Int) -> Int) -> Photo {
  Photo.of(sketch, 1, (x, y, _) => if sketch.is_masked(x, y) { 5000 } else { sample(x, y) })
}

pub fn clean_canvas() -> Photo { Photo.of(brushed([]), 1, (x, y, _) => canvas(x, y)) }

// The canvas, with 3,000 for the subject and 5,000 for each flawed sample.
pub fn flawed_canvas(stage: Stage) -> Photo {
  Photo.of(stage.sketch, 1, (x, y, _) => {
    if stage.subject.is_masked(x, y) {
      3000
    } else if stage.sketch.is_masked(x, y) {
      5000
    } else {
      canvas(x, y)
    }
  })
}

// Gives the flawed canvas to `heal_each`, expects that to restore it, and returns the report.
pub fn restore(stage: Stage, options: Options = Options {}) -> List<HealedFlaw> {
  Stage { sketch, subject } = stage
  var photo = flawed_canvas(stage)
  subject_bytes: [u8]? = if subject.bytes.all(byte => byte == 0) { none } else { subject.bytes[..] }
  report = photo.heal_each(sketch, subject_bytes, options)
  expect photo
    == Photo.of(sketch, 1, (x, y, _) => if subject.is_masked(x, y) { 3000 } else { canvas(x, y) })
  report
}
