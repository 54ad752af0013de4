// Turns either call's arguments into the pixels that it's to heal.

part of seamless

// Checks what the caller passed, and returns the pixels that are to be healed.
fn checked_mask(layout: Layout, sample_count: Size, mask: [u8], subject: [u8]?) -> Region
    fails Problem {
  if not layout.fits(sample_count) { fail :bad_layout }
  if mask.size != layout.width * layout.height or (subject is some(it) and it.size != mask.size) {
    fail :wrong_mask_size
  }

  whole = whole_mask(layout, mask, subject)
  if whole.runs.is_empty() { fail :empty_mask }
  whole
}

// All the masked pixels that aren't subject.
fn whole_mask(layout: Layout, mask: [u8], subject: [u8]?) -> Region {
  claim result.scene == scene_of(layout, mask, subject)
  claim if subject is none { mask_of(layout, mask).has_just(points_of(result.runs)) } by {
    points_follow_runs(result.runs)
  }

  claim if subject is none {
    result.runs.is_empty() == every byte in mask { byte == 0 }
  } by {
    blank_mask_has_no_pixel(mask_of(layout, mask))
  }

  Region.whole(scene_of(layout, mask, subject))
}

fn scene_of(layout: Layout, mask: [u8], subject: [u8]?) -> Scene {
  claim result.mask.bytes == mask
  claim if subject is some(bytes) {
    result.subject is some(it) and it.bytes == bytes
  } else {
    result.subject is none
  }

  Scene { mask: mask_of(layout, mask), subject: subject.map(bytes => mask_of(layout, bytes)) }
}

fn mask_of(layout: Layout, bytes: [u8]) -> Mask {
  Mask { bytes, width: layout.width, height: layout.height }
}
