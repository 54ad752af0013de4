// Short ways to write a call's arguments, and the answers that are expected of it.

import /seamless { HealedFlaw, Offset, Options, Place, Point, Rect, Repair }

// The pixels from `left` to `right` and from `top` to `bottom`, both ends included.
pub fn area(left: Int, right: Int, top: Int, bottom: Int) -> Rect {
  Rect { left, top, right: right + 1, bottom: bottom + 1 }
}

pub fn pixel(x: Int, y: Int) -> Rect { area(x, x, y, y) }

pub fn naming(dx: Int, dy: Int) -> Options { Options { source: Offset { dx, dy } } }

// A flaw whose first pixel is `indent` from the top left corner of its bounds.
pub fn place(bounds: Rect, indent: Int = 0) -> Place {
  Place { first_pixel: Point { x: bounds.left + indent, y: bounds.top }, bounds }
}

pub fn healed(bounds: Rect, dx: Int, dy: Int, indent: Int = 0) -> HealedFlaw {
  HealedFlaw { place: place(bounds, indent), source: Offset { dx, dy }, clipped_samples: 0 }
}

pub fn repair_from(dx: Int, dy: Int, clipped_samples: Size = 0) -> Repair {
  Repair { source: Offset { dx, dy }, clipped_samples }
}
