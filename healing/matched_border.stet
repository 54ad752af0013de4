// Picks the pixels of a flaw's border that sources are matched on.

import ./geometry { Point }
import ./picture { Picture }
import ./source { Stencil }

// A longer border is thinned out, which bounds the time that it takes to rate a source.
pub const max_border = 8192

// Where the pixels that sources are matched on are, among the picture's samples.
pub fn border_to_match(picture: Picture, stencil: Stencil) -> List<Int> {
  thinned(stencil.border()).map(point => picture.layout.index(point))
}

// Keeps one pixel from each of `max_border` equal stretches. Which one varies, or on a straight
// cable they could all be on the same side.
internal fn thinned(take border: List<Point>) -> List<Point> {
  if border.size <= max_border { return border }
  List.filled_by(
    max_border,
    i => border[i * border.size / max_border + i % (border.size / max_border)],
  )
}
