// The caller's picture, and where each of its samples is.

import ./geometry { Offset, Point }

// How a picture's samples are laid out. Rows go from top to bottom, and a pixel's channels are side
// by side.
pub data Layout {
  width: Int,
  height: Int,
  // The number of samples in a pixel, such as 1 for gray, 3 for RGB or 5 for CMYK with alpha.
  channels: Int,
  // The number of samples (not bytes) from the start of one row to the start of the next.
  stride: Int,
}

// Whether this describes rows that don't overlap, within so many samples. The last row needn't be
// padded, so a picture can be a crop of a larger one.
pub fn Layout.fits(self, sample_count: Size) -> Bool {
  if @width < 1 or @height < 1 or @channels < 1 { return false }
  row_size = i128(@width) * i128(@channels)
  row_size <= @stride and i128(@height - 1) * i128(@stride) + row_size <= sample_count
}

// Where the first sample of a pixel is.
internal fn Layout.index(self, point: Point) -> Int { point.y * @stride + point.x * @channels }

// How many samples further on a pixel's source is.
internal fn Layout.shift(self, offset: Offset) -> Int {
  offset.dy * @stride + offset.dx * @channels
}

pub data Picture { samples: [u16], layout: Layout }

// Whether the pixels that start at these two samples agree in every channel.
pub inline fn Picture.is_same_color(self, a: Int, b: Int) -> Bool {
  claim result == @is_same_color_spec(a, b)

  for channel in 0..@layout.channels {
    if @samples[a + channel] != @samples[b + channel] { return false }
  }

  true
}

pub spec fn Picture.at(self, x: Int, y: Int, channel: Int) -> u16 {
  @samples.get(y * @layout.stride + x * @layout.channels + channel) else 0
}

// By how much a sample exceeds the one that's `shift` further on.
pub spec fn Picture.excess(self, at: Int, shift: Int) -> Int {
  Int(@samples.get(at) else 0) - Int(@samples.get(at + shift) else 0)
}

pub spec fn Picture.is_same_color_spec(self, a: Int, b: Int) -> Bool {
  every channel in 0..@layout.channels { @samples.get(a + channel) == @samples.get(b + channel) }
}
