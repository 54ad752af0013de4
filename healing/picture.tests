const rgb = Layout { width: 4, height: 2, channels: 3, stride: 16 }

test "the last row needs its pixels, but no padding" {
  expect rgb.fits(28)
  expect not rgb.fits(27)
}

test "rows can't overlap or go backward" {
  expect Layout { ..rgb, stride: 12 }.fits(99)
  expect not Layout { ..rgb, stride: each(11, 0, -16) }.fits(99)
}

test "a size that's too small or would overflow is refused" {
  size = each(0, -1, Int.min_value(), Int.max_value())
  expect not Layout { ..rgb, width: size }.fits(99)
  expect not Layout { ..rgb, height: size }.fits(99)
  expect not Layout { ..rgb, channels: size }.fits(99)
  expect not Layout { width: size, height: size, channels: size, stride: size }.fits(99)
}
