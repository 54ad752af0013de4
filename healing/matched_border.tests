test "a long border is thinned evenly, on all of its sides" {
  border = List.filled_by(4 * max_border, i => Point { x: i % 4, y: i / 4 })
  kept = thinned(border)
  expect kept.map(point => point.y) == List.filled_by(max_border, y => y)
  for x in 0..4 { expect kept.count(point => point.x == x) == max_border / 4 }
}

test "a border is matched on all of its pixels, up to 8,192 of them" {
  size = each(8191, 8192, 8193, 16_383, 16_384, 20_000)
  kept = thinned(List.filled_by(size, x => Point { x, y: 0 }))
  expect Set.of(kept).size == kept.size and kept.size == min(size, 8192)
  expect kept[0].x <= 2 and kept[kept.size - 1].x >= size - 3
}
