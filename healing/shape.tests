type Length = Int where 1 <= it <= 12

fn spans_of(strokes: [(u8, Length)]) -> List<Span> {
  strokes.map(((left, length)) => Span { left, right: Int(left) + length })
}

fn pixels_of(spans: [Span]) -> Set<Int> {
  Set.of(spans.flat_map(span => List.filled_by(span.right - span.left, i => span.left + i)))
}

test "merged spans have the same pixels, in order and apart" (strokes: List<(u8, Length)>) {
  row = merged(spans_of(strokes))
  expect pixels_of(row) == pixels_of(spans_of(strokes))
  for i in 1..row.size { expect row[i - 1].right < row[i].left }
}

test "a span is in the way just if the two rows share a pixel there" (
  first: List<(u8, Length)>,
  second: List<(u8, Length)>,
) {
  (moved, fixed) = (merged(spans_of(first)), merged(spans_of(second)))
  (own, others) = (pixels_of(moved), pixels_of(fixed))
  for dx in -270..=270 {
    if in_the_way(moved, fixed, dx) is some(span) {
      expect fixed.has(span) and own.any(x => span.left <= x + dx < span.right)
    } else {
      expect not own.any(x => others.has(x + dx))
    }
  }
}

test "a shape's bounds leave out its empty rows" {
  rows: List<List<Span>> = [[], spans_of([(4, 1), (7, 2)]), [], spans_of([(2, 3)]), []]
  expect Shape.of(10, rows).bounds() == Rect { left: 2, top: 11, right: 9, bottom: 14 }
  expect Shape.of(10, [[]]).bounds() is none
}
