// Sources in a blown-out or black area, whose mismatch counts three times.

import /seamless { Offset, Options, Repair }
import ./support/canvases { brushed, spoiled, stage_of }
import ./support/photos { Photo }
import ./support/shorthand { area, naming, repair_from }
import ./support/textures { grain }

fn healed_smudge(sample: fn(Int, Int) -> Int, options: Options = Options {}) -> (Repair, Photo) {
  sketch = brushed([area(50, 61, 30, 41)])
  spoiled(sketch, sample).healed_by_both(sketch, options)
}

fn grain_beside(level: Int, x: Int, y: Int) -> Int {
  if x <= 39 { level } else { 29_000 + grain(x, y) }
}

test "a repair beside a blown-out or black area keeps its grain" {
  level = each(65_535, 0, 61_000)
  (repair, photo) = healed_smudge((x, y) => grain_beside(level, x, y))
  expect repair == repair_from(-4, 32)

  (_, usual) = healed_smudge((x, y) => 29_000 + grain(x, y))
  expect photo
    == Photo.of(brushed([]), 1, (x, y, _) => if x <= 39 { level } else { usual.at(x, y, 0) })
}

test "a white source isn't blank if the flaw lies in the white" {
  (repair, _) = healed_smudge((x, y) => {
    if (x, y) == (49, 35) { 65_000 } else if x <= 69 { 65_535 } else { 29_000 + grain(x, y) }
  })

  expect repair.source == Offset { dx: 0, dy: -14 }
}

test "a blank source wins if it's the best even when counted three times" {
  (repair, _) = healed_smudge((x, y) => {
    is_smooth = area(48, 63, 28, 43).contains(x, y)
    if is_smooth { 30_000 + 100 * ((x + y) % 2) } else { grain_beside(65_535, x, y) }
  })

  expect repair == repair_from(-24, 0)
}

test "a blank source may be named" {
  (repair, _) = healed_smudge((x, y) => grain_beside(65_535, x, y), naming(-24, 0))
  expect repair == repair_from(-24, 0)
}

test "an area that's only nearly flat isn't blank, and giving it as the subject keeps it out" {
  stage = stage_of([area(50, 61, 30, 41)], [area(0, 39, 0, 79)])
  var photo = spoiled(stage.sketch, (x, y) => grain_beside(65_535 - (x + y) % 2, x, y))
  expect photo.healed_by_both(stage.sketch).0.source == Offset { dx: -24, dy: -1 }
  expect photo.heal_each(stage.sketch, stage.subject.bytes).map(it => it.source)
    == [Offset { dx: -4, dy: 32 }]
}
