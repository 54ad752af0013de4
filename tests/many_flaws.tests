// How `heal_each` divides a mask into flaws, and gives each its own source.

import /seamless { Offset, Options, Rect, Refusal }
import ./support/canvases { clean_canvas, flawed_canvas, restore, stage_of }
import ./support/shorthand { area, healed, pixel, place }

fn corners() -> List<Rect> {
  [area(0, 3, 0, 3), area(116, 119, 0, 3), area(0, 3, 76, 79), area(116, 119, 76, 79)]
}

test "a speck in each corner is restored from its own source, where one source won't do" {
  (specks, stage) = (corners(), stage_of(corners()))
  report = restore(stage)
  expect report == [
    healed(specks[0], 0, 8),
    healed(specks[1], 0, 8),
    healed(specks[2], 0, -8),
    healed(specks[3], 0, -8),
  ]

  var photo = flawed_canvas(stage)
  unsettled = Refusal { problem: :unsettled, flaws: specks.map(it => place(it)) }
  expect photo.refusal(stage.sketch, none, Options { max_iterations: 0 }) == unsettled
  expect photo.heal(stage.sketch) fails :no_source

  // A subject mask of zeros is the same as none.
  expect photo.heal_each(stage.sketch, List.filled(9600, u8(0))) == report
  expect photo == clean_canvas()
}

test "two pixels are one flaw or two, and one flaw is never another's source" {
  expect restore(stage_of([pixel(42, 40), pixel(40, 42)]))
    == [healed(area(40, 42, 40, 42), 0, -8, indent: 2)]
  expect restore(stage_of([pixel(43, 40), pixel(40, 42)]))
    == [healed(pixel(43, 40), 0, -8), healed(pixel(40, 42), 0, -8)]
  expect restore(stage_of([pixel(40, 32), pixel(40, 40)]))
    == [healed(pixel(40, 32), 0, -8), healed(pixel(40, 40), 0, 8)]

  stage = stage_of([pixel(42, 40), pixel(40, 42)])
  var photo = flawed_canvas(stage)
  expect photo.heal(stage.sketch).source == Offset { dx: 0, dy: -8 }
}

test "two flaws may take the very same source" {
  expect restore(stage_of([pixel(40, 2), pixel(40, 18)]))
    == [healed(pixel(40, 2), 0, 8), healed(pixel(40, 18), 0, -8)]
}

test "a flaw inside a loop is its own flaw, and its source may lie outside the loop" {
  outline = [area(50, 62, 30, 30), area(50, 50, 30, 42), area(62, 62, 30, 42), area(50, 62, 42, 42)]
  expect restore(stage_of(outline[..] + [pixel(56, 36)]))
    == [healed(area(50, 62, 30, 42), 0, -16), healed(pixel(56, 36), -12, 0)]
}
