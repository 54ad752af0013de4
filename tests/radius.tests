// How `search_radius` limits or widens the search.

import /seamless { Layout, Offset, Options, Rect }
import ./support/photos { Photo }
import ./support/shorthand { area }
import ./support/sketches { Sketch }
import ./support/textures { canvas_weave }

// A plain backdrop of 3,000 by 2,000 with pieces of cloth on it, before and after it got a flaw.
data StillLife { clean: Photo, flawed: Photo, sketch: Sketch }

fn StillLife.of(cloths: [Rect], flaw: Rect) -> StillLife {
  layout = Layout { width: 3000, height: 2000, channels: 1, stride: 3000 }
  var clean = List.filled(3000 * 2000, u16(30_000))
  for piece in cloths {
    for y in piece.top..piece.bottom {
      for x in piece.left..piece.right { clean[y * 3000 + x] = u16(canvas_weave(x, y)) }
    }
  }

  var flawed = copy clean, bytes = List.filled(3000 * 2000, u8(0))
  for y in flaw.top..flaw.bottom {
    flawed[y * 3000 + flaw.left..y * 3000 + flaw.right].fill(5000)
    bytes[y * 3000 + flaw.left..y * 3000 + flaw.right].fill(255)
  }

  StillLife {
    clean: Photo { samples: clean, layout },
    flawed: Photo { samples: flawed, layout },
    sketch: Sketch { bytes, width: 3000, height: 2000 },
  }
}

// Heals a copy, and returns the source and whether that restored the picture.
fn StillLife.healed(self, search_radius: Size?) -> (Offset, Bool) {
  var photo = copy @flawed
  source = photo.heal(@sketch, Options { search_radius }).source
  (source, photo == @clean)
}

fn scuff() -> Rect { area(1495, 1504, 995, 1004) }

test "a scuff on a piece of cloth is restored, however wide the search is" {
  scene = StillLife.of([area(1400, 1599, 900, 1099)], scuff())
  radius: Size? = each(none, 300, 1000, 3000, 4_294_967_295)
  expect scene.healed(radius) == (Offset { dx: -12, dy: 0 }, true)
}

test "a radius that's less than the default reach is a hard limit" {
  scene = StillLife.of([area(1400, 1599, 900, 1099)], scuff())
  expect scene.healed(12) == (Offset { dx: -12, dy: 0 }, true)

  var photo = copy scene.flawed
  expect photo.heal(scene.sketch, Options { search_radius: 11 }) fails :no_source
  expect photo == scene.flawed
}

test "on a plain backdrop, a wide search breaks a tie as the default one does" {
  radius: Size? = each(none, 1000)
  expect StillLife.of([], scuff()).healed(radius) == (Offset { dx: 0, dy: -12 }, true)
}

test "a stain whose default reach is 128 is restored with that radius, or a wider one" {
  scene = StillLife.of([area(1380, 1619, 880, 1119)], area(1470, 1529, 970, 1029))
  radius: Size? = each(none, 128, 300, 3000)
  expect scene.healed(radius) == (Offset { dx: 0, dy: -64 }, true)
}

test "a better source beyond the default reach is found, if it's within the radius" {
  scene = StillLife.of([area(1493, 1506, 993, 1006), area(1577, 1590, 993, 1006)], scuff())
  for radius in [84, 100] {
    expect scene.healed(radius) == (Offset { dx: 84, dy: 0 }, true)
  }

  expect scene.healed(none).0 == Offset { dx: -12, dy: 0 }
  expect scene.healed(83).0 == Offset { dx: -12, dy: 0 }
}
