// The large searches whose work test/search_work.sh limits. They're too slow to be tests.

import /tests/support/photos { Photo, noise }
import /tests/support/sketches { Scatter, Sketch }
import /tests/support/stages { Stage }
import ./geometry { Offset }
import ./picture { Layout }
import ./scene { Scene }
import ./search { search_in }

fn search_on_black(scene: Scene, radius: Size? = none) -> Offset? {
  (width, height) = (scene.mask.width, scene.mask.height)
  layout = Layout { width, height, channels: 1, stride: width }
  search_in(Photo { samples: List.filled(width * height, u16(0)), layout }, scene, radius)
}

// A thin loop or a broad stain, on noise.
fn search_for_ring(outer: Int, inner: Int, side: Size, radius: Size? = none) -> Offset? {
  sketch = Sketch.ring(outer, inner, side)
  search_in(Photo.of(sketch, 1, noise), sketch.scene(), radius)
}

// A mask of many pieces.
fn search_for_scatter(count: Size, side: Size, is_ragged: Bool, radius: Size? = none) -> Offset? {
  sketch = Scatter { count, side, is_ragged }.sketch(3000, 4500, 1)
  search_on_black(sketch.scene(), radius)
}

type Blot = square | disc | speckled | soft | hatched | halftone

// A soft blot has a pixel with a chance of exp(-distance² / 100,000). That's compared with 32 bits
// of noise, so it's scaled by 2³², and this is the natural logarithm of that.
const log_of_range = 22.18

// Whether a blot that's at most 2,000 pixels wide has the pixel that's so far from its middle.
fn Blot.has(self, x: Int, y: Int) -> Bool {
  squared = x * x + y * y
  is_in_knot = x / 20 == 3 and y / 20 == 30
  match self {
    :square => max(x.abs(), y.abs()) < 700
    :disc => squared < 800 * 800
    :speckled => squared < 900 * 900 and noise(x, y, 0) < 6500
    :soft => F64(noise(x, y, 0) * 65_536 + noise(x, y, 1))
      < (log_of_range - F64(squared) / 100_000.0).exp()
    :hatched => squared < 800 * 800 and (x % 16 == 0 or is_in_knot)
    :halftone => squared < 800 * 800 and ((x % 8, y % 8) == (0, 0) or is_in_knot)
  }
}

// A broad blot that has to keep clear of some specks.
fn search_for_blot(blot: Blot, specks: Size) -> Offset? {
  width = 4500
  var sketch = Sketch { bytes: List.filled(width * width, u8(0)), width, height: width }
  for y in 0..2000 {
    for x in 0..2000 {
      sketch.bytes[y * width + x] = u8(blot.has(x - 1000, y - 1000))
    }
  }

  subject = Scatter { count: specks, side: 1 }.sketch(width, width, 1)
  search_on_black(Stage { sketch, subject }.scene())
}

// Specks leave a stain only a lane of sources, between the coarse grid's rows. The search comes
// upon the far end, and each source from there on beats the one before it.
fn search_along_lane() -> Offset? {
  sketch = Sketch.of(6000, 1400, (x, y) => 5400 <= x < 5900 and 10 <= y < 510)
  subject = Sketch.of(
    6000,
    1400,
    (x, y) => x % 450 == 440 and y is 300 | 531 | 1037 and not sketch.is_masked(x, y),
  )
  search_on_black(Stage { sketch, subject }.scene(), 6000)
}
