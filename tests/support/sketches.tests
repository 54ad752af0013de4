// Masks for tests.

import random
import /healing/geometry { Point }
import /healing/mask { Mask }
import /healing/region { Region }
import /healing/scene { Scene }

pub data Sketch { bytes: List<u8>, width: Size, height: Size } where bytes.size == width * height

pub fn Sketch.of(width: Size, height: Size, is_masked: fn(Int, Int) -> Bool) -> Sketch {
  bytes =
    List.filled_by(width * height, i => if is_masked(i % width, i / width) { u8(255) } else { 0 })
  Sketch { bytes, width, height }
}

// Each # is a masked pixel.
pub fn Sketch.drawn(rows: [Str]) -> Sketch {
  Sketch.of(rows[0].size, rows.size, (x, y) => rows[y][x] == '#')
}

pub fn square() -> Sketch { Sketch.of(30, 24, (x, y) => 10 <= x < 16 and 9 <= y < 14) }

// A ring between two radii, in the corner of a square picture.
pub fn Sketch.ring(outer: Int, inner: Int, side: Size) -> Sketch {
  center = outer + 5
  Sketch.of(side, side, (x, y) => {
    inner <= ((x - center).pow(2) + (y - center).pow(2)).isqrt() <= outer
  })
}

// A mask of `count` square pieces, each `side` pixels across. A ragged one lacks a third of its
// pixels.
pub data Scatter { count: Size, side: Size, is_ragged: Bool = false }

// Strews the pieces over the top left `spread` pixels, across and down, of a square picture.
pub fn Scatter.sketch(self, spread: Size, width: Size, seed: u8) -> Sketch {
  var bytes = List.filled(width * width, u8(0)), rng = random.new(seed)
  for _ in 0..@count {
    (left, top) = (rng.below(spread - @side), rng.below(spread - @side))
    for y in top..top + @side {
      for x in left..left + @side {
        if not @is_ragged or rng.below(3) > 0 { bytes[y * width + x] = 255 }
      }
    }
  }

  Sketch { bytes, width, height: width }
}

pub fn Sketch.mask(self) -> Mask { Mask { bytes: @bytes, width: @width, height: @height } }

pub fn Sketch.scene(self) -> Scene { Scene { mask: @mask() } }

pub fn Sketch.region(self) -> Region { Region.whole(@scene()) }

pub fn Sketch.contains(self, x: Int, y: Int) -> Bool { 0 <= x < @width and 0 <= y < @height }

pub fn Sketch.is_masked(self, x: Int, y: Int) -> Bool {
  @contains(x, y) and @bytes[y * @width + x] != 0
}

pub fn Sketch.points(self) -> List<Point> {
  List.filled_by(@bytes.size, i => Point { x: i % @width, y: i / @width })
}

pub fn Sketch.masked_points(self) -> List<Point> {
  @points().filter(point => @is_masked(point.x, point.y))
}

pub type Side = Int where 1 <= it <= 20
pub type Extent = Int where 1 <= it <= 6

// A stroke that would start outside the picture wraps around, and one that would end there is cut.
pub data Stroke { x: u8, y: u8, width: Extent, height: Extent, strength: u8 }

// What a test generates: a few strokes, which may overlap, leave holes and touch the edges. One of
// no strength erases, but the last always paints, so that there's a flaw.
pub data Scribble { width: Side, height: Side, earlier: [Stroke?; 3], last: Stroke }

pub fn Scribble.sketch(self) -> Sketch {
  var bytes = List.filled(@width * @height, u8(0))
  var strokes = @earlier.filter_map(stroke => stroke)
  strokes.push(Stroke { ..@last, strength: max(@last.strength, 1) })
  for stroke in strokes {
    (left, top) = (Int(stroke.x) % @width, Int(stroke.y) % @height)
    for y in top..min(top + stroke.height, @height) {
      bytes[y * @width + left..y * @width + min(left + stroke.width, @width)].fill(stroke.strength)
    }
  }

  Sketch { bytes, width: @width, height: @height }
}
