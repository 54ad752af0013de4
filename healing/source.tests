import /tests/support/model { PlainFlaw, plain_flaws }
import /tests/support/sketches { Scribble, Sketch }
import /tests/support/stages { Shoot, Stage }
import ./geometry { Point, window_around }
import ./mask { Run }

fn stencil_of(region: Region, obstacles: Shape) -> Stencil {
  Stencil.of(region, obstacles) else panic("the mask is empty")
}

test "an empty mask has no stencil" {
  region = Sketch.drawn(["...", "..."]).region()
  expect Stencil.of(region, region.obstacles()) is none
}

test "a source's border must be clear of the mask and inside the picture" {
  sketch = Sketch.drawn(["..#......"])
  region = sketch.region()
  stencil = stencil_of(region, region.obstacles())
  expect not stencil.qualifies(Offset { dx: 2, dy: 0 })
  expect stencil.qualifies(Offset { dx: 3, dy: 0 })
  expect stencil.qualifies(Offset { dx: 4, dy: 0 })
  expect not stencil.qualifies(Offset { dx: 5, dy: 0 })
}

test "a source has the flaw's shape, so a slanting cable's lies close beside it" {
  sketch = Sketch.of(60, 60, (x, y) => x == y and 10 <= x < 50)
  expect stencil_of(sketch.region(), sketch.region().obstacles())
    .qualifies(Offset { dx: 3, dy: -2 })
}

test "an overlap in any one row of a tall flaw is found" (row: u8) {
  sketch = Sketch.of(20, 256, (x, y) => x == 2 or (x == 8 and y == row))
  expect not stencil_of(sketch.region(), sketch.region().obstacles())
    .qualifies(Offset { dx: 6, dy: 0 })
}

test "the sources that qualify are those that a search of each pixel finds" (scribble: Scribble) {
  sketch = scribble.sketch()
  region = sketch.region()
  stencil = stencil_of(region, region.obstacles())
  var found = List<Offset>()
  for dy in -20..=20 {
    for dx in -20..=20 {
      if stencil.qualifies(Offset { dx, dy }) { found.push(Offset { dx, dy }) }
    }
  }

  expect found == PlainFlaw.of(sketch).sources(20)
}

test "skipping past an overlap never misses a source" (scribble: Scribble, size: u8) {
  sketch = scribble.sketch()
  radius = Int(size % 21)
  window = window_around(Offset { dx: 0, dy: 0 }, radius)
  limit = each(1, 7, 1000)
  expect stencil_of(sketch.region(), sketch.region().obstacles()).sources(window, limit)
    == PlainFlaw.of(sketch).sources(radius).first_items(limit)
}

test "the subject beside a flaw needs no source, so that may lie on the subject or off the picture" {
  stage = Stage.drawn([".SS#SS.S#"])
  region = Region.of(stage.scene(), [Run { y: 0, left: 3, right: 4 }])
  window = window_around(Offset { dx: 0, dy: 0 }, 9)
  expect stencil_of(region, Region.whole(stage.scene()).obstacles()).sources(window, 9)
    == [Offset { dx: -3, dy: 0 }, Offset { dx: 3, dy: 0 }]
}

test "a source keeps clear of the subject, and of the rest of the mask" (shoot: Shoot) {
  stage = shoot.stage()
  runs = Region.whole(stage.scene()).runs
  obstacles = Region.whole(stage.scene()).obstacles()
  for flaw in plain_flaws(stage) {
    own = runs.filter(run => flaw.points.has(Point { x: run.left, y: run.y }))
    region = Region.of(stage.scene(), own)
    stencil = Stencil.of(region, obstacles) else panic("the flaw is empty")
    expected = flaw.sources(32)
    expect stencil.sources(window_around(Offset { dx: 0, dy: 0 }, 32), 5000) == expected

    offsets = List.filled_by(65 * 65, i => Offset { dx: i % 65 - 32, dy: i / 65 - 32 })
    expect offsets.filter(offset => stencil.qualifies(offset)) == expected
  }
}
