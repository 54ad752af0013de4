import /tests/support/model { PlainFlaw }
import /tests/support/sketches { Scribble }
import /tests/support/stages { Shoot, points_in }

test "with no subject, the border is the unmasked pixels within two of the mask" (
  scribble: Scribble,
) {
  sketch = scribble.sketch()
  expect sketch.region().border() == PlainFlaw.of(sketch).border()
}

test "the subject is neither flawed nor part of a border" (shoot: Shoot) {
  stage = shoot.stage()
  whole = Region.whole(stage.scene())
  expect points_in(whole.runs) == stage.flawed_points()
  expect whole.border() == PlainFlaw.whole(stage).border()
}

test "a patch is the backdrop within two pixels of its runs" (shoot: Shoot) {
  stage = shoot.stage()
  all = stage.scene().runs()
  if all.is_empty() { return }
  for runs in all.map(run => List.filled(1, run)) + [all] {
    patch = Region.of(stage.scene(), runs).patch()
    for point in stage.sketch.points() {
      Point { x, y } = point
      is_near = runs.any(run => run.left - 2 <= x < run.right + 2 and (y - run.y).abs() <= 2)
      expect is_in(patch, point) == (is_near and stage.is_backdrop(x, y))
    }
  }
}

test "the obstacles are the pixels that aren't clean" (shoot: Shoot) {
  stage = shoot.stage()
  obstacles = Region.whole(stage.scene()).obstacles()
  for point in stage.sketch.points() {
    expect is_in(obstacles, point) != stage.is_clean(point.x, point.y)
  }
}

fn is_in(pixels: Shape, point: Point) -> Bool {
  pixels.row(point.y).any(span => span.left <= point.x < span.right)
}
