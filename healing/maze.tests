import math
import /tests/support/model { PlainFlaw }
import /tests/support/photos { noise }
import /tests/support/stages { Shoot, Stage }
import ./grid { Grid }

test "cells of one square aren't merged if the subject is between them" {
  stage = Stage.drawn(["#S##", "S#S#", "...."])
  points = stage.flawed_points()
  (parents, _) = merge_linked(equations_of(Grid.of(points, stage.scene()).cells).passages, points)
  expect parents == [0, 1, 1, 2, 1]
}

test "the estimate is symmetric and positive, as conjugate gradients needs" (shoot: Shoot) {
  stage = shoot.stage()
  points = PlainFlaw.whole(stage).open_part()
  if points.is_empty() { return }

  maze = Maze.of(Grid.of(points, stage.scene()).cells, points)
  a = points.map(point => F64(noise(point.x, point.y, 1)) / 65535.0 - 0.5)
  b = points.map(point => F64(noise(point.x, point.y, 2)) / 65535.0 - 0.5)
  var from_a = List.filled(points.size, 0.0), from_b = List.filled(points.size, 7.0)
  maze.estimate(a, edit from_a)
  maze.estimate(b, edit from_b)
  expect (math.dot(from_a, b) - math.dot(from_b, a)).abs() < 1e-9
  expect math.dot(from_a, a) > 0.0
}
