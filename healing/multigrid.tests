import math
import /tests/support/photos { noise }
import /tests/support/sketches { Scribble, Sketch }
import ./grid { Grid }

test "each point is merged into its own square, and the squares are in order" (scribble: Scribble) {
  points = scribble.sketch().masked_points()
  (parents, squares) = merge_squares(points)
  halved = points.map(point => Point { x: point.x / 2, y: point.y / 2 })
  expect parents.map(parent => squares[parent]) == halved
  expect squares == Set.of(halved).keys().sorted_by(point => (point.y, point.x))
}

test "the estimate is symmetric and positive, as conjugate gradients needs" (scribble: Scribble) {
  sketch = scribble.sketch()
  points = sketch.masked_points()

  // The wider frame gives even a full mask a pixel to hold on to.
  wider = Sketch.of(sketch.width + 2, sketch.height + 2, (x, y) => sketch.is_masked(x - 1, y - 1))
  cells = Grid.of(wider.masked_points(), wider.scene()).cells
  multigrid = Multigrid.of(cells, points)
  a = points.map(point => F64(noise(point.x, point.y, 1)) / 65536.0 - 0.5)
  b = points.map(point => F64(noise(point.x, point.y, 2)) / 65536.0 - 0.5)
  var from_a = List.filled(cells.size, 0.0), from_b = List.filled(cells.size, 7.0)
  multigrid.estimate(cells, a, edit from_a)
  multigrid.estimate(cells, b, edit from_b)
  expect (math.dot(from_a, b) - math.dot(from_b, a)).abs() < 1e-9
  expect math.dot(from_a, a) > 0.0
}
