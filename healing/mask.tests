import /tests/support/sketches { Scribble, Sketch }

test "a run ends at a gap or at the end of its row" {
  sketch = Sketch.drawn(["#.##", "##..", "...."])
  expect sketch.mask().runs() == [
    Run { y: 0, left: 0, right: 1 },
    Run { y: 0, left: 2, right: 4 },
    Run { y: 1, left: 0, right: 2 },
  ]
}

test "the runs hold each masked pixel once, in reading order" (scribble: Scribble) {
  sketch = scribble.sketch()
  var points = List<Point>()
  for run in sketch.mask().runs() {
    for x in run.left..run.right { points.push(Point { x, y: run.y }) }
  }

  expect points == sketch.masked_points()
}
