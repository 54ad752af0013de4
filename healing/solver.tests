import ./grid { Grid }
import ./photos { noise }
import ./sketches { Scribble, Sketch }

fn cells_of(sketch: Sketch) -> List<Cell> {
  Grid.of(sketch.masked_points(), sketch.mask().frame()).cells
}

// Makes the loads that `exact` solves, and expects the solver to find it from those.
fn expect_to_recover(cells: [Cell], exact: [F64], max_iterations: Size) {
  var loads = List.filled(cells.size, 0.0)
  apply(cells, exact, edit loads)
  solver = Solver.new(cells, max_iterations) else panic("the rough solution didn't settle")
  values = solver.solve(loads) else panic("it didn't settle")
  for i, value in values { expect (value - exact[i]).abs() <= 0.125 }
}

test "it finds a known solution on any shape" (scribble: Scribble, seed: u8) {
  sketch = scribble.sketch()
  cells = cells_of(sketch)
  if cells.size == sketch.bytes.size {
    // With no pixel to hold on to, the equations have no one solution.
    expect Solver.new(cells, 100) is none
  } else {
    expect_to_recover(cells, List.filled_by(cells.size, i => F64(noise(i, 0, seed))), 100)
  }
}

test "a broad error that leaves almost no residual is still removed" {
  cells = cells_of(Sketch.of(302, 1, (x, _) => 1 <= x <= 300))
  expect_to_recover(cells, List.filled_by(300, i => (F64(i + 1) * math.pi / 301.0).sin()), 400)
}

test "it gives up at its limit on iterations" {
  cells = cells_of(Sketch.of(30, 30, (x, y) => x > 0 and y > 0))
  expect Solver.new(cells, each(0, 1)) is none
}

test "a NaN never settles" {
  cells = cells_of(Sketch.drawn([".##."]))
  solver = Solver.new(cells, 100) else panic("the rough solution didn't settle")
  expect solver.solve([1.0, 0.0 / 0.0]) is none
}
