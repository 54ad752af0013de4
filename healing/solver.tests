import ./grid { Grid }
import ./photos { noise }
import ./sketches { Scribble, Sketch }

fn cells_of(sketch: Sketch) -> List<Cell> {
  Grid.of(sketch.masked_points(), sketch.mask().frame()).cells
}

fn solver_for(cells: [Cell], sketch: Sketch, max_iterations: Size) -> Solver? {
  Solver.new(cells, sketch.masked_points(), max_iterations)
}

// Makes the loads that `exact` solves, and expects the solver to find it from those.
fn expect_to_recover(sketch: Sketch, max_iterations: Size, value_of: fn(Int) -> F64) {
  cells = cells_of(sketch)
  exact = List.filled_by(cells.size, i => value_of(i))
  var loads = List.filled(cells.size, 0.0)
  apply(cells, exact, edit loads)
  solver = solver_for(cells, sketch, max_iterations) else panic("the rough solution didn't settle")
  values = solver.solve(loads) else panic("it didn't settle")
  for i, value in values { expect (value - exact[i]).abs() <= 0.125 }
}

test "it finds a known solution on any shape" (scribble: Scribble, seed: u8) {
  sketch = scribble.sketch()
  cells = cells_of(sketch)
  if cells.size == sketch.bytes.size {
    // With no pixel to hold on to, the equations have no one solution.
    expect solver_for(cells, sketch, 100) is none
  } else {
    expect_to_recover(sketch, 100, i => F64(noise(i, 0, seed)))
  }
}

test "a broad error that leaves almost no residual is still removed" {
  sketch = Sketch.of(302, 1, (x, _) => 1 <= x <= 300)
  expect_to_recover(sketch, 400, i => (F64(i + 1) * math.pi / 301.0).sin())
}

test "a broad flaw takes few iterations" {
  sketch = Sketch.of(100, 100, (x, y) => (x - 50) * (x - 50) + (y - 50) * (y - 50) < 48 * 48)
  expect_to_recover(sketch, 20, i => F64(noise(i, 0, 0)))
}

test "it gives up at its limit on iterations" {
  sketch = Sketch.of(30, 30, (x, y) => x > 0 and y > 0)
  expect solver_for(cells_of(sketch), sketch, each(0, 1)) is none
}

test "a NaN never settles" {
  sketch = Sketch.drawn([".##."])
  cells = cells_of(sketch)
  solver = solver_for(cells, sketch, 100) else panic("the rough solution didn't settle")
  expect solver.solve([1.0, 0.0 / 0.0]) is none
}
