import /tests/support/photos { noise }
import /tests/support/sketches { Scribble, Sketch }
import ./grid { Grid }

fn cells_of(sketch: Sketch) -> List<Cell> { Grid.of(sketch.masked_points(), sketch.scene()).cells }

fn solver_for(cells: [Cell], sketch: Sketch, max_iterations: Size) -> Solver? {
  Solver.new(cells, sketch.masked_points(), max_iterations)
}

// Makes the loads that `exact` solves, and expects the solver to find it from those.
fn expect_to_recover(sketch: Sketch, max_iterations: Size, value_of: fn(Int) -> F64) {
  cells = cells_of(sketch)
  exact = List.filled_by(cells.size, i => value_of(i))
  var loads = List.filled(cells.size, 0.0)
  apply(cells, exact, edit loads)
  solver = solver_for(cells, sketch, max_iterations) else panic("the rough solution didn't settle")
  values = solver.solve(loads) else panic("it didn't settle")
  for i, value in values { expect (value - exact[i]).abs() <= 0.125 }
}

test "it finds a known solution on any shape" (scribble: Scribble, seed: u8) {
  sketch = scribble.sketch()
  cells = cells_of(sketch)
  if cells.size == sketch.bytes.size {
    // With no pixel to hold on to, the equations have no one solution.
    expect solver_for(cells, sketch, 100) is none
  } else {
    expect_to_recover(sketch, 100, i => F64(noise(i, 0, seed)))
  }
}

test "a broad error that leaves almost no residual is still removed" {
  sketch = Sketch.of(302, 1, (x, _) => 1 <= x <= 300)
  expect_to_recover(sketch, 400, i => (F64(i + 1) * math.pi / 301.0).sin())
}

test "a broad flaw takes few iterations" {
  sketch = Sketch.of(100, 100, (x, y) => (x - 50) * (x - 50) + (y - 50) * (y - 50) < 48 * 48)
  expect_to_recover(sketch, 20, i => F64(noise(i, 0, 0)))
}

test "it gives up at its limit on iterations" {
  sketch = Sketch.of(30, 30, (x, y) => x > 0 and y > 0)
  expect solver_for(cells_of(sketch), sketch, each(0, 1)) is none
}

test "a NaN never settles" {
  sketch = Sketch.drawn([".##."])
  cells = cells_of(sketch)
  solver = solver_for(cells, sketch, 100) else panic("the rough solution didn't settle")
  expect solver.solve([1.0, 0.0 / 0.0]) is none
}

// The same load on every cell makes the most error for its residual. This one's solution peaks at
// just over 1/8 of a level, so the solver mustn't be content with the zeros that it starts from.
test "the error that's hardest to see is held to 1/8 of a level" (scribble: Scribble) {
  sketch = scribble.sketch()
  cells = cells_of(sketch)
  if cells.size == sketch.bytes.size { return }

  solver = solver_for(cells, sketch, 100) else panic("the rough solution didn't settle")
  dome = solver.solve(List.filled(cells.size, 1e6)) else panic("it didn't settle")
  peak = dome.max_by(it => it) else panic("the mask is empty")
  expect_to_recover(sketch, 100, i => 0.12501 * dome[i] / peak)
}

// Near 1e18, floats are over a hundred levels apart. The running residual still falls to nothing.
test "values that rounding keeps from the solution never count as settled" {
  sketch = Sketch.of(12, 12, (x, y) => x > 0 and y > 0)
  cells = cells_of(sketch)
  solver = solver_for(cells, sketch, 100) else panic("the rough solution didn't settle")
  loads = List.filled_by(cells.size, i => F64(noise(i, 0, 0)))
  expect solver.solve(loads) is not none
  expect solver.solve(loads.map(load => load * 1e12)) is none
}

test "an iteration is only made if the limit allows it" {
  // One iteration solves a lone cell.
  sketch = Sketch.drawn([".#."])
  cells = cells_of(sketch)
  expect solver_for(cells, sketch, 0) is none
  expect solver_for(cells, sketch, 1) is not none

  // Conjugate gradients needs as many iterations as there are cells, if those are few.
  row = Sketch.drawn([".###"])
  row_cells = cells_of(row)
  solver = solver_for(row_cells, row, 100) else panic("the rough solution didn't settle")
  loads = [9e6, -2e6, 5e6]
  expect Solver { ..solver, max_iterations: 2 }.solve(loads) is none
  expect Solver { ..solver, max_iterations: 3 }.solve(loads) is not none
}
