// Solves a grid's equations by conjugate gradients, to a known accuracy.

import math
import ./geometry { Point }
import ./grid { Cell, apply, left_side }
import ./multigrid { Multigrid }

// A solution has settled when no value can be further than this from the exact one. The unit is one
// of a sample's 65,536 levels.
pub const max_error = 0.125

pub type Solver { cells: [Cell], guide: Multigrid, max_iterations: Size, max_residual: F64 }

// Whether `values` meet each cell's equation to within `limit`.
spec fn meets(cells: [Cell], loads: [F64], values: [F64], limit: F64) -> Bool {
  loads.size == cells.size and values.size == cells.size and every i, cell in cells {
    (loads[i] - left_side(cell, values[i], values)).abs() <= limit
  }
}

// Whether a residual within `limit` means an error within 1/8 of a level.
//
// A small residual doesn't mean a small error: across a broad flaw, the error can be a million
// times larger. But it's at most the largest residual times the largest value that a load of 1 on
// every cell would give, since no value falls when a load rises. A rough solution for that load
// bounds it, because one that's within 1/2 on each equation is at least half of the exact one.
spec fn is_safe_limit(cells: [Cell], limit: F64) -> Bool {
  any response: List<F64>, peak: F64 {
    meets(cells, cells.map(_ => 1.0), response, 0.5)
      and every value in response { not value > peak }
      and identical(limit, 0.125 / (2.0 * peak))
  }
}

// Whether `values` are known to be within 1/8 of a level of the exact solution.
pub spec fn is_settled(cells: [Cell], loads: [F64], values: [F64]) -> Bool {
  any limit: F64 {
    is_safe_limit(cells, limit) and meets(cells, loads, values, limit)
  }
}

pub spec fn Solver.is_for(self, cells: [Cell]) -> Bool {
  identical(@cells, cells) and is_safe_limit(cells, @max_residual)
}

// `points` are where the cells are, and `has_walls` says that the subject may come between them.
// Returns none if the solver doesn't settle.
pub fn Solver.new(
  cells: [Cell],
  points: [Point],
  max_iterations: Size,
  has_walls: Bool = false,
) -> Solver? {
  from cells

  claim if result is some(solver) {
    solver.is_for(cells) and solver.max_iterations == max_iterations
  }

  claim if result is none { Multigrid.estimate.calls.size == max_iterations }

  var solver = Solver {
    cells,
    guide: Multigrid.of(cells, points, has_walls),
    max_iterations,
    max_residual: 0.5,
  }

  response = try solver.solve(List.filled(cells.size, 1.0))
  solver.max_residual = max_error / (2.0 * largest(response))
  solver
}

// Returns each cell's value, or none if those don't settle within the limit on iterations.
pub fn Solver.solve(self, loads: [F64]) -> List<F64>? {
  require loads.size == @cells.size

  claim if result is some(values) { meets(@cells, loads, values, @max_residual) }
  claim if result is some(values) and @is_for(@cells) { is_settled(@cells, loads, values) }

  // Each iteration makes one estimate. It keeps to its limit, and never gives up sooner.
  claim if result is none {
    Multigrid.estimate.calls.size == @max_iterations
  } else {
    Multigrid.estimate.calls.size <= @max_iterations
  }

  var values = List.filled(loads.size, 0.0), residual = List.filled(loads.size, 0.0), iterations = 0
  loop {
    // Rounding makes the running residual drift, so only a fresh one may end the loop.
    apply(@cells, values, edit residual)
    for i, load in loads { residual[i] = load - residual[i] }
    if is_within(residual, @max_residual) { return values }

    if iterations == @max_iterations { return none }
    iterations += @improve(edit values, edit residual, @max_iterations - iterations)
  }
}

// Iterates until the running residual is small enough or the budget is spent, and returns how many
// iterations that took.
fn Solver.improve(self, edit values: [F64], edit residual: [F64], budget: Int) -> Int {
  require residual.size == values.size, budget >= 1

  claim result <= budget and Multigrid.estimate.calls.size == result

  var direction = List.filled(values.size, 0.0), effect = List.filled(values.size, 0.0)
  var estimate = List.filled(values.size, 0.0)
  var last_energy = F64.infinity()  // So the first direction owes nothing to an earlier one.
  for iteration in 1..=budget {
    @guide.estimate(@cells, residual, edit estimate)
    energy = math.dot(residual, estimate)
    momentum = energy / last_energy
    last_energy = energy
    for i, edit it in direction { it = estimate[i] + momentum * it }

    apply(@cells, direction, edit effect)
    step = energy / math.dot(direction, effect)
    for i in 0..values.size {
      values[i] += step * direction[i]
      residual[i] -= step * effect[i]
    }

    if is_within(residual, @max_residual) { return iteration }
  }

  budget
}

// This is false for a NaN, so a solver that breaks down never counts as settled.
fn is_within(residual: [F64], limit: F64) -> Bool { residual.all(it => it.abs() <= limit) }

fn largest(values: [F64]) -> F64 {
  claim every value in values { not value > result }

  var largest = 0.0
  for value in values { largest = max(largest, value) }

  largest
}
