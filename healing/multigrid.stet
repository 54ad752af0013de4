// Estimates a grid's solution cheaply, which guides each iteration of the solver. Relaxing a cell
// only spreads news to its neighbors, so the broad part of the solution comes from ever coarser
// grids, whose cells each merge a square of four.

import ./geometry { Point }
import ./grid { Cell, above, after, before, below }
import ./maze { Maze }

// A merged square is flat, which makes a coarse grid about twice as stiff as the smooth surface
// that it stands for. This makes up for most of that. It only affects speed.
const boost = 1.85

// One coarser grid. `parents` says which of its cells each cell of the finer grid is merged into.
type Level { parents: List<u32>, cells: List<Cell> }

type Grids = squares(List<Level>) | maze(Maze)

pub type Multigrid { grids: Grids }

// `points` are where the cells are, in reading order. `has_walls` says that the subject may come
// between them.
pub fn Multigrid.of(cells: [Cell], points: [Point], has_walls: Bool = false) -> Multigrid {
  if has_walls { return Multigrid { grids: :maze(Maze.of(cells, points)) } }

  var levels = List<Level>(), places = copy points
  loop {
    finer = if levels.last() is some(level) { level.cells[..] } else { cells }

    // One sweep solves a grid that has no links.
    if finer.all(cell => cell.links.all(link => link.weight == 0.0)) {
      return Multigrid { grids: :squares(levels) }
    }

    (parents, squares) = merge_squares(places)
    coarser = merge_cells(finer, parents, squares.size)
    levels.push(Level { parents, cells: coarser })
    places = squares
  }
}

// Returns each point's square, and where the squares are on the coarser grid, in reading order.
fn merge_squares(points: [Point]) -> (List<u32>, List<Point>) {
  var parents = List.filled(points.size, u32(0)), squares = List<Point>(), start = 0
  while start < points.size {
    // Two rows make one, and each is already in order.
    y = points[start].y / 2
    middle = start + points[start..].partition_point(point => point.y <= 2 * y)
    end = start + points[start..].partition_point(point => point.y <= 2 * y + 1)
    var upper = start, lower = middle
    while upper < middle or lower < end {
      is_upper = lower == end or (upper < middle and points[upper].x <= points[lower].x)
      edit next = if is_upper { upper } else { lower }
      square = Point { x: points[next].x / 2, y }
      if squares.last() != square { squares.push(square) }
      parents[next] = u32(squares.size - 1)
      next += 1
    }

    start = end
  }

  (parents, squares)
}

// A merged cell's equation is the sum of its parts' equations, given that they all have one value.
fn merge_cells(cells: [Cell], parents: [u32], count: Size) -> List<Cell> {
  var merged = List.filled_by(count, i => Cell.unlinked(i))
  for i, cell in cells {
    edit parent = merged[parents[i]]
    parent.diagonal += cell.diagonal
    for side, link in cell.links {
      if parents[link.cell] == parents[i] {
        parent.diagonal -= F64(link.weight)
      } else {
        parent.links[side].cell = parents[link.cell]
        parent.links[side].weight += link.weight
      }
    }
  }

  merged
}

// Sets `values` to an estimate of the solution for `loads`. `cells` is the grid that this was made
// of.
pub fn Multigrid.estimate(self, cells: [Cell], loads: [F64], edit values: [F64]) {
  match @grids {
    :squares(levels) => cycle(cells, levels, loads, edit values)
    :maze(it) => it.estimate(loads, edit values)
  }
}

// The second sweep has to mirror the first, since conjugate gradients needs a symmetric estimate.
fn cycle(cells: [Cell], coarser: [Level], loads: [F64], edit values: [F64]) {
  require loads.size == cells.size, values.size == cells.size
  decreases coarser.size

  // This sweep takes the cells that it hasn't reached to be 0.
  var latest = 0.0
  for i, cell in cells {
    latest = relaxed(cell, loads[i] + cell.pull(above, values), before, latest)
    values[i] = latest
  }

  level = coarser.first() else return

  // So their pull is all that's left over.
  var leftovers = List.filled(level.cells.size, 0.0)
  var corrections = List.filled(level.cells.size, 0.0)
  for i, cell in cells {
    leftovers[level.parents[i]] += cell.pull(after, values) + cell.pull(below, values)
  }

  // allow(deep-input): each level halves the coordinates, so there are fewer than 64 of them.
  cycle(level.cells, coarser[1..], leftovers, edit corrections)
  for i, edit value in values { value += boost * corrections[level.parents[i]] }

  for i, cell in reverse cells {
    vertical = cell.pull(above, values) + cell.pull(below, values)
    latest = relaxed(cell, loads[i] + vertical + cell.pull(before, values), after, latest)
    values[i] = latest
  }
}

// The value that meets a cell's equation. A neighbor on `side` is the cell that the sweep has just
// done, so it's passed as `latest` and added last, which lets the rest be worked out ahead of it.
inline fn relaxed(cell: Cell, other_pulls: F64, side: Int, latest: F64) -> F64 {
  share = 1.0 / cell.diagonal
  other_pulls * share + (F64(cell.links[side].weight) * share) * latest
}
