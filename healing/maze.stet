// Multigrid for a flaw that the subject cuts into, as hair does. The two sides of a strand may need
// quite different values, and a coarse grid that merged them would be no guide to either. So here
// a square's cells are only merged if they're linked within it, and a merged cell may have any
// number of links.

import graph { UnionFind }
import ./geometry { Point }
import ./grid { Cell }

// As in multigrid.stet, this makes up for a coarse grid's stiffness. It only affects speed.
const boost = 1.85

data Passage { earlier: u32, later: u32, weight: F64 }

// One grid's equations. `passages` has each link once, in order of their later cells.
data Equations { diagonals: List<F64>, passages: List<Passage> }

// `parents` says which cell of the next grid each cell of a grid is merged into.
pub type Maze { grids: List<Equations>, parents: List<List<u32>> }

// `points` are where the cells are.
pub fn Maze.of(cells: [Cell], points: [Point]) -> Maze {
  var maze = Maze { grids: [equations_of(cells)], parents: [] }, places = copy points
  loop {
    finer = maze.grids[maze.grids.size - 1]
    if finer.passages.is_empty() { return maze }

    (parents, squares) = merge_linked(finer.passages, places)
    coarser = merge_equations(finer, parents, squares.size)
    maze.grids.push(coarser)
    maze.parents.push(parents)
    places = squares
  }
}

fn equations_of(cells: [Cell]) -> Equations {
  var passages = List<Passage>()
  for i, cell in cells {
    for link in cell.links {
      if link.cell < i {
        passages.push(Passage { earlier: link.cell, later: u32(i), weight: F64(link.weight) })
      }
    }
  }

  Equations { diagonals: cells.map(cell => cell.diagonal), passages }
}

// Returns each cell's parent, and where the parents are on the coarser grid.
fn merge_linked(passages: [Passage], points: [Point]) -> (List<u32>, List<Point>) {
  halved = points.map(point => Point { x: point.x / 2, y: point.y / 2 })
  var sets = UnionFind.new()
  for it in passages {
    if halved[it.earlier] == halved[it.later] { _ = sets.union(it.earlier, it.later) }
  }

  var parents = List<u32>(), squares = List<Point>()
  for i, first in sets.labels(points.size) {
    parents.push(if first == i { u32(squares.size) } else { parents[first] })
    if first == i { squares.push(halved[i]) }
  }

  (parents, squares)
}

// A merged cell's equation is the sum of its parts' equations, given that they all have one value.
fn merge_equations(finer: Equations, parents: [u32], count: Size) -> Equations {
  var diagonals = List.filled(count, 0.0), weights = Map<(u32, u32), F64>()
  for i, diagonal in finer.diagonals { diagonals[parents[i]] += diagonal }
  for it in finer.passages {
    (a, b) = (parents[it.earlier], parents[it.later])
    if a == b {
      diagonals[a] -= 2.0 * it.weight
    } else {
      weights.get_or_insert((min(a, b), max(a, b)), 0.0) += it.weight
    }
  }

  var passages = weights.map(((earlier, later), weight) => Passage { earlier, later, weight })
  passages.sort_by_int(it => Int(it.later))
  Equations { diagonals, passages }
}

// Sets `values` to an estimate of the solution for `loads`.
pub fn Maze.estimate(self, loads: [F64], edit values: [F64]) { @cycle(0, loads, edit values) }

// The second sweep has to mirror the first, since conjugate gradients needs a symmetric estimate.
fn Maze.cycle(self, level: Size, loads: [F64], edit values: [F64]) {
  require values.size == loads.size, level <= @parents.size
  decreases @parents.size - level

  // This sweep takes the cells that it hasn't reached to be 0.
  Equations { diagonals, passages } = @grids[level]
  for i, edit value in values { value = loads[i] / diagonals[i] }
  for it in passages {
    values[it.later] += it.weight / diagonals[it.later] * values[it.earlier]
  }

  if level == @parents.size { return }

  // So their pull is all that's left over.
  parents = @parents[level]
  count = @grids[level + 1].diagonals.size
  var leftovers = List.filled(count, 0.0), corrections = List.filled(count, 0.0)
  for it in passages {
    leftovers[parents[it.earlier]] += it.weight * values[it.later]
  }

  // allow(deep-input): each level halves the coordinates, so there are fewer than 64 of them.
  @cycle(level + 1, leftovers, edit corrections)
  corrected = List.filled_by(values.size, i => values[i] + boost * corrections[parents[i]])

  for i, edit value in values { value = loads[i] / diagonals[i] }
  for it in passages {
    values[it.later] += it.weight / diagonals[it.later] * corrected[it.earlier]
  }

  for it in reverse passages {
    values[it.earlier] += it.weight / diagonals[it.earlier] * values[it.later]
  }
}
