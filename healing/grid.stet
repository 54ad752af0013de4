// Laplace's equation on the masked pixels: a cell for each, linked to its four neighbors.

import ./geometry { Point, Rect }

// A side with no cell beyond it has a weight of 0, and links to its own cell so that it can be read
// like the others.
pub data Link { cell: u32, weight: F32 }

// A cell's equation is: diagonal * its value - the weighted values of its links = its load.
pub data Cell { links: [Link; 4], diagonal: F64 }

// The positions in `Cell.links`. In reading order, the first two come before the cell.
pub const above = 0
pub const before = 1
pub const after = 2
pub const below = 3

const steps = [
  Point { x: 0, y: -1 },
  Point { x: -1, y: 0 },
  Point { x: 1, y: 0 },
  Point { x: 0, y: 1 },
]

// Where a cell touches an unmasked pixel, whose value is fixed.
pub data Contact { cell: Size, outside: Point }

pub data Grid { cells: List<Cell>, contacts: List<Contact> }

// `points` are the masked pixels, in reading order. Nothing is fixed beyond `frame`, so where the
// mask reaches the picture's edge, a cell just has fewer neighbors.
pub fn Grid.of(points: [Point], frame: Rect) -> Grid {
  var cells = List<Cell>(), contacts = List<Contact>()

  // The neighbors on any one side come in reading order too, so one cursor finds them all.
  var cursors = [0; 4]
  for i, point in points {
    var cell = Cell.unlinked(i)
    for side, step in steps {
      neighbor = Point { x: point.x + step.x, y: point.y + step.y }
      if not frame.contains(neighbor.x, neighbor.y) { continue }
      cell.diagonal += 1.0

      edit at = cursors[side]
      while at < points.size - 1 and points[at].is_before(neighbor) { at += 1 }
      if points[at] == neighbor {
        cell.links[side] = Link { cell: u32(at), weight: 1.0 }
      } else {
        contacts.push(Contact { cell: i, outside: neighbor })
      }
    }

    cells.push(cell)
  }

  Grid { cells, contacts }
}

pub fn Cell.unlinked(index: Int) -> Cell {
  Cell { links: [Link { cell: u32(index), weight: 0.0 }; 4], diagonal: 0.0 }
}

// The weighted value of the neighbor on one side.
pub inline fn Cell.pull(self, side: Int, values: [F64]) -> F64 {
  F64(@links[side].weight) * values[@links[side].cell]
}

// The left side of one cell's equation, added up in the same order as `apply` does.
pub spec fn left_side(cell: Cell, own: F64, values: [F64]) -> F64 {
  pulls = cell.links.map(link => F64(link.weight) * (values.get(link.cell) else 0.0))
  cell.diagonal * own - ((pulls[above] + pulls[below]) + (pulls[before] + pulls[after]))
}

// Works out the left side of each cell's equation.
pub fn apply(cells: [Cell], values: [F64], edit out: [F64]) {
  require values.size == cells.size, out.size == cells.size

  claim every i, cell in cells { identical(out[i], left_side(cell, values[i], values)) }

  for i, cell in cells {
    vertical = cell.pull(above, values) + cell.pull(below, values)
    horizontal = cell.pull(before, values) + cell.pull(after, values)
    out[i] = cell.diagonal * values[i] - (vertical + horizontal)
  }
}
