// Laplace's equation on the masked pixels: a cell for each, linked to its four neighbors.

import ./geometry { Point, is_in_order }
import ./scene { Scene }

// A side with no cell beyond it has a weight of 0, and links to its own cell so that it can be read
// like the others.
pub data Link { cell: u32, weight: F32 }

// A cell's equation is: diagonal * its value - the weighted values of its links = its load.
pub data Cell { links: [Link; 4], diagonal: F64 }

// The positions in `Cell.links`. In reading order, the first two come before the cell.
pub const above = 0
pub const before = 1
pub const after = 2
pub const below = 3

const steps = [
  Point { x: 0, y: -1 },
  Point { x: -1, y: 0 },
  Point { x: 1, y: 0 },
  Point { x: 0, y: 1 },
]

// Where a cell touches a clean pixel, whose value is fixed.
pub data Contact { cell: Size, outside: Point }

pub data Grid { cells: List<Cell>, contacts: List<Contact> }

// Whether this is Laplace's equation on `points`.
pub spec fn Grid.is_of(self, points: [Point], scene: Scene) -> Bool {
  @cells.size == points.size
    and every i, cell in @cells { is_cell_of(cell, i, points, scene, 4) }
    and are_contacts_of(@contacts, points, scene, points.size, 0)
}

// Whether a cell counts each neighbor that's backdrop, and is linked to those that have cells
// too. This is about its first `sides` sides, and the rest are unlinked.
spec fn is_cell_of(cell: Cell, i: Int, points: [Point], scene: Scene, sides: Int) -> Bool {
  point = points.get(i) else return false
  identical(cell.diagonal, neighbor_count(point, scene, sides)) and every side, link in cell.links {
    if side < sides
        and has_neighbor(point, scene, side)
        and points.any(it => side_of(point, it) == side) {
      link.weight == 1.0 and link.cell < points.size and side_of(point, points[link.cell]) == side
    } else {
      link.weight == 0.0 and link.cell == i
    }
  }
}

// Whether there's just one contact for each neighbor that's backdrop and has no cell. This is
// about the first `cells` cells, and the first `sides` sides of the next.
spec fn are_contacts_of(
  contacts: [Contact],
  points: [Point],
  scene: Scene,
  cells: Int,
  sides: Int,
) -> Bool {
  every contact: Contact {
    is_due = points.get(contact.cell) is some(point)
      and side_of(point, contact.outside)
        < (if contact.cell < cells { 4 } else if contact.cell == cells { sides } else { 0 })
      and scene.is_backdrop_spec(contact.outside.x, contact.outside.y)
      and not points.has(contact.outside)

    contacts.count_of(contact) == if is_due { 1 } else { 0 }
  }
}

// Which side of `point` the other is on, or 4 if they aren't neighbors.
spec fn side_of(point: Point, other: Point) -> Int {
  match (other.x - point.x, other.y - point.y) {
    (0, -1) => above
    (-1, 0) => before
    (1, 0) => after
    (0, 1) => below
    else => 4
  }
}

spec fn has_neighbor(point: Point, scene: Scene, side: Int) -> Bool {
  0 <= side < 4 and scene.is_backdrop_spec(point.x + steps[side].x, point.y + steps[side].y)
}

spec fn neighbor_count(point: Point, scene: Scene, sides: Int) -> F64 {
  if sides <= 0 { return 0.0 }
  earlier = neighbor_count(point, scene, sides - 1)
  if has_neighbor(point, scene, sides - 1) { earlier + 1.0 } else { earlier }
}

// `points` are the masked pixels, in reading order. Nothing is fixed beyond the backdrop, so where
// the mask reaches the subject or the picture's edge, a cell just has fewer neighbors.
pub fn Grid.of(points: [Point], scene: Scene) -> Grid {
  proved require is_in_order(points)

  claim result.is_of(points, scene)

  var cells = List<Cell>(), contacts = List<Contact>()

  // The neighbors on any one side come in reading order too, so one cursor finds them all.
  var cursors = [0; 4]
  for i, point in points {
    invariant i == points.size or are_behind(cursors, points, points[i])

    var cell = Cell.unlinked(i)
    for side, step in steps {
      invariant is_cell_of(cell, i, points, scene, side)
      invariant are_contacts_of(contacts, points, scene, i, side)
      invariant are_behind(cursors, points, point)

      neighbor = Point { x: point.x + step.x, y: point.y + step.y }
      if not scene.is_backdrop(neighbor.x, neighbor.y) { continue }
      cell.diagonal += 1.0

      edit at = cursors[side]
      while at < points.size - 1 and points[at].is_before(neighbor) { at += 1 }
      if points[at] == neighbor {
        cell.links[side] = Link { cell: u32(at), weight: 1.0 }
      } else {
        contacts.push(Contact { cell: i, outside: neighbor })
      }
    }

    cells.push(cell)
  }

  Grid { cells, contacts }
}

// Whether no cursor has passed the neighbor that it's to find.
spec fn are_behind(cursors: [Int; 4], points: [Point], point: Point) -> Bool {
  every side, cursor in cursors {
    0 <= cursor < points.size and every at in 0..cursor {
      (points[at].y, points[at].x) < (point.y + steps[side].y, point.x + steps[side].x)
    }
  }
}

pub fn Cell.unlinked(index: Int) -> Cell {
  Cell { links: [Link { cell: u32(index), weight: 0.0 }; 4], diagonal: 0.0 }
}

// The weighted value of the neighbor on one side.
pub inline fn Cell.pull(self, side: Int, values: [F64]) -> F64 {
  F64(@links[side].weight) * values[@links[side].cell]
}

// The left side of one cell's equation, added up in the same order as `apply` does.
pub spec fn left_side(cell: Cell, own: F64, values: [F64]) -> F64 {
  pulls = cell.links.map(link => F64(link.weight) * (values.get(link.cell) else 0.0))
  cell.diagonal * own - ((pulls[above] + pulls[below]) + (pulls[before] + pulls[after]))
}

// Works out the left side of each cell's equation.
pub fn apply(cells: [Cell], values: [F64], edit out: [F64]) {
  require values.size == cells.size, out.size == cells.size

  claim every i, cell in cells { identical(out[i], left_side(cell, values[i], values)) }

  for i, cell in cells {
    vertical = cell.pull(above, values) + cell.pull(below, values)
    horizontal = cell.pull(before, values) + cell.pull(after, values)
    out[i] = cell.diagonal * values[i] - (vertical + horizontal)
  }
}
