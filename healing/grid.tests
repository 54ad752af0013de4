import /tests/support/sketches { Scribble }
import /tests/support/stages { Stage }

test "a cell is linked to its masked neighbors, and touches the rest" (scribble: Scribble) {
  sketch = scribble.sketch()
  points = sketch.masked_points()
  grid = Grid.of(points, sketch.scene())
  var contacts = List<Contact>()
  for i, point in points {
    var expected = Cell.unlinked(i)
    for (side, dx, dy) in [(above, 0, -1), (before, -1, 0), (after, 1, 0), (below, 0, 1)] {
      neighbor = Point { x: point.x + dx, y: point.y + dy }
      if sketch.contains(neighbor.x, neighbor.y) { expected.diagonal += 1.0 }
      if points.find(neighbor) is some(at) {
        expected.links[side] = Link { cell: u32(at), weight: 1.0 }
      } else if sketch.contains(neighbor.x, neighbor.y) {
        contacts.push(Contact { cell: i, outside: neighbor })
      }
    }

    expect grid.cells[i] == expected
  }

  expect grid.contacts == contacts
}

test "the subject is no cell's neighbor" {
  stage = Stage.drawn([".S.S", "$##.", ".SS."])
  grid = Grid.of(stage.flawed_points(), stage.scene())
  expect grid.cells.map(cell => cell.diagonal) == [1.0, 3.0]
  expect grid.contacts == [
    Contact { cell: 1, outside: Point { x: 2, y: 0 } },
    Contact { cell: 1, outside: Point { x: 3, y: 1 } },
  ]
}
