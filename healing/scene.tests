import ./stages { Shoot, Stage, points_in }

test "a stroke across the subject is cut there" {
  expect Stage.drawn(["$##$$#.S#$"]).scene().runs() == [
    Run { y: 0, left: 1, right: 3 },
    Run { y: 0, left: 5, right: 6 },
    Run { y: 0, left: 8, right: 9 },
  ]
}

test "the subject is neither flawed nor part of a border" (shoot: Shoot) {
  stage = shoot.stage()
  whole = stage.scene().whole()
  expect points_in(whole.runs) == stage.flawed_points()
  expect whole.border() == stage.border_of(stage.flawed_points())
}

test "a run's surroundings are the backdrop within two pixels of it" (shoot: Shoot) {
  stage = shoot.stage()
  for run in stage.scene().runs() {
    areas = stage.scene().surroundings(run)
    for point in stage.sketch.points() {
      Point { x, y } = point
      is_near = run.left - 2 <= x < run.right + 2 and (y - run.y).abs() <= 2
      expect areas.any(area => area.contains(x, y)) == (is_near and stage.is_backdrop(x, y))
    }
  }
}
