import /tests/support/stages { Stage }

test "a stroke across the subject is cut there" {
  expect Stage.drawn(["$##$$#.S#$"]).scene().runs() == [
    Run { y: 0, left: 1, right: 3 },
    Run { y: 0, left: 5, right: 6 },
    Run { y: 0, left: 8, right: 9 },
  ]
}
