import /tests/support/model { PlainFlaw, plain_flaws }
import /tests/support/photos { noise }
import /tests/support/sketches { Sketch }
import /tests/support/stages { Shoot, Stage, points_in }

fn count_flaws(rows: [Str]) -> Int { flaws_in(Region.whole(Stage.drawn(rows).scene())).size }

test "pixels that are two apart are one flaw, even across the subject, and three apart are two" {
  expect count_flaws(["..#", "...", "#.."]) == 1
  expect count_flaws(["#$#"]) == 1
  expect count_flaws(["#$$#"]) == 2
  expect count_flaws(["...#", "....", "#..."]) == 2
  expect count_flaws(["#", ".", ".", "#"]) == 2
}

test "arms that only meet further down are one flaw, and a speck between them is another" {
  expect count_flaws(["#..#..#", "#.....#", "#.....#", "#.#.#.#"]) == 2
}

test "the flaws are those that a flood fill finds, in the same order" (shoot: Shoot) {
  stage = shoot.stage()
  expect flaws_in(Region.whole(stage.scene())).map(flaw => points_in(flaw.runs))
    == plain_flaws(stage).map(flaw => flaw.points)
}

test "so are those of dust" (seed: u8, sparseness: u8) {
  sketch = Sketch.of(30, 20, (x, y) => noise(x, y, seed) % (3 + Int(sparseness % 16)) == 0)
  stage = Stage.without_subject(sketch)
  expect flaws_in(sketch.region()).map(flaw => points_in(flaw.runs))
    == plain_flaws(stage).map(flaw => flaw.points)
}

test "a diagonal step is no way out, to the border or to the rest of the flaw" {
  stage = Stage.drawn([".SSSS", "S#SSS", "SS##."])
  (open, walled_in) = open_and_walled_in(Region.whole(stage.scene()))
  expect open.runs == [Run { y: 2, left: 2, right: 4 }]
  expect walled_in.runs == [Run { y: 1, left: 1, right: 2 }]
}

test "the open pixels are those that a flood fill from the border finds" (shoot: Shoot) {
  stage = shoot.stage()
  for flaw in flaws_in(Region.whole(stage.scene())) {
    (open, walled_in) = open_and_walled_in(flaw)
    expected = PlainFlaw { stage, points: points_in(flaw.runs) }.open_part()
    expect points_in(open.runs) == expected
    expect points_in(walled_in.runs)
      == points_in(flaw.runs).filter(point => not expected.has(point))
  }
}
