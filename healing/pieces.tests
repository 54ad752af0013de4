import ./photos { noise }
import ./sketches { Sketch }
import ./stages { Shoot, Stage, points_in }

fn count_flaws(rows: [Str]) -> Int { flaws_in(Stage.drawn(rows).scene().whole()).size }

test "pixels that are two apart are one flaw, even across the subject, and three apart are two" {
  expect count_flaws(["..#", "...", "#.."]) == 1
  expect count_flaws(["#$#"]) == 1
  expect count_flaws(["#$$#"]) == 2
  expect count_flaws(["...#", "....", "#..."]) == 2
  expect count_flaws(["#", ".", ".", "#"]) == 2
}

test "arms that only meet further down are one flaw, and a speck between them is another" {
  expect count_flaws(["#..#..#", "#.....#", "#.....#", "#.#.#.#"]) == 2
}

test "the flaws are those that a flood fill finds, in the same order" (shoot: Shoot) {
  stage = shoot.stage()
  expect flaws_in(stage.scene().whole()).map(flaw => points_in(flaw.runs)) == stage.flaws()
}

test "so are those of dust" (seed: u8, sparseness: u8) {
  sketch = Sketch.of(30, 20, (x, y) => noise(x, y, seed) % (3 + Int(sparseness % 16)) == 0)
  stage = Stage { sketch, subject: Sketch.of(30, 20, (_, _) => false) }
  expect flaws_in(sketch.region()).map(flaw => points_in(flaw.runs)) == stage.flaws()
}
