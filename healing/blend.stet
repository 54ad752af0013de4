// Works out the repair. Poisson's equation asks for the source's pixel differences inside the mask,
// and the picture's own values around it. Its solution is the source plus a correction that makes
// up the difference along the edge, and is as smooth as it can be inside. We solve for that
// correction.

import parallel
import ./geometry { Offset, Point }
import ./grid { Grid }
import ./mask { points_follow_runs, points_of }
import ./picture { Picture }
import ./solver { Solver }
import ./source { Flaw }

// `samples` has the masked pixels' new values, in reading order. `clipped` counts those that had to
// be cut off at black or white.
pub data Blend { samples: List<u16>, clipped: Size }

// Returns none if the solver doesn't settle.
pub fn blend(picture: Picture, flaw: Flaw, offset: Offset, max_iterations: Size) -> Blend? {
  Picture { samples, layout } = picture
  shift = layout.shift(offset)
  points = masked_points(flaw)
  grid = Grid.of(points, flaw.mask.frame())
  solver = try Solver.new(grid.cells, points, max_iterations)

  corrections = parallel.filled_by(layout.channels, channel => {
    var loads = List.filled(points.size, 0.0)
    for contact in grid.contacts {
      at = layout.index(contact.outside) + channel
      loads[contact.cell] += F64(samples[at]) - F64(samples[at + shift])
    }

    solver.solve(loads)
  })

  var blended = List.filled(points.size * layout.channels, u16(0)), clipped = 0
  for channel, solution in corrections {
    correction = try solution
    for i, point in points {
      level = (F64(samples[layout.index(point) + channel + shift]) + correction[i]).round()
      if not 0.0 <= level <= 65535.0 { clipped += 1 }
      blended[i * layout.channels + channel] = u16(level.to_int_clamped(0, 65535))
    }
  }

  Blend { samples: blended, clipped }
}

fn masked_points(flaw: Flaw) -> List<Point> {
  claim result == points_of(flaw.runs)
  claim flaw.mask.has_just(result) by { points_follow_runs(flaw.runs) }

  var points = List<Point>()
  for at, run in flaw.runs {
    invariant points == points_of(flaw.runs[..at])

    for x in run.left..run.right {
      invariant points == points_of(flaw.runs[..at]) + run.points()[..x - run.left]

      points.push(Point { x, y: run.y })
    }
  }

  points
}
