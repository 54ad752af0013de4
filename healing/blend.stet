// Works out the repair. Poisson's equation asks for the source's pixel differences inside the mask,
// and the picture's own values around it. Its solution is the source plus a correction that makes
// up the difference along the edge, and is as smooth as it can be inside. We solve for that
// correction.

import parallel
import ./geometry { Offset, Point }
import ./grid { Contact, Grid }
import ./mask { points_follow_runs, points_of }
import ./picture { Picture }
import ./region { Region }
import ./scene { Scene }
import ./solver { Solver, is_settled }

// `samples` has the masked pixels' new values, in reading order. `clipped` counts those that had to
// be cut off at black or white.
pub data Blend { samples: List<u16>, clipped: Size }

// Whether each of `points` has its source's sample plus a correction, in every channel.
pub spec fn is_blend(
  picture: Picture,
  scene: Scene,
  points: [Point],
  offset: Offset,
  blended: [u16],
) -> Bool {
  every channel in 0..picture.layout.channels {
    any correction: List<F64> {
      is_correction(picture, scene, points, offset, channel, correction)
        and is_corrected(picture, points, offset, channel, correction, blended)
    }
  }
}

// Whether each of `points` has its source's sample plus an amount that only depends on the channel.
pub spec fn is_relit(picture: Picture, points: [Point], offset: Offset, relit: [u16]) -> Bool {
  every channel in 0..picture.layout.channels {
    any correction: List<F64> {
      is_corrected(picture, points, offset, channel, correction, relit)
        and every amount in correction { identical(amount, correction[0]) }
    }
  }
}

// Whether one channel of `blended` is the source plus `correction`, rounded and cut off.
spec fn is_corrected(
  picture: Picture,
  points: [Point],
  offset: Offset,
  channel: Int,
  correction: [F64],
  blended: [u16],
) -> Bool {
  correction.size == points.size and every i, point in points {
    source = picture.at(point.x + offset.dx, point.y + offset.dy, channel)
    blended.get(i * picture.layout.channels + channel) is some(sample)
      and sample == (F64(source) + correction[i]).round().to_int_clamped(0, 65535)
  }
}

// Whether this settles Laplace's equation on `points`, with the difference between the picture and
// the source as its value at each clean neighbor.
spec fn is_correction(
  picture: Picture,
  scene: Scene,
  points: [Point],
  offset: Offset,
  channel: Int,
  correction: [F64],
) -> Bool {
  any grid: Grid, loads: List<Int> {
    grid.is_of(points, scene)
      and every i, load in loads { load == load_on(i, grid.contacts, picture, offset, channel) }
      and is_settled(grid.cells, loads.map(load => F64(load)), correction)
  }
}

spec fn load_on(
  cell: Int,
  contacts: [Contact],
  picture: Picture,
  offset: Offset,
  channel: Int,
) -> Int {
  contacts.sum(contact => {
    Point { x, y } = contact.outside
    difference =
      Int(picture.at(x, y, channel)) - Int(picture.at(x + offset.dx, y + offset.dy, channel))
    if contact.cell == cell { difference } else { 0 }
  })
}

// Returns none if the solver doesn't settle.
pub fn blend(picture: Picture, region: Region, offset: Offset, max_iterations: Size) -> Blend? {
  claim if result is some(it) {
    is_blend(picture, region.scene, points_of(region.runs), offset, it.samples)
      and it.samples.size == region.size() * picture.layout.channels
  }

  // It only gives up if the solver does, on the rough solution or on a channel.
  claim if result is none {
    points = masked_points(region)
    grid = Grid.of(points, region.scene)
    if Solver.new(grid.cells, points, max_iterations, region.is_near_subject()) is some(solver) {
      any channel in 0..picture.layout.channels {
        solver.solve(loads_of(picture, grid, offset, channel).map(load => F64(load))) is none
      }
    }
  }

  points = masked_points(region)
  grid = Grid.of(points, region.scene)
  solver = try Solver.new(grid.cells, points, max_iterations, region.is_near_subject())

  solutions = parallel.filled_by(picture.layout.channels, channel => {
    solver.solve(loads_of(picture, grid, offset, channel).map(load => F64(load)))
  })

  var corrections = List<List<F64>>()
  for solution in take solutions { corrections.push(try solution) }

  corrected(picture, points, offset, corrections)
}

// Repairs a region that's walled in. No light reaches it, so its equations would have no one
// solution. Its correction is the mean by which `border` is lighter than its source.
pub fn relight(picture: Picture, region: Region, offset: Offset, border: [Point]) -> Blend {
  claim is_relit(picture, points_of(region.runs), offset, result.samples)
  claim result.samples.size == region.size() * picture.layout.channels

  points = masked_points(region)
  corrections = List.filled_by(picture.layout.channels, channel => {
    List.filled(points.size, mean_excess(picture, border, offset, channel))
  })

  corrected(picture, points, offset, corrections)
}

fn mean_excess(picture: Picture, border: [Point], offset: Offset, channel: Int) -> F64 {
  if border.is_empty() { return 0.0 }

  Picture { samples, layout } = picture
  total = border.sum(point => {
    at = layout.index(point) + channel
    Int(samples[at]) - Int(samples[at + layout.shift(offset)])
  })

  F64(total) / F64(border.size)
}

// Adds each channel's correction to the source.
fn corrected(picture: Picture, points: [Point], offset: Offset, corrections: [List<F64>]) -> Blend {
  require corrections.size == picture.layout.channels, corrections.all(it => it.size == points.size)

  claim result.samples.size == points.size * picture.layout.channels
  claim every channel, correction in corrections {
    is_corrected(picture, points, offset, channel, correction, result.samples)
  }

  Picture { samples, layout } = picture
  shift = layout.shift(offset)
  var blended = List.filled(points.size * layout.channels, u16(0)), clipped = 0
  for channel, correction in corrections {
    for i, point in points {
      invariant every done in 0..channel {
        is_corrected(picture, points, offset, done, corrections[done], blended)
      }

      invariant is_corrected(picture, points[..i], offset, channel, correction[..i], blended)

      level = (F64(samples[layout.index(point) + channel + shift]) + correction[i]).round()
      if not 0.0 <= level <= 65535.0 { clipped += 1 }
      blended[i * layout.channels + channel] = u16(level.to_int_clamped(0, 65535))
    }
  }

  Blend { samples: blended, clipped }
}

// Adds up, for each cell, how much lighter its clean neighbors are than their sources.
fn loads_of(picture: Picture, grid: Grid, offset: Offset, channel: Int) -> List<Int> {
  claim result.size == grid.cells.size
  claim every i, load in result { load == load_on(i, grid.contacts, picture, offset, channel) }

  Picture { samples, layout } = picture
  shift = layout.shift(offset)
  var loads = List.filled(grid.cells.size, 0)
  for done, contact in grid.contacts {
    invariant every i, load in loads {
      load == load_on(i, grid.contacts[..done], picture, offset, channel)
    }

    at = layout.index(contact.outside) + channel
    loads[contact.cell] += Int(samples[at]) - Int(samples[at + shift])
  }

  loads
}

fn masked_points(region: Region) -> List<Point> {
  claim result == points_of(region.runs) and result.size == region.size()
  claim region.has_just(result) by { points_follow_runs(region.runs) }

  var points = List<Point>()
  for at, run in region.runs {
    invariant points == points_of(region.runs[..at])
    invariant points.size == region.runs[..at].sum(it => it.right - it.left)

    for x in run.left..run.right { points.push(Point { x, y: run.y }) }
  }

  points
}
