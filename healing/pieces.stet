// Divides the flawed pixels into flaws, and finds the parts of a flaw that are walled in.

import graph { UnionFind }
import ./mask { Run, are_in_order }
import ./region { Region }
import ./scene { Scene, border_width }

// Pixels that are at most two apart, both across and down, belong to the same flaw. So no flaw has
// a pixel where another's border would be. They're returned in reading order of their first pixels.
pub fn flaws_in(whole: Region) -> List<Region> {
  claim every flaw in result { flaw.scene == whole.scene and not flaw.runs.is_empty() }

  // Each flawed pixel is in just one flaw.
  claim every run in whole.runs {
    any flaw in result { flaw.runs.has(run) }
  }

  claim every j in 0..result.size {
    every i in 0..j { result[i].is_apart_from(result[j]) }
  }

  firsts = first_runs(whole.runs, are_near)
  var flaws = List<List<Run>>(), flaw_of = List<Int>()
  for i, run in whole.runs {
    invariant every runs in flaws { are_in_order(runs) and runs.size > 0 }
    invariant flaw_of.size == i and every k in 0..i {
      0 <= flaw_of[k] < flaws.size and flaws[flaw_of[k]].has(whole.runs[k])
    }

    invariant every f, runs in flaws {
      every it in runs {
        any k in 0..i { flaw_of[k] == f and whole.runs[k] == it }
      }
    }

    if firsts[i] == i {
      flaw_of.push(flaws.size)
      flaws.push([run])
    } else {
      flaw = flaw_of[firsts[i]]
      flaw_of.push(flaw)
      flaws[flaw].push(run)
    }
  }

  flaws.map(runs => Region.of(whole.scene, runs))
}

// Returns the part of a flaw that's open and the part that's walled in. A pixel is open if steps
// up, down, left or right through the flaw lead from it to a border pixel.
pub fn open_and_walled_in(flaw: Region) -> (Region, Region) {
  claim flaw.is_split_into(result.0, result.1)

  firsts = first_runs(flaw.runs, are_touching)
  var is_open = List.filled(flaw.runs.size, false)
  for i, run in flaw.runs {
    if not is_open[firsts[i]] { is_open[firsts[i]] = touches_border(flaw.scene, run) }
  }

  var open = List<Run>(), walled_in = List<Run>()
  for i, run in flaw.runs {
    invariant every it: Run {
      flaw.runs[..i].has(it) == (open.has(it) or walled_in.has(it))
    }

    if is_open[firsts[i]] { open.push(run) } else { walled_in.push(run) }
  }

  (Region.of(flaw.scene, open), Region.of(flaw.scene, walled_in))
}

fn touches_border(scene: Scene, run: Run) -> Bool {
  for x in run.left..run.right {
    if scene.is_clean(x, run.y - 1) or scene.is_clean(x, run.y + 1) { return true }
  }

  scene.is_clean(run.left - 1, run.y) or scene.is_clean(run.right, run.y)
}

fn are_touching(a: Run, b: Run) -> Bool { apart_across(a, b) + (a.y - b.y).abs() <= 1 }

fn are_near(a: Run, b: Run) -> Bool { max(apart_across(a, b), (a.y - b.y).abs()) <= border_width }

// How far it is across from one run to the nearest pixel of another.
fn apart_across(a: Run, b: Run) -> Int { max(max(a.left, b.left) - min(a.right, b.right) + 1, 0) }

// Returns the first run of the piece that each is in. Runs are in one piece if they're joined, or a
// chain of others joins them. Only those that are near each other can be joined.
fn first_runs(runs: [Run], are_joined: fn(Run, Run) -> Bool) -> List<Size> {
  // The runs that are near in any one row above come in reading order, so one cursor finds them
  // all.
  var sets = UnionFind.new()
  for rows_up in 0..=border_width {
    var start = 0
    for i, run in runs {
      y = run.y - rows_up
      while (runs[start].y, runs[start].right) <= (y, run.left - border_width) { start += 1 }
      for j in start..i {
        if runs[j].y > y or not are_near(run, runs[j]) { break }
        if are_joined(run, runs[j]) { _ = sets.union(i, j) }
      }
    }
  }

  sets.labels(runs.size)
}
