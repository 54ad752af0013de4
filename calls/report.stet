// Tells the caller of `heal_each` where its flaws are, whether they were healed or refused.

part of seamless

// Returns every flaw's answer, or else fails with those that have none.
fn all_or_refuse<T>(take answers: List<T?>, flaws: [Region], problem: Problem) -> List<T> {
  require answers.size == flaws.size

  claim if succeeds {
    result.size == answers.size
      and every i, it in result { answers[i] is some(answer) and identical(answer, it) }
  }

  claim if any answer in answers { answer is none } {
    fails refusal and refusal.problem == problem
  } else {
    succeeds
  }

  var found = List<T>(), lacking = List<Place>()
  for i, answer in take answers {
    if take answer is some(it) { found.push(it) } else { lacking.push(place_of(flaws[i])) }
  }

  if not lacking.is_empty() { fail Refusal { problem, flaws: lacking } }
  found
}

fn place_of(flaw: Region) -> Place {
  claim every x: Int, y: Int {
    if flaw.has(x, y) { result.bounds.contains(x, y) }
  }

  first = flaw.runs[0]
  var bounds = first.area()
  for at, run in flaw.runs {
    invariant every it in flaw.runs[..at] {
      bounds.left <= it.left and it.right <= bounds.right and bounds.top <= it.y < bounds.bottom
    }

    bounds = bounds.joined(run.area())
  }

  Place { first_pixel: Point { x: first.left, y: first.y }, bounds }
}

proof fn report_follows_flaws(whole: Region, flaws: [Region], report: [HealedFlaw]) {
  require whole.is_whole()
  require every run in whole.runs {
    any flaw in flaws { flaw.runs.has(run) }
  }

  require report.size == flaws.size and every i, flaw in flaws {
    flaw.scene == whole.scene
      and qualifies_spec(flaw, report[i].source.dx, report[i].source.dy)
      and every x: Int, y: Int {
        if flaw.has(x, y) { report[i].place.bounds.contains(x, y) }
      }
  }

  claim reports_each_pixel(whole.scene, report)

  prove every i, flaw in flaws {
    every x: Int, y: Int {
      if flaw.has(x, y) {
        whole.scene.is_clean_spec(x + report[i].source.dx, y + report[i].source.dy)
      }
    }
  }
}
