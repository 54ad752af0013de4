// Chooses each flaw's source: the one that the caller named, or else the search's.

part of seamless

// Returns the source that's named, if that's usable. It only searches if none is named.
fn choose_source(picture: Picture, flaw: Region, obstacles: Shape, options: Options) -> Offset? {
  proved require flaw.scene.are_obstacles(obstacles), not flaw.runs.is_empty()

  claim if result is some(source) {
    is_allowed_source(flaw, options, source)
  } else {
    lacks_source(flaw, options)
  }

  claim if options.source is none {
    Stencil.of(flaw, obstacles) is some(it)
      and result == best_source(picture, it, options.search_radius)
  }

  stencil = try Stencil.of(flaw, obstacles)
  named = options.source else return best_source(picture, stencil, options.search_radius)
  if is_usable(stencil, options.search_radius, named) { named } else { none }
}

// Why a flaw was left without a source. A named one that won't do doesn't mean that there's none.
fn Options.source_problem(self) -> Problem {
  if @source is none { :no_source } else { :bad_source }
}

fn choose_sources(
  picture: Picture,
  whole: Region,
  flaws: [Region],
  options: Options,
) -> List<Offset?> {
  proved require whole.is_whole()
  proved require every flaw in flaws { flaw.scene == whole.scene and not flaw.runs.is_empty() }

  claim result.size == flaws.size and every i, flaw in flaws {
    if result[i] is some(source) {
      is_allowed_source(flaw, options, source)
    } else {
      lacks_source(flaw, options)
    }
  }

  claim if options.source is none {
    every i, flaw in flaws {
      Stencil.of(flaw, whole.obstacles()) is some(it)
        and result[i] == best_source(picture, it, options.search_radius)
    }
  }

  obstacles = whole.obstacles()
  parallel.map(flaws, flaw => choose_source(picture, flaw, obstacles, options))
}
