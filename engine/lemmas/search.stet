// Why the exact search misses no path that's within its budget, and overprices none.
part of search

spec fn Search.is_full_path(self, path: [Int]) -> Bool {
  @route.is_followed_by(@track, path) and path.size == @size
}

spec fn Search.is_contender(self, path: [Int], budget: Budget?) -> Bool {
  @is_full_path(path) and is_within_budget(@route.score_of(@request, path), budget)
}

spec fn Search.keeps(self, pieces: [Piece], path: [Int], index: Int) -> Bool {
  0 <= index < path.size and offers(pieces, path[index], @route.score_before(@request, path, index))
}

spec fn Search.keeps_contenders(self, pieces: [Piece], index: Int, budget: Budget?) -> Bool {
  every path: Rival {
    if @is_contender(path.positions, budget) { @keeps(pieces, path.positions, index) }
  }
}

spec fn Search.is_extent(self, extent: Span, index: Int) -> Bool {
  0 <= index < @size and every path: Rival {
    if @is_full_path(path.positions) { extent.holds(path.positions[index]) }
  }
}

spec fn Search.is_fixed(self, index: Int, at: Int) -> Bool {
  0 <= index < @size and every path: Rival {
    if @is_full_path(path.positions) { path.positions[index] == at }
  }
}

spec fn Search.are_waypoints(self, waypoints: [Waypoint]) -> Bool {
  are_in_scale(waypoints) and every path: Rival {
    if @is_full_path(path.positions) { are_on(waypoints, @request, @route, path.positions) }
  }
}

proof fn paths_start_lowest(search: Search) {
  claim every path: Rival {
    if search.is_full_path(path.positions) {
      every at in path.positions { search.route.first.low <= at }
    }
  }
}

spec fn Search.has_every_start(self, pieces: [Piece]) -> Bool {
  every at in @route.first.low..=@route.first.high {
    offers(pieces, at, @route.start_score(@request, at))
  }
}

spec fn Search.has_clear_parts_of(self, parts: [Piece], piece: Piece) -> Bool {
  every at in piece.span.low..=piece.span.high {
    if @track.admits(at) {
      any part in parts { part.choice_at(at) == piece.choice() }
    }
  }
}

spec fn Search.undercuts(self, pieces: [Piece], candidates: [Piece], extent: Span) -> Bool {
  every candidate in candidates {
    every at in candidate.span.low..=candidate.span.high {
      if extent.holds(at) and @track.admits(at) { offers(pieces, at, candidate.curve.score_at(at)) }
    }
  }
}

// Says whether every way to finish from a piece is over the budget.
spec fn is_hopeless(piece: Piece, remainder: Remainder, budget: Budget?) -> Bool {
  every path: Rival {
    if remainder.ends(path.positions, piece.span) {
      not is_within_budget(remainder.score_through(piece, path.positions), budget)
    }
  }
}

proof fn candidates_keep_contenders(
  search: Search,
  layers: [List<Piece>],
  candidates: [Piece],
  budget: Budget?,
) {
  require layers.size < search.size
  require if layers.last() is some(previous) {
    search.keeps_contenders(previous, layers.size - 1, budget)
      and search.has_every_step(candidates, previous)
  } else {
    search.has_every_start(candidates)
  }

  claim search.keeps_contenders(candidates, layers.size, budget)

  prove every path: Rival {
    if search.is_contender(path.positions, budget) {
      search.keeps(candidates, path.positions, layers.size)
    }
  } by {
    if layers.size > 0 {
      step_keeps_path(search, layers[layers.size - 1], candidates, path.positions, layers.size)
    }
  }
}

proof fn step_keeps_path(
  search: Search,
  previous: [Piece],
  candidates: [Piece],
  path: [Int],
  index: Int,
) {
  require search.is_full_path(path), 0 < index < path.size
  require search.keeps(previous, path, index - 1), search.has_every_step(candidates, previous)
  claim search.keeps(candidates, path, index)

  from = path[index - 1]
  to = path[index]
  prove search.track.is_step(from, to) and search.track.admits(to)
  prove every piece in previous {
    if piece.span.holds(from) {
      offers(candidates, to, piece.curve.score_at(from).plus(search.step_score(from, to)))
    }
  }
}

proof fn layer_keeps_contenders(
  search: Search,
  remainder: Remainder,
  extent: Span,
  candidates: [Piece],
  pieces: [Piece],
  layer: [Piece],
  budget: Budget?,
) {
  spec index = search.size - 1 - remainder.steps

  require remainder.request == search.request,
    remainder.route == search.route,
    search.is_extent(extent, index),
    search.are_waypoints(remainder.waypoints)
  require search.keeps_contenders(candidates, index, budget),
    search.undercuts(pieces, candidates, extent)
  require every piece in pieces { layer.has(piece) or is_hopeless(piece, remainder, budget) }

  claim search.keeps_contenders(layer, index, budget)

  prove every path: Rival {
    if search.is_contender(path.positions, budget) { search.keeps(layer, path.positions, index) }
  } by {
    at = path.positions[index]
    before = search.route.score_before(search.request, path.positions, index)
    inner_score_splits(search.request, path.positions, 0, index, search.size - 1)
    prove search.route.score_of(search.request, path.positions)
      == before.plus(search.route.score_after(search.request, path.positions, index))
    prove every piece in pieces {
      if piece.costs_at_most(at, before) {
        remainder.ends(path.positions, piece.span) and not is_hopeless(piece, remainder, budget)
      }
    }
  }
}

spec fn Search.is_ending(self, ending: Ending, piece: Piece) -> Bool {
  piece.span.holds(ending.at) and ending.cost.score() == @total_score(piece, ending.at)
}

spec fn Search.beats_all_of(self, ending: Ending, piece: Piece) -> Bool {
  every at in piece.span.low..=piece.span.high {
    ending.cost.score().is_at_most(@total_score(piece, at))
  }
}

proof fn evenest_ending_is_least(search: Search, piece: Piece, evenest: Int, at: Int) {
  spec least = search.total_score(piece, evenest).squares

  require piece.span.holds(evenest), piece.span.holds(at)
  require evenest == piece.span.low or least <= search.total_score(piece, evenest - 1).squares
  require evenest == piece.span.high or least <= search.total_score(piece, evenest + 1).squares

  claim least <= search.total_score(piece, at).squares

  prove every x in piece.span.low + 1..piece.span.high {
    2 * search.total_score(piece, x).squares
      <= search.total_score(piece, x - 1).squares + search.total_score(piece, x + 1).squares
  } by {
    curves_are_convex(piece.curve, x)
  }

  lowest_is_least(x => search.total_score(piece, x).squares, piece.span, evenest, at)
}

proof fn ending_beats_contenders(search: Search, layer: [Piece], ending: Ending, budget: Budget?) {
  require search.keeps_contenders(layer, search.size - 1, budget)
  require every piece in layer { search.beats_all_of(ending, piece) }
  claim every path: Rival {
    if search.is_contender(path.positions, budget) {
      ending.cost.score().is_at_most(search.route.score_of(search.request, path.positions))
    }
  }
}

// Says whether a layout follows the rules. With no course, it also costs no more than it's said to.
spec fn Search.is_real(self, found: Found) -> Bool {
  rules.allows_with(@request, found.positions, found.openings)
    and if @course is none {
      found.positions.size == @route.count_for(@size)
        and search_score(@request, found.positions).is_at_most(found.cost.score())
    }
}

spec fn is_found_by(best: Found?, searches: [Search]) -> Bool {
  if best is some(found) {
    any search in searches { search.is_real(found) }
  }
}

// Says whether a layout was found that's as cheap as any of this search's paths within a budget.
// It says nothing of a search along a course.
spec fn Search.is_matched_by(self, best: Found?, budget: Budget?) -> Bool {
  every path: Rival {
    if @course is none and @is_contender(path.positions, budget) {
      best is some(found)
        and found.cost.score().is_at_most(@route.score_of(@request, path.positions))
    }
  }
}

spec fn are_searches_for(
  searches: [Search],
  request: Request,
  track: Track,
  routes: [Route],
  count: Int,
) -> Bool {
  (every search in searches {
    search.request == request
      and search.track == track
      and search.route.count_for(search.size) == count
  })
    and (every route in routes {
      every path: Rival {
        size = path.positions.size
        if route.count_for(size) == count {
          any search in searches { search.route == route and search.size == size }
        }
      }
    })
}

// Every layout has a twin among the searches' paths, so none beats one that matches all of those.
proof fn searches_miss_nothing(
  request: Request,
  track: Track,
  routes: [Route],
  count: Int,
  searches: [Search],
  exact: Found?,
) {
  require is_plan_for(request, track, routes),
    are_searches_for(searches, request, track, routes, count),
    count != 0
  require is_found_by(exact, searches)
  require every search in searches { search.is_matched_by(exact, none) }

  claim if has_path(track, routes, count) { exact is not none }
  claim every rival: Rival {
    if rules.allows(request, rival.positions) and rival.positions.size == count {
      exact is some(found)
        and layout_score(request, found.positions)
          .is_at_most(layout_score(request, rival.positions))
    }
  }

  prove every route in routes {
    every path: Rival {
      if route.is_followed_by(track, path.positions)
          and route.count_for(path.positions.size) == count {
        exact is some(found)
          and found.cost.score().is_at_most(route.score_of(request, path.positions))
      }
    }
  }

  prove every rival: Rival {
    score = search_score(request, rival.positions)
    if rules.allows(request, rival.positions) and rival.positions.size == count {
      exact is some(found) and found.cost.score().is_at_most(score)
    }
  } by {
    prove has_twin(request, routes, rival.positions)
  }
}
