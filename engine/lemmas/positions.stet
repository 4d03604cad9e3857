// Why every trail along a route stands for a layout that follows the rules.
part of route

spec fn has_pitches(request: Request, row: [Int]) -> Bool {
  row.size > 0 and every i in 1..row.size { is_pitch(request, row[i] - row[i - 1]) }
}

// A *row* has all of a layout's items in order, though it may not begin at the starting point.
spec fn is_row(request: Request, row: [Int]) -> Bool {
  has_pitches(request, row)
    and (every at in row { is_free(request, at) })
    and (every at in request.required {
      row.has(at)
        or (not request.is_symmetric and request.shape is :closed and row.has(at + request.length))
    })
}

// If it begins before the starting point, that's with an item that's centered there.
spec fn is_ring(request: Request, row: [Int]) -> Bool {
  request.shape is :closed
    and request.length > 0
    and is_row(request, row)
    and row[row.size - 1] == row[0] + request.length
    and (0 <= row[0] < request.length or 2 * row[0] + request.item_width == 0)
}

// The items of the ring from `next_lap` on are past the starting point, and so they come first.
spec fn is_turned_from(request: Request, positions: [Int], ring: [Int], next_lap: Int) -> Bool {
  moved = positions.size - next_lap
  positions.size == ring.size - 1
    and 0 < next_lap <= positions.size
    and ring[next_lap - 1] < request.length <= ring[next_lap]
    and (every i in 0..moved { positions[i] == ring[next_lap + i] - request.length })
    and (every i in moved..positions.size { positions[i] == ring[i - moved] })
}

spec fn is_listed_from(request: Request, positions: [Int], ring: [Int]) -> Bool {
  ring.size > 1
    and if ring[0] < 0 {
      positions == ring[1..]
    } else {
      any next_lap in 1..ring.size { is_turned_from(request, positions, ring, next_lap) }
    }
}

spec fn Route.is_mirrored_as(self, request: Request, path: [Int], whole: [Int]) -> Bool {
  path.size > 0
    and whole.size == (if @end is :item { 2 * path.size - 1 } else { 2 * path.size })
    and (every i in 0..path.size { whole[i] == path[i] })
    and (every i in path.size..whole.size {
      whole[i] == flipped(request, path[whole.size - 1 - i])
    })
}

// All the rules but the count and the symmetry.
spec fn is_spaced(request: Request, positions: [Int]) -> Bool {
  positions.size > 0
    and rules.is_in_order(request, positions)
    and rules.uses_required(request, positions)
    and rules.avoids_forbidden(request, positions)
    and rules.keeps_limits(request, positions, [])
}

spec fn Route.is_taken_by(self, request: Request, path: [Int]) -> Bool {
  count = @count_for(path.size)
  rules.makes_sense(request)
    and request.openings.is_empty()
    and @is_exact(request)
    and @stands_for(request, path, count)
    and (request.count is none or request.count == count)
}

proof fn rows_rise(request: Request, row: [Int]) {
  require has_pitches(request, row)
  claim rises(row)
}

proof fn trail_lands_on_stop(request: Request, path: [Int], required: Int, stop: Int, last: Int) {
  require is_trail(request, path), any at in request.required { at == required }
  require is_stop_for(request, required, stop), 0 <= last < path.size, path[0] <= stop <= path[last]
  claim path.has(stop)
  decreases last

  if last > 0 and stop <= path[last - 1] {
    trail_lands_on_stop(request, path, required, stop, last - 1)
  }
}

proof fn open_trail_is_layout(request: Request, route: Route, path: [Int]) {
  require route.is_taken_by(request, path), not route.is_mirrored, route.start is not :item
  claim rules.allows(request, path) and route.is_twin(request, path, path)

  rows_rise(request, path)
  prove every at in request.required { path.has(at) } by {
    trail_lands_on_stop(request, path, at, at, path.size - 1)
  }
}

proof fn lap_is_ring(request: Request, route: Route, path: [Int]) {
  require route.is_taken_by(request, path), not route.is_mirrored, route.start is :item
  claim is_ring(request, path) and path[0] >= 0

  prove every at in request.required { path.has(at) or path.has(at + request.length) } by {
    stop = if at < path[0] { at + request.length } else { at }
    trail_lands_on_stop(request, path, at, stop, path.size - 1)
  }
}

proof fn turned_ring_is_spaced(request: Request, positions: [Int], ring: [Int], next_lap: Int) {
  spec size = positions.size
  spec moved = size - next_lap

  require rules.makes_sense(request),
    is_ring(request, ring),
    ring[0] >= 0,
    is_turned_from(request, positions, ring, next_lap)

  claim is_spaced(request, positions) and ring == read_from(request, positions, moved)

  rows_rise(request, ring)
  prove rules.avoids_forbidden(request, positions)
}

proof fn listed_lap_is_layout(request: Request, route: Route, path: [Int], positions: [Int]) {
  require route.is_taken_by(request, path), not route.is_mirrored, route.start is :item
  require is_ring(request, path), is_listed_from(request, positions, path)
  claim rules.allows(request, positions) and route.is_twin(request, path, positions)

  prove every next_lap in 1..path.size {
    if is_turned_from(request, positions, path, next_lap) {
      is_spaced(request, positions)
        and inner_score(request, path, 0, positions.size) == layout_score(request, positions)
    }
  } by {
    turned_ring_is_spaced(request, positions, path, next_lap)
    lap_scores_alike(request, positions, positions.size - next_lap)
  }
}

proof fn mirrored_trail_is_row(request: Request, route: Route, path: [Int], whole: [Int]) {
  require route.is_taken_by(request, path),
    route.is_mirrored,
    route.is_mirrored_as(request, path, whole)
  claim is_row(request, whole) and rules.pairs_off(request, whole)
  claim if route.start is :item { is_ring(request, whole) }

  last = path.size - 1
  prove request.is_symmetric
    and can_start(request, route.start, path[0])
    and can_end(request, route.end, path[last])

  // No item but one that's centered on the starting point begins before it.
  rows_rise(request, path)

  prove every at in request.required { whole.has(at) } by {
    trail_lands_on_stop(request, path, at, folded(request, at), last)
  }
}

proof fn mirrored_row_is_layout(
  request: Request,
  route: Route,
  path: [Int],
  whole: [Int],
  positions: [Int],
) {
  require route.is_taken_by(request, path),
    route.is_mirrored,
    route.is_mirrored_as(request, path, whole)
  require is_row(request, whole), rules.pairs_off(request, whole)
  require if route.start is :item {
    is_ring(request, whole) and is_listed_from(request, positions, whole)
  } else {
    positions == whole
  }

  claim rules.allows(request, positions) and route.is_twin(request, path, positions)

  last = whole.size - 1
  rows_rise(request, whole)
  prove request.is_symmetric and can_start(request, route.start, whole[0])
  prove whole[last] == flipped(request, whole[0])
  if route.start is not :item {
    prove is_spaced(request, positions)
  } else if whole[0] < 0 {
    prove is_pitch(request, whole[1] - whole[0]) and whole[1] >= 0
    prove is_spaced(request, positions)
  } else {
    turned_ring_is_spaced(request, positions, whole, last)
  }

  half_scores_alike(request, route, path, positions)
}
