// Why every layout has a path along one of the routes, with the same count and score.
part of route

pub spec fn is_layout(request: Request, positions: [Int]) -> Bool {
  rules.makes_sense(request) and rules.allows(request, positions) and positions.size > 0
}

pub spec fn misses_no_layout(request: Request, routes: [Route]) -> Bool {
  every layout: Rival {
    if is_layout(request, layout.positions) { has_twin(request, routes, layout.positions) }
  }
}

// A layout's *twin* is a trail with the same count and the same score.
pub spec fn has_twin(request: Request, routes: [Route], positions: [Int]) -> Bool {
  any route in routes {
    any path: Rival { route.is_twin(request, path.positions, positions) }
  }
}

pub spec fn Route.is_twin(self, request: Request, path: [Int], positions: [Int]) -> Bool {
  @stands_for(request, path, positions.size)
    and @score_of(request, path) == search_score(request, positions)
}

pub spec fn has_trail(request: Request, routes: [Route], count: Int) -> Bool {
  any route in routes {
    any path: Rival { route.stands_for(request, path.positions, count) }
  }
}

pub spec fn Route.stands_for(self, request: Request, path: [Int], count: Int) -> Bool {
  path.size > 0
    and is_trail(request, path)
    and @first.holds(path[0])
    and @last.holds(path[path.size - 1])
    and @count_for(path.size) == count
}

pub spec fn Route.count_for(self, size: Int) -> Int {
  (if @is_mirrored { 2 * size } else { size }) - @repeated_items()
}

spec fn rises(positions: [Int]) -> Bool {
  every j in 0..positions.size {
    every i in 0..j { positions[i] < positions[j] }
  }
}

proof fn layouts_rise(request: Request, positions: [Int]) {
  require rules.is_in_order(request, positions)
  claim rises(positions)
}

// An open run's layout is its own trail.
proof fn open_layout_is_trail(request: Request, positions: [Int]) {
  require is_layout(request, positions), request.shape is :open, not request.is_symmetric
  claim is_trail(request, positions)
  claim every at in request.required { positions[0] <= at <= positions[positions.size - 1] }

  layouts_rise(request, positions)
}

// A closed run's layout is turned back until an item is at an anchor, and then read from there.

spec fn is_anchor(request: Request, at: Int) -> Bool {
  if request.required.size > 0 { return request.required.min() == at }
  0 <= at < request.length
    and (at == 0 or any stretch in request.forbidden {
      at == stretch.to + 1 or at == stretch.to + 1 - request.length
    })
}

spec fn is_lap(request: Request, route: Route, at: Int) -> Bool {
  route.start is :item
    and route.end is :item
    and not route.is_mirrored
    and route.first.holds(at)
    and route.last.holds(at + request.length)
}

proof fn closed_layout_has_twin(request: Request, routes: [Route], positions: [Int]) {
  require is_layout(request, positions), request.shape is :closed, not request.is_symmetric
  require every at in 0..request.length {
    if is_anchor(request, at) {
      any route in routes { is_lap(request, route, at) }
    }
  }

  claim has_twin(request, routes, positions)
  decreases positions[0]

  if positions.find_where(at => is_anchor(request, at)) is some(start) {
    lap_is_trail(request, positions, start)
    lap_scores_alike(request, positions, start)
    prove every route in routes {
      if is_lap(request, route, positions[start]) {
        route.is_twin(request, read_from(request, positions, start), positions)
      }
    }
  } else {
    turned = positions.map(at => at - 1)
    can_turn_back(request, positions, turned)
    same_steps_score_alike(request, positions, 0, turned, 0, positions.size - 1)
    closed_layout_has_twin(request, routes, turned)
  }
}

proof fn can_turn_back(request: Request, positions: [Int], turned: [Int]) {
  require is_layout(request, positions), request.shape is :closed, not request.is_symmetric
  require every at in positions { not is_anchor(request, at) }
  require turned.size == positions.size, every i in 0..turned.size { turned[i] == positions[i] - 1 }
  claim is_layout(request, turned)
}

spec fn read_from(request: Request, positions: [Int], start: Int) -> [Int] {
  require 0 <= start < positions.size

  positions[start..] + positions[..start + 1].map(at => at + request.length)
}

proof fn lap_is_trail(request: Request, positions: [Int], start: Int) {
  require is_layout(request, positions), request.shape is :closed, not request.is_symmetric
  require 0 <= start < positions.size
  claim is_trail(request, read_from(request, positions, start))

  layouts_rise(request, positions)
  size = positions.size
  path = read_from(request, positions, start)
  prove every i in 0..path.size {
    path[i]
      == if start + i < size {
        positions[start + i]
      } else {
        positions[start + i - size] + request.length
      }
  }

  prove every at in positions {
    is_free(request, at) and is_free(request, at + request.length)
  }

  prove every i in 1..size {
    jumps_no_stop(request, positions[i - 1], positions[i])
      and jumps_no_stop(request, positions[i - 1] + request.length, positions[i] + request.length)
  }

  prove jumps_no_stop(request, positions[size - 1], positions[0] + request.length)
  prove every i in 1..path.size { is_pitch(request, path[i] - path[i - 1]) }
}

// A symmetric layout's trail is its first half.

pub spec fn can_start(request: Request, start: Boundary, at: Int) -> Bool {
  (every required in request.required { at <= folded(request, required) }) and match start {
    :edge => rules.is_within(at, request.start_gap else request.gaps)
      and rules.is_within(at, request.end_gap else request.gaps)
    :axis => is_pitch(request, 2 * at + request.item_width)
    :item => 2 * at + request.item_width == 0
  }
}

pub spec fn can_end(request: Request, end: Boundary, at: Int) -> Bool {
  (every required in request.required { folded(request, required) <= at })
    and if end is :item {
      flipped(request, at) == at
    } else {
      is_pitch(request, flipped(request, at) - at)
    }
}

spec fn is_half(request: Request, route: Route, start: Boundary, end: Boundary) -> Bool {
  route.start == start
    and route.end == end
    and route.is_mirrored
    and if request.is_symmetric {
      (every at: Int {
        if can_start(request, start, at) { route.first.holds(at) }
      })
        and (every at: Int {
          if can_end(request, end, at) { route.last.holds(at) }
        })
    }
}

spec fn has_half(request: Request, routes: [Route], start: Boundary, end: Boundary) -> Bool {
  any route in routes { is_half(request, route, start, end) }
}

proof fn symmetric_layout_has_twin(request: Request, routes: [Route], positions: [Int]) {
  require is_layout(request, positions), request.is_symmetric
  require if request.shape is :open {
    has_half(request, routes, :edge, :item) and has_half(request, routes, :edge, :axis)
  } else {
    has_half(request, routes, :item, :item)
      and has_half(request, routes, :item, :axis)
      and has_half(request, routes, :axis, :item)
      and has_half(request, routes, :axis, :axis)
  }

  claim has_twin(request, routes, positions)

  whole = unrolled(request, positions)
  path = whole[..(whole.size + 1) / 2]
  if is_first_on_axis(request, positions) {
    half_from_first_item(request, positions, path)
  } else if is_last_on_axis(request, positions) {
    half_from_last_item(request, positions, path)
  } else {
    half_from_gap(request, positions, path)
  }

  start = start_of(request, positions)
  end = middle_of(whole)
  prove every route in routes {
    if is_half(request, route, start, end) { route.is_twin(request, path, positions) }
  } by {
    half_scores_alike(request, route, path, positions)
  }
}

spec fn is_half_trail(request: Request, path: [Int], start: Boundary, end: Boundary) -> Bool {
  path.size > 0
    and is_trail(request, path)
    and can_start(request, start, path[0])
    and can_end(request, end, path[path.size - 1])
}

// A rising list that has every stop can't jump one.
proof fn lands_on_stops(request: Request, path: [Int]) {
  require request.is_symmetric, path.size > 0, rises(path)
  require every at in request.required { path.has(folded(request, at)) }
  claim every i in 1..path.size { jumps_no_stop(request, path[i - 1], path[i]) }
  claim every at in request.required { path[0] <= folded(request, at) <= path[path.size - 1] }
}

proof fn half_from_gap(request: Request, positions: [Int], path: [Int]) {
  spec size = positions.size

  require is_layout(request, positions), request.is_symmetric, rules.pairs_off(request, positions)
  require path == positions[..(size + 1) / 2]

  claim is_half_trail(
    request,
    path,
    if request.shape is :open { :edge } else { :axis },
    if size % 2 == 1 { :item } else { :axis },
  )

  layouts_rise(request, positions)

  // Each item folds onto itself or its partner, so the half has every stop.
  prove every i in 0..size { folded(request, positions[i]) == path[min(i, size - 1 - i)] }
}

proof fn half_from_first_item(request: Request, positions: [Int], path: [Int]) {
  spec size = positions.size

  require is_layout(request, positions), request.is_symmetric, request.shape is :closed
  require 2 * positions[0] + request.item_width == 0, path == positions[..size / 2 + 1]

  claim is_half_trail(request, path, :item, if size % 2 == 0 { :item } else { :axis })

  layouts_rise(request, positions)
  prove rules.pairs_off(request, positions[1..])
  prove every i in 1..size { flipped(request, positions[i]) == positions[size - i] }

  prove every i in 0..size { folded(request, positions[i]) == path[min(i, size - i)] }
}

proof fn half_from_last_item(request: Request, positions: [Int], path: [Int]) {
  spec size = positions.size

  require is_layout(request, positions), request.is_symmetric, request.shape is :closed
  require 2 * positions[size - 1] + request.item_width == 2 * request.length
  require path == [positions[size - 1] - request.length] + positions[..size / 2]

  claim is_half_trail(request, path, :item, if size % 2 == 0 { :item } else { :axis })

  layouts_rise(request, positions)
  prove request.item_width <= request.length
  prove rules.pairs_off(request, positions[..size - 1])

  lands_on_stops(request, path)
}
