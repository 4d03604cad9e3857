// Decides how many items a layout has, before anything is done to make it even.
part lemmas/count

import ./course { Slot }
import ./layout { checked_layout }
import ./obstacles { carries_trails }
import ./request { Request }
import ./route { Route, has_path, has_trail, is_layout, misses_no_layout }
import ./rules { Rival }
import ./scale { longest }
import ./span { Span }
import ./span_list { covers }
import ./track { Track }

// Returns the count that the request sets, or else the fewest that any layout has. Returns none if
// there's no such layout.
pub fn choose_count(request: Request, track: Track, routes: [Route]) -> Int? {
  proved require rules.makes_sense(request)
  proved require carries_trails(request, track), misses_no_layout(request, routes)
  proved require every route in routes { route.is_sound() }
  claim never panics
  claim every layout: Rival {
    if rules.allows(request, layout.positions) {
      result is some(count) and count <= layout.positions.size
    }
  }

  claim if result is some(count) {
    (count == 0 and rules.allows(request, []))
      or (has_path(track, routes, count) and (request.count is none or request.count == count))
  }

  claim if result is some(count) { 0 <= count <= 1 << 56 }

  if checked_layout(request, []) is not none { return 0 }

  count = request.count else return fewest_items(request, track, routes)
  if can_have_count(request, track, routes, count) { count } else { none }
}

fn can_have_count(request: Request, track: Track, routes: [Route], count: Int) -> Bool {
  proved require carries_trails(request, track),
    every route in routes { route.is_sound() },
    0 <= count <= 1 << 56
  claim never panics
  claim if has_trail(request, routes, count) { result }
  claim if result { has_path(track, routes, count) }

  for route in routes {
    if route.path_size(count) is some(size) and has_path_of_size(track, route, size) { return true }
  }

  false
}

fn fewest_items(request: Request, track: Track, routes: [Route]) -> Int? {
  proved require carries_trails(request, track), every route in routes { route.is_sound() }
  claim never panics
  claim every count: Int {
    if has_trail(request, routes, count) { result is some(least) and least <= count }
  }

  claim if result is some(count) { has_path(track, routes, count) and 0 <= count <= 1 << 56 }

  var fewest: Int? = none
  for route in routes {
    items = route.item_count(shortest_path_size(track, route) else continue)
    fewest = min(items, fewest else items)
  }

  fewest
}

fn has_path_of_size(track: Track, route: Route, size: Int) -> Bool {
  proved require route.is_sound()
  claim never panics
  claim every path: Rival {
    if route.is_followed_by(track, path.positions) and path.positions.size == size { result }
  }

  claim if result { route.has_path_of(track, size) }

  if is_absurd(track, route, size) { return false }

  whole = Span { low: route.first.low, high: route.last.high }
  var reached = track.clear_parts(route.first)
  proof first_items_are_reached(track, route, reached)
  for i in 1..size {
    invariant every path: Rival {
      if route.is_followed_by(track, path.positions) and path.positions.size == size {
        covers(reached, path.positions[i - 1])
      }
    }

    prove every path: Rival {
      if route.is_followed_by(track, path.positions) and path.positions.size == size {
        whole.holds(path.positions[i])
          and track.admits(path.positions[i])
          and track.is_step(path.positions[i - 1], path.positions[i])
      }
    } by {
      paths_rise(track, path.positions)
    }

    if reached.is_empty() { return false }
    next = track.step(reached, whole)
    proof next_items_are_reached(track, route, reached, i, next)
    reached = next
  }

  proof reaching_the_end_is_a_path(track, route, reached, size)
  reached.any(span => span.overlaps(route.last))
}

// Says whether a path of this size, with these leaps, is too short or too long for a route even
// with nothing in the way. That turns down a count at once, where a search would take a step for
// each item.
pub fn is_absurd(track: Track, route: Route, size: Int, leaps: [Slot] = []) -> Bool {
  proved require every slot in leaps { 1 <= slot.pitch <= 2 * longest }
  claim never panics
  claim result or size >= 1
  claim every path: Rival {
    if leaps.is_empty()
        and route.is_followed_by(track, path.positions)
        and path.positions.size == size {
      not result
    }
  } by {
    steps_add_up(track, path.positions, size - 1)
  }

  steps = i128(size) - 1 - leaps.size
  var leaped: i128 = 0
  for slot in leaps { leaped += slot.pitch }

  steps < 0
    or route.first.low + leaped + steps * track.pitch.low > route.last.high
    or route.first.high + leaped + steps * track.pitch.high < route.last.low
}

// A breadth-first search. Each round keeps only what's beyond the last round's farthest position,
// since anything nearer that a path can use was reached in an earlier round.
fn shortest_path_size(track: Track, route: Route) -> Int? {
  proved require route.is_sound()
  claim never panics
  claim every path: Rival {
    if route.is_followed_by(track, path.positions) {
      result is some(size) and size <= path.positions.size
    }
  }

  claim if result is some(size) { route.has_path_of(track, size) and 1 <= size <= 6 * longest }

  var reached = track.clear_parts(route.first), size = 1
  proof first_items_are_reached(track, route, reached)
  spec var passed = route.first.low - 1
  prove every path: Rival {
    if route.is_followed_by(track, path.positions) { is_caught(path.positions, reached, passed, 1) }
  } by {
    paths_rise(track, path.positions)
  }

  while reached.map(span => span.high).max() is some(farthest) {
    invariant 1 <= size <= passed - route.first.low + 2
    invariant every span in reached { passed < span.low <= span.high }
    invariant every path: Rival {
      if route.is_followed_by(track, path.positions) {
        is_caught(path.positions, reached, passed, size)
      }
    }

    decreases Int.max_value() - passed

    proof reaching_the_end_is_a_path(track, route, reached, size)
    if reached.any(span => span.overlaps(route.last)) { return size }
    beyond = Span { low: farthest + 1, high: track.farthest_from(farthest) }
    next = track.step(reached, beyond.up_to(route.last.high))
    prove every path: Rival {
      if route.is_followed_by(track, path.positions) {
        is_caught(path.positions, next, farthest, size + 1)
      }
    } by {
      stays_caught(track, route, path.positions, reached, passed, size, beyond, next)
    }

    proof next_items_are_reached(track, route, reached, size, next)
    reached = next
    size += 1
    spec passed = farthest
  }

  none
}
