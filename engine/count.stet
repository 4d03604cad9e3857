// Decides how many items a layout has, before anything is done to make it even.
import ./layout { checked_layout }
import ./request { Request }
import ./route { Route }
import ./rules
import ./span { Span }
import ./track { Track }

// Returns the count that the request sets, or else the fewest that any layout has. Returns none if
// there's no such layout.
pub fn choose_count(request: Request, track: Track, routes: [Route]) -> Int? {
  proved require rules.makes_sense(request)

  if checked_layout(request, []) is not none { return 0 }
  if request.count is some(count) {
    fits = routes.any(
      route => route.path_size(count) is some(size) and has_path_of_size(track, route, size)
    )
    if fits { count } else { none }
  } else {
    routes.filter_map(route => route.item_count(try shortest_path_size(track, route))).min()
  }
}

fn has_path_of_size(track: Track, route: Route, size: Int) -> Bool {
  if size < 1 { return false }

  // This turns down an absurd count at once, where the loop would take a step for each item.
  steps = i128(size - 1)
  if route.first.low + steps * track.pitch.low > route.last.high { return false }
  if route.first.high + steps * track.pitch.high < route.last.low { return false }

  whole = Span { low: route.first.low, high: route.last.high }
  var reached = track.clear_parts(route.first)
  for _ in 1..size {
    if reached.is_empty() { return false }
    reached = track.step(reached, whole)
  }

  reached.any(span => span.overlaps(route.last))
}

// A breadth-first search. Each round keeps only what's beyond the last round's farthest position,
// since anything nearer that a path can use was reached in an earlier round.
fn shortest_path_size(track: Track, route: Route) -> Int? {
  var reached = track.clear_parts(route.first), size = 1
  while reached.map(span => span.high).max() is some(farthest) {
    if reached.any(span => span.overlaps(route.last)) { return size }
    beyond = Span { low: farthest + 1, high: track.farthest_from(farthest) }
    reached = track.step(reached, beyond.up_to(route.last.high))
    size += 1
  }

  none
}
