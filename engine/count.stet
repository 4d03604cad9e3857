// Decides how many items a layout has, before anything is done to make it even.
import ./layout { checked_layout }
import ./request { Request }
import ./route { Route }
import ./span { Span }
import ./track { Track }

// Returns the fewest items that any layout has, or none if there's no layout.
pub fn fewest_items(request: Request, track: Track, routes: [Route]) -> Int? {
  if checked_layout(request, []) is not none { return 0 }
  routes.filter_map(route => shortest_path_size(track, route)).min()
}

// A breadth-first search. Each round keeps only what's beyond the last round's farthest position,
// since anything nearer that a path can use was reached in an earlier round.
fn shortest_path_size(track: Track, route: Route) -> Int? {
  var reached = track.clear_parts(route.first), size = 1
  while reached.map(span => span.high).max() is some(farthest) {
    if reached.any(span => span.overlaps(route.last)) { return size }
    beyond = Span { low: farthest + 1, high: track.farthest_from(farthest) }
    reached = track.step(reached, beyond.up_to(route.last.high))
    size += 1
  }

  none
}
