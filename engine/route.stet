// Turns a request into a question about paths. A *path* is a rising list of clear positions on a
// track, each one step from the last, and a *route* says where it may start and finish.
part positions
part lemmas/exact, lemmas/neighbors, lemmas/positions, lemmas/route, lemmas/twin

import ./cost { across_axis, both_sides, gap_score }
import ./obstacles {
  flipped, folded, is_free, is_pitch, is_stop_for, is_trail, jumps_no_stop, mirrored, pitch,
  span_of, stops,
}
import ./request { Request }
import ./rules { Rival, Score }
import ./scale { is_in_scale, is_span_in_scale }
import ./score {
  inner_score, inner_score_splits, layout_score, mirrored_steps_score_alike, same_steps_score_alike,
  search_score, twice,
}
import ./span { Span }
import ./track { Track }

// What's just beyond one end of a path.
pub type Boundary =
  // A gap, and then the end of an open run.
  | edge
  // A gap that's centered on the axis of symmetry, and then the path's mirror image.
  | axis
  // No gap, since the path's outermost item is at a fixed position. That's on the axis of symmetry,
  // or else it's both ends of a path around a closed run.
  | item

// How many times the gap there counts toward a layout's cost.
pub table Boundary.gap_copies(self) -> Int {
  :edge => both_sides
  :axis => across_axis
  :item => 0
}

// If a route is mirrored, its path is only the first half of a layout.
pub data Route { start: Boundary, first: Span, last: Span, end: Boundary, is_mirrored: Bool }

// An item at a boundary has one position at most, and a gap there isn't negative.
pub spec fn Route.is_sound(self) -> Bool {
  (if @start is :item { @first.low >= @first.high } else { @first.low >= 0 })
    and (if @end is :item { @last.low >= @last.high })
    and @is_in_scale()
}

spec fn Route.is_in_scale(self) -> Bool {
  is_span_in_scale(@first, 3) and is_span_in_scale(@last, 3)
}

pub spec fn Route.is_followed_by(self, track: Track, path: [Int]) -> Bool {
  path.size > 0
    and track.is_path(path)
    and @first.holds(path[0])
    and @last.holds(path[path.size - 1])
}

pub spec fn Route.has_path_of(self, track: Track, size: Int) -> Bool {
  any path: Rival {
    @is_followed_by(track, path.positions) and path.positions.size == size
  }
}

// Says whether a path along any of the routes stands for this many items.
pub spec fn has_path(track: Track, routes: [Route], count: Int) -> Bool {
  any route in routes {
    any path: Rival {
      route.is_followed_by(track, path.positions) and route.count_for(path.positions.size) == count
    }
  }
}

// The number of items in the layout that a path of this size stands for.
pub fn Route.item_count(self, size: Int) -> Int {
  claim result == @count_for(size)

  @copies() * size - @repeated_items()
}

// The size of the path that stands for this many items, if one can.
pub fn Route.path_size(self, count: Int) -> Int? {
  claim every size: Int {
    if @count_for(size) == count { result == size }
  }

  claim if result is some(size) { @count_for(size) == count }
  claim if result is none { @is_mirrored and (count + @repeated_items()) % 2 != 0 }

  size = (count + @repeated_items()) / @copies()
  if @item_count(size) == count { size } else { none }
}

fn Route.copies(self) -> Int {
  if @is_mirrored { 2 } else { 1 }
}

// How many of a layout's items come up twice, along its path and any mirror image of that.
fn Route.repeated_items(self) -> Int {
  at_start = if @start is :item { 1 } else { 0 }
  if @is_mirrored and @end is :item { at_start + 1 } else { at_start }
}

// The gap that's left at the route's end, if this is a path's last position.
pub fn Route.gap_after(self, request: Request, last: Int) -> Int {
  claim result == @end_gap(request, last)

  match @end {
    :edge => request.mirror(last)
    :axis => request.mirror(last) - last - request.item_width
    :item => 0
  }
}

pub spec fn Route.end_gap(self, request: Request, last: Int) -> Int {
  match @end {
    :edge => request.length - request.item_width - last
    :axis => request.length - 2 * (request.item_width + last)
    :item => 0
  }
}

pub spec fn Route.start_score(self, request: Request, first: Int) -> Score {
  match @start {
    :edge => gap_score(first, both_sides, request.standard_gap)
    :axis => gap_score(2 * first, across_axis, request.standard_gap)
    :item => Score {}
  }
}

pub spec fn Route.end_score(self, request: Request, last: Int) -> Score {
  gap_score(@end_gap(request, last), @end.gap_copies(), request.standard_gap)
}

// The score of a path's gaps before the item at an index.
pub spec fn Route.score_before(self, request: Request, path: [Int], index: Int) -> Score {
  @start_score(request, path.first() else 0).plus(twice(inner_score(request, path, 0, index)))
}

pub spec fn Route.score_after(self, request: Request, path: [Int], index: Int) -> Score {
  twice(inner_score(request, path, index, path.size - 1))
    .plus(@end_score(request, path.last() else 0))
}

pub spec fn Route.score_of(self, request: Request, path: [Int]) -> Score {
  @score_before(request, path, path.size - 1).plus(@end_score(request, path.last() else 0))
}

// If the request has a layout with any items, then a path along one of these has the same gaps.
pub fn routes_for(request: Request) -> List<Route> {
  claim never panics
  claim misses_no_layout(request, result)
  claim every route in result { route.is_sound() }
  claim if rules.makes_sense(request) {
    every route in result { route.is_exact(request) }
  }

  if request.shape is :closed and request.length == 0 { return [] }
  if request.is_symmetric { return halves(request) }
  match request.shape {
    :open => [end_to_end(request)]
    :closed => laps(request)
  }
}

fn end_to_end(request: Request) -> Route {
  claim every layout: Rival {
    if is_layout(request, layout.positions)
        and request.shape is :open
        and not request.is_symmetric {
      result.is_twin(request, layout.positions, layout.positions)
    }
  } by {
    open_layout_is_trail(request, layout.positions)
  }

  claim is_end_to_end(request, result)

  first = span_of(request.start_limits())
  last = mirrored(request, span_of(request.end_limits()))
  Route { start: :edge, first, last, end: :edge, is_mirrored: false }.around(stops(request))
}

// Each place where the axis crosses the run has either an item or a gap centered on it.
fn halves(request: Request) -> List<Route> {
  claim every layout: Rival {
    if is_layout(request, layout.positions) and request.is_symmetric {
      has_twin(request, result, layout.positions)
    }
  }

  claim every route in result { is_exact_half(request, route) }

  start: Boundary = if request.shape is :open { :edge } else { :axis }
  var routes: List<Route> = [half(request, start, :item), half(request, start, :axis)]
  if request.shape is :closed {
    routes = [half(request, :item, :item), half(request, :item, :axis)] + routes
  }

  prove every layout: Rival {
    if is_layout(request, layout.positions) and request.is_symmetric {
      has_twin(request, routes, layout.positions)
    }
  } by {
    symmetric_layout_has_twin(request, routes, layout.positions)
  }

  routes
}

fn half(request: Request, start: Boundary, end: Boundary) -> Route {
  claim is_half(request, result, start, end)
  claim if (start is :edge) == (request.shape is :open) and end is not :edge {
    is_exact_half(request, result)
  }

  width = request.item_width
  steps = pitch(request)
  first = match start {
    :edge => span_of(request.start_limits()).intersection(span_of(request.end_limits()))
    :axis => steps.shifted(-width).halved()
    :item => Span.only(-width).halved()
  }

  // An item's position and its mirror image's add up to this.
  sum = request.length - width
  last = if end is :item {
    Span.only(sum)
  } else {
    Span { low: sum - steps.high, high: sum - steps.low }
  }

  Route { start, first, last: last.halved(), end, is_mirrored: true }.around(stops(request))
}

// A path can't jump a stop, so it lands on them all if it starts and finishes outside them.
pub fn Route.around(self, stops: [Int]) -> Route {
  claim if @is_in_scale() and every stop in stops { is_in_scale(stop, 3) } { result.is_in_scale() }
  claim result.start == @start and result.end == @end and result.is_mirrored == @is_mirrored
  claim result.first.low == @first.low and result.first.high <= @first.high
  claim result.last.high == @last.high and result.last.low >= @last.low
  claim every at: Int {
    result.first.holds(at) == (@first.holds(at) and every stop in stops { at <= stop })
  }

  claim every at: Int {
    result.last.holds(at) == (@last.holds(at) and every stop in stops { stop <= at })
  }

  var route = self
  for stop in stops {
    route.first = route.first.up_to(stop)
    route.last = route.last.from(stop)
  }

  route
}

fn laps(request: Request) -> List<Route> {
  proved require request.length > 0
  claim every layout: Rival {
    if is_layout(request, layout.positions)
        and request.shape is :closed
        and not request.is_symmetric {
      has_twin(request, result, layout.positions)
    }
  }

  routes = anchors(request).map(at => one_lap(request, at))
  prove every layout: Rival {
    if is_layout(request, layout.positions)
        and request.shape is :closed
        and not request.is_symmetric {
      has_twin(request, routes, layout.positions)
    }
  } by {
    closed_layout_has_twin(request, routes, layout.positions)
  }

  routes
}

pub fn one_lap(request: Request, at: Int) -> Route {
  first = Span.only(at)
  Route { start: :item, first, last: first.shifted(request.length), end: :item, is_mirrored: false }
}

// Returns the positions on a closed run that are worth starting from. If none is required, a layout
// can be turned backward until some item is at the starting point or just after a stretch.
// The first of them wins a tie, so they don't depend on the order of the request's lists.
fn anchors(request: Request) -> List<Int> {
  proved require request.length > 0
  claim every at: Int {
    if rules.makes_sense(request) and request.shape is :closed and is_anchor(request, at) {
      result.has(at)
    }
  }

  if request.required.min() is some(at) { return [at] }
  var places = [0] + request.forbidden.map(stretch => (stretch.to + 1) % request.length)
  places.sort()
  places.dedup()
  places
}
