// Turns a request into a question about paths. A *path* is a rising list of clear positions on a
// track, each one step from the last, and a *route* says where it may start and finish.
import ./request { Request }
import ./span { Span }
import ./track { Track }

// What's just beyond one end of a path.
pub type Boundary =
  // A gap, and then the end of an open run.
  | edge
  // Nothing more, since the path's outermost item is at a fixed position. A path around a closed
  // run starts and finishes with the same item, a lap apart.
  | item

pub data Route { start: Boundary, first: Span, last: Span, end: Boundary }

// The number of items in the layout that a path of this size stands for.
pub fn Route.item_count(self, size: Int) -> Int {
  if @start is :item { size - 1 } else { size }
}

// The size of the path that stands for this many items.
pub fn Route.path_size(self, count: Int) -> Int {
  if @start is :item { count + 1 } else { count }
}

// Returns the positions of the layout that a path stands for.
pub fn Route.positions(self, request: Request, path: [Int]) -> List<Int> {
  match request.shape {
    :open => copy path
    :closed => path[1..].map(at => at.floor_mod(request.length)).sorted()
  }
}

pub fn track_for(request: Request) -> Track {
  width = request.item_width

  // Even items with no width can't share a position.
  pitch = Span { low: request.gaps.min + width, high: request.gaps.max + width }.from(1)
  blocked = request.forbidden.flat_map(stretch => request.blocked_by(stretch))
  stops = request.required.flat_map(at => request.on_every_lap(Span.only(at))).map(span => span.low)
  Track.new(pitch, Span { low: 0, high: 2 * request.length }, blocked, stops)
}

// If the request has a layout with any items, then a path along one of these has the same gaps.
pub fn routes_for(request: Request) -> List<Route> {
  match request.shape {
    :open => [end_to_end(request)]
    :closed => anchors(request).map(at => one_lap(request, at))
  }
}

fn end_to_end(request: Request) -> Route {
  start = request.start_limits()
  end = request.end_limits()
  flush = request.length - request.item_width
  var first = Span { low: start.min, high: start.max }
  var last = Span { low: flush - end.max, high: flush - end.min }

  // A path can't jump a required position, so it uses them all if it starts and ends outside them.
  for at in request.required {
    first = first.up_to(at)
    last = last.from(at)
  }

  Route { start: :edge, first, last, end: :edge }
}

fn one_lap(request: Request, at: Int) -> Route {
  Route { start: :item, first: Span.only(at), last: Span.only(at + request.length), end: :item }
}

// Returns the positions on a closed run that are worth starting from. If none is required, a layout
// can be turned backward until some item is at the starting point or just after a stretch.
fn anchors(request: Request) -> List<Int> {
  if request.required.first() is some(at) { return [at] }
  if request.length == 0 { return [] }
  [0] + request.forbidden.map(stretch => (stretch.to + 1) % request.length)
}
