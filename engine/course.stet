// Turns a request with openings into a question about paths. A *course* is a route, with the
// openings in the order that it meets them. A path crosses each in one step, which is a *leap*, and
// the leaps divide the path into *legs*.
import ./layout { Placement }
import ./request { Request }
import ./route { Route, one_lap, routes_for }
import ./span { Span }

// Where an opening's first post may be, and how far on its second one is. `opening` is its index in
// the request.
pub data Slot { opening: Int, posts: Span, pitch: Int }

pub data Course { route: Route, slots: List<Slot> }

// The slots that the path leaps. Each is at the end of the leg that has its index.
pub fn Course.leaps(self) -> [Slot] { @slots }

// Says where each of the request's openings is in a layout, given the first post of each leap.
pub fn Course.placements(
  self,
  request: Request,
  positions: [Int],
  posts: [Int],
) -> List<Placement> {
  var placements = List.filled(@slots.size, Placement { start: 0, gap_index: 0 })
  for i, slot in @slots {
    placements[slot.opening] = placement_after(request, positions, posts[i])
  }

  placements
}

fn placement_after(request: Request, positions: [Int], post: Int) -> Placement {
  at = request.wrapped(post)
  Placement {
    start: request.wrapped(at + request.item_width),
    gap_index: request.leading_gaps() + positions.partition_point(other => other < at),
  }
}

// If the request has a layout, then a path along one of these has the same gaps.
pub fn courses_for(request: Request) -> List<Course> {
  if request.is_symmetric { return [] }  // This is still to come.
  if request.shape is :closed and request.item_width >= request.length { return [] }
  anchored = routes_for(request).flat_map(route => {
    orders_from(request, route.first.low).map(slots => Course { route, slots })
  })

  if not is_free_to_turn(request) { return anchored }

  // A layout can also be turned backward until an opening is at the start of its range. One that
  // can't slide is always there, so no other course is needed.
  posts = request.openings.map(opening => request.first_posts(opening)).sorted_by(span => span.low)
  if posts.first_where(span => span.low == span.high) is some(fixed) {
    return [lap_from_post(request, fixed.low)]
  }

  posts.map(span => lap_from_post(request, span.low)) + anchored
}

// Says whether a request's courses may start anywhere, since no item's position is known.
pub fn is_free_to_turn(request: Request) -> Bool {
  request.shape is :closed and not request.is_symmetric and request.required.is_empty()
}

// The lap of a closed run that starts by leaping the opening whose first post may be at `post`.
pub fn lap_from_post(request: Request, post: Int) -> Course {
  route = one_lap(request, request.wrapped(post))
  var slots = slots_from(request, route.first.low, span => span.high)
  slots[0].posts = slots[0].posts.intersection(route.first)
  Course { route, slots }
}

// Returns each order in which a path from `at` can meet the openings. On a closed run, one whose
// first post can be on either side of `at` may come first or last.
fn orders_from(request: Request, at: Int) -> List<List<Slot>> {
  soonest = slots_from(request, at, span => span.high)
  latest = slots_from(request, at, span => span.low)
  if soonest == latest { [soonest] } else { [soonest, latest] }
}

// Returns the slots in order, which doesn't depend on the request's list, as no ranges overlap. On
// a closed run, each is moved by whole laps until one `end` of its posts is in the lap from `at`.
fn slots_from(request: Request, at: Int, end: fn(Span) -> Int) -> List<Slot> {
  slots = List.filled_by(request.openings.size, i => {
    opening = request.openings[i]
    posts = request.first_posts(opening)
    laps = if request.shape is :open { 0 } else { (end(posts) - at).floor_div(request.length) }
    Slot {
      opening: i,
      posts: posts.shifted(-laps * request.length),
      pitch: request.item_width + opening.width,
    }
  })

  slots.sorted_by(slot => slot.posts.low)
}
