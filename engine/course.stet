// Turns a request with openings into a question about paths. A *course* is a route, with the
// openings in the order that it meets them. A path crosses each in one step, which is a *leap*, and
// the leaps divide the path into *legs*.
import ./layout { Placement }
import ./request { Request }
import ./route { Route, mirrored, one_lap, routes_for, stops }
import ./span { Span }

// Where an opening's first post may be, and how far on its second one is. `opening` is its index in
// the request.
pub data Slot { opening: Int, posts: Span, pitch: Int }

// If the route is mirrored, the slots pair off from the outside in, and the path only meets the
// first half of them. One that's left in the middle is centered on the axis.
pub data Course {
  route: Route,
  slots: List<Slot>,
  // Whether the last slot is centered on a closed run's starting point, and so isn't paired off.
  has_opening_at_start: Bool = false,
}

// The slots that the path leaps. Each is at the end of the leg that has its index.
pub fn Course.leaps(self) -> [Slot] {
  if @route.is_mirrored { @slots[..@paired() / 2] } else { @slots }
}

fn Course.paired(self) -> Int {
  @slots.size - if @has_opening_at_start { 1 } else { 0 }
}

fn Course.has_opening_at_end(self) -> Bool { @route.is_mirrored and @paired() % 2 == 1 }

// To the search, an opening on the axis is just a post at a fixed position, since it costs nothing.
pub fn Course.route_to_search(self) -> Route {
  Route {
    ..@route,
    start: if @has_opening_at_start { :item } else { @route.start },
    end: if @has_opening_at_end() { :item } else { @route.end },
  }
}

// Says where each of the request's openings is in a layout, given the first post of each leap.
pub fn Course.placements(
  self,
  request: Request,
  positions: [Int],
  posts: [Int],
) -> List<Placement> {
  var placements = List.filled(@slots.size, Placement { start: 0, gap_index: 0 })
  for i, slot in @slots {
    placements[slot.opening] = placement_after(request, positions, @post_of(request, posts, i))
  }

  placements
}

// The first post of a slot that's leaped, is the mirror image of one that is, or is on the axis.
fn Course.post_of(self, request: Request, posts: [Int], index: Int) -> Int {
  if posts.get(index) is some(post) { return post }
  slot = @slots[index]
  twin = posts.get(@paired() - 1 - index) else return slot.posts.low
  request.mirror(twin + slot.pitch)
}

fn placement_after(request: Request, positions: [Int], post: Int) -> Placement {
  at = request.wrapped(post)
  Placement {
    start: request.wrapped(at + request.item_width),
    gap_index: request.leading_gaps() + positions.partition_point(other => other < at),
  }
}

// If the request has a layout, then a path along one of these has the same gaps.
pub fn courses_for(request: Request) -> List<Course> {
  if request.shape is :closed and request.item_width >= request.length { return [] }
  if request.is_symmetric { return halves(request) }
  anchored = routes_for(request).flat_map(route => {
    orders_from(request, route.first.low).map(slots => Course { route, slots })
  })

  if not is_free_to_turn(request) { return anchored }

  // A layout can also be turned backward until an opening is at the start of its range. One that
  // can't slide is always there, so no other course is needed.
  posts = request.openings.map(opening => request.first_posts(opening)).sorted_by(span => span.low)
  if posts.first_where(span => span.low == span.high) is some(fixed) {
    return [lap_from_post(request, fixed.low)]
  }

  posts.map(span => lap_from_post(request, span.low)) + anchored
}

// Says whether a request's courses may start anywhere, since no item's position is known.
pub fn is_free_to_turn(request: Request) -> Bool {
  request.shape is :closed and not request.is_symmetric and request.required.is_empty()
}

// The lap of a closed run that starts by leaping the opening whose first post may be at `post`.
pub fn lap_from_post(request: Request, post: Int) -> Course {
  route = one_lap(request, request.wrapped(post))
  var slots = slots_from(request, route.first.low, span => span.high)
  slots[0].narrow_to(route.first)
  Course { route, slots }
}

fn halves(request: Request) -> List<Course> {
  var courses = List<Course>()
  for slots in orders_from(request, -request.item_width) {
    for route in routes_for(request) {
      for has_opening_at_start in [false, true] {
        course = Course { route, slots, has_opening_at_start }
        if made_symmetric(request, course) is some(half) { courses.push(half) }
      }
    }
  }

  courses
}

// Narrows each slot to where its mirror image is in its twin, and fixes the route's ends at any
// openings on the axis. Returns none if the slots don't pair off, or don't suit the route.
fn made_symmetric(request: Request, course: Course) -> Course? {
  var half = copy course
  paired = course.paired()
  for i in 0..paired {
    twin = course.slots[paired - 1 - i]
    if twin.pitch != course.slots[i].pitch { return none }
    half.slots[i].narrow_to(mirrored(request, twin.posts.shifted(twin.pitch)))
  }

  if course.has_opening_at_end() {
    if course.route.end is not :axis { return none }
    half.route.last = half.slots[paired / 2].center_on(request.length, request.item_width)
  }

  if course.has_opening_at_start {
    if course.route.start is not :axis { return none }
    post = half.slots[paired].center_on(2 * request.length, request.item_width)
    half.route.first = post.shifted(half.slots[paired].pitch - request.length)
  }

  half.route = half.route.around(stops(request))
  half
}

fn Slot.narrow_to(edit self, posts: Span) { @posts = @posts.intersection(posts) }

// Centers an opening on half of `sum`, and returns its first post, if that's at a whole unit.
fn Slot.center_on(edit self, sum: Int, item_width: Int) -> Span {
  @narrow_to(Span.only(sum - item_width - @pitch).halved())
  @posts
}

// Returns each order in which a path from `at` can meet the openings. On a closed run, one whose
// first post can be on either side of `at` may come first or last.
fn orders_from(request: Request, at: Int) -> List<List<Slot>> {
  soonest = slots_from(request, at, span => span.high)
  latest = slots_from(request, at, span => span.low)
  if soonest == latest { [soonest] } else { [soonest, latest] }
}

// Returns the slots in order, which doesn't depend on the request's list, as no ranges overlap. On
// a closed run, each is moved by whole laps until one `end` of its posts is in the lap from `at`.
fn slots_from(request: Request, at: Int, end: fn(Span) -> Int) -> List<Slot> {
  slots = List.filled_by(request.openings.size, i => {
    opening = request.openings[i]
    posts = request.first_posts(opening)
    laps = if request.shape is :open { 0 } else { (end(posts) - at).floor_div(request.length) }
    Slot {
      opening: i,
      posts: posts.shifted(-laps * request.length),
      pitch: request.item_width + opening.width,
    }
  })

  slots.sorted_by(slot => slot.posts.low)
}
