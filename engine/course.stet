// Turns a request with openings into a question about paths. A *course* is a route, with the
// openings in the order that it meets them. A path crosses each in one step, which is a *leap*, and
// the leaps divide the path into *legs*.
part lemmas/course, lemmas/placements

import ./layout { Placement }
import ./obstacles {
  flipped, folded, has_obstacles_of, has_pitch_of, is_free, is_pitch, is_trail, jumps_no_stop,
  mirrored, stops,
}
import ./order { indexes_by }
import ./request { Opening, Request }
import ./route {
  Pair, Route, are_neighbors, can_end, can_start, has_neighbors, one_lap, routes_for,
}
import ./rules
import ./scale { is_in_scale, is_span_in_scale, longest }
import ./span { Span }
import ./track { Track }

// Where an opening's first post may be, and how far on its second one is. `opening` is its index in
// the request.
pub data Slot { opening: Int, posts: Span, pitch: Int }

// If the route is mirrored, the slots pair off from the outside in, and the path only meets the
// first half of them. One that's left in the middle is centered on the axis.
pub data Course {
  route: Route,
  slots: List<Slot>,
  // Whether the last slot is centered on a closed run's starting point, and so isn't paired off.
  has_opening_at_start: Bool = false,
}

// A *walk* is a path along a course, with its leaps. `posts` has the index in the path of each
// leap's first post.
pub data Walk { path: List<Int>, posts: List<Int> }

// The slots that the path leaps. Each is at the end of the leg that has its index.
pub fn Course.leaps(self) -> [Slot] {
  proved require @slots.size > 0
  claim never panics
  claim result == @slots[..@leap_count()]

  if @route.is_mirrored { @slots[..@paired() / 2] } else { @slots }
}

fn Course.paired(self) -> Int {
  @slots.size - if @has_opening_at_start { 1 } else { 0 }
}

fn Course.has_opening_at_end(self) -> Bool { @route.is_mirrored and @paired() % 2 == 1 }

// To the search, an opening on the axis is just a post at a fixed position, since it costs nothing.
pub fn Course.route_to_search(self) -> Route {
  Route {
    ..@route,
    start: if @has_opening_at_start { :item } else { @route.start },
    end: if @has_opening_at_end() { :item } else { @route.end },
  }
}

// Returns the positions of the layout that a walk stands for, and where each opening is in it.
pub fn Course.layout_of(
  self,
  request: Request,
  track: Track,
  walk: Walk,
) -> (List<Int>, List<Placement>) {
  proved require rules.makes_sense(request), @is_sound(request), walk.follows(track, self)
  proved require has_pitch_of(request, track), has_obstacles_of(request, track)
  proved require request.count is none or request.count == @route.count_for(walk.path.size)
  claim never panics
  claim rules.allows_with(request, result.0, result.1)

  // A route knows nothing of openings, so it takes a leap for a gap like any other.
  loose = request.without_limits()
  proof walk_is_loose_trail(request, loose, track, self, walk)
  positions = @route.positions(loose, walk.path)
  proof loose_layout_is_nearly_allowed(request, loose, @route, walk.path, positions)

  posts = List.filled_by(@slots.size, i => @post_of(request, walk, i))
  proof posts_are_steps(request, track, self, walk, posts)
  proof steps_are_gaps_or_openings(request, track, self, walk, posts)
  proof posts_are_items(request, self, walk.path, posts, positions)
  placements = placements_of(request, @slots, positions, posts)
  proof placements_follow_rules(request, @slots, positions, posts, placements)
  (positions, placements)
}

// The first post of a slot that's leaped, is the mirror image of one that is, or is on the axis.
fn Course.post_of(self, request: Request, walk: Walk, index: Int) -> Int {
  proved require @is_in_scale(), 0 <= index < @slots.size
  proved require every post in walk.posts {
    0 <= post < walk.path.size and is_in_scale(walk.path[post], 2)
  }

  claim never panics
  claim @is_post_of(request, walk, index, result)

  if walk.posts.get(index) is some(post) { return walk.path[post] }
  slot = @slots[index]
  twin = walk.posts.get(@paired() - 1 - index) else return slot.posts.low
  request.mirror(walk.path[twin] + slot.pitch)
}

// Returns the slots' placements, in the order that the request lists their openings.
fn placements_of(
  request: Request,
  slots: [Slot],
  positions: [Int],
  posts: [Int],
) -> List<Placement> {
  proved require has_each_opening(request, slots), posts.size == slots.size
  proved require positions.is_sorted(),
    every post in posts {
      is_in_scale(post, 2) and positions.has(rules.wrapped(request, post))
    }

  claim never panics
  claim result.size == slots.size and every i, slot in slots {
    is_placed_after(request, positions, posts[i], result[slot.opening])
  }

  var placements = List.filled(slots.size, Placement { start: 0, gap_index: 0 })
  for i, slot in slots {
    placements[slot.opening] = placement_after(request, positions, posts[i])
  }

  placements
}

fn placement_after(request: Request, positions: [Int], post: Int) -> Placement {
  proved require positions.is_sorted(), positions.has(rules.wrapped(request, post))
  proved require is_in_scale(post, 2)
  claim never panics
  claim is_placed_after(request, positions, post, result)

  at = request.wrapped(post)
  Placement {
    start: request.wrapped(at + request.item_width),
    gap_index: request.leading_gaps() + positions.partition_point(other => other < at),
  }
}

// If the request has a layout, then a path along one of these has the same gaps.
pub fn courses_for(request: Request) -> List<Course> {
  proved require rules.makes_sense(request), request.openings.size > 0
  claim never panics
  claim every course in result { course.is_sound(request) }

  if request.shape is :closed and request.item_width >= request.length { return [] }
  if request.is_symmetric { return halves(request) }
  anchored = routes_for(request).flat_map(route => courses_along(request, route))
  if not is_free_to_turn(request) { return anchored }

  // A layout can also be turned backward until an opening is at the start of its range. One that
  // can't slide is always there, so no other course is needed.
  posts = request.openings.map(opening => request.first_posts(opening)).sorted_by(span => span.low)
  prove every span in posts { -request.length <= span.low < 2 * request.length }
  if posts.first_where(span => span.low == span.high) is some(fixed) {
    return [lap_from_post(request, fixed.low)]
  }

  posts.map(span => lap_from_post(request, span.low)) + anchored
}

fn courses_along(request: Request, route: Route) -> List<Course> {
  proved require has_room(request), not request.is_symmetric
  proved require route.is_sound(), route.is_exact(request)
  claim never panics
  claim every course in result { course.is_sound(request) }

  orders_from(request, route.first.low).map(slots => Course { route, slots })
}

// Says whether a request's courses may start anywhere, since no item's position is known.
pub fn is_free_to_turn(request: Request) -> Bool {
  request.shape is :closed and not request.is_symmetric and request.required.is_empty()
}

// The lap of a closed run that starts by leaping the opening whose first post may be at `post`.
pub fn lap_from_post(request: Request, post: Int) -> Course {
  proved require has_room(request), request.shape is :closed, not request.is_symmetric
  proved require -request.length <= post < 2 * request.length
  claim never panics
  claim result.is_sound(request)

  route = one_lap(request, request.wrapped(post))
  var slots = slots_from(request, route.first.low, :soonest)
  slots[0].narrow_to(route.first)
  Course { route, slots }
}

fn halves(request: Request) -> List<Course> {
  proved require has_room(request), request.is_symmetric
  claim never panics
  claim every course in result { course.is_sound(request) }

  var courses = List<Course>()
  for slots in orders_from(request, -request.item_width) {
    for route in routes_for(request) {
      for has_opening_at_start in [false, true] {
        course = Course { route, slots, has_opening_at_start }
        if made_symmetric(request, course) is some(half) { courses.push(half) }
      }
    }
  }

  courses
}

// Narrows each slot to where its mirror image is in its twin, and fixes the route's ends at any
// openings on the axis. Returns none if the slots don't pair off, or don't suit the route.
fn made_symmetric(request: Request, course: Course) -> Course? {
  proved require has_room(request), request.is_symmetric, are_slots(request, course.slots, 5)
  proved require course.route.is_sound(), course.route.is_exact(request)
  claim never panics
  claim if result is some(half) { half.is_sound(request) }

  paired = course.paired()
  var route = course.route, slots = try paired_off(request, course.slots, paired)
  if course.has_opening_at_end() {
    if route.end is not :axis { return none }
    route.last = Span.only(try center(request, edit slots, paired / 2, request.length))
  }

  if course.has_opening_at_start {
    if route.start is not :axis { return none }
    post = try center(request, edit slots, paired, 2 * request.length)
    route.first = Span.only(request.mirror(post))
  }

  half = Course { ..course, route: route.around(stops(request)), slots }
  prove are_slots(request, half.slots, 9) and are_paired(request, half.slots, paired)
  prove half.route.is_sound() and half.is_in_scale()
  prove every at in half.route.last.low..=half.route.last.high { half.can_end_at(request, at) }
  half
}

fn paired_off(request: Request, slots: [Slot], paired: Int) -> List<Slot>? {
  proved require are_slots(request, slots, 5), 0 <= paired <= slots.size
  claim never panics
  claim if result is some(narrowed) {
    are_slots(request, narrowed, 9) and are_paired(request, narrowed, paired)
  }

  var narrowed = copy slots
  for i in 0..paired / 2 {
    twin = slots[paired - 1 - i]
    if twin.pitch != slots[i].pitch { return none }
    narrowed[i].narrow_to(mirrored(request, twin.posts.shifted(twin.pitch)))
  }

  narrowed
}

fn Slot.narrow_to(edit self, posts: Span) { @posts = @posts.intersection(posts) }

// Fixes a slot with its center at half of `sum`, and returns its first post, if it can be there.
fn center(request: Request, edit slots: List<Slot>, index: Int, sum: Int) -> Int? {
  proved require are_slots(request, slots, 9), 0 <= index < slots.size, 0 <= sum <= 2 * longest
  claim never panics
  claim are_slots(request, slots, 9) and are_narrower(slots, old slots)
  claim every i, slot in slots { i == index or slot == (old slots)[i] }
  claim if result is some(post) { slots[index].is_only(post, sum - request.item_width - post) }

  edit slot = slots[index]
  slot.narrow_to(Span.only(sum - request.item_width - slot.pitch).halved())
  if slot.posts.is_empty() { none } else { slot.posts.low }
}

// Returns each order in which a path from `at` can meet the openings. On a closed run, one whose
// first post can be on either side of `at` may come first or last.
fn orders_from(request: Request, at: Int) -> List<List<Slot>> {
  proved require has_room(request),
    request.shape is :open or -request.item_width <= at < request.length
  claim never panics
  claim every slots in result { are_slots(request, slots, 5) }

  soonest = slots_from(request, at, :soonest)
  latest = slots_from(request, at, :latest)
  if soonest == latest { [soonest] } else { [soonest, latest] }
}

type Timing = soonest | latest

// Returns the slots in order, which doesn't depend on the request's list, as no ranges overlap.
fn slots_from(request: Request, at: Int, timing: Timing) -> List<Slot> {
  proved require has_room(request),
    request.shape is :open or -request.item_width <= at < request.length
  claim never panics
  claim are_slots(request, result, 5)

  posts = request.openings.map(opening => posts_from(request, opening, at, timing))
  order = indexes_by(posts.map(span => span.low))
  order.map(i => Slot {
    opening: i,
    posts: posts[i],
    pitch: request.item_width + request.openings[i].width,
  })
}

// Where an opening's first post may be. On a closed run, that's moved by whole laps into the one
// that begins at `at`. If it's on both sides of `at`, the timing says which part to bring in.
fn posts_from(request: Request, opening: Opening, at: Int, timing: Timing) -> Span {
  proved require has_room(request), rules.is_opening_sound(request, opening)
  proved require request.shape is :open or -request.item_width <= at < request.length
  claim never panics
  claim is_span_in_scale(result, 5) and are_posts_for(request, opening, result)

  posts = request.first_posts(opening)
  if request.shape is :open { return posts }
  end = if timing is :soonest { posts.high } else { posts.low }
  laps = (end - at).floor_div(request.length)
  posts.shifted(-laps * request.length)
}
