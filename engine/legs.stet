// The search for a request that has openings. It keeps each leg's pieces apart, for the reason at
// the top of search.stet, and can also leap from one leg to the next.
part of search

data LegPiece { leg: Int, piece: Piece }

// Returns the best layout along any of the courses, if there is one.
pub fn best_with_openings(request: Request, track: Track, courses: [Course]) -> Found? {
  proved require are_courses_for(request, track, courses)
  claim never panics except ["deep recursion"]
  claim is_allowed(request, result)

  count = try (request.count else fewest_along(track, courses))
  best = try best_of(searches_along(request, track, courses, count))
  if not is_free_to_turn(request) { return best }

  // A lap's first item may be in the middle of a leg, whose spare units would then all be on one
  // side of it. A lap from one of the best layout's posts is as good, and has every leg whole. It's
  // ranked first, so that it wins the tie.
  start = try best.openings.map(placed => placed.start).min()
  laps = [lap_from_post(request, start - request.item_width)]
  searches = searches_along(request, track, laps, count)
  turned = try improved(Found { ..best, rank: 1 }, searches, :rough)
  if turned.rank == 0 { turned } else { improved(turned, searches, :exact) }
}

fn fewest_along(track: Track, courses: [Course]) -> Int? {
  proved require every course in courses { course.is_in_scale() }
  claim never panics
  claim if result is some(count) { 0 <= count <= 1 << 56 }

  courses
    .filter_map(course => course.route.item_count((try windows_along(track, course, none)).size))
    .min()
}

fn searches_along(request: Request, track: Track, courses: [Course], count: Int) -> List<Search> {
  proved require are_courses_for(request, track, courses)
  proved require 0 <= count <= 1 << 56, request.count is none or request.count == count
  claim never panics
  claim every search in result { search.request == request }

  courses.filter_map(course => {
    size = try course.route.path_size(count)
    if size < 1 { return none }
    Search { request, track, route: course.route_to_search(), size, course }
  })
}

fn Search.best_on_course(self, course: Course, budget: Budget?, pass: Pass) -> Found? {
  proved require @course == course
  claim never panics except ["deep recursion"]
  claim if result is some(found) { @is_real(found) }

  // A shortest path's windows are narrower than those for any path of its size.
  windows = try windows_along(@track, course, @request.count.map(_ => @size))
  if windows.size != @size { return none }

  leaps = course.leaps()
  waypoints = @waypoints_along(course, windows)
  var layers = List<List<LegPiece>>()
  for i, item_windows in windows {
    invariant layers.size == i and @are_leg_layers(layers, leaps)
    invariant i < @size or are_kept_within(layers[i - 1], course.route.last)

    layer = @next_layer(course, layers, item_windows, waypoints, budget, pass)
    if layer.is_empty() { return none }
    layers.push(layer)
  }

  ending = try @best_ending(pieces_on(leaps.size, layers[@size - 1]))
  var walk = @trace_legs(layers, leaps, ending.at)
  spread_each_leg(@track, leaps, edit walk)
  (positions, openings) = course.layout_of(@request, @track, walk)
  Found { positions, openings, cost: ending.cost }
}

// Returns the next item's pieces that a pass keeps, on all of its legs.
fn Search.next_layer(
  self,
  course: Course,
  layers: [List<LegPiece>],
  windows: [Window],
  waypoints: [Waypoint],
  budget: Budget?,
  pass: Pass,
) -> List<LegPiece> {
  spec leaps = course.slots[..course.leap_count()]

  proved require @is_along(course)
  proved require are_in_scale(waypoints),
    every window in windows { window.is_sound(@track, course) }
  proved require layers.size == 0 or @are_leg_pieces(layers[layers.size - 1])
  claim never panics except ["deep recursion"]
  claim every kept in result { @is_next(kept, layers, leaps, windows) }

  var pieces = List<LegPiece>(), prospects = List<Prospect?>()
  for window in windows {
    invariant prospects.size == pieces.size
    invariant every kept in pieces { @is_next(kept, layers, leaps, windows) }

    candidates = @candidates_on(window.leg, course.leaps(), layers)
    best = @best_pieces(candidates, window.span)
    pieces.reserve(best.size)
    prospects.reserve(best.size)
    for piece in best {
      proof kept_piece_follows(self, window.leg, piece, candidates, layers, leaps)
      pieces.push(LegPiece { leg: window.leg, piece })
      prospects.push(Prospect.of(piece, @least_cost(piece, window, waypoints)))
    }
  }

  promising(prospects, budget, pass).map(i => pieces[i])
}

// Every way to put the next item on a leg: by a leap from the leg before, or by a step along it.
fn Search.candidates_on(self, leg: Int, leaps: [Slot], layers: [List<LegPiece>]) -> List<Piece> {
  proved require 0 <= leg <= leaps.size, every slot in leaps { @can_leap(slot) }
  proved require layers.size == 0 or @are_leg_pieces(layers[layers.size - 1])
  claim never panics
  claim every piece in result { piece.applies() and @comes_after(leg, piece, layers, leaps) }

  layer = layers.last() else return if leg == 0 { @first_pieces() } else { [] }
  steps = @next_pieces(pieces_on(leg, layer))
  prove every piece in steps { piece.applies() and @comes_after(leg, piece, layers, leaps) }
  if leg == 0 { return steps }
  crossings = pieces_on(leg - 1, layer).map(piece => @leap_from(piece, leaps[leg - 1]))
  crossings + steps
}

fn pieces_on(leg: Int, layer: [LegPiece]) -> List<Piece> {
  claim every piece in result {
    any kept in layer { kept.leg == leg and kept.piece == piece }
  }

  layer.filter_map(kept => if kept.leg == leg { kept.piece } else { none })
}

// The gaps on both sides go on sharing their distance, which is how an opening slides.
fn Search.leap_from(self, piece: Piece, slot: Slot) -> Piece {
  proved require @is_layer_piece(piece), @can_leap(slot)
  claim never panics
  claim result.applies() and result.step == :opening(slot.pitch - @request.item_width)
  claim every at in result.span.low..=result.span.high {
    piece.span.holds(at - slot.pitch) and slot.is_leap(@track, at - slot.pitch, at)
  }

  posts = piece.within(@track.with_room_for(piece.span, slot.pitch)).within(slot.posts)
  Piece { ..posts.after_leap(slot.pitch), step: :opening(slot.pitch - @request.item_width) }
}

// At best, the openings that are left could be anywhere, so they may as well all come next.
fn Search.least_cost(self, piece: Piece, window: Window, waypoints: [Waypoint]) -> Cost? {
  proved require @is_layer_piece(piece),
    window.to_go.is_sound(@track, 0, 5),
    are_in_scale(waypoints)
  proved require piece.span.high + window.to_go.distance(@track) <= @route.last.high
  claim never panics

  remainder = Remainder { request: @request, route: @route, steps: window.to_go.steps, waypoints }
  remainder.least_cost(piece.after_leap(window.to_go.leaped))
}

// As in `least_cost`, each is moved on by the leaps that come after it.
fn Search.waypoints_along(self, course: Course, windows: [List<Window>]) -> List<Waypoint> {
  proved require @is_along(course), are_windows(windows, @track, course)
  claim never panics
  claim are_in_scale(result)

  var waypoints = List<Waypoint>()
  for _, window in reverse fixed_items(@track, course, windows) {
    remainder = Remainder { request: @request, route: @route, steps: window.to_go.steps, waypoints }
    waypoint = remainder.waypoint_at(window.span.low + window.to_go.leaped) else continue
    waypoints.push(waypoint)
  }

  waypoints
}

// Returns the walk that led to the last item's position.
fn Search.trace_legs(self, layers: [List<LegPiece>], leaps: [Slot], last: Int) -> Walk {
  proved require layers.size == @size, @are_leg_layers(layers, leaps)
  proved require is_on_leg(layers[@size - 1], leaps.size, last)
  claim never panics
  claim result.is_along(@track, leaps) and result.path.size == @size
  claim @route.first.holds(result.path[0]) and result.path[@size - 1] == last

  var path = List.filled(@size, last), posts = List.filled(leaps.size, 0), leg = leaps.size
  for i in reverse 1..@size {
    invariant 0 <= leg <= leaps.size and is_on_leg(layers[i - 1], leg, path[i - 1])
    invariant every j in i - 1..@size { @track.admits(path[j]) }
    invariant every j in leg..leaps.size {
      i - 1 <= posts[j] < @size - 1 and leaps[j].is_leap(@track, path[posts[j]], path[posts[j] + 1])
    }

    invariant every j in leg..leaps.size {
      every earlier in leg..j { posts[earlier] < posts[j] }
    }

    invariant every j in i..@size {
      @track.is_step(path[j - 1], path[j]) or any later in leg..leaps.size { posts[later] == j - 1 }
    }

    at = path[i]
    piece = piece_at(layers[i], leg, at)
    prove @is_layer_piece(piece) and @is_reached(leg, piece.choice(), at, layers[i - 1], leaps)
    prove @are_leg_pieces(layers[i - 1])
      and @track.admits(piece.choice().before(at, @request.item_width))
    path[i - 1] = piece.position_before(at, @request.item_width)
    if piece.step is :opening(_) {
      leg -= 1
      posts[leg] = i - 1
    }
  }

  Walk { path, posts }
}

fn piece_at(layer: [LegPiece], leg: Int, at: Int) -> Piece {
  proved require is_on_leg(layer, leg, at)
  claim never panics
  claim result.span.holds(at) and any kept in layer { kept.leg == leg and kept.piece == result }

  found = layer.first_where(kept => kept.leg == leg and kept.piece.span.overlaps(Span.only(at)))
  found?.piece else panic("each step was from a piece")
}

fn spread_each_leg(track: Track, leaps: [Slot], edit walk: Walk) {
  proved require walk.is_along(track, leaps)
  claim never panics
  claim walk.is_along(track, leaps) and has_same_ends(walk.path, old walk.path)

  for leg in 0..leaps.size + 1 {
    invariant walk.is_along(track, leaps) and has_same_ends(walk.path, old walk.path)

    start = if leg == 0 { 0 } else { walk.posts[leg - 1] + 1 }
    end = walk.posts.get(leg) else walk.path.size - 1
    spread_between(track, edit walk.path, start, end)
  }
}

fn spread_between(track: Track, edit path: List<Int>, start: Int, end: Int) {
  proved require 0 <= start <= end < path.size, every i in start..=end { track.admits(path[i]) }
  proved require every i in start + 1..=end { track.is_step(path[i - 1], path[i]) }
  claim never panics
  claim path.size == (old path).size and every i in 0..path.size {
    if start < i < end { track.admits(path[i]) } else { path[i] == (old path)[i] }
  }

  claim every i in start + 1..=end { track.is_step(path[i - 1], path[i]) }

  var part = copy path[start..=end]
  spread_spare_units(track, edit part)
  for i, at in part { path[start + i] = at }
}
