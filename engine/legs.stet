// The search for a request that has openings. It takes the same steps, but keeps each leg's pieces
// apart, and can also leap from one leg to the next.
part of search

data LegPiece { leg: Int, piece: Piece }

// A path along a course. `posts` has the index in it of each leap's first post.
data Walk { path: List<Int>, posts: List<Int> }

pub data Proposal { positions: List<Int>, openings: List<Placement>, cost: Cost }

// Returns the best layout along any of the courses, if there is one.
pub fn best_with_openings(request: Request, track: Track, courses: [Course]) -> Proposal? {
  count = try (request.count else fewest_along(track, courses))

  // As in `most_even`, a rough search sets the exact one's budget.
  rough = best_along(request, track, courses, count, none, rough_width)
  best = try best_along(request, track, courses, count, rough?.cost, none)
  if not is_free_to_turn(request) { return best }

  // A lap's first item may be in the middle of a leg, whose spare units would then all be on one
  // side of it. A lap from one of the best layout's posts is as good, and has every leg whole.
  start = try best.openings.map(placed => placed.start).min()
  lap = lap_from_post(request, start - request.item_width)
  best_along(request, track, [lap], count, best.cost, none)
}

fn fewest_along(track: Track, courses: [Course]) -> Int? {
  courses
    .filter_map(course => course.route.item_count((try windows_along(track, course, none)).size))
    .min()
}

// Returns the cheapest layout along any course that's within the budget, or the first if they tie.
fn best_along(
  request: Request,
  track: Track,
  courses: [Course],
  count: Int,
  budget: Cost?,
  width: Int?,
) -> Proposal? {
  var best: Proposal? = none
  for course in courses {
    // A shortest path's windows are narrower than those for any path of its size.
    size = course.route.path_size(count) else continue
    windows = windows_along(track, course, request.count.map(_ => size)) else continue
    if windows.size != size { continue }

    search = Search { request, track, route: course.route_to_search(), size }
    found = search.best_proposal(course, windows, best?.cost else budget, width) else continue
    if best is some(earlier) and earlier.cost <= found.cost { continue }
    best = found
  }

  best
}

// It may miss a layout that's over the budget, or any layout if `width` limits its pieces.
fn Search.best_proposal(
  self,
  course: Course,
  windows: [List<Window>],
  budget: Cost?,
  width: Int?,
) -> Proposal? {
  leaps = course.leaps()
  var layers = List<List<LegPiece>>()
  for item_windows in windows {
    var ranked = List<(Cost, LegPiece)>()
    for window in item_windows {
      for piece in @best_pieces(@candidates_on(window.leg, leaps, layers), window.span) {
        least = @least_cost(piece, window)
        if budget is some(limit) and least > limit { continue }
        ranked.push((least, LegPiece { leg: window.leg, piece }))
      }
    }

    if width is some(most) and ranked.size > most {
      ranked.sort_by(((least, _)) => least)
      ranked.truncate(most)
    }

    if ranked.is_empty() { return none }
    layers.push(ranked.map(((_, kept)) => kept))
  }

  ending = try @best_ending(pieces_on(leaps.size, layers[@size - 1]))
  var walk = @trace_legs(layers, leaps.size, ending.at)
  spread_each_leg(@track, edit walk)

  // A route knows nothing of openings, so it takes a leap for a gap like any other.
  positions = course.route.positions(@request.without_limits(), walk.path)
  openings = course.placements(@request, positions, walk.posts.map(i => walk.path[i]))
  Proposal { positions, openings, cost: ending.cost }
}

// Every way to put the next item on a leg: by a leap from the leg before, or by a step along it.
fn Search.candidates_on(self, leg: Int, leaps: [Slot], layers: [List<LegPiece>]) -> List<Piece> {
  layer = layers.last() else return if leg == 0 { @first_pieces() } else { [] }
  steps = @next_pieces(pieces_on(leg, layer))
  if leg == 0 { return steps }
  pieces_on(leg - 1, layer).map(piece => @leap_from(piece, leaps[leg - 1])) + steps
}

fn pieces_on(leg: Int, layer: [LegPiece]) -> List<Piece> {
  layer.filter_map(kept => if kept.leg == leg { kept.piece } else { none })
}

// The gaps on both sides go on sharing their distance, which is how an opening slides.
fn Search.leap_from(self, piece: Piece, slot: Slot) -> Piece {
  posts = piece.within(@track.with_room_for(piece.span, slot.pitch)).within(slot.posts)
  Piece { ..posts.after_leap(slot.pitch), step: :opening(slot.pitch - @request.item_width) }
}

// At best, the openings that are left could be anywhere, so they may as well all come next.
fn Search.least_cost(self, piece: Piece, window: Window) -> Cost {
  remainder = Remainder { request: @request, route: @route, steps: window.rest.steps }
  remainder.least_cost(piece.after_leap(window.rest.leaped))
}

// Returns the walk that led to the last item's position.
fn Search.trace_legs(self, layers: [List<LegPiece>], last_leg: Int, last: Int) -> Walk {
  var path = List.filled(@size, last), posts = List.filled(last_leg, 0), leg = last_leg
  for i in reverse 1..@size {
    at = path[i]
    found = layers[i].first_where(
      kept => kept.leg == leg and kept.piece.span.overlaps(Span.only(at))
    ) else panic("each step was from a piece")
    path[i - 1] = found.piece.position_before(at, @request.item_width)
    if found.piece.step is :opening(_) {
      leg -= 1
      posts[leg] = i - 1
    }
  }

  Walk { path, posts }
}

fn spread_each_leg(track: Track, edit walk: Walk) {
  var start = 0
  for end in walk.posts + [walk.path.size - 1] {
    var leg = copy walk.path[start..=end]
    spread_spare_units(track, edit leg)
    for i, at in leg { walk.path[start + i] = at }
    start = end + 1
  }
}
