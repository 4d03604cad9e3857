// Why no path costs less than the bounds in bound.stet.
part of bound

spec fn Remainder.ends_in(self, path: [Int], lasts: Span, end_off: Int) -> Bool {
  path.last() is some(last)
    and lasts.holds(last)
    and end_off <= @route.end_score(@request, last).off_standard
}

spec fn Remainder.space_between(self, at: Int, last: Int) -> Int {
  last - at - @steps * @request.item_width
}

spec fn Remainder.are_spaces(self, spaces: Span, piece: Piece, lasts: Span) -> Bool {
  piece.span.low <= piece.span.high
    and piece.applies()
    and @route.last.low <= lasts.low <= lasts.high <= @route.last.high
    and spaces.low == @space_between(piece.span.high, lasts.low)
    and spaces.high == @space_between(piece.span.low, lasts.high)
}

spec fn Remainder.uncut_space(self, cuts: Int) -> Int {
  (@steps - cuts) * (@request.standard_gap else 0)
}

// Says whether this many cuts, and standard gaps for the other steps, could fill a space from
// `least` to `most`.
spec fn Remainder.could_fit(self, cuts: Int, least: Int, most: Int) -> Bool {
  least - @uncut_space(cuts) <= cuts * @request.gaps.max
    and cuts * @request.gaps.min <= most - @uncut_space(cuts)
}

spec fn Remainder.could_reach(self, cuts: Int, at: Int, last: Int) -> Bool {
  @could_fit(cuts, @space_between(at, last), @space_between(at, last))
}

spec fn Remainder.could_cut(self, cuts: Int, least: Int, most: Int) -> Bool {
  @could_fit(cuts, least, most) and (@request.standard_gap is not none or cuts == @steps)
}

// The squares that aren't settled in a piece, if the cuts are even.
spec fn Remainder.squares_through(self, cuts: Int, piece: Piece, at: Int, last: Int) -> Int {
  shared_squares(2 * (at - piece.curve.origin), piece.curve.shares)
    + @squares_between(cuts, @space_between(at, last))
    + @route.end_score(@request, last).squares
}

spec fn Remainder.squares_between(self, cuts: Int, space: Int) -> Int {
  both_sides * @uncut_space(cuts) * (@request.standard_gap else 0)
    + shared_squares(2 * (space - @uncut_space(cuts)), 2 * cuts)
}

// A path's last steps have some number of cuts that could fill their space, and are no better than
// if those were even.
proof fn path_has_cuts(remainder: Remainder, path: [Int], from: Span) {
  spec last = path.size - 1
  spec index = last - remainder.steps
  spec score = inner_score(remainder.request, path, index, last)
  spec space = remainder.space_between(path[index], path[last])

  require remainder.ends(path, from)

  claim 0 <= score.off_standard <= remainder.steps
  claim remainder.could_cut(score.off_standard, space, space)
  claim remainder.squares_between(score.off_standard, space) <= 2 * score.squares

  cuts_pool(remainder.request, path, index, last)
}

proof fn cuts_pool(request: Request, path: [Int], from: Int, to: Int) {
  spec score = inner_score(request, path, from, to)
  spec cuts = score.off_standard
  spec standard = request.standard_gap else 0
  spec uncut = (to - from - cuts) * standard
  spec cut_space = path[to] - path[from] - (to - from) * request.item_width - uncut

  require 0 <= from <= to < path.size
  require every i in 1..path.size {
    rules.is_within(rules.gap_before(request, path, i), request.gaps)
  }

  claim 0 <= cuts <= to - from and (request.standard_gap is not none or cuts == to - from)
  claim cuts * request.gaps.min <= cut_space <= cuts * request.gaps.max
  claim 2 * uncut * standard + shared_squares(2 * cut_space, 2 * cuts) <= 2 * score.squares

  decreases to - from

  if from < to {
    gap = path[to] - path[to - 1] - request.item_width
    cuts_pool(request, path, from, to - 1)
    if request.standard_gap != gap {
      equal_shares(gap, 2)
      pooling_helps(2 * (cut_space - gap), 2 * (cuts - 1), 2 * gap, 2)
    }
  }
}

pub spec fn Waypoint.is_on(self, request: Request, route: Route, path: [Int]) -> Bool {
  index = path.size - 1 - @steps
  0 <= index < path.size
    and path[index] == @at
    and @beyond.score().is_at_most(route.score_after(request, path, index))
}

pub spec fn are_on(waypoints: [Waypoint], request: Request, route: Route, path: [Int]) -> Bool {
  every waypoint in waypoints { waypoint.is_on(request, route, path) }
}

// A path that goes on past a waypoint is one that ends there, and then the rest.
proof fn splits_at_waypoint(
  whole: Remainder,
  nearer: Remainder,
  next: Waypoint,
  piece: Piece,
  path: [Int],
) {
  spec middle = path.size - 1 - next.steps
  spec index = path.size - 1 - whole.steps

  require whole.ends(path, piece.span), next.is_on(whole.request, whole.route, path)
  require nearer.request == whole.request, nearer.waypoints.size == 0
  require nearer.route.end is :item, nearer.route.last.holds(next.at)
  require 0 <= nearer.steps, nearer.steps == whole.steps - next.steps

  claim nearer.ends(path[..middle + 1], piece.span)
  claim whole.score_through(piece, path) == nearer.score_through(piece, path[..middle + 1])
    .plus(whole.route.score_after(whole.request, path, middle))

  inner_score_splits(whole.request, path, index, middle, path.size - 1)
  same_steps_score_alike(whole.request, path, index, path[..middle + 1], index, nearer.steps)
}

// The rest of this file is why the waypoints' costs can be added up, however many there are: each
// part costs no more than a multiple of its length.

// Twice what `least_squares` can return, which leaves plenty for the standard gaps beside those.
const most_direct_squares: i128 = 200_000 * i128(longest) * longest

// Gaps that are within a unit of a size cost `2 * size + 1` for each unit at most, and are counted
// twice. None is longer than the longest run, so this is enough.
const most_squares_per_unit = 6 * longest

pub spec fn are_in_scale(waypoints: [Waypoint]) -> Bool {
  every waypoint in waypoints { waypoint.is_in_scale() }
}

pub spec fn Waypoint.is_in_scale(self) -> Bool {
  is_in_scale(@at, 3) and @steps >= 0 and is_beyond(@beyond, @at, @steps)
}

// The last part costs `most_direct_squares` at most, and those before it go by their lengths. No
// piece is past 4 of the longest runs.
spec fn is_beyond(cost: Cost, at: Int, steps: Int) -> Bool {
  0 <= cost.off_standard <= both_sides * (steps + 1)
    and -most_direct_squares <= cost.squares
    and cost.squares <= most_direct_squares + most_squares_per_unit * (4 * longest - at)
}

// Says whether a piece has one position, and no gaps before it.
spec fn is_bare(piece: Piece) -> Bool {
  piece.curve.shares == 0 and piece.curve.settled.score() == Score {}
}

spec fn Remainder.is_direct_cost(self, cost: Cost, piece: Piece) -> Bool {
  settled = piece.curve.settled
  squares = cost.squares - settled.squares
  0 <= cost.off_standard - settled.off_standard <= both_sides * @steps + @route.end.gap_copies()
    and -most_direct_squares <= squares <= most_direct_squares
    and if is_bare(piece) and @route.end is :item {
      0 <= squares <= most_squares_per_unit * (@route.last.high - piece.span.low)
    }
}

proof fn squares_grow_with_space(remainder: Remainder, cuts: Int, space: Int) {
  require 0 <= cuts <= remainder.steps, remainder.could_fit(cuts, space, space)
  claim remainder.squares_between(cuts, space) <= most_squares_per_unit * space

  cut_space = space - remainder.uncut_space(cuts)
  if cuts > 0 {
    small = cut_space.floor_div(cuts)
    tangent_touches(small, 2 * cut_space, 2 * cuts)
    prove 0 <= small <= longest
    prove shared_squares(2 * cut_space, 2 * cuts) <= most_squares_per_unit * cut_space
  }
}
