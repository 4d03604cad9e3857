// Lower bounds on what a path can cost, which let the search drop a piece early. They ignore the
// obstacles that are still ahead, apart from waypoints. If there are none, a bound has to be exact,
// or the search would try every order of the gaps. A gap between items that isn't the standard is a
// *cut*.
part lemmas/bound

import ./cost { Cost, both_sides, equal_shares, pooling_helps, shared_squares, tangent_touches }
import ./curve { Curve }
import ./piece { Piece }
import ./pool { Pool, least_squares }
import ./request { Request }
import ./route { Route }
import ./rules { Rival, Score }
import ./scale { is_in_scale, is_span_in_scale, longest }
import ./score { inner_score, inner_score_splits, same_steps_score_alike }
import ./span { Span }

// An item that every path has in the same place, this many steps from its end. The gaps after it
// cost `beyond` at least.
pub data Waypoint { at: Int, steps: Int, beyond: Cost }

// The part of a route that's still to come. The whole route's waypoints are listed from its end.
pub data Remainder { request: read Request, route: Route, steps: Int, waypoints: [Waypoint] }

pub spec fn Remainder.is_sound(self) -> Bool {
  rules.makes_sense(@request)
    and @route.is_sound()
    and 0 <= @steps <= 6 * longest
    and @steps * @request.item_width <= 6 * longest
    and are_in_scale(@waypoints)
}

// Says whether a path has an item in a span, and then finishes the route in this many steps.
pub spec fn Remainder.ends(self, path: [Int], from: Span) -> Bool {
  0 <= @steps < path.size
    and from.holds(path[path.size - 1 - @steps])
    and @route.last.holds(path[path.size - 1])
    and are_on(@waypoints, @request, @route, path)
    and every i in 1..path.size {
      rules.is_within(rules.gap_before(@request, path, i), @request.gaps)
    }
}

pub spec fn Remainder.score_through(self, piece: Piece, path: [Int]) -> Score {
  index = path.size - 1 - @steps
  piece.curve.score_at(path.get(index) else 0).plus(@route.score_after(@request, path, index))
}

pub spec fn Remainder.is_bound(self, bound: Cost?, piece: Piece, path: [Int]) -> Bool {
  if @ends(path, piece.span) {
    bound is some(least) and least.score().is_at_most(@score_through(piece, path))
  }
}

// No path that goes through this piece, and then the remainder, costs less. Returns none if the
// steps that are left can't cover the distance.
pub fn Remainder.least_cost(self, piece: Piece) -> Cost? {
  proved require @is_sound(), piece.applies(), piece.span.low <= piece.span.high
  claim never panics
  claim every path: Rival { @is_bound(result, piece, path.positions) }
  claim if is_bare(piece) and result is some(least) { is_beyond(least, piece.span.low, @steps) }

  ahead = @waypoints.partition_point(waypoint => waypoint.steps <= @steps)
  if ahead == 0 { return @least_cost_directly(piece) }
  next = @waypoints[ahead - 1]
  route = Route { ..@route, last: Span.only(next.at), end: :item }
  nearer = Remainder { request: @request, route, steps: @steps - next.steps, waypoints: [] }
  first = nearer.least_cost_directly(piece)
  prove every path: Rival {
    if @ends(path.positions, piece.span) {
      first is some(least)
        and least.score()
          .plus(next.beyond.score())
          .is_at_most(@score_through(piece, path.positions))
    }
  } by {
    start = path.positions[..path.positions.size - next.steps]
    splits_at_waypoint(self, nearer, next, piece, path.positions)
    rival = Rival { positions: start }
    prove nearer.is_bound(first, piece, rival.positions)
  }

  (try first).plus(next.beyond)
}

// Returns the waypoint for an item that's at this position, with the remainder after it.
pub fn Remainder.waypoint_at(self, at: Int) -> Waypoint? {
  proved require @is_sound(), is_in_scale(at, 3)
  claim never panics
  claim if result is some(waypoint) {
    waypoint.is_in_scale() and every path: Rival {
      if @ends(path.positions, Span { low: at, high: at }) {
        waypoint.is_on(@request, @route, path.positions)
      }
    }
  }

  piece = Piece { span: Span.only(at), curve: Curve.pinned(at, Cost {}) }
  Waypoint { at, steps: @steps, beyond: try @least_cost(piece) }
}

// The same as `least_cost`, with no regard for the waypoints.
fn Remainder.least_cost_directly(self, piece: Piece) -> Cost? {
  proved require @is_sound(), piece.applies(), piece.span.low <= piece.span.high
  claim never panics
  claim every path: Rival { @is_bound(result, piece, path.positions) }
  claim if result is some(least) { @is_direct_cost(least, piece) }

  // The gap at the route's end is tried both off the standard and on it.
  copies = @route.end.gap_copies()
  off = @least_cost_to(piece, @route.last, copies)
  standard = @request.standard_gap else return off
  if copies == 0 { return off }
  last = Span.only((@route.gap_after(@request, 0) - standard) * copies).halved()
  on = @least_cost_to(piece, @route.last.intersection(last), 0) else return off
  min(on, off else on)
}

// The same, for paths whose last item is in `lasts`, and whose end has this many gaps off standard.
fn Remainder.least_cost_to(self, piece: Piece, lasts: Span, end_off: Int) -> Cost? {
  proved require @is_sound(), piece.applies(), piece.span.low <= piece.span.high
  proved require @route.last.low <= lasts.low,
    lasts.high <= @route.last.high,
    0 <= end_off <= @route.end.gap_copies()
  claim never panics
  claim if result is some(least) { @is_direct_cost(least, piece) }
  claim every path: Rival {
    if @ends_in(path.positions, lasts, end_off) { @is_bound(result, piece, path.positions) }
  } by {
    if @ends(path.positions, piece.span) { path_has_cuts(self, path.positions, piece.span) }
  }

  if lasts.is_empty() { return none }
  distances = Span { low: lasts.low - piece.span.high, high: lasts.high - piece.span.low }
  spaces = distances.shifted(-@steps * @request.item_width)
  cuts = @fewest_cuts(spaces)
  squares = try @least_squares_with(cuts, piece, lasts, spaces)
  piece.curve.settled.plus(Cost { off_standard: both_sides * cuts + end_off, squares })
}

// Whatever distance standard gaps would miss by, the cuts have to make up within their limits.
// `spaces` has what the gaps between the items could add up to.
fn Remainder.fewest_cuts(self, spaces: Span) -> Int {
  proved require @is_sound(), is_span_in_scale(spaces, 13)
  claim never panics
  claim 0 <= result <= @steps and (result == @steps or @could_cut(result, spaces.low, spaces.high))
  claim every cuts in 0..=@steps {
    if @could_cut(cuts, spaces.low, spaces.high) { result <= cuts }
  }

  standard = @request.standard_gap else return @steps
  space = i128(@steps) * standard
  max(
    @gaps_to_make_up(spaces.low - space, @request.gaps.max - standard),
    @gaps_to_make_up(space - spaces.high, standard - @request.gaps.min),
  )
}

fn Remainder.gaps_to_make_up(self, distance: i128, each_gap: Int) -> Int {
  proved require @steps >= 0, each_gap >= 0
  claim never panics
  claim 0 <= result <= @steps and (result == @steps or distance <= result * each_gap)
  claim every gaps in 0..=@steps {
    if distance <= gaps * each_gap { result <= gaps }
  }

  if distance <= 0 { return 0 }
  if distance >= i128(@steps) * each_gap { @steps } else { Int((distance - 1) / each_gap + 1) }
}

// At best, the cuts are as even as can be with the piece's shared gaps and the one at the end.
fn Remainder.least_squares_with(self, cuts: Int, piece: Piece, lasts: Span, spaces: Span) -> i128? {
  proved require @is_sound(), 0 <= cuts <= @steps, @are_spaces(spaces, piece, lasts)
  claim never panics
  claim (result is not none) == @could_fit(cuts, spaces.low, spaces.high)
  claim if result is some(squares) { -most_direct_squares <= squares <= most_direct_squares }

  claim if is_bare(piece) and @route.end is :item and result is some(squares) {
    0 <= squares <= most_squares_per_unit * spaces.high
  }

  claim every at in piece.span.low..=piece.span.high {
    every last in lasts.low..=lasts.high {
      if @could_reach(cuts, at, last) {
        result is some(squares) and squares <= @squares_through(cuts, piece, at, last)
      }
    }
  }

  standard = @request.standard_gap else 0
  uncut = i128(@steps - cuts) * standard
  least = max(i128(cuts) * @request.gaps.min, spaces.low - uncut)
  most = min(i128(cuts) * @request.gaps.max, spaces.high - uncut)
  if least > most { return none }

  copies = @route.end.gap_copies()
  shared = piece.span.shifted(-piece.curve.origin)
  before = Pool {
    shares: piece.curve.shares,
    totals: Span { low: 2 * shared.low, high: 2 * shared.high },
  }

  between = Pool {
    shares: both_sides * cuts,
    totals: Span { low: 2 * Int(least), high: 2 * Int(most) },
  }

  after = Pool {
    shares: copies,
    totals: Span {
      low: copies * @route.gap_after(@request, lasts.high),
      high: copies * @route.gap_after(@request, lasts.low),
    },
  }

  total = before.totals.low + 2 * (spaces.high - Int(uncut)) + after.totals.low
  pooled = least_squares(before, between, after, total)
  prove every at in piece.span.low..=piece.span.high {
    every last in lasts.low..=lasts.high {
      if @could_reach(cuts, at, last) {
        both_sides * uncut * standard + pooled <= @squares_through(cuts, piece, at, last)
      }
    }
  } by {
    equal_shares(@route.end_gap(@request, last), copies)
  }

  proof if is_bare(piece) and @route.end is :item {
    squares_grow_with_space(self, cuts, spaces.high)
  }

  both_sides * uncut * standard + pooled
}
