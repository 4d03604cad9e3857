// Lower bounds on what a path can cost, which let the search drop a piece early. They ignore the
// obstacles that are still ahead. If there are none, a bound has to be exact, or the search would
// try every order of the gaps. A gap between items that isn't the standard is a *cut*.
part lemmas/bound

import ./cost { Cost, both_sides, equal_shares, pooling_helps, shared_squares }
import ./piece { Piece }
import ./pool { Pool, is_least, least_squares }
import ./request { Request }
import ./route { Route }
import ./rules { Rival, Score }
import ./scale { is_span_in_scale, longest }
import ./score { inner_score }
import ./span { Span }

// The part of a route that's still to come.
pub data Remainder { request: read Request, route: Route, steps: Int }

pub spec fn Remainder.is_sound(self) -> Bool {
  rules.makes_sense(@request)
    and @route.is_sound()
    and 0 <= @steps <= 6 * longest
    and @steps * @request.item_width <= 6 * longest
}

// Says whether a path has an item in a span, and then finishes the route in this many steps.
pub spec fn Remainder.ends(self, path: [Int], from: Span) -> Bool {
  0 <= @steps < path.size
    and from.holds(path[path.size - 1 - @steps])
    and @route.last.holds(path[path.size - 1])
    and every i in 1..path.size {
      rules.is_within(rules.gap_before(@request, path, i), @request.gaps)
    }
}

pub spec fn Remainder.score_through(self, piece: Piece, path: [Int]) -> Score {
  index = path.size - 1 - @steps
  piece.curve.score_at(path.get(index) else 0).plus(@route.score_after(@request, path, index))
}

pub spec fn Remainder.is_bound(self, bound: Cost?, piece: Piece, path: [Int]) -> Bool {
  if @ends(path, piece.span) {
    bound is some(least) and least.score().is_at_most(@score_through(piece, path))
  }
}

// No path that goes through this piece, and then the remainder, costs less. Returns none if the
// steps that are left can't cover the distance.
pub fn Remainder.least_cost(self, piece: Piece) -> Cost? {
  proved require @is_sound(), piece.applies(), piece.span.low <= piece.span.high
  claim never panics
  claim every path: Rival { @is_bound(result, piece, path.positions) }

  // The gap at the route's end is tried both off the standard and on it.
  copies = @route.end.gap_copies()
  off = @least_cost_to(piece, @route.last, copies)
  standard = @request.standard_gap else return off
  if copies == 0 { return off }
  last = Span.only((@route.gap_after(@request, 0) - standard) * copies).halved()
  on = @least_cost_to(piece, @route.last.intersection(last), 0) else return off
  min(on, off else on)
}

// The same, for paths whose last item is in `lasts`, and whose end has this many gaps off standard.
fn Remainder.least_cost_to(self, piece: Piece, lasts: Span, end_off: Int) -> Cost? {
  proved require @is_sound(), piece.applies(), piece.span.low <= piece.span.high
  proved require @route.last.low <= lasts.low, lasts.high <= @route.last.high, 0 <= end_off <= 2
  claim never panics
  claim every path: Rival {
    if @ends_in(path.positions, lasts, end_off) { @is_bound(result, piece, path.positions) }
  } by {
    if @ends(path.positions, piece.span) { path_has_cuts(self, path.positions, piece.span) }
  }

  if lasts.is_empty() { return none }
  prove piece.curve.applies_at(piece.span.low) and piece.curve.applies_at(piece.span.high)
  spaces = Span { low: lasts.low - piece.span.high, high: lasts.high - piece.span.low }.shifted(
    -@steps * @request.item_width
  )

  cuts = @fewest_cuts(spaces)
  squares = try @least_squares_with(cuts, piece, lasts, spaces)
  piece.curve.settled.plus(Cost { off_standard: both_sides * cuts + end_off, squares })
}

// Whatever distance standard gaps would miss by, the cuts have to make up within their limits.
// `spaces` has what the gaps between the items could add up to.
fn Remainder.fewest_cuts(self, spaces: Span) -> Int {
  proved require @is_sound(), is_span_in_scale(spaces, 13)
  claim never panics
  claim 0 <= result <= @steps and (result == @steps or @could_cut(result, spaces.low, spaces.high))
  claim every cuts in 0..=@steps {
    if @could_cut(cuts, spaces.low, spaces.high) { result <= cuts }
  }

  standard = @request.standard_gap else return @steps
  space = i128(@steps) * standard
  max(
    @gaps_to_make_up(spaces.low - space, @request.gaps.max - standard),
    @gaps_to_make_up(space - spaces.high, standard - @request.gaps.min),
  )
}

fn Remainder.gaps_to_make_up(self, distance: i128, each_gap: Int) -> Int {
  proved require @steps >= 0, each_gap >= 0
  claim never panics
  claim 0 <= result <= @steps and (result == @steps or distance <= result * each_gap)
  claim every gaps in 0..=@steps {
    if distance <= gaps * each_gap { result <= gaps }
  }

  if distance <= 0 { return 0 }
  if distance >= i128(@steps) * each_gap { @steps } else { Int((distance - 1) / each_gap + 1) }
}

// At best, the cuts are as even as can be with the piece's shared gaps and the one at the end.
fn Remainder.least_squares_with(self, cuts: Int, piece: Piece, lasts: Span, spaces: Span) -> i128? {
  proved require @is_sound(), 0 <= cuts <= @steps, @are_spaces(spaces, piece, lasts)
  claim never panics
  claim (result is not none) == @could_fit(cuts, spaces.low, spaces.high)
  claim if result is some(squares) {
    -200_000 * longest * longest <= squares <= 200_000 * longest * longest
  }

  claim every at in piece.span.low..=piece.span.high {
    every last in lasts.low..=lasts.high {
      if @could_reach(cuts, at, last) {
        result is some(squares) and squares <= @squares_through(cuts, piece, at, last)
      }
    }
  }

  standard = @request.standard_gap else 0
  uncut = i128(@steps - cuts) * standard
  least = max(i128(cuts) * @request.gaps.min, spaces.low - uncut)
  most = min(i128(cuts) * @request.gaps.max, spaces.high - uncut)
  if least > most { return none }

  copies = @route.end.gap_copies()
  shared = piece.span.shifted(-piece.curve.origin)
  before = Pool {
    shares: piece.curve.shares,
    totals: Span { low: 2 * shared.low, high: 2 * shared.high },
  }

  between = Pool {
    shares: both_sides * cuts,
    totals: Span { low: 2 * Int(least), high: 2 * Int(most) },
  }

  after = Pool {
    shares: copies,
    totals: Span {
      low: copies * @route.gap_after(@request, lasts.high),
      high: copies * @route.gap_after(@request, lasts.low),
    },
  }

  total = before.totals.low + 2 * (spaces.high - Int(uncut)) + after.totals.low
  pooled = least_squares(before, between, after, total)
  prove every at in piece.span.low..=piece.span.high {
    every last in lasts.low..=lasts.high {
      if @could_reach(cuts, at, last) {
        both_sides * uncut * standard + pooled <= @squares_through(cuts, piece, at, last)
      }
    }
  } by {
    cut_space = @space_between(at, last) - @uncut_space(cuts)
    prove total - 2 * (at - piece.curve.origin) - 2 * cut_space
      == copies * @route.end_gap(@request, last)
    prove is_least(
      pooled,
      before,
      between,
      after,
      total,
      2 * (at - piece.curve.origin),
      2 * cut_space,
    )
    equal_shares(@route.end_gap(@request, last), copies)
  }

  both_sides * uncut * standard + pooled
}
