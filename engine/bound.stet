// Lower bounds on what a path can cost, which let the search drop a piece early. They ignore the
// obstacles that are still ahead.
part lemmas/bound

import ./cost {
  Cost, both_sides, equal_shares, even_squares, pooling_helps, shared_squares,
  shared_squares_are_convex,
}
import ./curve { curves_are_convex }
import ./piece { Piece }
import ./request { Request }
import ./route { Route }
import ./rules { Rival, Score }
import ./scale { is_span_in_scale, longest }
import ./score { inner_score }
import ./span { Span, is_convex, lowest_is_least }

// The part of a route that's still to come.
pub data Remainder { request: read Request, route: Route, steps: Int }

pub spec fn Remainder.is_sound(self) -> Bool {
  rules.makes_sense(@request)
    and @route.is_sound()
    and 0 <= @steps <= 6 * longest
    and @steps * @request.item_width <= 6 * longest
}

// Says whether a path has an item in a span, and then finishes the route in this many steps.
pub spec fn Remainder.ends(self, path: [Int], from: Span) -> Bool {
  0 <= @steps < path.size
    and from.holds(path[path.size - 1 - @steps])
    and @route.last.holds(path[path.size - 1])
    and every i in 1..path.size {
      rules.is_within(rules.gap_before(@request, path, i), @request.gaps)
    }
}

pub spec fn Remainder.is_bound(self, bound: Score, piece: Piece, path: [Int]) -> Bool {
  index = path.size - 1 - @steps
  if @ends(path, piece.span) {
    bound.is_at_most(
      piece.curve.score_at(path[index]).plus(@route.score_after(@request, path, index))
    )
  }
}

// No path that goes through this piece, and then the remainder, costs less.
pub fn Remainder.least_cost(self, piece: Piece) -> Cost {
  proved require @is_sound(), piece.applies(), piece.span.low <= piece.span.high
  claim never panics
  claim every path: Rival { @is_bound(result.score(), piece, path.positions) }

  prove piece.curve.applies_at(piece.span.low)
    and piece.curve.applies_at(piece.span.high)
    and is_span_in_scale(piece.span, 4)
  best = piece.span.lowest_point(at => piece.curve.cost_at(at).squares + @least_squares(at))
  rest = Cost { off_standard: @least_off_standard(piece.span), squares: @least_squares(best) }
  prove every path: Rival {
    @is_bound(piece.curve.score_at(best).plus(rest.score()), piece, path.positions)
  } by {
    if @ends(path.positions, piece.span) {
      best_is_least(self, piece, best, path.positions[path.positions.size - 1 - @steps])
      even_gaps_are_least(self, piece.span, path.positions)
      paths_cut_enough_gaps(self, rest.off_standard, piece.span, path.positions)
    }
  }

  piece.curve.cost_at(best).plus(rest)
}

// At best, all the gaps that are left are even.
fn Remainder.least_squares(self, from: Int) -> i128 {
  claim if @steps >= 0 { result == @even_squares_from(from) }
  claim 0 <= result <= 10_000 * longest * longest

  last = @route.last.low
  end_copies = @route.end.gap_copies()
  between_items = last - from - @steps * @request.item_width
  total = both_sides * between_items + end_copies * @route.gap_after(@request, last)
  shares = both_sides * @steps + end_copies
  if shares == 0 { 0 } else { even_squares(total, shares) }
}

// Whatever distance standard gaps would miss by, the others have to make up within their limits.
fn Remainder.least_off_standard(self, from: Span) -> Int {
  proved require @is_sound()
  proved require is_span_in_scale(from, 4)
  claim never panics
  claim @is_off_standard_bound(result, from) and 0 <= result <= @shares()

  standard = @request.standard_gap else return both_sides * @steps + @route.end.gap_copies()
  distance = i128(@steps) * (standard + @request.item_width)
  shortfall = @route.last.low - from.high - distance
  overshoot = from.low + distance - @route.last.high
  both_sides * max(
    @gaps_to_make_up(shortfall, @request.gaps.max - standard),
    @gaps_to_make_up(overshoot, standard - @request.gaps.min),
  )
}

fn Remainder.gaps_to_make_up(self, distance: i128, each_gap: Int) -> Int {
  proved require @steps >= 0, each_gap >= 0
  claim never panics
  claim 0 <= result <= @steps
  claim every gaps in 0..=@steps {
    if distance <= gaps * each_gap { result <= gaps }
  }

  if distance <= 0 { return 0 }
  if distance >= i128(@steps) * each_gap { @steps } else { Int((distance - 1) / each_gap + 1) }
}
