// Lower bounds on what a path can cost, which let the search drop a piece early. They ignore the
// obstacles that are still ahead.
import ./cost { Cost, both_sides, even_squares }
import ./piece { Piece }
import ./request { Request }
import ./route { Route }
import ./span { Span }

// The part of a route that's still to come.
pub data Remainder { request: read Request, route: Route, steps: Int }

// No path that goes through this piece, and then the remainder, costs less.
pub fn Remainder.least_cost(self, piece: Piece) -> Cost {
  best = piece.span.lowest_point(at => piece.curve.cost_at(at).squares + @least_squares(at))
  rest = Cost { off_standard: @least_off_standard(piece.span), squares: @least_squares(best) }
  piece.curve.cost_at(best).plus(rest)
}

// At best, all the gaps that are left are even.
fn Remainder.least_squares(self, from: Int) -> i128 {
  last = @route.last.low
  end_copies = @route.end.gap_copies()
  between_items = last - from - @steps * @request.item_width
  total = both_sides * between_items + end_copies * @route.gap_after(@request, last)
  shares = both_sides * @steps + end_copies
  if shares == 0 { 0 } else { even_squares(total, shares) }
}

// Whatever distance standard gaps would miss by, the others have to make up within their limits.
fn Remainder.least_off_standard(self, from: Span) -> Int {
  standard = @request.standard_gap else return both_sides * @steps + @route.end.gap_copies()
  distance = i128(@steps) * (standard + @request.item_width)
  shortfall = @route.last.low - from.high - distance
  overshoot = from.low + distance - @route.last.high
  both_sides * max(
    @gaps_to_make_up(shortfall, @request.gaps.max - standard),
    @gaps_to_make_up(overshoot, standard - @request.gaps.min),
  )
}

fn Remainder.gaps_to_make_up(self, distance: i128, each_gap: Int) -> Int {
  if distance <= 0 { return 0 }
  if distance >= i128(@steps) * each_gap { @steps } else { Int((distance - 1) / each_gap + 1) }
}
