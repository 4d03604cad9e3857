// What it costs to put an item at each position, as a formula. The search compares formulas and not
// single positions, so it's no slower in micrometers than in meters.
part lemmas/curve

import ./cost {
  Cost, both_sides, even_squares, gap_score, shared_squares, tangent_touches, pooling_helps,
  equal_shares, shared_squares_are_convex,
}
import ./rules { Score }
import ./scale { longest }
import ./span { convex_rises, convex_falls }

// A curve only applies between these positions.
const earliest = -3 * longest
const latest = 4 * longest

// Gaps that cover a distance have the most squares if it's half of one gap across the axis. That
// gap's square is 4 times the distance for each unit of it.
const most_squares_per_unit = 4 * (latest - earliest)

// The cost of a layout so far. Some of its gaps are settled, and the rest share evenly whatever
// distance is left between `origin` and the position of its last item. `shares` is odd if
// the first of those lies across the axis, with only half of it in that distance.
pub data Curve { settled: Cost, origin: Int, shares: Int }

pub spec fn Curve.applies_at(self, at: Int) -> Bool {
  @origin <= at and (@shares > 0 or (@shares == 0 and at == @origin)) and @is_in_scale_at(at)
}

// Each item moves on by a unit at least, so the numbers can only grow with the distance covered.
spec fn Curve.is_in_scale_at(self, at: Int) -> Bool {
  earliest <= @origin
    and at <= latest
    and @shares <= both_sides * (at - earliest + 1)
    and 0 <= @settled.off_standard <= both_sides * (at - earliest + 1)
    and 0 <= @settled.squares <= most_squares_per_unit * (@origin - earliest)
}

pub spec fn Curve.score_at(self, at: Int) -> Score {
  @settled.score().plus(Score { squares: shared_squares(2 * (at - @origin), @shares) })
}

// A layout whose gaps are all settled, so that its last item can only be at one position.
pub fn Curve.pinned(at: Int, settled: Cost) -> Curve { Curve { settled, origin: at, shares: 0 } }

// A layout with only its first gap, which is counted `copies` times.
pub fn Curve.first_gap(copies: Int) -> Curve {
  Curve { settled: Cost { off_standard: copies }, origin: 0, shares: copies }
}

pub fn Curve.cost_at(self, at: Int) -> Cost {
  claim if @shares >= 0 { result.score() == @score_at(at) }

  if @shares == 0 { return @settled }
  @settled.plus(Cost { squares: even_squares(2 * (at - @origin), @shares) })
}

// The largest of the shared gaps, leaving out one across the axis. They differ by at most one unit,
// and a single unit that's left over goes to the axis, since the others come in pairs.
pub fn Curve.largest_share_at(self, at: Int) -> Int {
  claim result == @largest_share(at)

  (2 * (at - @origin) - 1).ceil_div(@shares)
}

pub fn Curve.smallest_share_at(self, at: Int) -> Int {
  claim if @shares > 0 and at >= @origin { result == @smallest_share(at) }

  (2 * (at - @origin) + 1) / @shares
}

// Adds an item after a gap that takes a share. That's counted as off the standard, even where it
// happens to be on it, since the search tries the standard gap separately.
pub fn Curve.with_shared_gap(self, item_width: Int) -> Curve {
  claim result.extends(self, item_width)

  Curve {
    settled: @settled.plus(Cost { off_standard: both_sides }),
    origin: @origin + item_width,
    shares: @shares + both_sides,
  }
}

// Adds an item exactly `pitch` after the last one.
pub fn Curve.with_settled_gap(self, pitch: Int, cost: Cost) -> Curve {
  Curve { ..self, settled: @settled.plus(cost), origin: @origin + pitch }
}

// Where this is true, the curve rises at least as fast as the other, and elsewhere no faster. It
// compares their mean shared gaps, which are straight lines, so the answer changes at most once.
pub fn Curve.is_steeper_at(self, other: Curve, at: Int) -> Bool {
  claim result == @is_steeper(other, at)

  i128(2 * (at - @origin) + 1) * other.shares > i128(2 * (at - other.origin) + 1) * @shares
}
