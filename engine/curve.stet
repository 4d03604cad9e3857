// What it costs to put an item at each position, as a formula. The search compares formulas and not
// single positions, so it's no slower in micrometers than in meters.

// The sum of the squares of some gaps. For a given total, it's least when they're most even.
//
// Each gap is counted twice, as it would be in a symmetric layout, unless it lies across the axis
// and is its own mirror image. That makes no difference to other layouts.
pub type Cost = i128

// The cost of a layout so far. Some of its gaps are settled, and the rest share evenly whatever
// distance is left between `origin` and the position of its last item. `shares` is odd if
// the first of those lies across the axis, with only half of it in that distance.
pub data Curve { settled: Cost, origin: Int, shares: Int }

// A layout whose gaps are all settled, so that its last item can only be at one position.
pub fn Curve.pinned(at: Int, settled: Cost) -> Curve { Curve { settled, origin: at, shares: 0 } }

pub fn Curve.cost_at(self, at: Int) -> Cost {
  if @shares == 0 { @settled } else { @settled + even_squares(2 * (at - @origin), @shares) }
}

// The largest of the shared gaps, leaving out one across the axis. They differ by at most one unit,
// and a single unit that's left over goes to the axis, since the others come in pairs.
pub fn Curve.shared_gap_at(self, at: Int) -> Int { (2 * (at - @origin) - 1).ceil_div(@shares) }

// Adds an item after a gap that takes a share.
pub fn Curve.with_shared_gap(self, item_width: Int) -> Curve {
  Curve { ..self, origin: @origin + item_width, shares: @shares + 2 }
}

// Adds an item after a gap of exactly this size.
pub fn Curve.with_settled_gap(self, gap: Int, item_width: Int) -> Curve {
  Curve { ..self, settled: @settled + gap_cost(gap), origin: @origin + gap + item_width }
}

// Where this is true, the curve rises at least as fast as the other, and elsewhere no faster. It
// compares their mean shared gaps, which are straight lines, so the answer changes at most once.
pub fn Curve.is_steeper_at(self, other: Curve, at: Int) -> Bool {
  i128(2 * (at - @origin) + 1) * other.shares > i128(2 * (at - other.origin) + 1) * @shares
}

pub fn gap_cost(gap: Int) -> Cost { 2 * axis_gap_cost(gap) }

pub fn axis_gap_cost(gap: Int) -> Cost { i128(gap) * gap }

// The sum of the squares of `count` whole numbers that add up to `total` and differ by at most 1.
fn even_squares(total: Int, count: Int) -> i128 {
  small = i128(total / count)
  large_count = total % count
  small * small * count + (2 * small + 1) * large_count
}
