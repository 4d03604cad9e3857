// How a curve's cost changes from one position to the next, and with one more gap.
part of curve

pub spec fn Curve.largest_share(self, at: Int) -> Int {
  opaque

  claim if @shares > 0 {
    (result - 1) * @shares < 2 * (at - @origin) - 1 <= result * @shares
  }

  if @shares <= 0 { 0 } else { (2 * (at - @origin) - 1).ceil_div(@shares) }
}

pub spec fn Curve.smallest_share(self, at: Int) -> Int {
  opaque

  claim if @shares > 0 {
    result * @shares <= 2 * (at - @origin) + 1 < (result + 1) * @shares
  }

  if @shares <= 0 { 0 } else { (2 * (at - @origin) + 1).floor_div(@shares) }
}

pub spec fn Curve.is_steeper(self, other: Curve, at: Int) -> Bool {
  opaque
  (2 * (at - @origin) + 1) * other.shares > (2 * (at - other.origin) + 1) * @shares
}

pub spec fn Curve.squares_at(self, at: Int) -> Int { @score_at(at).squares }

pub proof fn curves_are_convex(curve: Curve, at: Int) {
  claim 2 * curve.squares_at(at) <= curve.squares_at(at - 1) + curve.squares_at(at + 1)

  shared_squares_are_convex(2 * (at - curve.origin), curve.shares)
}

// A move of one unit adds two to the total, and each goes to a share that's then the smallest.
proof fn rise_of_curve(curve: Curve, at: Int) {
  spec total = 2 * (at - curve.origin)

  require curve.shares > 0

  claim curve.squares_at(at + 1) - curve.squares_at(at)
    == 2 * (total.floor_div(curve.shares) + (total + 1).floor_div(curve.shares) + 1)

  first = total.floor_div(curve.shares)
  second = (total + 1).floor_div(curve.shares)
  tangent_touches(first, total + 1, curve.shares)
  tangent_touches(second, total + 2, curve.shares)
}

proof fn higher_mean_rises_faster(a: Curve, b: Curve, at: Int) {
  spec mean_a = 2 * (at - a.origin) + 1
  spec mean_b = 2 * (at - b.origin) + 1

  require a.shares > 0, b.shares > 0, mean_a * b.shares >= mean_b * a.shares

  claim a.squares_at(at + 1) - a.squares_at(at) >= b.squares_at(at + 1) - b.squares_at(at)

  rise_of_curve(a, at)
  first = (mean_b - 1).floor_div(b.shares)
  second = mean_b.floor_div(b.shares)
  prove first * b.shares * a.shares < mean_b * a.shares
  prove second * b.shares * a.shares <= mean_b * a.shares
  prove first <= (mean_a - 1).floor_div(a.shares) and second <= mean_a.floor_div(a.shares)
}

// While one curve stays the steeper, the difference between the two only moves one way.
pub proof fn steeper_gains(a: Curve, b: Curve, low: Int, high: Int) {
  spec gain = a.squares_at(high) - a.squares_at(low) - (b.squares_at(high) - b.squares_at(low))

  require a.shares > 0, b.shares > 0, low <= high, a.is_steeper(b, low) == a.is_steeper(b, high)

  claim if a.is_steeper(b, low) { gain >= 0 } else { gain <= 0 }

  decreases high - low

  if low < high {
    steeper_gains(a, b, low, high - 1)
    if a.is_steeper(b, low) {
      higher_mean_rises_faster(a, b, high - 1)
    } else {
      higher_mean_rises_faster(b, a, high - 1)
    }
  }
}

// Says whether this curve is another with one more shared gap.
pub spec fn Curve.extends(self, shorter: Curve, width: Int) -> Bool {
  @origin == shorter.origin + width
    and @shares == shorter.shares + both_sides
    and @settled.off_standard == shorter.settled.off_standard + both_sides
    and @settled.squares == shorter.settled.squares
}

// The squares of a layout that follows this curve, and then gets to `to` over a gap.
pub spec fn Curve.squares_over(self, width: Int, to: Int, gap: Int) -> Int {
  @squares_at(to - gap - width) + both_sides * gap * gap
}

pub proof fn sharing_is_cheapest(shorter: Curve, curve: Curve, width: Int, to: Int, gap: Int) {
  require shorter.shares > 0, curve.extends(shorter, width)
  claim curve.squares_at(to) <= shorter.squares_over(width, to, gap)

  pooling_helps(
    2 * (to - gap - width - shorter.origin),
    shorter.shares,
    both_sides * gap,
    both_sides,
  )
}

pub proof fn a_share_costs_no_more(shorter: Curve, curve: Curve, width: Int, to: Int, gap: Int) {
  require shorter.shares > 0, curve.extends(shorter, width)
  require gap == curve.largest_share(to)
    or curve.smallest_share(to) <= gap <= curve.largest_share(to)
  claim curve.squares_at(to) == shorter.squares_over(width, to, gap)

  total = 2 * (to - curve.origin)
  small = if total >= gap * curve.shares { gap } else { gap - 1 }
  tangent_touches(small, total, curve.shares)
  tangent_touches(small, total - 2 * gap, shorter.shares)
}

// The further a gap is from its share, the more it costs.
pub proof fn nearer_is_cheaper(
  shorter: Curve,
  curve: Curve,
  width: Int,
  to: Int,
  near: Int,
  far: Int,
) {
  spec share = curve.largest_share(to)

  require shorter.shares > 0, curve.extends(shorter, width)
  require share <= near <= far or far <= near <= share

  claim shorter.squares_over(width, to, near) <= shorter.squares_over(width, to, far)

  a_share_costs_no_more(shorter, curve, width, to, share)
  sharing_is_cheapest(shorter, curve, width, to, share - 1)
  prove every gap in min(share, far) + 1..max(share, far) {
    2 * shorter.squares_over(width, to, gap)
      <= shorter.squares_over(width, to, gap - 1) + shorter.squares_over(width, to, gap + 1)
  } by {
    curves_are_convex(shorter, to - gap - width)
  }

  if share <= far {
    convex_rises(gap => shorter.squares_over(width, to, gap), share, near, far)
  } else {
    convex_falls(gap => shorter.squares_over(width, to, gap), share, near, far)
  }
}

// Settling a curve's shared gaps keeps its numbers in scale.
pub proof fn settling_is_in_scale(curve: Curve, at: Int) {
  require curve.applies_at(at)
  claim 0 <= curve.squares_at(at) <= most_squares_per_unit * (at - earliest)
}
