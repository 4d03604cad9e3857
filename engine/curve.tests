test "taking off the largest or smallest share leaves the cost of one share fewer" {
  shorter = Curve { settled: Cost { squares: 7 }, origin: 3, shares: each(1..5) }
  longer = shorter.with_shared_gap(2)
  is_largest = each(true, false)
  for at in 5..40 {
    gap = if is_largest { longer.largest_share_at(at) } else { longer.smallest_share_at(at) }
    expect longer.cost_at(at)
      == shorter.cost_at(at - gap - 2).plus(Cost.of_gap(gap, both_sides, none))
  }
}

test "the steeper curve rises at least as fast" {
  a = Curve { settled: Cost {}, origin: each(0..6), shares: each(1..5) }
  b = Curve { settled: Cost {}, origin: 3, shares: each(1..5) }
  for at in 5..40 {
    rise_of_a = a.cost_at(at + 1).squares - a.cost_at(at).squares
    rise_of_b = b.cost_at(at + 1).squares - b.cost_at(at).squares
    expect if a.is_steeper_at(b, at) { rise_of_a >= rise_of_b } else { rise_of_a <= rise_of_b }
  }
}
