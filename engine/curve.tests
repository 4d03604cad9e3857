test even_squares {
  0, 3                         => 0
  9, 3                         => 27
  11, 3                        => 41
  1_000_000_000_000_000, 1_000 => 1_000_000_000_000_000_000_000_000_000
}

test "taking off the largest share leaves the cost of one share fewer" {
  shorter = Curve { settled: 7, origin: 3, shares: each(1..5) }
  longer = shorter.with_shared_gap(2)
  for at in 5..40 {
    gap = longer.shared_gap_at(at)
    expect longer.cost_at(at) == shorter.cost_at(at - gap - 2) + gap_cost(gap)
  }
}

test "the steeper curve rises at least as fast" {
  a = Curve { settled: 0, origin: each(0..6), shares: each(1..5) }
  b = Curve { settled: 0, origin: 3, shares: each(1..5) }
  for at in 5..40 {
    rise_of_a = a.cost_at(at + 1) - a.cost_at(at)
    rise_of_b = b.cost_at(at + 1) - b.cost_at(at)
    expect if a.is_steeper_at(b, at) { rise_of_a >= rise_of_b } else { rise_of_a <= rise_of_b }
  }
}
