// How bad a layout is. Of two with the same count, the one with the lower cost is chosen.
part lemmas/cost

import ./rules { Score }
import ./scale { longest }

// A gap is counted twice, as it would be in a symmetric layout, unless it lies across the axis and
// is its own mirror image. That makes no difference to other layouts.
pub const both_sides = 2
pub const across_axis = 1

pub data Cost {
  // How many gaps aren't the standard one. This is compared first.
  off_standard: Int = 0,
  // The sum of the gaps' squares. For a given total, it's least when they're most even.
  squares: i128 = 0,
}

pub Cost is Ordered

// The same numbers, for proofs, whose arithmetic has no limit.
pub spec fn Cost.score(self) -> Score { Score { off_standard: @off_standard, squares: @squares } }

pub spec fn gap_score(gap: Int, copies: Int, standard: Int?) -> Score {
  Score { off_standard: if standard == gap { 0 } else { copies }, squares: copies * gap * gap }
}

pub fn Cost.of_gap(gap: Int, copies: Int, standard: Int?) -> Cost {
  require -10 * longest <= gap <= 10 * longest, 0 <= copies <= both_sides
  claim never panics
  claim result.score() == gap_score(gap, copies, standard)
  claim 0 <= result.squares <= 200 * longest * longest

  Cost { off_standard: if standard == gap { 0 } else { copies }, squares: i128(gap) * gap * copies }
}

pub fn Cost.plus(self, other: Cost) -> Cost {
  Cost { off_standard: @off_standard + other.off_standard, squares: @squares + other.squares }
}

// What a layout may cost, if it's to replace the best one so far.
pub data Budget { cost: Cost, allows_tie: Bool }

pub spec fn is_within_budget(score: Score, budget: Budget?) -> Bool {
  if budget is some(limit) {
    score.is_at_most(limit.cost.score()) and (limit.allows_tie or score != limit.cost.score())
  }
}

// With no budget, any cost will do.
pub fn fits_budget(cost: Cost, budget: Budget?) -> Bool {
  claim result == is_within_budget(cost.score(), budget)

  limit = budget else return true
  if limit.allows_tie { cost <= limit.cost } else { cost < limit.cost }
}

// The sum of the squares of `count` whole numbers that add up to `total` and differ by at most 1.
pub fn even_squares(total: Int, count: Int) -> i128 {
  require 0 < count <= 100 * longest, -100 * longest <= total <= 100 * longest
  claim never panics
  claim result == shared_squares(total, count) by {
    tangent_touches(total.floor_div(count), total, count)
  }

  claim 0 <= result <= 10_000 * longest * longest

  small = total.floor_div(count)
  large_count = total - small * count
  i128(small) * (total - large_count) + i128(2 * small + 1) * large_count
}
