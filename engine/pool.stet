// The least sum of squares for gaps that have a fixed total, when some have other limits than
// others.
import ./cost { even_squares, shared_squares, tangent, tangent_is_below, tangent_touches }
import ./scale { is_in_scale, is_span_in_scale, longest }
import ./span { Span }

// A pool's total is within this many of the longest runs. Each gap is counted twice, and those that
// bound.stet pools span 13 runs at most, so this leaves some to spare.
const pool_runs = 30
const total_runs = 3 * pool_runs

// Some gaps that share a total, which may be anywhere in a span. Each gap is counted as in a
// `Cost`.
pub data Pool { shares: Int, totals: Span }

pub spec fn Pool.is_sound(self) -> Bool {
  0 <= @shares <= 20 * longest
    and @totals.low <= @totals.high
    and is_span_in_scale(@totals, pool_runs)
    and (@shares > 0 or (@totals.low == 0 and @totals.high == 0))
}

spec fn is_least(squares: Int, a: Pool, b: Pool, c: Pool, total: Int, x: Int, y: Int) -> Bool {
  z = total - x - y
  if a.totals.holds(x) and b.totals.holds(y) and c.totals.holds(z) {
    squares
      <= shared_squares(x, a.shares) + shared_squares(y, b.shares) + shared_squares(z, c.shares)
  }
}

// No way to divide a total among the pools has a smaller sum of squares. It's least when they're
// all filled to one *level*, or as near to that as their limits allow.
pub fn least_squares(before: Pool, between: Pool, after: Pool, total: Int) -> i128 {
  proved require before.is_sound(),
    between.is_sound(),
    after.is_sound(),
    is_in_scale(total, total_runs)
  claim never panics

  // In squares of the longest run, each pool has 10,000 at most. The spare units come to 180 runs
  // at most, and each costs twice a level that's within 150, so the whole is under this round
  // number.
  claim -100_000 * longest * longest <= result <= 100_000 * longest * longest
  claim if [before, between, after].all(pool => pool.totals.low == pool.totals.high)
      and total == before.totals.low + between.totals.low + after.totals.low {
    result >= 0
  }

  claim every x: Int {
    every y: Int { is_least(result, before, between, after, total, x, y) }
  }

  level = level_for(before, between, after, total)
  spare = total - before.filled_to(level) - between.filled_to(level) - after.filled_to(level)
  squares = before.squares_at(level)
    + between.squares_at(level)
    + after.squares_at(level)
    + i128(2 * level + 1) * spare
  prove every x: Int {
    every y: Int { is_least(squares, before, between, after, total, x, y) }
  } by {
    // What any other division adds to one pool, it takes from the others at the same price or less.
    level_is_cheapest(before, level, x)
    level_is_cheapest(between, level, y)
    level_is_cheapest(after, level, total - x - y)
  }

  squares
}

// The highest level that the total can fill the pools to. Any other would only give a lower bound.
fn level_for(before: Pool, between: Pool, after: Pool, total: Int) -> Int {
  proved require before.is_sound(),
    between.is_sound(),
    after.is_sound(),
    is_in_scale(total, total_runs)
  claim never panics

  // The level is lowest if the total is as low as can be, and two of the pools take all they can.
  claim -(total_runs + 2 * pool_runs) * longest <= result <= longest

  // The gaps between usually outnumber the others, and so leave only a level or two to try.
  var levels = Span { low: 1, high: min(total, longest) }
  if between.shares > 0 {
    least = total - before.totals.high - after.totals.high
    most = total - before.totals.low - after.totals.low
    if least >= between.totals.low { levels = levels.from(least / between.shares + 1) }
    if most <= between.totals.high { levels = levels.up_to(most / between.shares) }
  }

  too_high = levels.first_where(level => {
    before.filled_to(level) + between.filled_to(level) + after.filled_to(level) > total
  })

  too_high - 1
}

fn Pool.filled_to(self, level: Int) -> Int {
  claim result == @total_at(level)

  Int(max(min(i128(level) * @shares, @totals.high), @totals.low))
}

fn Pool.squares_at(self, level: Int) -> i128 {
  proved require @is_sound()
  claim never panics
  claim result == shared_squares(@total_at(level), @shares)
  claim 0 <= result <= 10_000 * longest * longest

  if @shares == 0 { 0 } else { even_squares(@filled_to(level), @shares) }
}

spec fn Pool.total_at(self, level: Int) -> Int {
  max(min(level * @shares, @totals.high), @totals.low)
}

// Each unit that's added to a pool costs at least as much as raising a share from the level does,
// and each that's taken away saves no more.
proof fn level_is_cheapest(pool: Pool, level: Int, total: Int) {
  spec filled = pool.total_at(level)

  require pool.is_sound()

  claim if pool.totals.holds(total) {
    shared_squares(filled, pool.shares) + (2 * level + 1) * (total - filled)
      <= shared_squares(total, pool.shares)
  }

  if pool.shares > 0 and pool.totals.holds(total) {
    small = filled.floor_div(pool.shares)

    // One line is exact where the pool is filled to, and is too low at any other total.
    tangent_touches(small, filled, pool.shares)
    tangent_is_below(small, total, pool.shares)
    prove (small - level) * (total - filled) >= 0
  }
}
