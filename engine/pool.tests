import random { Rng }

fn small_pool(edit rng: Rng) -> Pool {
  shares = rng.below(5)
  low = rng.below(5 * shares + 1)
  Pool { shares, totals: Span { low, high: low + rng.below(4 * shares + 1) } }
}

fn squares_of(pool: Pool, total: Int) -> i128 {
  if pool.shares == 0 { 0 } else { even_squares(total, pool.shares) }
}

// That it's no more than any of them is proved.
test "the least squares are those of some way to divide the total" (seed: u64) {
  var rng = random.new(seed), least = Map<Int, i128>()
  (a, b, c) = (small_pool(edit rng), small_pool(edit rng), small_pool(edit rng))
  for x in a.totals.low..=a.totals.high {
    for y in b.totals.low..=b.totals.high {
      for z in c.totals.low..=c.totals.high {
        squares = squares_of(a, x) + squares_of(b, y) + squares_of(c, z)
        least[x + y + z] = min(squares, least.get(x + y + z) else squares)
      }
    }
  }

  for total, squares in least { expect least_squares(a, b, c, total) == squares }
}
