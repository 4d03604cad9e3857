test even_squares {
  0, 3                         => 0
  9, 3                         => 27
  11, 3                        => 41
  1_000_000_000_000_000, 1_000 => 1_000_000_000_000_000_000_000_000_000
}

test "one more standard gap outweighs any unevenness" {
  expect Cost { off_standard: 1, squares: 1_000_000 } < Cost { off_standard: 2, squares: 0 }
}
