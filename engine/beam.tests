fn costs(squares: [Int]) -> List<Cost> { squares.map(it => Cost { squares: it }) }

test "the lowest bounds are kept, in their own order" {
  expect shortlist(costs([5, 9, 1, 7, 3]), 3) == [0, 2, 4]
  expect shortlist(costs([5, 9]), 3) == [0, 1]
}

test "the places that are left are spread among the ties, out to both extremes" {
  expect shortlist(costs(List.filled(10, 4)), 4) == [0, 3, 6, 9]
  expect shortlist(costs([9, 4, 4, 1, 4, 4, 4, 9]), 3) == [1, 3, 6]
  expect shortlist(costs([4, 4, 1, 4]), 2) == [0, 2]
}
