fn prospect(squares: Int, off_standard: Int) -> Prospect {
  Prospect { bound: Cost { squares }, off_standard }
}

test "the lowest bounds are kept, in their own order" {
  prospects = [5, 9, 1, 7, 3].map(squares => prospect(squares, 0))
  expect shortlist(prospects, 3) == [0, 2, 4]
  expect shortlist(prospects[..2], 3) == [0, 1]
}

test "most ties that are kept have the fewest gaps off the standard, and some have the most" {
  expect shortlist(List.filled_by(20, i => prospect(4, i)), 8) == [0, 1, 2, 3, 4, 5, 18, 19]
  expect shortlist(List.filled_by(20, i => prospect(4, 20 - i)), 8)
    == [0, 1, 14, 15, 16, 17, 18, 19]
}

test "every place is filled, and no lower bound is passed over" (numbers: List<u8>, drawn: u8) {
  prospects = numbers.map(number => prospect(number % 4, number / 4))
  places = 1 + drawn % 20
  kept = shortlist(prospects, places).map(i => prospects[i].bound)
  expect kept.sorted() == prospects.map(it => it.bound).sorted().first_items(places)
}
