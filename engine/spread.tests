fn spread(original: [Int], blocked: [Span], stops: [Int]) -> List<Int> {
  track = Track.new(Span { low: 1, high: 20 }, Span { low: 0, high: 100 }, blocked, stops)
  var path = copy original
  spread_spare_units(track, edit path)
  path
}

test "each even part is spread by itself" {
  expect spread([0, 7, 14, 22, 30, 42, 54, 67], [], []) == [0, 8, 15, 23, 30, 42, 55, 67]
}

test "an item at a stop stays there" {
  expect spread([0, 7, 14, 22, 30], [], [14]) == [0, 7, 14, 22, 30]
}

test "a part stays as it was if spreading it would hit an obstacle" {
  expect spread([0, 7, 14, 22, 30], [Span.only(15)], []) == [0, 7, 14, 22, 30]
}

test "each side of an item that's against an obstacle is spread by itself" {
  obstacle = Span { low: 31, high: 33 }
  expect spread([0, 7, 14, 22, 30, 38, 46, 54, 62, 70, 78, 86, 94], [obstacle], [])[..5]
    == [0, 8, 15, 23, 30]
}
