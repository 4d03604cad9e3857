fn spread(original: [Int], blocked: [Span], stops: [Int]) -> List<Int> {
  track = Track.new(Span { low: 1, high: 20 }, Span { low: 0, high: 100 }, blocked, stops)
  var path = copy original
  spread_spare_units(track, edit path)
  path
}

test "each even part is spread by itself" {
  expect spread([0, 7, 14, 22, 30, 42, 54, 67], [], []) == [0, 8, 15, 23, 30, 42, 55, 67]
}

test "an item at a stop stays there" {
  expect spread([0, 7, 14, 22, 30], [], [14]) == [0, 7, 14, 22, 30]
}

test "an item stays beside the obstacle that its even place is in" {
  expect spread([0, 7, 14, 22, 30], [Span.only(15)], []) == [0, 7, 14, 22, 30]
}

test "each side of an item that's against an obstacle is spread by itself" {
  obstacle = Span { low: 31, high: 33 }
  expect spread([0, 7, 14, 22, 30, 38, 46, 54, 62, 70, 78, 86, 94], [obstacle], [])[..5]
    == [0, 8, 15, 23, 30]
}

test "an item that was beside an obstacle by chance doesn't stay there" {
  bunched = [0, 7, 14, 21, 28, 36, 44, 52, 60]
  expect spread(bunched, [Span.only(27), Span.only(45)], []) == [0, 8, 15, 23, 31, 38, 46, 53, 60]
}

test "the steps after an obstacle are spread with those that follow them" {
  path = [0, 7, 15, 23, 31, 39, 48, 57]
  expect spread(path, [Span.only(24)], []) == [0, 8, 16, 23, 32, 40, 49, 57]
}
