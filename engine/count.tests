import ./obstacles { track_for }
import ./request { Limits, Stretch }
import ./route { routes_for }

const shelf = Request { length: 100, item_width: 2, gaps: Limits { min: 10, max: 24 } }

fn chosen(request: Request) -> Int? {
  choose_count(request, track_for(request), routes_for(request))
}

test "one unit too long takes another item" {
  expect chosen(Request { ..shelf, length: 102 }) == 3
  expect chosen(Request { ..shelf, length: 103 }) == 4
}

test "a run that's no longer than a gap needs no items" {
  expect chosen(Request { ..shelf, length: 24 }) == 0
  expect chosen(Request { ..shelf, length: 24, required: [11] }) == 1
}

test "an obstacle or a required position can cost an item" {
  expect chosen(shelf) == 3
  expect chosen(Request { ..shelf, forbidden: [Stretch { from: 50, to: 50 }] }) == 4
  expect chosen(Request { ..shelf, required: [10] }) == 4
}

test "the longest step isn't always the right one" {
  // From 24, the required position is too near.
  expect chosen(Request { ..shelf, required: [30] }) == 4
}

test "an obstacle that no gap can cross ends the search at once, however long the run is" {
  request = Request {
    length: 1_000_000_000_000_000,
    item_width: 0,
    gaps: Limits { min: 0, max: 100_000_000_000_000 },
    forbidden: [Stretch { from: 500_000_000_000_000, to: 600_000_000_000_000 }],
  }

  expect chosen(request) is none
}

test "a count that's set is kept if it fits" {
  count = each(0..10)
  expect chosen(Request { ..shelf, count }) == if 3 <= count <= 7 { some(count) } else { none }
}

test "an absurd count is turned down at once" {
  long = Request { ..shelf, length: 1_000_000_000_000_000 }
  expect chosen(Request { ..long, count: each(1_000_000_000_000, 1 << 56) }) is none
}
