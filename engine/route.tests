import ./request { Limits, Stretch }

// Each route costs a search of the whole run.
test "a closed run has one route for each place where a stretch ends, however many end there" {
  drain = Stretch { from: 10, to: 12 }
  request = Request {
    length: 100,
    shape: :closed,
    item_width: 0,
    gaps: Limits { min: 10, max: 30 },
    forbidden: [drain, Stretch { from: 95, to: 99 }, drain, Stretch { from: 5, to: 12 }],
  }

  expect routes_for(request).map(route => route.first.low) == [0, 13]
}
