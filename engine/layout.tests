import ./request { Stretch }

const shelf = Request { length: 30, item_width: 2, gaps: Limits { min: 4, max: 12 } }

fn passes(request: Request, positions: [Int]) -> Bool {
  checked_layout(request, positions) is not none
}

test "gaps are measured from edge to edge" {
  expect checked_layout(shelf, [8, 20])?.gaps == [8, 10, 8]
}

test "a gap may be at a limit, but not past it" {
  expect passes(shelf, [4, 18]) and passes(shelf, [12, 18]) and passes(shelf, [10, 24])
  expect not passes(shelf, each([3, 16], [13, 20], [4, 19], [12, 17], [6, 15], [12, 25]))
}

test "each end has its own limits" {
  flush_start = Request { ..shelf, start_gap: Limits { min: 0, max: 0 } }
  expect passes(flush_start, [0, 10, 20]) and not passes(flush_start, [8, 18, 28])
  flush_end = Request { ..shelf, end_gap: Limits { min: 0, max: 0 } }
  expect passes(flush_end, [8, 18, 28]) and not passes(flush_end, [0, 10, 20])
}

test "a required position has to be hit exactly" {
  request = Request { ..shelf, required: [20] }
  expect passes(request, [8, 20]) and not passes(request, each([8, 19], [8, 21]))
}

test "sharing an edge with a forbidden stretch is touching it" {
  request = Request { ..shelf, forbidden: [Stretch { from: 9, to: 10 }] }
  expect passes(request, [6, 19]) and passes(request, [11, 19])
  expect not passes(request, [each(7..=10), 19])
}

test "items have to be on the run, in order and in different places" {
  marks = Request { length: 10, item_width: 0, gaps: Limits { min: 0, max: 10 } }
  expect passes(marks, [0, 10]) and passes(marks, [])
  expect not passes(marks, each([5, 5], [6, 5], [-1, 5], [5, 11], [5, Int.max_value()]))
}

test "a count that's set has to be met" {
  expect passes(Request { ..shelf, count: 2 }, [8, 20])
  expect not passes(Request { ..shelf, count: each(1, 3) }, [8, 20])
}

test "a closed run's last gap, items and stretches all wrap around" {
  ring = Request { ..shelf, shape: :closed }
  expect checked_layout(ring, [9, 18, 29])?.gaps == [7, 9, 8]
  expect not passes(ring, each([], [9, 18, 30], [6, 12, 18]))
  expect not passes(Request { ..ring, forbidden: [Stretch { from: 1, to: 2 }] }, [9, 18, 29])
  expect not passes(Request { ..ring, forbidden: [Stretch { from: 28, to: 3 }] }, [3, 12, 22])
  expect passes(Request { ..ring, forbidden: [Stretch { from: 28, to: 3 }] }, [4, 12, 22])
}

test "a symmetric layout is the same from both directions" {
  mirrored = Request { ..shelf, is_symmetric: true }
  expect passes(mirrored, each([8, 20], [7, 21])) and not passes(mirrored, [8, 21])
  ring = Request { ..mirrored, shape: :closed }
  expect passes(ring, each([4, 14, 24], [9, 19, 29])) and not passes(ring, [0, 10, 20])
  expect passes(Request { ..ring, item_width: 0 }, [0, 10, 20])
}
