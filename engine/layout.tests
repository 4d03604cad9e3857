import ./request { Stretch }

const shelf = Request { length: 30, item_width: 2, gaps: Limits { min: 4, max: 12 } }

fn passes(request: Request, positions: [Int]) -> Bool {
  checked_layout(request, positions) is not none
}

test "gaps are measured from edge to edge" {
  expect checked_layout(shelf, [8, 20])?.gaps == [8, 10, 8]
}

test "a gap may be at a limit, but not past it" {
  expect passes(shelf, [4, 18]) and passes(shelf, [12, 18]) and passes(shelf, [10, 24])
  expect not passes(shelf, each([3, 16], [13, 20], [4, 19], [12, 17], [6, 15], [12, 25]))
}

test "each end has its own limits" {
  flush_start = Request { ..shelf, start_gap: Limits { min: 0, max: 0 } }
  expect passes(flush_start, [0, 10, 20]) and not passes(flush_start, [8, 18, 28])
  flush_end = Request { ..shelf, end_gap: Limits { min: 0, max: 0 } }
  expect passes(flush_end, [8, 18, 28]) and not passes(flush_end, [0, 10, 20])
}

test "a required position has to be hit exactly" {
  request = Request { ..shelf, required: [20] }
  expect passes(request, [8, 20]) and not passes(request, each([8, 19], [8, 21]))
}

test "sharing an edge with a forbidden stretch is touching it" {
  request = Request { ..shelf, forbidden: [Stretch { from: 9, to: 10 }] }
  expect passes(request, [6, 19]) and passes(request, [11, 19])
  expect not passes(request, [each(7..=10), 19])
}

test "items have to be on the run, in order and in different places" {
  marks = Request { length: 10, item_width: 0, gaps: Limits { min: 0, max: 10 } }
  expect passes(marks, [0, 10]) and passes(marks, [])
  expect not passes(marks, each([5, 5], [6, 5], [-1, 5], [5, 11], [5, Int.max_value()]))
}

test "a count that's set has to be met" {
  expect passes(Request { ..shelf, count: 2 }, [8, 20])
  expect not passes(Request { ..shelf, count: each(1, 3) }, [8, 20])
}

test "a closed run's last gap, items and stretches all wrap around" {
  ring = Request { ..shelf, shape: :closed }
  expect checked_layout(ring, [9, 18, 29])?.gaps == [7, 9, 8]
  expect not passes(ring, each([], [9, 18, 30], [6, 12, 18]))
  expect not passes(Request { ..ring, forbidden: [Stretch { from: 1, to: 2 }] }, [9, 18, 29])
  expect not passes(Request { ..ring, forbidden: [Stretch { from: 28, to: 3 }] }, [3, 12, 22])
  expect passes(Request { ..ring, forbidden: [Stretch { from: 28, to: 3 }] }, [4, 12, 22])
}

test "a symmetric layout is the same from both directions" {
  mirrored = Request { ..shelf, is_symmetric: true }
  expect passes(mirrored, each([8, 20], [7, 21])) and not passes(mirrored, [8, 21])
  ring = Request { ..mirrored, shape: :closed }
  expect passes(ring, each([4, 14, 24], [9, 19, 29])) and not passes(ring, [0, 10, 20])
  expect passes(Request { ..ring, item_width: 0 }, [0, 10, 20])
}

const gated = Request { ..shelf, openings: [Opening { width: 14, from: 6, to: 22 }] }

fn passes_with(request: Request, positions: [Int], openings: [(Int, Int)]) -> Bool {
  placements = openings.map(((start, gap_index)) => Placement { start, gap_index })
  checked_layout(request, positions, placements) is not none
}

test "an opening is a gap of just its width, inside its range, and where it's said to be" {
  expect passes_with(gated, [4, 20], [(6, 1)]) and passes_with(gated, [6, 22], [(8, 1)])
  expect not passes_with(gated, [7, 23], [(9, 1)])
  expect not passes_with(gated, [4, each(19, 21)], [(6, 1)])
  expect not passes_with(gated, [4, 20], [each((7, 1), (6, 0), (6, 2), (6, -1))])
  expect not passes(gated, [8, 20])
}

test "an opening is never an end gap, and lets no other gap off its limits" {
  wide = Request { ..shelf, length: 48, openings: [Opening { width: 14, from: 0, to: 48 }] }
  expect passes_with(wide, [4, 20, 34], [(6, 1)])
  expect not passes_with(wide, [4, 20, 36], [(6, 1)])
  ends = Request { ..wide, end_gap: Limits { min: 0, max: 20 } }
  expect not passes_with(ends, [4, 18, 32], [(34, 3)])
}

test "a symmetric layout's opening has to face an opening" {
  left = Opening { width: 6, from: 0, to: 15 }
  request = Request { ..shelf, is_symmetric: true, openings: [left] }
  expect not passes_with(request, [6, 14, 22], [(8, 1)])
  pair = Request { ..request, openings: [Opening { width: 6, from: 15, to: 30 }, left] }
  expect passes_with(pair, [6, 14, 22], [(16, 2), (8, 1)])
}

test "an opening on a closed run begins below its length" {
  ring = Request { ..shelf, shape: :closed, openings: [Opening { width: 14, from: 25, to: 15 }] }
  expect passes_with(ring, [15, 29], [(1, 1)]) and not passes_with(ring, [15, 29], [(31, 1)])
  expect passes_with(ring, [9, 23], [(25, 1)]) and not passes_with(ring, [8, 22], [(24, 1)])
}
