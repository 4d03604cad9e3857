// Layouts that were worked out by hand.
import spacing { Limits, Request, Stretch, lay_out }
import ./common { flush, shelf }

const short_fence = Request {
  length: 10_100,
  item_width: 100,
  gaps: Limits { min: 1_000, max: 2_400 },
  start_gap: flush,
  end_gap: flush,
}

test "a fence gets the fewest posts that its longest panel allows" {
  expect lay_out(short_fence).positions == [0, 2_500, 5_000, 7_500, 10_000]
  expect lay_out(short_fence).gaps == [0, 2_400, 2_400, 2_400, 2_400, 0]
  expect lay_out(Request { ..short_fence, length: 10_105 }).gaps
    == [0, 1_901, 1_901, 1_901, 1_901, 1_901, 0]
}

test "an item moves to the nearer side of an obstacle, and the others even out" {
  layout = lay_out(Request { ..shelf, forbidden: [Stretch { from: 48, to: 56 }] })
  expect layout.positions == [21, 45, 72] and layout.gaps == [21, 22, 25, 26]
}

test "each side of a required position is even" {
  expect lay_out(Request { ..shelf, required: [20, 20] }).gaps == [20, 25, 24, 25]
}

test "the end gaps take what the limits leave" {
  wide_ends = Limits { min: 0, max: 45 }
  request = Request {
    ..shelf,
    gaps: Limits { min: 1, max: 6 },
    start_gap: wide_ends,
    end_gap: wide_ends,
  }

  expect lay_out(request).gaps == [45, 6, 45]
}

test "an obstacle that's wider than any gap leaves no layout" {
  expect lay_out(Request {
    ..shelf,
    forbidden: [Stretch { from: 40, to: 69 }],
  }) fails :stretch_too_wide(Stretch { from: 40, to: 69 }, 31)

  expect lay_out(Request { ..shelf, forbidden: [Stretch { from: 40, to: 68 }] }).gaps.has(30)
}

test "a count that's set is used even if fewer would do" {
  expect lay_out(Request { ..shelf, count: 5 }).gaps == [15, 15, 15, 15, 15, 15]
  expect lay_out(Request { ..shelf, count: each(0, 2, 8) }) fails :nothing_fits
}

test "extra items go to the side of a required position that needs them most" {
  request = Request { ..shelf, required: [30], count: 5 }
  expect lay_out(request).gaps == [14, 14, 15, 16, 15, 16]
}

const band = Request {
  length: 120,
  shape: :closed,
  item_width: 4,
  gaps: Limits { min: 10, max: 30 },
}

test "a closed run has as many gaps as items, and starts with an item if it can" {
  expect lay_out(band).positions == [0, 30, 60, 90]
  expect lay_out(band).gaps == [26, 26, 26, 26]
}

test "a closed run turns to miss a stretch over its starting point" {
  layout = lay_out(Request { ..band, forbidden: [Stretch { from: 115, to: 5 }] })
  expect layout.positions == [6, 36, 66, 96] and layout.gaps == [26, 26, 26, 26]
}

test "an item may lie across a closed run's starting point" {
  expect lay_out(Request { ..band, required: [118] }).positions == [28, 58, 88, 118]
}

test "a symmetric layout mirrors what's required and what's forbidden" {
  mirrored = Request { ..shelf, is_symmetric: true }
  expect lay_out(Request { ..mirrored, required: [80] }).positions == [18, 49, 80]
  expect lay_out(Request { ..mirrored, forbidden: [Stretch { from: 72, to: 76 }] }).positions
    == [21, 49, 77]
}

test "symmetry can take another item, when the middle isn't at a whole unit" {
  odd = Request { ..shelf, length: 101 }
  expect lay_out(odd).positions.size == 3
  expect lay_out(Request { ..odd, is_symmetric: true }).gaps == [18, 19, 19, 19, 18]
}

test "a symmetric closed run has an item or a gap centered on its starting point" {
  mirrored = Request { ..band, is_symmetric: true }
  expect lay_out(mirrored).positions == [28, 58, 88, 118]
  expect lay_out(Request { ..mirrored, forbidden: [Stretch { from: 0, to: 1 }] }).positions
    == [13, 43, 73, 103]
}

test "a fence has as many whole panels as it can, and the cut ones come last" {
  panels = Request { ..short_fence, standard_gap: 2_400 }
  expect lay_out(Request { ..panels, length: 11_700 }).gaps
    == [0, 2_400, 2_400, 2_400, 2_400, 1_500, 0]

  // Here a single cut panel would be under the limit, so two share what's left.
  expect lay_out(Request { ..panels, length: 10_700 }).gaps
    == [0, 2_400, 2_400, 2_400, 1_450, 1_450, 0]
}

test "a cut panel moves to where it gets the posts past a drain" {
  drain = Stretch { from: 4_800, to: 5_200 }
  request = Request { ..short_fence, length: 11_700, standard_gap: 2_400, forbidden: [drain] }
  expect lay_out(request).gaps == [0, 2_400, 1_500, 2_400, 2_400, 2_400, 0]
}

test "a standard gap never adds an item" {
  expect lay_out(Request { ..short_fence, standard_gap: 1_900 }).gaps == lay_out(short_fence).gaps
}

test "a standard gap of 0 doesn't put two marks in one place" {
  marks = Request { length: 9, item_width: 0, gaps: Limits { min: 0, max: 9 }, standard_gap: 0 }
  expect lay_out(Request { ..marks, count: 4 }).positions == [0, 3, 6, 9]
}

test "spare units are spread along the run" {
  cuff = Request {
    length: 50,
    shape: :closed,
    item_width: 1,
    gaps: Limits { min: 1, max: 9 },
    count: 8,
  }

  expect lay_out(cuff).gaps == [5, 6, 5, 5, 5, 6, 5, 5]
}

test "marks that can't be apart only fit one at a time" {
  ends = Limits { min: 0, max: 5 }
  marks = Request { length: 6, item_width: 0, gaps: flush, start_gap: ends, end_gap: ends }
  expect lay_out(marks).positions == [3]
  expect lay_out(Request {
    ..marks,
    count: each(2, 3),
    is_symmetric: each(false, true),
  }) fails :nothing_fits
}
