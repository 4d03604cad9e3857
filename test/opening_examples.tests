// Layouts with openings that were worked out by hand.
import spacing { Limits, Opening, Placement, Request, Stretch, lay_out }
import ./common { fence, ring }

const fixed_gate = Opening { width: 3_000, from: 8_100, to: 11_100 }
const sliding_gate = Opening { width: 3_000, from: 6_000, to: 12_000 }

test "a fixed opening is a gap of its own, and may have a required post and cross a drive" {
  request = Request { ..fence, openings: [fixed_gate] }
  layout = lay_out(request)
  expect layout.positions == [0, 2_000, 4_000, 6_000, 8_000, 11_100, 13_300, 15_500, 17_700, 19_900]
  expect layout.openings == [Placement { start: 8_100, gap_index: 5 }] and layout.gaps[5] == 3_000

  drive = Stretch { from: 8_500, to: 10_500 }
  expect lay_out(Request { ..request, required: [8_000], forbidden: [drive] }) == layout
}

test "an opening slides to where it saves a post" {
  request = Request { ..fence, openings: [sliding_gate] }
  layout = lay_out(request)
  expect layout.positions == [0, 2_400, 4_800, 7_200, 10_300, 12_700, 15_100, 17_500, 19_900]
  expect layout.openings == [Placement { start: 7_300, gap_index: 4 }]
  expect lay_out(Request { ..request, count: 8 }) fails :nothing_fits
  expect lay_out(Request { ..request, forbidden: [Stretch { from: 7_000, to: 7_319 }] }).positions
    == [0, 2_440, 4_880, 7_320, 10_420, 12_790, 15_160, 17_530, 19_900]
}

test "two openings may share a post, and are reported in the order that they were listed" {
  wicket = Opening { width: 800, from: 11_200, to: 12_000 }
  layout = lay_out(Request { ..fence, openings: [wicket, fixed_gate] })
  expect layout.positions
    == [0, 2_000, 4_000, 6_000, 8_000, 11_100, 12_000, 13_975, 15_950, 17_925, 19_900]
  expect layout.openings
    == [Placement { start: 11_200, gap_index: 6 }, Placement { start: 8_100, gap_index: 5 }]
}

test "an opening slides to where the most panels are standard" {
  request = Request {
    ..fence,
    length: 12_000,
    gaps: Limits { min: 300, max: 2_000 },
    standard_gap: 1_830,
    openings: [Opening { width: 1_000, from: 3_000, to: 5_500 }],
  }

  layout = lay_out(request)
  expect layout.gaps.sorted() == [0, 0, 1_000, 1_050, 1_830, 1_830, 1_830, 1_830, 1_830]
  expect 3_000 <= layout.openings[0].start <= 4_500
  expect layout.gaps[layout.openings[0].gap_index] == 1_000
}

test "an opening is never the start gap or the end gap" {
  request = Request { ..fence, start_gap: Limits { min: 0, max: 3_000 } }
  expect lay_out(Request {
    ..request,
    openings: [Opening { width: 3_000, from: 0, to: 3_100 }],
  }).positions[..2] == [0, 3_100]
}

test "an opening may lie across a closed run's starting point" {
  layout =
    lay_out(Request { ..ring, openings: [Opening { width: 3_000, from: 10_500, to: 1_500 }] })
  expect layout.positions == [1_500, 3_725, 5_950, 8_175, 10_400]
  expect layout.gaps == [2_125, 2_125, 2_125, 2_125, 3_000]
  expect layout.openings == [Placement { start: 10_500, gap_index: 4 }]
}

test "an opening whose first post ends at a closed run's starting point begins at 0" {
  gate = each(
    Opening { width: 3_000, from: 0, to: 3_000 },
    Opening { width: 3_000, from: 12_000, to: 3_000 },
  )

  expect lay_out(Request { ..ring, openings: [gate] }).openings
    == [Placement { start: 0, gap_index: 4 }]
}

test "a closed run's only item can be both of an opening's posts" {
  layout = lay_out(Request { ..ring, openings: [Opening { width: 11_900, from: 100, to: 12_000 }] })
  expect layout.positions == [0] and layout.gaps == [11_900]
}

const symmetric = Request { ..fence, is_symmetric: true }

test "a symmetric layout's only opening is centered, and no other is added to face it" {
  expect lay_out(Request { ..symmetric, openings: [sliding_gate] }).positions
    == [0, 2_100, 4_200, 6_300, 8_400, 11_500, 13_600, 15_700, 17_800, 19_900]

  off_center = Opening { width: each(3_000, 2_000), from: 2_000, to: 9_000 }
  expect lay_out(Request { ..symmetric, openings: [off_center] }) fails :nothing_fits
}

test "an opening slides to face a fixed one" {
  sliding = Opening { width: 1_000, from: 2_000, to: 8_000 }
  fixed = Opening { width: 1_000, from: 14_000, to: 15_000 }
  layout = lay_out(Request { ..symmetric, openings: [sliding, fixed] })
  expect layout.positions
    == [0, 2_450, 4_900, 6_000, 7_975, 9_950, 11_925, 13_900, 15_000, 17_450, 19_900]
  expect layout.openings
    == [Placement { start: 5_000, gap_index: 3 }, Placement { start: 14_000, gap_index: 8 }]
}

test "a symmetric closed run's opening may be centered on its starting point" {
  gate = Opening { width: 3_000, from: 9_000, to: 4_000 }
  layout = lay_out(Request { ..ring, is_symmetric: true, openings: [gate] })
  expect layout.positions == [1_500, 3_725, 5_950, 8_175, 10_400]
  expect layout.openings == [Placement { start: 10_500, gap_index: 4 }]
}
