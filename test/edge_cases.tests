// Answers at the edges of the rules, as the owner listed them.
import spacing { Limits, Opening, Problem, Request, lay_out }
import ./common { fence, flush, problem_of, rails, ring, stretch, up_to }
import ./model { score_of }

fn open_run(length: Int) -> Request { Request { length, item_width: 100, gaps: rails } }

test "a short run has no items, unless an end gap can't be that long" {
  empty = lay_out(open_run(2_000))
  expect empty.positions.is_empty() and empty.gaps == [2_000]

  single = lay_out(Request { ..open_run(2_000), end_gap: up_to(1_999) })
  expect single.positions == [950] and single.gaps == [950, 950]
}

test "the shortest rings have one item, and then two" {
  single = lay_out(Request { ..ring, length: 2_500 })
  expect single.positions == [0] and single.gaps == [2_400]

  pair = lay_out(Request { ..ring, length: 2_502 })
  expect pair.positions == [0, 1_251] and pair.gaps == [1_151, 1_151]
}

test "a stretch that leaves no room for an item on a ring is still too wide" {
  moat = stretch(0, 11_899)
  request = Request { ..ring, forbidden: [moat] }
  expect problem_of(request) == Problem.stretch_too_wide(moat, 11_901)
  expect lay_out(Request { ..request, gaps: Limits { min: 900, max: 11_901 } }) fails :nothing_fits
}

test "a stretch that leaves just enough room on a ring gets a gap that can be used" {
  moat = stretch(0, 11_898)
  request = Request { ..ring, forbidden: [moat] }
  expect problem_of(request) == Problem.stretch_too_wide(moat, 11_900)
  expect lay_out(Request { ..request, gaps: Limits { min: 900, max: 11_900 } }).positions
    == [11_899]
}

test "a symmetric ring can have an item centered on its starting point, and not one at 0" {
  symmetric = Request { ..ring, is_symmetric: true }
  expect lay_out(Request { ..symmetric, required: [0] }) fails :nothing_fits

  layout = lay_out(Request { ..symmetric, required: [11_950] })
  expect layout.positions == [2_350, 4_750, 7_150, 9_550, 11_950]
  expect layout.gaps == [2_300, 2_300, 2_300, 2_300, 2_300]
}

test "a ring's last gap takes what the standard ones leave" {
  layout = lay_out(Request { ..ring, standard_gap: 2_400 })
  expect layout.positions == [0, 2_500, 5_000, 7_500, 10_000] and layout.gaps.last() == 1_900
}

test "the end gaps count toward the standard like any other" {
  layout = lay_out(Request { ..open_run(10_000), standard_gap: 2_000 })
  expect layout.positions.size == 4
  expect layout.gaps.sorted() == [1_600, 2_000, 2_000, 2_000, 2_000]
}

test "two ponds take two openings, and neither is named if one opening could cross either" {
  ponds = Request { ..fence, forbidden: [stretch(4_000, 6_500), stretch(13_000, 15_500)] }
  bridge = Opening { width: 3_000, from: 0, to: 20_000 }
  expect lay_out(Request { ..ponds, openings: [bridge] }) fails :nothing_fits

  request = Request {
    ..ponds,
    openings: [Opening { ..bridge, to: 10_000 }, Opening { ..bridge, from: 10_000 }],
  }

  layout = lay_out(request)
  expect layout.positions.size == 10 and layout.openings[0].start == 3_999
  expect score_of(request, layout).squares == 24_143_022
}

test "in a symmetric layout, the start gap has to match an end gap that clears a stretch" {
  request = Request {
    ..open_run(20_000),
    end_gap: up_to(1_001),
    forbidden: [stretch(19_000, 30_000)],
    is_symmetric: true,
  }

  expect lay_out(Request { ..request, start_gap: flush }) fails :nothing_fits

  positions = lay_out(Request { ..request, start_gap: up_to(1_001) }).positions
  expect positions.size == 9
  expect positions[0] == 1_001 and positions[4] == 9_950 and positions[8] == 18_899
}
