// Which stretch is named as too wide to cross.
import random
import spacing { Opening, Problem, Request, Stretch, lay_out }
import ./common { expect_harmless, fence, problem_of, ring, stretch, up_to }
import ./model
import ./samples { request_with_long_stretches }

const pond = Stretch { from: 8_000, to: 11_000 }

fn expect_named(request: Request, named: Stretch, gap: Int) {
  expect problem_of(request) == Problem.stretch_too_wide(named, gap)
}

test "a pond is named with the gap that it needs, whatever the count or the symmetry" {
  plain = each(fence, Request { ..fence, count: 10 }, Request { ..fence, is_symmetric: true })
  expect_named(Request { ..plain, forbidden: [pond] }, pond, 3_002)
}

test "a stretch is too wide once it needs a unit more than the largest gap" {
  positions = lay_out(Request { ..fence, forbidden: [stretch(8_000, 10_398)] }).positions
  expect positions.size == 10 and positions.has(7_899) and positions.has(10_399)

  wider = stretch(8_000, 10_399)
  expect_named(Request { ..fence, forbidden: [wider] }, wider, 2_401)
}

test "a stretch over a closed run's starting point is measured that way around" {
  across = stretch(11_000, 2_000)
  expect_named(Request { ..ring, forbidden: [across] }, across, 3_002)
  expect_harmless(Request { ..ring, forbidden: [stretch(11_000, 1_398)] })
}

test "of several that are too wide, the lowest from is named, and then the lowest to" {
  first = stretch(3_000, 5_500)
  var forbidden: List<Stretch> = [stretch(14_000, 17_000), first]
  if each(false, true) { forbidden.push(stretch(3_000, 6_000)) }
  if each(false, true) { forbidden.reverse() }
  expect_named(Request { ..fence, forbidden }, first, 2_502)
}

test "a stretch over the starting point is ranked by its from, as it was listed" {
  first = stretch(3_000, 5_500)
  expect_named(Request { ..ring, forbidden: [stretch(11_000, 2_000), first] }, first, 2_502)
}

test "no stretch is named if each could be crossed by itself" {
  expect lay_out(
    each(
      Request { ..fence, forbidden: [stretch(8_000, 9_500), stretch(9_400, 11_000)] },
      Request { ..fence, forbidden: [stretch(7_100, 7_900)], count: 5 },
      Request { ..fence, forbidden: [stretch(8_000, 10_000)], is_symmetric: true },
    )
  ) fails :nothing_fits
}

test "a mistake, a required item that's forbidden and an opening with no place come first" {
  request = Request { ..fence, forbidden: [pond] }
  expect lay_out(Request { ..request, standard_gap: 9 }) fails :standard_outside_limits(9)
  expect lay_out(Request { ..request, required: [9_000] }) fails :required_is_forbidden(
    9_000,
    Stretch { from: 8_000, to: 11_000 },
  )

  gate = Opening { width: 1_000, from: 2_000, to: 3_000 }
  expect lay_out(Request {
    ..request,
    required: [2_500],
    openings: [gate],
  }) fails :opening_has_no_place(Opening { width: 1_000, from: 2_000, to: 3_000 })
}

test "a stretch that an opening can hold isn't too wide" {
  bridge = Opening { width: 3_002, from: each(7_999, 3_000), to: each(11_001, 13_000) }
  request = Request { ..fence, forbidden: [pond], openings: [bridge] }
  expect_harmless(request)

  marsh = stretch(14_000, 17_000)
  expect_named(Request { ..request, forbidden: [pond, marsh] }, marsh, 3_002)
}

test "an opening that's too narrow for a stretch, or can't reach past it, doesn't excuse it" {
  gate = each(
    Opening { width: 3_001, from: 1_000, to: 19_000 },
    Opening { width: 4_000, from: 1_000, to: 11_000 },
    Opening { width: 4_000, from: 8_000, to: 19_000 },
  )

  expect_named(Request { ..fence, forbidden: [pond], openings: [gate] }, pond, 3_002)
}

test "an opening over a closed run's starting point can hold a stretch on either side of it" {
  bridge = Opening { width: 3_002, from: 8_000, to: 4_000 }
  water = each(stretch(8_500, 11_500), stretch(11_000, 2_000), stretch(500, 3_500))
  expect_harmless(Request { ..ring, forbidden: [water], openings: [bridge] })
}

test "a stretch is only too wide for the start gap if that can't reach past it" {
  bank = stretch(500, 3_500)
  expect_harmless(Request { ..fence, forbidden: [bank], start_gap: up_to(3_501) })
  expect_named(Request { ..fence, forbidden: [bank], start_gap: up_to(3_500) }, bank, 3_002)
}

test "a stretch that's past the end, or on a run that needs no items, isn't too wide" {
  expect_harmless(Request { ..fence, forbidden: [stretch(each(20_001, 30_000), 40_000)] })
  expect_harmless(Request { ..ring, shape: :open, length: 2_400, forbidden: [stretch(0, 9_000)] })
}

test "the gap that's needed may be more than a Distance can hold" {
  sea = stretch(0, 1_000_000_000_000_000)
  expect_named(Request { ..ring, length: sea.to, forbidden: [sea] }, sea, 1_000_000_000_000_002)
  expect lay_out(Request { ..fence, forbidden: [sea] }) fails :nothing_fits
}

test "a stretch is too wide just when trying every gap finds none that holds it" (seed: u64) {
  var rng = random.new(seed)
  for _ in 0..50 {
    var request = request_with_long_stretches(edit rng)
    stuck = request.forbidden.filter(listed => model.is_too_wide(request, listed))
    first = stuck.sorted_by(listed => (listed.from, listed.to)).first()
    rng.shuffle(edit request.forbidden)
    match problem_of(request) {
      some(:stretch_too_wide(named, gap)) =>
        expect first == named and gap == model.gap_to_cross(request, named)
      none | some(:stretch_blocks_end(_, _, _) | :nothing_fits) => expect stuck.is_empty()
      some(other) => expect other is :required_is_forbidden(_, _) | :opening_has_no_place(_)
    }
  }
}
