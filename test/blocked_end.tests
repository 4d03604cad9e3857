// A stretch that leaves no room for an item between it and an end of an open run.
import random
import spacing { End, Opening, Problem, Request, Stretch, lay_out }
import ./common { expect_harmless, fence, message, problem_of, stretch, up_to }
import ./model
import ./samples { request_with_long_stretches }

fn problem_with(forbidden: [Stretch]) -> Problem? { problem_of(Request { ..fence, forbidden }) }

fn expect_blocks(named: Stretch, which_end: End, gap: Int) {
  expect problem_with([named]) == Problem.stretch_blocks_end(named, which_end, gap)
}

test "a stretch over an end is refused with the gap that's needed there" {
  expect message(Request { ..fence, forbidden: [Stretch { from: 19_000, to: 30_000 }] })
    == "the forbidden stretch from 19000 to 30000 blocks the end, and needs an end gap of 1001"
  expect message(Request { ..fence, forbidden: [Stretch { from: 0, to: 3_000 }] })
    == "the forbidden stretch from 0 to 3000 blocks the start, and needs a start gap of 3001"
}

test "the gap that's given is the first that gets a layout" {
  lake = stretch(19_000, 30_000)
  request = Request { ..fence, forbidden: [lake] }
  expect problem_of(Request { ..request, end_gap: up_to(each(0, 1_000)) })
    == Problem.stretch_blocks_end(lake, :end, 1_001)

  positions = lay_out(Request { ..request, end_gap: up_to(1_001) }).positions
  expect positions.size == 9 and positions.last() == 18_899
}

test "a stretch is only too wide once an item fits between it and the end" {
  expect_blocks(stretch(100, 3_000), :start, 3_001)
  expect problem_with([stretch(101, 3_000)]) == Problem.stretch_too_wide(stretch(101, 3_000), 2_901)
  expect_blocks(stretch(17_000, 19_900), :end, 3_001)
  expect problem_with([stretch(17_000, 19_899)])
    == Problem.stretch_too_wide(stretch(17_000, 19_899), 2_901)
}

test "a stretch can block an end however short it is" {
  expect_blocks(stretch(100, 500), :start, 501)
  expect_blocks(stretch(0, 0), :start, 1)
  expect_blocks(stretch(20_000, 20_000), :end, 1)
}

test "a stretch with no room for an item on either side isn't named" {
  expect problem_with([each(stretch(0, 20_000), stretch(100, 19_900))]) == Problem.nothing_fits
  expect_blocks(stretch(100, 19_899), :start, 19_900)
  expect_blocks(stretch(101, 19_900), :end, 19_900)
}

test "a stretch that's too wide is named first, and so is a required item or an opening" {
  bank = stretch(0, 3_000)
  pond = stretch(8_000, 11_000)
  expect problem_with([bank, pond]) == Problem.stretch_too_wide(pond, 3_002)

  request = Request { ..fence, forbidden: [bank] }
  expect problem_of(Request { ..request, required: [0] }) == Problem.required_is_forbidden(0, bank)

  gate = Opening { width: 1_000, from: 1_000, to: 2_000 }
  expect problem_of(Request { ..request, openings: [gate] }) == Problem.opening_has_no_place(gate)
}

test "of several that block an end, the lowest from is named, and then the lowest to" {
  bank = stretch(0, 3_000)
  var forbidden: List<Stretch> = [stretch(19_000, 30_000), bank]
  if each(false, true) { forbidden += [stretch(0, 3_001), stretch(1, 200)] }
  if each(false, true) { forbidden.reverse() }
  expect problem_with(forbidden) == Problem.stretch_blocks_end(bank, :start, 3_001)
}

test "a stretch is judged by its own end's limit, whatever the count or the symmetry" {
  bank = stretch(0, 3_000)
  request = Request { ..fence, forbidden: [bank], count: each(none, some(3)), is_symmetric: true }
  expect problem_of(Request { ..request, end_gap: up_to(4_000) })
    == Problem.stretch_blocks_end(bank, :start, 3_001)
  expect lay_out(Request { ..request, start_gap: up_to(4_000) }) fails :nothing_fits
}

test "an opening doesn't excuse a stretch if a post beside it would be off the run" {
  gate = Opening { width: 4_000, from: 0, to: 20_000 }
  edge = each(stretch(100, 3_100), stretch(16_900, 19_900))
  expect problem_of(Request { ..fence, forbidden: [edge], openings: [gate] })
    == Problem.stretch_blocks_end(edge, if edge.from == 100 { :start } else { :end }, 3_101)
}

test "the end gap only has to hold the part of a stretch that's on the run" {
  lake = stretch(19_000, 25_000)
  expect_harmless(Request { ..fence, forbidden: [lake], end_gap: up_to(1_001) })
  expect problem_of(Request { ..fence, forbidden: [lake], end_gap: up_to(1_000) })
    == Problem.stretch_blocks_end(lake, :end, 1_001)
}

test "a stretch blocks an end just when trying each gap there finds none that clears it" (
  seed: u64,
) {
  var rng = random.new(seed)
  for _ in 0..50 {
    var request = request_with_long_stretches(edit rng)
    blocking = request.forbidden.filter(listed => model.blocked_end(request, listed) is not none)
    first = blocking.sorted_by(listed => (listed.from, listed.to)).first()
    rng.shuffle(edit request.forbidden)
    match problem_of(request) {
      some(:stretch_blocks_end(named, which_end, gap)) =>
        expect first == named and model.blocked_end(request, named) == (which_end, gap)
      none | some(:nothing_fits) => expect blocking.is_empty()
      some(other) => expect other is :required_is_forbidden(_, _)
        | :opening_has_no_place(_)
        | :stretch_too_wide(_, _)
    }
  }
}
