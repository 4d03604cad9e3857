// NOTES.md's rules for choosing among layouts that are equally good.
import random
import spacing { Limits, Request, Stretch, lay_out }
import ./common { up_to }
import ./model { score_of }
import ./samples { long_request, small_request, with_facing_openings, with_openings }
import ./unit_by_unit

fn free_to_turn(request: Request) -> Request {
  Request {
    ..request,
    shape: :closed,
    start_gap: none,
    end_gap: none,
    required: [],
    forbidden: request.forbidden.filter(
      stretch => stretch.to <= request.length and stretch.from <= stretch.to
    ),
    is_symmetric: false,
  }
}

test "a closed run has an item at its start if that's as good, or else after a stretch" (
  seed: u64,
) {
  var rng = random.new(seed)
  for _ in 0..10 {
    request = free_to_turn(small_request(edit rng))
    layout = lay_out(request) catch _ { continue }
    if unit_by_unit.best_score(Request { ..request, required: [0] }) == score_of(request, layout) {
      expect layout.positions[0] == 0
    } else {
      expect request.forbidden.any(s => layout.positions.has((s.to + 1) % request.length))
    }
  }
}

fn expect_cuts_last(request: Request, standard: Int) {
  layout = lay_out(request) catch _ { return }
  gaps = if request.shape is :open { layout.gaps[1..layout.gaps.size - 1] } else { layout.gaps[..] }

  // One that's a single unit off is a spare unit, and is spread among the standard ones.
  first_cut = gaps.find_where(gap => (gap - standard).abs() > 1) else return
  expect not gaps[first_cut..].has(standard)
}

test "with nothing in the way, the gaps that are far from standard come last" (seed: u64) {
  var rng = random.new(seed)
  for _ in 0..10 {
    plain = Request { ..long_request(edit rng), required: [], forbidden: [] }
    standard = plain.gaps.min + rng.below(plain.gaps.max - plain.gaps.min + 1)
    request = Request { ..plain, standard_gap: standard }
    expect_cuts_last(request, standard)
  }
}

// So many orders of the gaps tie here that the rough search can't keep them all.
test "they come last among a hundred items too, whatever the limits at the ends" (seed: u64) {
  var rng = random.new(seed)
  ends = List.filled_by(2, _ => [none, some(up_to(rng.below(400)))][rng.below(2)])
  standard = if rng.below(2) == 0 { 238 } else { 120 + rng.below(121) }
  request = Request {
    length: 20_000 + rng.below(250),
    item_width: 10,
    gaps: Limits { min: 120, max: 240 },
    start_gap: ends[0],
    end_gap: ends[1],
    count: if rng.below(4) == 0 { none } else { 82 + rng.below(60) },
    standard_gap: standard,
  }

  expect_cuts_last(request, standard)
}

test "a closed run's layout is the same if its lists are the other way around" {
  ring = Request { length: 100, shape: :closed, item_width: 0, gaps: Limits { min: 10, max: 30 } }
  forbidden: List<Stretch> = [Stretch { from: 0, to: 2 }, Stretch { from: 10, to: 12 }]
  expect lay_out(Request { ..ring, forbidden: forbidden.reversed() })
    == lay_out(Request { ..ring, forbidden })
  expect lay_out(Request { ..ring, required: [50, 0], count: 5 })
    == lay_out(Request { ..ring, required: [0, 50], count: 5 })
}

test "shuffling or repeating what's required and forbidden changes nothing" (seed: u64) {
  var rng = random.new(seed)
  for request in [small_request(edit rng), long_request(edit rng)] {
    layout = lay_out(request) catch _ { continue }
    var required = request.required + request.required.first_items(rng.below(3))
    var forbidden = request.forbidden + request.forbidden.first_items(rng.below(3))
    rng.shuffle(edit required)
    rng.shuffle(edit forbidden)
    expect lay_out(Request { ..request, required, forbidden }) == layout
  }
}

test "the order of the lists moves no item and no opening" (seed: u64) {
  var rng = random.new(seed)
  for request in [
    with_openings(edit rng, small_request(edit rng), 3),
    with_openings(edit rng, long_request(edit rng), 4),
    with_facing_openings(edit rng, long_request(edit rng)),
  ] {
    layout = lay_out(request) catch _ { continue }
    var order = List.filled_by(request.openings.size, i => i)
    rng.shuffle(edit order)
    shuffled = lay_out(Request {
      ..request,
      required: request.required.reversed(),
      forbidden: request.forbidden.reversed(),
      openings: order.map(i => request.openings[i]),
    })

    expect shuffled.positions == layout.positions
    expect shuffled.openings == order.map(i => layout.openings[i])
  }
}
