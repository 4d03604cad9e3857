import random
import spacing { Limits, Request, Shape, lay_out }
import ./model { Score }
import ./pair_by_pair
import ./unit_by_unit
import ./samples {
  long_request, long_symmetric_request, small_request, tiny_request, with_facing_openings,
  with_openings,
}

// Returns whether the request has a layout.
fn expect_best(request: Request) -> Bool { expect_score(request, model.best_score(request)) }

fn expect_score(request: Request, best: Score?) -> Bool {
  layout = lay_out(request) catch _ {
    expect best is none
    return false
  }

  chosen = layout.openings.map(placed => placed.gap_index)
  expect model.layout_at(request, layout.positions, chosen) == layout
  expect model.score_of(request, layout) == best
  true
}

test "a tiny run gets the best of all its layouts, or has none" (seed: u64) {
  var rng = random.new(seed)
  for _ in 0..20 { _ = expect_best(tiny_request(edit rng)) }
}

// Random samples seldom have several of these zeros at once.
test "every run of up to four units gets the best of its layouts, or has none" {
  limits = [(0, 0), (0, 1), (1, 1), (0, 4)].map(((min, max)) => Limits { min, max })
  ends = each(none, some(limits[0]), some(limits[3]))
  shape: Shape = if ends is none { each(Shape.all) } else { :open }
  plain = Request {
    length: each(0..=4),
    shape,
    item_width: each(0..=2),
    gaps: limits[0],
    start_gap: ends,
    end_gap: ends,
  }

  for gaps in limits {
    for count in [none, some(0), some(1), some(2), some(3)] {
      for standard_gap in [none, some(gaps.min)] {
        _ = expect_best(Request { ..plain, gaps, count, standard_gap })
        _ = expect_best(Request { ..plain, gaps, count, standard_gap, is_symmetric: true })
      }
    }
  }
}

test "a small run gets the best of all its layouts, or has none" (seed: u64) {
  var rng = random.new(seed)
  for _ in 0..5 { _ = expect_best(small_request(edit rng)) }
}

test "a long run gets the score that working unit by unit finds" (seed: u64) {
  var rng = random.new(seed)
  request = long_request(edit rng)
  _ = expect_score(request, unit_by_unit.best_score(request))
}

test "a long symmetric run gets the score that working pair by pair finds" (seed: u64) {
  var rng = random.new(seed)
  for _ in 0..3 {
    request = long_symmetric_request(edit rng)
    _ = expect_score(request, pair_by_pair.best_score(request))
  }
}

test "working pair by pair finds the same score as trying every layout" (seed: u64) {
  var rng = random.new(seed)
  for _ in 0..3 {
    request = Request { ..small_request(edit rng), is_symmetric: true }
    best = model.best_score(request)
    if best?.count != 0 { expect pair_by_pair.best_score(request) == best }
  }
}

test "the long symmetric samples have each kind of layout" {
  var rng = random.new(1), kinds = Set<(Shape, Bool, Bool)>()
  for _ in 0..200 {
    request = long_symmetric_request(edit rng)
    layout = lay_out(request) catch _ { continue }
    doubled_centers = layout.positions.map(at => 2 * at + request.item_width)
    is_on_start = request.shape is :closed
      and (doubled_centers.has(0) or doubled_centers.has(2 * request.length))
    kinds.add((request.shape, is_on_start, doubled_centers.has(request.length)))
  }

  // An item or a gap can be at the middle of either shape, and at the start of a closed run.
  expect kinds.size == 6
}

test "the samples have both requests that fit and requests that don't" {
  var rng = random.new(1), tiny_fits = 0, small_fits = 0
  for _ in 0..200 {
    if expect_best(tiny_request(edit rng)) { tiny_fits += 1 }
    if expect_best(small_request(edit rng)) { small_fits += 1 }
  }

  expect 40 <= tiny_fits <= 160 and 40 <= small_fits <= 160
}

test "a tiny or small run with openings gets the best of all its layouts, or has none" (seed: u64) {
  var rng = random.new(seed)
  for i in 0..20 {
    plain = if i < 19 { tiny_request(edit rng) } else { small_request(edit rng) }
    _ = expect_best(with_openings(edit rng, plain, 3))
  }
}

test "a long run with openings gets the score that working unit by unit finds" (seed: u64) {
  var rng = random.new(seed)
  request = with_openings(edit rng, long_request(edit rng), 4)
  _ = expect_score(request, unit_by_unit.best_score(request))
}

test "a small run with facing openings gets the best of all its layouts, or has none" (seed: u64) {
  var rng = random.new(seed)
  for i in 0..10 {
    plain = if i < 9 { tiny_request(edit rng) } else { small_request(edit rng) }
    request = with_facing_openings(edit rng, plain)
    best = model.best_score(request)
    _ = expect_score(request, best)
    expect pair_by_pair.best_score(request) == best or best?.count == 0
  }
}

test "a long run with facing openings gets the score that working pair by pair finds" (seed: u64) {
  var rng = random.new(seed)
  for _ in 0..3 {
    request = with_facing_openings(edit rng, long_symmetric_request(edit rng))
    _ = expect_score(request, pair_by_pair.best_score(request))
  }
}

test "the samples with facing openings have them in pairs, and on each end of the axis" {
  var rng = random.new(1), kinds = Set<(Shape, Bool, Bool, Bool)>()
  for _ in 0..400 {
    request = with_facing_openings(edit rng, long_symmetric_request(edit rng))
    layout = lay_out(request) catch _ { continue }
    doubled_centers =
      layout.openings.map(placed => 2 * placed.start + layout.gaps[placed.gap_index])
    kinds.add(
      (
        request.shape,
        doubled_centers.any(center => center < request.length),
        doubled_centers.has(request.length),
        doubled_centers.has(2 * request.length),
      )
    )
  }

  // With none of the three there'd be no openings, and an open run has none at its start.
  expect kinds.count(kind => kind.1 or kind.2 or kind.3) == 10
}

test "the samples with openings have both requests that fit and requests that don't" {
  var rng = random.new(1), fits = 0
  for _ in 0..200 {
    _ = lay_out(with_openings(edit rng, small_request(edit rng), 3)) catch _ { continue }
    fits += 1
  }

  expect 40 <= fits <= 160
}
