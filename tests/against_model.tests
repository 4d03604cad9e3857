import random
import spacing { Request, lay_out }
import ./model { Score }
import ./unit_by_unit
import ./samples { long_request, small_request, tiny_request }

// Returns whether the request has a layout.
fn expect_best(request: Request) -> Bool { expect_score(request, model.best_score(request)) }

fn expect_score(request: Request, best: Score?) -> Bool {
  layout = lay_out(request) catch _ {
    expect best is none
    return false
  }

  expect model.layout_at(request, layout.positions) == layout
  expect model.score_of(request, layout) == best
  true
}

test "a tiny run gets the best of all its layouts, or has none" (seed: u64) {
  var rng = random.new(seed)
  for _ in 0..20 { _ = expect_best(tiny_request(edit rng)) }
}

test "a small run gets the best of all its layouts, or has none" (seed: u64) {
  var rng = random.new(seed)
  for _ in 0..5 { _ = expect_best(small_request(edit rng)) }
}

test "a long run gets the score that working unit by unit finds" (seed: u64) {
  var rng = random.new(seed)
  request = long_request(edit rng)
  _ = expect_score(request, unit_by_unit.best_score(request))
}

test "the samples have both requests that fit and requests that don't" {
  var rng = random.new(1), tiny_fits = 0, small_fits = 0
  for _ in 0..200 {
    if expect_best(tiny_request(edit rng)) { tiny_fits += 1 }
    if expect_best(small_request(edit rng)) { small_fits += 1 }
  }

  expect 40 <= tiny_fits <= 160 and 40 <= small_fits <= 160
}
