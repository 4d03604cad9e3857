// The search's time and memory go by how many pieces each item has.
import random { Rng }
import ./obstacles { track_for }
import ./request { Limits }
import ./route { routes_for }

// The smallest and largest may each be below, within or above the other gaps' limits.
fn any_limits(edit rng: Rng, unit: Int) -> Limits {
  ends = List.filled_by(2, _ => rng.below(5_000 * unit)).sorted()
  Limits { min: ends[0] * rng.below(2), max: ends[1] }
}

fn empty_run(edit rng: Rng) -> Request {
  unit = [1, 1_000, 1_000_000][rng.below(3)]
  is_open = rng.below(4) > 0
  Request {
    length: 1_000_000 * unit,
    shape: if is_open { :open } else { :closed },
    item_width: rng.below(200) * unit,
    gaps: Limits { min: 1_200 * unit - rng.below(9), max: 2_400 * unit + rng.below(9) },
    start_gap: if is_open { any_limits(edit rng, unit) } else { none },
    end_gap: if is_open { any_limits(edit rng, unit) } else { none },
    is_symmetric: rng.below(3) == 0,
  }
}

// Takes the first items along each route, with no budget, and with an extent that leaves out one
// side.
fn expect_few_pieces(edit rng: Rng, request: Request, most_for: fn(Int) -> Int) {
  track = track_for(request)
  for route in routes_for(request) {
    search = Search { request, track, route, size: 400 }
    middle = (route.first.low + route.first.high) / 2
    side = rng.below(3)
    var candidates = search.first_pieces()
    for i in 0..60 {
      extent = Span {
        low: if side == 1 { middle + i * track.pitch.high } else { route.first.low },
        high: if side == 2 { middle + i * track.pitch.low } else { request.length },
      }

      layer = search.best_pieces(candidates, extent)
      expect layer.size <= most_for(i)
      candidates = search.next_pieces(layer)
    }
  }
}

test "with nothing in the way, a later item has no more pieces than an early one" (seed: u64) {
  var rng = random.new(seed)
  expect_few_pieces(edit rng, empty_run(edit rng), _ => 6)
}

test "a standard gap only adds a few pieces for each number of gaps that are off it" (seed: u64) {
  var rng = random.new(seed), request = empty_run(edit rng)
  request.standard_gap = request.gaps.min + rng.below(request.gaps.max - request.gaps.min + 1)
  expect_few_pieces(edit rng, request, i => 6 * (i + 1))
}

// Any slack here leaves the search to try every order of the gaps.
test "with nothing in the way, the bound for the first item is the best layout's cost" (seed: u64) {
  var rng = random.new(seed), request = empty_run(edit rng)
  gaps = request.gaps
  pitch = gaps.max + request.item_width
  request.length = 10 * pitch + rng.below(10 * pitch)
  request.standard_gap = [
    none,
    some(gaps.max - rng.below(4)),
    some(gaps.min + rng.below(gaps.max - gaps.min + 1)),
  ][rng.below(3)]

  track = track_for(request)
  for route in routes_for(request) {
    // Both gaps across a ring's axis may have to be even, which the bound leaves out.
    if route.start is :axis and route.end is :axis { continue }
    size = (route.last.high - route.first.low) / pitch + rng.below(4)
    search = Search { request, track, route, size }
    best = search.best_layout(none, :exact) else continue
    remainder = Remainder { request, route, steps: size - 1, waypoints: [] }
    firsts = search.first_pieces().filter(piece => not piece.span.is_empty())
    expect firsts.filter_map(piece => remainder.least_cost(piece)).min() == best.cost
  }
}
