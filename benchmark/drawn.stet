// Fences that are drawn at random, with all kinds of end gaps and standard gaps.
import random { Rng }
import spacing { Distance, Opening, Request }
import ./fences { drain_near, fence, flush, rails, up_to }
import ./job { quick, run }

pub fn drawn_fences() {
  var rng = random.new(1)
  drawn_end_gaps(edit rng)
  drawn_standard_gaps(edit rng)
  drawn_fixed_items(edit rng)
}

// Only symmetry can leave one of the drawn requests with no layout.
fn check_drawn(job: Str, requests: [Request]) {
  for i, request in requests {
    name = "{job}, variation {i}"
    run(name, request, quick, answer => answer is :fits(_) or request.is_symmetric)
  }
}

// Each end is flush, is like the other gaps, or may be below or above their limits.
fn with_any_ends(edit rng: Rng, request: Request) -> Request {
  ends = List.filled_by(2, _ => [flush, rails, up_to(rng.below(6_000))][rng.below(3)])
  Request { ..request, start_gap: ends[0], end_gap: ends[1] }
}

// The run as it is, and with each thing that an ordinary job adds to it.
fn variations(edit rng: Rng, plain: Request) -> List<Request> {
  at = 10_000 + rng.below(plain.length / 2)
  [
    plain,
    Request { ..plain, is_symmetric: true },
    Request { ..plain, shape: :closed, start_gap: none, end_gap: none },
    Request { ..plain, forbidden: [drain_near(edit rng, 5_000), drain_near(edit rng, at)] },
    Request { ..plain, openings: [Opening { width: 3_600, from: at, to: plain.length }] },
  ]
}

fn try_variations(edit rng: Rng, job: Str, plain: Request) {
  check_drawn(job, variations(edit rng, with_any_ends(edit rng, plain)))
}

fn drawn_end_gaps(edit rng: Rng) {
  for round in 0..6 {
    standard_gap = 1_200 + rng.below(1_201)
    posts = Request {
      ..fence(1_000_000 + rng.below(2_500)),
      count: 450 + rng.below(150),
      standard_gap,
    }

    long = Request {
      ..fence(40_000_000 + rng.below(2_500)),
      standard_gap: [none, some(2_000)][round % 2],
    }

    try_variations(edit rng, "1 km with a set count, round {round}", posts)
    try_variations(edit rng, "40 km, round {round}", long)
  }
}

// Each side of a gatepost or a fixed gate is left with its own spare units.
fn drawn_fixed_items(edit rng: Rng) {
  for round in 0..4 {
    length = 100_000_000 + rng.below(2_500)
    plain = with_any_ends(edit rng, Request { ..fence(length), standard_gap: 2_398 - rng.below(3) })
    places = List.filled_by(3, i => Distance((i + 1) * 30_000_000 + rng.below(1_000_000)))
    gates = places.map(at => Opening { width: 3_600, from: at, to: at + 3_600 })
    check_drawn("100 km with fixed items, round {round}", [
      Request { ..plain, required: places },
      Request { ..plain, openings: gates },
      Request { ..plain, required: places[1..], openings: gates[..1] },
    ])
  }
}

// Thousands of gaps can be standard in each of these, in any order.
fn drawn_standard_gaps(edit rng: Rng) {
  for round in 0..4 {
    long = Request { ..fence(60_000_000 + rng.below(2_500)), standard_gap: 2_399 - rng.below(4) }
    posts = Request {
      ..fence(20_000_000 + rng.below(2_500)),
      count: 9_000 + rng.below(3_000),
      standard_gap: 1_200 + rng.below(1_201),
    }

    try_variations(edit rng, "60 km of panels, round {round}", long)
    try_variations(edit rng, "20 km with a set count, round {round}", posts)
  }
}
