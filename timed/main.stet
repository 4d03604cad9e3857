// Lays out requests that each have to take under 5 s and 500 MB, in the built code.
import random { Rng }
import spacing { Distance, Layout, Limits, Opening, Request, Stretch, lay_out }
import tasks

data Stopped { job: Text }
data WrongAnswer { job: Text }

const flush = Limits { min: 0, max: 0 }
const rails = Limits { min: 1_200, max: 2_400 }

fn up_to(max: Int) -> Limits { Limits { min: 0, max } }

fn fence(length: Int) -> Request {
  Request { length, item_width: 100, gaps: rails, start_gap: flush, end_gap: flush }
}

fn with_ends(request: Request, limits: Limits) -> Request {
  Request { ..request, start_gap: limits, end_gap: limits }
}

// Returns none if the request is refused.
fn within_limits(job: Str, request: Request) -> Layout? {
  limits = tasks.Limits { cpu: :total(5s), memory: 500_000_000 }
  tasks.isolated(limits, f: () => layout_for(request)) catch _ { fail Stopped { job } }
}

fn layout_for(request: Request) -> Layout? {
  lay_out(request) catch _ { return none }
}

fn check(job: Str, request: Request, is_right: fn(Layout) -> Bool) {
  layout = within_limits(job, request) else fail WrongAnswer { job }
  if not is_right(layout) { fail WrongAnswer { job } }
}

// Says whether an open run has these two end gaps, and just these numbers of each gap between them.
fn has_gaps(layout: Layout, start: Int, between: [(Int, Int)], end: Int) -> Bool {
  inner = layout.gaps[1..layout.gaps.size - 1]
  layout.gaps.first() == start
    and layout.gaps.last() == end
    and inner.size == between.sum(((count, _)) => count)
    and between.all(((count, size)) => inner.count(gap => gap == size) == count)
}

fn small_end_gaps() {
  posts = Request {
    ..fence(1_000_000),
    start_gap: up_to(2_400),
    forbidden: [Stretch { from: 10_700, to: 11_200 }],
    count: 500,
    standard_gap: 2_350,
  }

  check("500 posts", posts, layout => has_gaps(layout, 450, [(305, 2_350), (194, 1_200)], 0))
  check("600 posts", Request { ..posts, count: 600 }, layout => {
    has_gaps(layout, 400, [(192, 2_350), (407, 1_200)], 0)
  })

  check("500 posts, both ends loose", with_ends(posts, up_to(600)), layout => {
    has_gaps(layout, 225, [(305, 2_350), (194, 1_200)], 225)
  })

  drains = List.filled_by(20, i => Stretch { from: 10_700 + i * 50_000, to: 11_200 + i * 50_000 })
  check("500 posts and 20 drains", Request { ..posts, forbidden: drains }, layout => {
    has_gaps(layout, 450, [(305, 2_350), (194, 1_200)], 0)
  })

  gate = Opening { width: 3_000, from: 2_000, to: 25_000 }
  check("500 posts and a gate", Request { ..posts, forbidden: [], openings: [gate] }, layout => {
    layout.gaps[0] == 950
      and layout.gaps.count(gap => gap == 2_350) == 303
      and layout.gaps.sum(gap => gap * gap) - 3_000 * 3_000 == 1_955_020_000
  })
}

fn large_end_gaps() {
  panels = Request { ..with_ends(fence(40_000_000), up_to(3_000)), standard_gap: 2_000 }
  gate = Opening { width: 3_600, from: 0, to: 40_000_000 }
  check("40 km and a gate", Request { ..panels, openings: [gate] }, layout => {
    has_gaps(layout, 2_850, [(5, 2_000), (1, 3_600), (15_992, 2_400)], 2_850)
  })

  check("100 km", Request { ..panels, length: 100_000_000 }, layout => {
    has_gaps(layout, 2_850, [(2, 2_000), (39_996, 2_400)], 2_850)
  })

  fine = Request {
    length: 20_000_000_000,
    item_width: 100_000,
    gaps: Limits { min: 1_200_000, max: 2_400_000 },
  }

  check("20 km in micrometers", with_ends(fine, up_to(5_000_000)), layout => {
    has_gaps(layout, 4_950_000, [(7_996, 2_400_000)], 4_950_000)
  })
}

fn nearly_largest_standard() {
  panels = Request { ..fence(100_000_200), standard_gap: 2_398 }
  check(
    "100 km of 2398",
    panels,
    layout => has_gaps(layout, 0, [(1_200, 2_398), (38_801, 2_400)], 0),
  )
  check("100 km of 2399", Request { ..panels, standard_gap: 2_399 }, layout => {
    has_gaps(layout, 0, [(2_400, 2_399), (37_601, 2_400)], 0)
  })

  openings =
    List.filled_by(10, i => Opening { width: 3_600, from: i * 500_000, to: (i + 1) * 500_000 })
  ring = Request {
    length: 5_000_200,
    shape: :closed,
    item_width: 100,
    gaps: rails,
    standard_gap: 2_398,
    openings,
  }

  check("a ring of 2398 with ten gates", ring, layout => {
    layout.positions.size == 1_996 and layout.gaps.count(gap => gap == 2_398) == 900
  })
}

// Only symmetry can leave one of the drawn requests with no layout.
fn check_drawn(request: Request) {
  job = "{request}"
  if within_limits(job, request) is none and not request.is_symmetric { fail WrongAnswer { job } }
}

// Each end is flush, is like the other gaps, or may be below or above their limits.
fn with_any_ends(edit rng: Rng, request: Request) -> Request {
  ends = List.filled_by(2, _ => [flush, rails, up_to(rng.below(6_000))][rng.below(3)])
  Request { ..request, start_gap: ends[0], end_gap: ends[1] }
}

fn drain_near(edit rng: Rng, at: Int) -> Stretch {
  from = at + rng.below(40_000)
  Stretch { from, to: from + 100 + rng.below(900) }
}

// The run as it is, and with each thing that an ordinary job adds to it.
fn variations(edit rng: Rng, plain: Request) -> List<Request> {
  at = 10_000 + rng.below(plain.length / 2)
  [
    plain,
    Request { ..plain, is_symmetric: true },
    Request { ..plain, shape: :closed, start_gap: none, end_gap: none },
    Request { ..plain, forbidden: [drain_near(edit rng, 5_000), drain_near(edit rng, at)] },
    Request { ..plain, openings: [Opening { width: 3_600, from: at, to: plain.length }] },
  ]
}

fn try_variations(edit rng: Rng, plain: Request) {
  for request in variations(edit rng, with_any_ends(edit rng, plain)) { check_drawn(request) }
}

fn drawn_end_gaps(edit rng: Rng) {
  for round in 0..6 {
    standard_gap = 1_200 + rng.below(1_201)
    posts = Request {
      ..fence(1_000_000 + rng.below(2_500)),
      count: 450 + rng.below(150),
      standard_gap,
    }

    long = Request {
      ..fence(40_000_000 + rng.below(2_500)),
      standard_gap: [none, some(2_000)][round % 2],
    }

    for plain in [posts, long] { try_variations(edit rng, plain) }
  }
}

// Each side of a gatepost or a fixed gate is left with its own spare units.
fn drawn_fixed_items(edit rng: Rng) {
  for _ in 0..4 {
    length = 100_000_000 + rng.below(2_500)
    plain = with_any_ends(edit rng, Request { ..fence(length), standard_gap: 2_398 - rng.below(3) })
    places = List.filled_by(3, i => Distance((i + 1) * 30_000_000 + rng.below(1_000_000)))
    gates = places.map(at => Opening { width: 3_600, from: at, to: at + 3_600 })
    for request in [
      Request { ..plain, required: places },
      Request { ..plain, openings: gates },
      Request { ..plain, required: places[1..], openings: gates[..1] },
    ] {
      check_drawn(request)
    }
  }
}

// Thousands of gaps can be standard in each of these, in any order.
fn drawn_standard_gaps(edit rng: Rng) {
  for _ in 0..4 {
    long = Request { ..fence(60_000_000 + rng.below(2_500)), standard_gap: 2_399 - rng.below(4) }
    posts = Request {
      ..fence(20_000_000 + rng.below(2_500)),
      count: 9_000 + rng.below(3_000),
      standard_gap: 1_200 + rng.below(1_201),
    }

    for plain in [long, posts] { try_variations(edit rng, plain) }
  }
}

fn main() {
  var rng = random.new(1)
  drawn_end_gaps(edit rng)
  drawn_standard_gaps(edit rng)
  drawn_fixed_items(edit rng)
  small_end_gaps()
  large_end_gaps()
  nearly_largest_standard()
}
