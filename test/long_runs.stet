// Lays out runs as large as a real job is likely to be, in the built code, and prints their times.
import random
import spacing { Limits, Opening, Request, Stretch, lay_out }

data WrongCount { job: Text, count: Int }
data WrongStretch { named: Stretch, gap: Int }

// A fence in millimeters, with a drain somewhere in each 50 m.
fn fence(meters: Int) -> Request {
  var rng = random.new(7)
  forbidden = List.filled_by(meters / 50, i => {
    from = i * 50_000 + 5_000 + rng.below(40_000)
    Stretch { from, to: from + 100 + rng.below(900) }
  })

  gaps = Limits { min: 1_200, max: 2_400 }
  Request { length: meters * 1_000 + 77, item_width: 100, gaps, forbidden }
}

// The same fence, with a gate that can slide 20 m in each 200 m.
fn gated(meters: Int) -> Request {
  var rng = random.new(8)
  openings = List.filled_by(meters / 200, i => {
    from = i * 200_000 + 5_000 + rng.below(160_000)
    width = 900 + rng.below(3_000)
    Opening { width, from, to: from + width + 20_000 }
  })

  Request { ..fence(meters), openings }
}

fn time(job: Str, request: Request, expected_count: Int) {
  start = Clock.monotonic()
  count = lay_out(request).positions.size
  Console.print("{job}: {count} items in {(Clock.monotonic() - start).ms()} ms")
  if count != expected_count { fail WrongCount { job, count } }
}

// Lists a pond after all of a fence's drains.
fn time_refusal(job: Str, request: Request) {
  pond = Stretch { from: 199_000, to: 204_000 }
  start = Clock.monotonic()
  flooded = Request { ..request, forbidden: request.forbidden + [pond] }
  layout = lay_out(flooded) catch :stretch_too_wide(named, gap) {
    Console.print("{job}: refused in {(Clock.monotonic() - start).ms()} ms")
    if named != pond or gap != 5_002 { fail WrongStretch { named, gap } }
    return
  }

  fail WrongCount { job, count: layout.positions.size }
}

fn main() {
  time("100 km", fence(100_000), 40_075)
  time("100 km of panels", Request { ..fence(100_000), standard_gap: 2_400 }, 40_075)
  time("100 km, symmetric", Request { ..fence(100_000), is_symmetric: true }, 40_166)
  time("10 km, closed", Request { ..fence(10_000), shape: :closed }, 4_007)
  time("1 km, set count", Request { ..fence(1_000), count: 500 }, 500)
  time(
    "1 km of panels, set count",
    Request { ..fence(1_000), count: 500, standard_gap: 1_800 },
    500,
  )

  time("2 km with gates", gated(2_000), 800)
  time("2 km of panels with gates", Request { ..gated(2_000), standard_gap: 2_350 }, 800)
  time("2 km with gates, closed", Request { ..gated(2_000), shape: :closed }, 800)
  time(
    "2 km of panels with gates, set count",
    Request { ..gated(2_000), count: 1_000, standard_gap: 1_800 },
    1_000,
  )

  time("100 km with gates", gated(100_000), 40_060)
  time_refusal("100 km with gates and a pond", gated(100_000))

  seam = Request { length: 10_000_000, item_width: 2, gaps: Limits { min: 5, max: 8 } }
  time("a million rivets", seam, 1_000_000)
}
