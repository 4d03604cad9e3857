// Times long fences in optimized code, and checks their answers. test/benchmark.sh runs this.
import spacing { Layout, Limits, Opening, Problem, Request, Stretch }
import ./drawn { drawn_fences }
import ./fences { drained, fence, gated, rails, up_to }
import ./job { quick, run, unlimited }

fn main() {
  long_runs()
  long_refusal()
  small_end_gaps()
  large_end_gaps()
  nearly_largest_standard()
  drawn_fences()
}

fn check_count(job: Str, request: Request, count: Int) {
  run(job, request, unlimited, answer => answer is :fits(layout) and layout.positions.size == count)
}

// Runs that are as large as a real job is likely to be. These have no limits.
fn long_runs() {
  check_count("100 km", drained(100_000), 40_075)
  check_count("100 km of panels", Request { ..drained(100_000), standard_gap: 2_400 }, 40_075)
  check_count("100 km, symmetric", Request { ..drained(100_000), is_symmetric: true }, 40_166)
  check_count("10 km, closed", Request { ..drained(10_000), shape: :closed }, 4_007)
  check_count("1 km, set count", Request { ..drained(1_000), count: 500 }, 500)
  check_count(
    "1 km of panels, set count",
    Request { ..drained(1_000), count: 500, standard_gap: 1_800 },
    500,
  )

  check_count("2 km with gates", gated(2_000), 800)
  check_count("2 km of panels with gates", Request { ..gated(2_000), standard_gap: 2_350 }, 800)
  check_count("2 km with gates, closed", Request { ..gated(2_000), shape: :closed }, 800)
  check_count(
    "2 km of panels with gates, set count",
    Request { ..gated(2_000), count: 1_000, standard_gap: 1_800 },
    1_000,
  )

  check_count("100 km with gates", gated(100_000), 40_060)

  seam = Request { length: 10_000_000, item_width: 2, gaps: Limits { min: 5, max: 8 } }
  check_count("a million rivets", seam, 1_000_000)
}

// The pond is listed after all of the fence's drains.
fn long_refusal() {
  pond = Stretch { from: 199_000, to: 204_000 }
  dry = gated(100_000)
  flooded = Request { ..dry, forbidden: dry.forbidden + [pond] }
  run("100 km with gates and a pond", flooded, unlimited, answer => {
    answer == :refused(Problem.stretch_too_wide(pond, 5_002))
  })
}

// The jobs from here on were once slow, and have to stay quick.
fn check(job: Str, request: Request, is_right: fn(Layout) -> Bool) {
  run(job, request, quick, answer => answer is :fits(layout) and is_right(layout))
}

// Says whether an open run has these two end gaps, and just these numbers of each gap between them.
fn has_gaps(layout: Layout, start: Int, between: [(Int, Int)], end: Int) -> Bool {
  inner = layout.gaps[1..layout.gaps.size - 1]
  layout.gaps.first() == start
    and layout.gaps.last() == end
    and inner.size == between.sum(((count, _)) => count)
    and between.all(((count, size)) => inner.count(gap => gap == size) == count)
}

fn small_end_gaps() {
  posts = Request {
    ..fence(1_000_000),
    start_gap: up_to(2_400),
    forbidden: [Stretch { from: 10_700, to: 11_200 }],
    count: 500,
    standard_gap: 2_350,
  }

  check("500 posts", posts, layout => has_gaps(layout, 450, [(305, 2_350), (194, 1_200)], 0))
  check("600 posts", Request { ..posts, count: 600 }, layout => {
    has_gaps(layout, 400, [(192, 2_350), (407, 1_200)], 0)
  })

  loose = Request { ..posts, start_gap: up_to(600), end_gap: up_to(600) }
  check("500 posts, both ends loose", loose, layout => {
    has_gaps(layout, 225, [(305, 2_350), (194, 1_200)], 225)
  })

  drains = List.filled_by(20, i => Stretch { from: 10_700 + i * 50_000, to: 11_200 + i * 50_000 })
  check("500 posts and 20 drains", Request { ..posts, forbidden: drains }, layout => {
    has_gaps(layout, 450, [(305, 2_350), (194, 1_200)], 0)
  })

  gate = Opening { width: 3_000, from: 2_000, to: 25_000 }
  check("500 posts and a gate", Request { ..posts, forbidden: [], openings: [gate] }, layout => {
    layout.gaps[0] == 950
      and layout.gaps.count(gap => gap == 2_350) == 303
      and layout.gaps.sum(gap => gap * gap) - 3_000 * 3_000 == 1_955_020_000
  })
}

fn large_end_gaps() {
  panels = Request { ..fence(40_000_000, ends: up_to(3_000)), standard_gap: 2_000 }
  gate = Opening { width: 3_600, from: 0, to: 40_000_000 }
  check("40 km and a gate", Request { ..panels, openings: [gate] }, layout => {
    has_gaps(layout, 2_850, [(5, 2_000), (1, 3_600), (15_992, 2_400)], 2_850)
  })

  check("100 km with large end gaps", Request { ..panels, length: 100_000_000 }, layout => {
    has_gaps(layout, 2_850, [(2, 2_000), (39_996, 2_400)], 2_850)
  })

  fine = Request {
    length: 20_000_000_000,
    item_width: 100_000,
    gaps: Limits { min: 1_200_000, max: 2_400_000 },
    start_gap: up_to(5_000_000),
    end_gap: up_to(5_000_000),
  }

  check("20 km in micrometers", fine, layout => {
    has_gaps(layout, 4_950_000, [(7_996, 2_400_000)], 4_950_000)
  })
}

fn nearly_largest_standard() {
  panels = Request { ..fence(100_000_200), standard_gap: 2_398 }
  check(
    "100 km of 2398",
    panels,
    layout => has_gaps(layout, 0, [(1_200, 2_398), (38_801, 2_400)], 0),
  )
  check("100 km of 2399", Request { ..panels, standard_gap: 2_399 }, layout => {
    has_gaps(layout, 0, [(2_400, 2_399), (37_601, 2_400)], 0)
  })

  openings =
    List.filled_by(10, i => Opening { width: 3_600, from: i * 500_000, to: (i + 1) * 500_000 })
  ring = Request {
    length: 5_000_200,
    shape: :closed,
    item_width: 100,
    gaps: rails,
    standard_gap: 2_398,
    openings,
  }

  check("a ring of 2398 with ten gates", ring, layout => {
    layout.positions.size == 1_996 and layout.gaps.count(gap => gap == 2_398) == 900
  })
}
