// The runs that the examples start from, and short ways to write a request or read a refusal.
import spacing { Limits, Problem, Request, Stretch, lay_out }

pub const flush = Limits { min: 0, max: 0 }
pub const rails = Limits { min: 900, max: 2_400 }

pub const fence = Request {
  length: 20_000,
  item_width: 100,
  gaps: rails,
  start_gap: flush,
  end_gap: flush,
}

pub const ring = Request { length: 12_000, shape: :closed, item_width: 100, gaps: rails }
pub const shelf = Request { length: 100, item_width: 2, gaps: Limits { min: 10, max: 30 } }

pub fn stretch(from: Int, to: Int) -> Stretch { Stretch { from, to } }

pub fn up_to(max: Int) -> Limits { Limits { min: 0, max } }

pub fn problem_of(request: Request) -> Problem? {
  _ = lay_out(request) catch problem { return problem }
  none
}

pub fn message(request: Request) -> Text {
  if problem_of(request) is some(problem) { "{problem}" } else { "it fits" }
}

// The request has a layout, and no stretch is blamed when its count is what leaves none.
pub fn expect_harmless(request: Request) {
  _ = lay_out(request)
  expect lay_out(Request { ..request, count: 1_000 }) fails :nothing_fits
}
