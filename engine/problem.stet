// Why a request has no layout.
import ./request { Limits, Opening, Request, Stretch }
import ./rules
import ./span { Span }
import ./track { spans_between }

pub type Problem =
  // The request has a mistake.
  | reversed_limits(Limits)
  | reversed_stretch(Stretch)
  | stretch_off_run(Stretch)
  | required_off_run(Int)
  | closed_run_has_no_ends
  | standard_outside_limits(Int)
  | opening_has_no_width(Opening)
  | reversed_range(Opening)
  | range_off_run(Opening)
  | range_too_short(Opening)
  | ranges_overlap(Opening, Opening)
  // The request makes sense, but can't be met.
  | required_is_forbidden(Int, Stretch)
  | opening_has_no_place(Opening)
  | nothing_fits

Problem is Shown {
  fn text(self) -> Text {
    match self {
      :reversed_limits(limits) => "a gap can't be at least {limits.min} and at most {limits.max}"
      :reversed_stretch(stretch) => "{describe(stretch)} ends before it starts"
      :stretch_off_run(stretch) => "{describe(stretch)} goes past the closed run's length"
      :closed_run_has_no_ends => "a closed run can't have limits for its start gap or end gap"
      :standard_outside_limits(gap) => "the standard gap of {gap} isn't within the limits"
      :required_off_run(at) => "the item required at {at} wouldn't be on the run"
      :opening_has_no_width(opening) => "{describe_opening(opening)} has no width"
      :reversed_range(opening) =>
        "{describe_opening(opening)} has a range that ends before it starts"
      :range_off_run(opening) => "{describe_opening(opening)} has a range past the run's length"
      :range_too_short(opening) => "{describe_opening(opening)} is wider than its range"
      :ranges_overlap(first, second) =>
        "{describe_opening(first)} shares part of its range with {describe_opening(second)}"
      :required_is_forbidden(at, stretch) =>
        "the item required at {at} would touch {describe(stretch)}"
      :opening_has_no_place(opening) => "there's no place for {describe_opening(opening)}"
      :nothing_fits => "no layout meets all of the request"
    }
  }
}

fn describe(stretch: Stretch) -> Text {
  "the forbidden stretch from {stretch.from} to {stretch.to}"
}

fn describe_opening(opening: Opening) -> Text {
  "the opening of {opening.width} within {opening.from} to {opening.to}"
}

// Fails if a request doesn't make sense.
pub fn check_request(request: Request) fails Problem {
  claim succeeds == rules.makes_sense(request)
  claim if fails problem { rules.is_reason(request, problem) }

  for limits in [request.gaps, request.start_limits(), request.end_limits()] {
    if limits.min > limits.max { fail :reversed_limits(limits) }
  }

  if request.standard_gap is some(gap) and not (request.gaps.min <= gap <= request.gaps.max) {
    fail :standard_outside_limits(gap)
  }

  has_end_limits = request.start_gap is not none or request.end_gap is not none
  if request.shape is :closed and has_end_limits { fail :closed_run_has_no_ends }

  for stretch in request.forbidden {
    match request.shape {
      :open => if stretch.from > stretch.to { fail :reversed_stretch(stretch) }
      :closed => if max(stretch.from, stretch.to) > request.length {
        fail :stretch_off_run(stretch)
      }
    }
  }

  for at in request.required {
    if not request.is_on_run(at) { fail :required_off_run(at) }
  }

  for opening in request.openings {
    if opening.width == 0 { fail :opening_has_no_width(opening) }
    if request.shape is :open and opening.from > opening.to { fail :reversed_range(opening) }
    if max(opening.from, opening.to) > request.length { fail :range_off_run(opening) }
    if request.range_end(opening) - opening.from < opening.width { fail :range_too_short(opening) }
  }

  if find_overlap(request) is some((i, j)) {
    fail :ranges_overlap(request.openings[min(i, j)], request.openings[max(i, j)])
  }
}

// Returns the indexes of two openings whose ranges share more than an edge.
fn find_overlap(request: Request) -> (Int, Int)? {
  openings = request.openings
  order = List.filled_by(openings.size, i => i).sorted_by(i => openings[i].from)
  for i in 1..order.size {
    if request.range_end(openings[order[i - 1]]) > openings[order[i]].from {
      return (order[i - 1], order[i])
    }
  }

  // Only the last range can reach into the next lap.
  first = try order.first()
  last = order[order.size - 1]
  is_lapped = request.range_end(openings[last]) > openings[first].from + request.length
  if is_lapped { (last, first) } else { none }
}

// Says as exactly as it can what's wrong with a request that has no layout.
pub fn explain(request: Request) -> Problem {
  proved require rules.makes_sense(request)
  claim never panics
  claim rules.is_reason(request, result)

  for stretch in request.forbidden {
    for span in request.blocked_by(stretch) {
      if request.required.first_where(at => span.low <= at <= span.high) is some(at) {
        return :required_is_forbidden(at, stretch)
      }
    }
  }

  for opening in request.openings {
    if not has_place(request, opening) { return :opening_has_no_place(opening) }
  }

  :nothing_fits
}

// Says whether an opening and its two posts could go anywhere, if there were no other items to fit.
fn has_place(request: Request, opening: Opening) -> Bool {
  pitch = request.item_width + opening.width
  var posts = request.first_posts(opening)
  if request.shape is :open { posts = posts.from(0).up_to(request.mirror(pitch)) }

  // Each of these rules out some positions for the first post.
  first_touches = request.forbidden.flat_map(stretch => request.blocked_by(stretch))
  second_touches = first_touches.map(span => span.shifted(-pitch))
  has_item_inside = request.required.flat_map(at => {
    request.on_every_lap(Span { low: at - pitch + 1, high: at - 1 })
  })

  barriers = (first_touches + second_touches + has_item_inside).filter(span => span.overlaps(posts))
  not spans_between(barriers.sorted_by(span => span.low), posts).is_empty()
}
