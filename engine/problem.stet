// Why a request has no layout.
import ./crossing { first_blocking_an_end, first_too_wide, gap_to_clear, gap_to_cross }
import ./order { indexes_by }
import ./place { has_place }
import ./request { End, Limits, Opening, Request, Stretch }
import ./rules

pub type Problem =
  // The request has a mistake.
  | reversed_limits(Limits)
  | reversed_stretch(Stretch)
  | stretch_off_run(Stretch)
  | required_off_run(Int)
  | closed_run_has_no_ends
  | standard_outside_limits(Int)
  | opening_has_no_width(Opening)
  | reversed_range(Opening)
  | range_off_run(Opening)
  | range_too_short(Opening)
  | ranges_overlap(Opening, Opening)
  // The request makes sense, but can't be met.
  | required_is_forbidden(Int, Stretch)
  | opening_has_no_place(Opening)
  | stretch_too_wide(Stretch, Int)         // The number is the gap that it takes to cross it.
  | stretch_blocks_end(Stretch, End, Int)  // The number is the gap at that end that clears it.
  | nothing_fits

Problem is Shown {
  fn text(self) -> Text {
    match self {
      :reversed_limits(limits) => "a gap can't be at least {limits.min} and at most {limits.max}"
      :reversed_stretch(stretch) => "{describe(stretch)} ends before it starts"
      :stretch_off_run(stretch) => "{describe(stretch)} goes past the closed run's length"
      :closed_run_has_no_ends => "a closed run can't have limits for its start gap or end gap"
      :standard_outside_limits(gap) => "the standard gap of {gap} isn't within the limits"
      :required_off_run(at) => "the item required at {at} wouldn't be on the run"
      :opening_has_no_width(opening) => "{describe_opening(opening)} has no width"
      :reversed_range(opening) =>
        "{describe_opening(opening)} has a range that ends before it starts"
      :range_off_run(opening) => "{describe_opening(opening)} has a range past the run's length"
      :range_too_short(opening) => "{describe_opening(opening)} is wider than its range"
      :ranges_overlap(first, second) =>
        "{describe_opening(first)} shares part of its range with {describe_opening(second)}"
      :required_is_forbidden(at, stretch) =>
        "the item required at {at} would touch {describe(stretch)}"
      :opening_has_no_place(opening) => "there's no place for {describe_opening(opening)}"
      :stretch_too_wide(stretch, gap) =>
        "{describe(stretch)} is too wide to cross, and needs a gap of {gap}"
      :stretch_blocks_end(stretch, :start, gap) =>
        "{describe(stretch)} blocks the start, and needs a start gap of {gap}"
      :stretch_blocks_end(stretch, :end, gap) =>
        "{describe(stretch)} blocks the end, and needs an end gap of {gap}"
      :nothing_fits => "no layout meets all of the request"
    }
  }
}

fn describe(stretch: Stretch) -> Text {
  "the forbidden stretch from {stretch.from} to {stretch.to}"
}

fn describe_opening(opening: Opening) -> Text {
  "the opening of {opening.width} within {opening.from} to {opening.to}"
}

// Fails if a request doesn't make sense.
pub fn check_request(request: Request) fails Problem {
  claim succeeds == rules.makes_sense(request)
  claim if fails problem { rules.is_reason(request, problem) }

  all_limits = [request.gaps, request.start_limits(), request.end_limits()]
  if all_limits.first_where(limits => limits.min > limits.max) is some(limits) {
    fail :reversed_limits(limits)
  }

  if request.standard_gap is some(gap) and not (request.gaps.min <= gap <= request.gaps.max) {
    fail :standard_outside_limits(gap)
  }

  has_end_limits = request.start_gap is not none or request.end_gap is not none
  if request.shape is :closed and has_end_limits { fail :closed_run_has_no_ends }

  for stretch in request.forbidden {
    match request.shape {
      :open => if stretch.from > stretch.to { fail :reversed_stretch(stretch) }
      :closed => if max(stretch.from, stretch.to) > request.length {
        fail :stretch_off_run(stretch)
      }
    }
  }

  for at in request.required {
    if not request.is_on_run(at) { fail :required_off_run(at) }
  }

  check_openings(request)
}

fn check_openings(request: Request) fails Problem {
  claim succeeds == (rules.are_openings_sound(request) and rules.are_ranges_apart(request))
  claim if fails problem { rules.is_reason(request, problem) }
  claim never fails :nothing_fits
    | :required_is_forbidden(_, _)
    | :opening_has_no_place(_)
    | :stretch_too_wide(_, _)
    | :stretch_blocks_end(_, _, _)

  for opening in request.openings {
    if opening.width == 0 { fail :opening_has_no_width(opening) }
    if request.shape is :open and opening.from > opening.to { fail :reversed_range(opening) }
    if max(opening.from, opening.to) > request.length { fail :range_off_run(opening) }
    if request.range_end(opening) - opening.from < opening.width { fail :range_too_short(opening) }
  }

  if find_overlap(request) is some((i, j)) {
    fail :ranges_overlap(request.openings[i], request.openings[j])
  }
}

// Returns the indexes of two openings whose ranges share more than an edge, with the lower first.
fn find_overlap(request: Request) -> (Int, Int)? {
  proved require rules.are_openings_sound(request)
  claim never panics
  claim if result is some((i, j)) {
    0 <= i < j < request.openings.size
      and rules.overlap(request, request.openings[i], request.openings[j])
  } else {
    rules.are_ranges_apart(request)
  }

  openings = request.openings
  order = indexes_by(openings.map(opening => opening.from))
  for i, index in order {
    // The last range is followed by the first, a lap later.
    (next, lap) = if i + 1 < order.size { (order[i + 1], 0) } else { (order[0], request.length) }
    if request.range_end(openings[index]) > openings[next].from + lap {
      return (min(index, next), max(index, next))
    }
  }

  prove every j in 0..order.size {
    every i in 0..j {
      not rules.overlap(request, openings[order[i]], openings[order[j]])
    }
  }

  none
}

// Says as exactly as it can what's wrong with a request that has no layout.
pub fn explain(request: Request) -> Problem {
  proved require rules.makes_sense(request)
  claim never panics
  claim rules.is_reason(request, result)

  if find_forbidden_item(request) is some((at, stretch)) {
    return :required_is_forbidden(at, stretch)
  }

  for opening in request.openings {
    if not has_place(request, opening) { return :opening_has_no_place(opening) }
  }

  if first_too_wide(request) is some(stretch) {
    return :stretch_too_wide(stretch, gap_to_cross(request, stretch))
  }

  (stretch, which_end) = first_blocking_an_end(request) else return :nothing_fits
  :stretch_blocks_end(stretch, which_end, gap_to_clear(request, stretch, which_end))
}

fn find_forbidden_item(request: Request) -> (Int, Stretch)? {
  proved require rules.makes_sense(request)
  claim never panics
  claim if result is some((at, stretch)) {
    rules.is_required(request, at)
      and request.forbidden.has(stretch)
      and rules.touches(request, at, stretch)
  } else {
    rules.is_nothing_required_forbidden(request)
  }

  for stretch in request.forbidden {
    for span in request.blocked_by(stretch) {
      if request.required.first_where(at => span.low <= at <= span.high) is some(at) {
        return (at, stretch)
      }
    }
  }

  none
}
