// Why a request has no layout.
import ./request { Limits, Request, Stretch }
import ./rules

pub type Problem =
  // The request has a mistake.
  | reversed_limits(Limits)
  | reversed_stretch(Stretch)
  | stretch_off_run(Stretch)
  | required_off_run(Int)
  | closed_run_has_no_ends
  | standard_outside_limits(Int)
  // The request makes sense, but can't be met.
  | required_is_forbidden(Int, Stretch)
  | nothing_fits

Problem is Shown {
  fn text(self) -> Text {
    match self {
      :reversed_limits(limits) => "a gap can't be at least {limits.min} and at most {limits.max}"
      :reversed_stretch(stretch) => "{describe(stretch)} ends before it starts"
      :stretch_off_run(stretch) => "{describe(stretch)} goes past the closed run's length"
      :closed_run_has_no_ends => "a closed run can't have limits for its start gap or end gap"
      :standard_outside_limits(gap) => "the standard gap of {gap} isn't within the limits"
      :required_off_run(at) => "the item required at {at} wouldn't be on the run"
      :required_is_forbidden(at, stretch) =>
        "the item required at {at} would touch {describe(stretch)}"
      :nothing_fits => "no layout meets all of the request"
    }
  }
}

fn describe(stretch: Stretch) -> Text {
  "the forbidden stretch from {stretch.from} to {stretch.to}"
}

// Fails if a request doesn't make sense.
pub fn check_request(request: Request) fails Problem {
  claim succeeds == rules.makes_sense(request)
  claim if fails problem { rules.is_reason(request, problem) }

  for limits in [request.gaps, request.start_limits(), request.end_limits()] {
    if limits.min > limits.max { fail :reversed_limits(limits) }
  }

  if request.standard_gap is some(gap) and not (request.gaps.min <= gap <= request.gaps.max) {
    fail :standard_outside_limits(gap)
  }

  has_end_limits = request.start_gap is not none or request.end_gap is not none
  if request.shape is :closed and has_end_limits { fail :closed_run_has_no_ends }

  for stretch in request.forbidden {
    match request.shape {
      :open => if stretch.from > stretch.to { fail :reversed_stretch(stretch) }
      :closed => if max(stretch.from, stretch.to) > request.length {
        fail :stretch_off_run(stretch)
      }
    }
  }

  for at in request.required {
    if not request.is_on_run(at) { fail :required_off_run(at) }
  }
}

// Says as exactly as it can what's wrong with a request that has no layout.
pub fn explain(request: Request) -> Problem {
  proved require rules.makes_sense(request)
  claim never panics
  claim rules.is_reason(request, result)

  for stretch in request.forbidden {
    for span in request.blocked_by(stretch) {
      if request.required.first_where(at => span.low <= at <= span.high) is some(at) {
        return :required_is_forbidden(at, stretch)
      }
    }
  }

  :nothing_fits
}
