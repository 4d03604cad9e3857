// Why a request has no layout.
import ./request { Limits, Request, Stretch }

pub type Problem =
  // The request has a mistake.
  | reversed_limits(Limits)
  | reversed_stretch(Stretch)
  // The request makes sense, but can't be met.
  | required_off_run(Int)
  | required_is_forbidden(Int, Stretch)
  | nothing_fits

Problem is Shown {
  fn text(self) -> Text {
    match self {
      :reversed_limits(limits) => "a gap can't be at least {limits.min} and at most {limits.max}"
      :reversed_stretch(stretch) => "{describe(stretch)} ends before it starts"
      :required_off_run(at) => "the item required at {at} wouldn't be on the run"
      :required_is_forbidden(at, stretch) =>
        "the item required at {at} would touch {describe(stretch)}"
      :nothing_fits => "no layout meets all of the request"
    }
  }
}

fn describe(stretch: Stretch) -> Text {
  "the forbidden stretch from {stretch.from} to {stretch.to}"
}

// Fails if a request doesn't make sense.
pub fn check_request(request: Request) fails Problem {
  for limits in [request.gaps, request.start_limits(), request.end_limits()] {
    if limits.min > limits.max { fail :reversed_limits(limits) }
  }

  for stretch in request.forbidden {
    if stretch.from > stretch.to { fail :reversed_stretch(stretch) }
  }
}

// Says as exactly as it can what's wrong with a request that has no layout.
pub fn explain(request: Request) -> Problem {
  for at in request.required {
    if not request.is_on_run(at) { return :required_off_run(at) }
    for stretch in request.forbidden {
      if stretch.from - request.item_width <= at <= stretch.to {
        return :required_is_forbidden(at, stretch)
      }
    }
  }

  :nothing_fits
}
