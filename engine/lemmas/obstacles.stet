// What it means for a track to have just a request's obstacles and limits.
part of obstacles

// A *trail* is a path along the request's track, described without building that.
pub spec fn is_trail(request: Request, path: [Int]) -> Bool {
  (every at in path {
    -request.length <= at <= 2 * request.length and is_free(request, at)
  })
    and (every i in 1..path.size {
      is_pitch(request, path[i] - path[i - 1]) and jumps_no_stop(request, path[i - 1], path[i])
    })
}

pub spec fn carries_trails(request: Request, track: Track) -> Bool {
  every path: Rival {
    if is_trail(request, path.positions) { track.is_path(path.positions) }
  }
}

pub spec fn has_pitch_of(request: Request, track: Track) -> Bool {
  track.pitch.low == max(1, request.gaps.min + request.item_width)
    and track.pitch.high == request.gaps.max + request.item_width
}

pub spec fn carries_only_trails(request: Request, track: Track) -> Bool {
  every path: Rival {
    if track.is_path(path.positions) { is_trail(request, path.positions) }
  }
}

pub spec fn has_obstacles_of(request: Request, track: Track) -> Bool {
  has_every_stop(request, track.stops) and every at: Int {
    if track.admits(at) {
      -request.length <= at <= 2 * request.length and is_free(request, at)
    }
  }
}

pub spec fn has_every_stop(request: Request, stops: [Int]) -> Bool {
  every at in request.required {
    every stop: Int {
      if is_stop_for(request, at, stop) { stops.has(stop) }
    }
  }
}

pub spec fn is_pitch(request: Request, step: Int) -> Bool {
  step >= 1 and rules.is_within(step - request.item_width, request.gaps)
}

pub spec fn is_free(request: Request, at: Int) -> Bool {
  every stretch in request.forbidden {
    not hits(request, stretch, at)
      and not (request.is_symmetric and hits(request, stretch, flipped(request, at)))
  }
}

pub spec fn flipped(request: Request, at: Int) -> Int { request.length - request.item_width - at }

spec fn hits(request: Request, stretch: Stretch, at: Int) -> Bool {
  lap = request.length
  low = stretch.from - request.item_width
  high = if stretch.to < stretch.from { stretch.to + lap } else { stretch.to }
  low <= at <= high
    or (request.shape is :closed
      and (low <= at - lap <= high
        or low <= at + lap <= high
        or low <= at - 2 * lap <= high
        or low <= at + 2 * lap <= high))
}

pub spec fn is_stop_for(request: Request, required: Int, stop: Int) -> Bool {
  if request.is_symmetric { return stop == folded(request, required) }
  lap = request.length
  apart = stop - required
  apart == 0
    or (request.shape is :closed
      and (apart == lap or apart == -lap or apart == 2 * lap or apart == -2 * lap))
}

pub spec fn folded(request: Request, at: Int) -> Int {
  if 2 * at + request.item_width > 2 * request.length {
    at - request.length
  } else {
    min(at, flipped(request, at))
  }
}

pub spec fn jumps_no_stop(request: Request, from: Int, to: Int) -> Bool {
  every at in request.required {
    every stop in from + 1..to { not is_stop_for(request, at, stop) }
  }
}
