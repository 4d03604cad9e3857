// Why the searches in count.stet miss no path, and invent none.
part of count

// What the breadth-first search knows of a path, once it has left everything up to `passed` behind.
// Each later item is at least the `size`th, and the first of them is in `reached`, as are any
// others that are near enough.
spec fn is_caught(path: [Int], reached: [Span], passed: Int, size: Int) -> Bool {
  path.size > 0 and path[path.size - 1] > passed and every i in 0..path.size {
    if path[i] > passed {
      is_near = i == 0 or path[i - 1] <= passed or any span in reached { path[i] <= span.high }
      i + 1 >= size and if is_near { covers(reached, path[i]) }
    }
  }
}

proof fn stays_caught(
  track: Track,
  route: Route,
  path: [Int],
  reached: [Span],
  passed: Int,
  size: Int,
  beyond: Span,
  next: [Span],
) {
  spec farthest = beyond.low - 1

  require route.is_followed_by(track, path), is_caught(path, reached, passed, size)
  require covers(reached, farthest),
    passed < farthest,
    every span in reached { span.high <= farthest }
  require not any span in reached {
    max(span.low, route.last.low) <= min(span.high, route.last.high)
  }

  require track.is_in_range(farthest, beyond.high)
  require every to: Int {
    if track.is_in_range(farthest, to) { to <= beyond.high }
  }

  require every span in next { span.high <= beyond.high }
  require every from: Int {
    every to: Int {
      if covers(reached, from)
          and track.is_step(from, to)
          and track.admits(to)
          and beyond.holds(to)
          and to <= route.last.high {
        covers(next, to)
      }
    }
  }

  claim is_caught(path, next, farthest, size + 1)

  paths_rise(track, path)

  prove every i in 1..path.size {
    if path[i - 1] <= farthest < path[i] { covers(next, path[i]) }
  } by {
    prove track.is_in_range(farthest, path[i])
  }

  // An item that follows another beyond `farthest` is also a step from there.
  prove every i in 1..path.size {
    if farthest < path[i - 1] and path[i] <= beyond.high { covers(next, path[i]) }
  }
}

proof fn paths_rise(track: Track, path: [Int]) {
  require track.is_path(path)
  claim every j in 0..path.size {
    every i in 0..j { path[i] < path[j] }
  }
}

proof fn steps_add_up(track: Track, path: [Int], steps: Int) {
  require track.is_path(path), 0 <= steps < path.size
  claim steps * track.pitch.low <= path[steps] - path[0] <= steps * track.pitch.high

  if steps > 0 { steps_add_up(track, path, steps - 1) }
}

spec fn leads_to(track: Track, route: Route, path: [Int], size: Int, at: Int) -> Bool {
  path.size == size
    and size > 0
    and track.is_path(path)
    and route.first.holds(path[0])
    and path[size - 1] == at
}

spec fn is_reached(track: Track, route: Route, size: Int, at: Int) -> Bool {
  any path: Rival { leads_to(track, route, path.positions, size, at) }
}

// Each position in these spans is where some path from the route's start has its `size`th item.
spec fn are_reached(track: Track, route: Route, spans: [Span], size: Int) -> Bool {
  (every span in spans { track.is_part(span) })
    and (every at: Int {
      if covers(spans, at) { is_reached(track, route, size, at) }
    })
}

proof fn path_reaches(track: Track, route: Route, path: Rival, size: Int, at: Int) {
  require leads_to(track, route, path.positions, size, at)
  claim is_reached(track, route, size, at)
}

proof fn first_items_are_reached(track: Track, route: Route, spans: [Span]) {
  require every span in spans {
    track.is_part(span) and route.first.low <= span.low and span.high <= route.first.high
  }

  claim are_reached(track, route, spans, 1)

  prove every at: Int {
    if covers(spans, at) { is_reached(track, route, 1, at) }
  } by {
    path_reaches(track, route, Rival { positions: [at] }, 1, at)
  }
}

proof fn step_is_reached(track: Track, route: Route, size: Int, from: Int, to: Int) {
  require is_reached(track, route, size, from), track.is_step(from, to), track.admits(to)
  claim is_reached(track, route, size + 1, to)

  prove every path: Rival {
    if leads_to(track, route, path.positions, size, from) { is_reached(track, route, size + 1, to) }
  } by {
    path_reaches(track, route, Rival { positions: path.positions + [to] }, size + 1, to)
  }
}

proof fn next_items_are_reached(
  track: Track,
  route: Route,
  reached: [Span],
  size: Int,
  next: [Span],
) {
  require are_reached(track, route, reached, size), every span in next { track.is_part(span) }
  require every to: Int {
    if covers(next, to) { track.is_step_on(reached, to) }
  }

  claim are_reached(track, route, next, size + 1)

  prove every to: Int {
    every from: Int {
      if covers(next, to) and covers(reached, from) and track.is_step(from, to) {
        is_reached(track, route, size + 1, to)
      }
    }
  } by {
    step_is_reached(track, route, size, from, to)
  }
}

proof fn reaching_the_end_is_a_path(track: Track, route: Route, reached: [Span], size: Int) {
  require are_reached(track, route, reached, size)
  claim every span in reached {
    if max(span.low, route.last.low) <= min(span.high, route.last.high) {
      route.has_path_of(track, size)
    }
  } by {
    prove is_reached(track, route, size, max(span.low, route.last.low))
  }
}
