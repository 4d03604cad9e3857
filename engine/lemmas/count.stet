// Why the searches in count.stet miss no path.
part of count

// What the breadth-first search knows of a path, once it has left everything up to `passed` behind.
// Each later item is at least the `size`th, and the first of them is in `reached`, as are any
// others that are near enough.
spec fn is_caught(path: [Int], reached: [Span], passed: Int, size: Int) -> Bool {
  path.size > 0 and path[path.size - 1] > passed and every i in 0..path.size {
    if path[i] > passed {
      is_near = i == 0 or path[i - 1] <= passed or any span in reached { path[i] <= span.high }
      i + 1 >= size and if is_near { covers(reached, path[i]) }
    }
  }
}

proof fn stays_caught(
  track: Track,
  route: Route,
  path: [Int],
  reached: [Span],
  passed: Int,
  size: Int,
  beyond: Span,
  next: [Span],
) {
  spec farthest = beyond.low - 1

  require route.is_followed_by(track, path), is_caught(path, reached, passed, size)
  require covers(reached, farthest),
    passed < farthest,
    every span in reached { span.high <= farthest }
  require not any span in reached {
    max(span.low, route.last.low) <= min(span.high, route.last.high)
  }

  require track.is_in_range(farthest, beyond.high)
  require every to: Int {
    if track.is_in_range(farthest, to) { to <= beyond.high }
  }

  require every span in next { span.high <= beyond.high }
  require every from: Int {
    every to: Int {
      if covers(reached, from)
          and track.is_step(from, to)
          and track.admits(to)
          and beyond.holds(to)
          and to <= route.last.high {
        covers(next, to)
      }
    }
  }

  claim is_caught(path, next, farthest, size + 1)

  paths_rise(track, path)
  prove path[path.size - 1] > farthest

  prove every i in 1..path.size {
    if path[i - 1] <= farthest < path[i] { covers(next, path[i]) }
  } by {
    prove track.is_in_range(farthest, path[i])
  }

  // An item that follows another beyond `farthest` is also a step from there.
  prove every i in 1..path.size {
    if farthest < path[i - 1] and path[i] <= beyond.high { covers(next, path[i]) }
  }
}

proof fn paths_rise(track: Track, path: [Int]) {
  require track.is_path(path)
  claim every j in 0..path.size {
    every i in 0..j { path[i] < path[j] }
  }
}

proof fn steps_add_up(track: Track, path: [Int], steps: Int) {
  require track.is_path(path), 0 <= steps < path.size
  claim steps * track.pitch.low <= path[steps] - path[0] <= steps * track.pitch.high

  if steps > 0 { steps_add_up(track, path, steps - 1) }
}
