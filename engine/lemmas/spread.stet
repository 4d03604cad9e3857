// Why spreading the spare units leaves a path allowed, and no less even.
part of spread

spec fn are_steps_within(path: [Int], start: Int, end: Int, low: Int, high: Int) -> Bool {
  0 <= start <= end < path.size
    and every i in start + 1..=end { low <= path[i] - path[i - 1] <= high }
}

spec fn is_even_part(track: Track, path: [Int], start: Int, end: Int) -> Bool {
  0 <= start < end < path.size
    and (every i in start + 1..end { not track.stops.has(path[i]) })
    and (any small: Int { are_steps_within(path, start, end, small, small + 1) })
}

// Says whether `offset` is within half a unit of `index` parts in `steps` of a distance.
spec fn is_nearest(offset: Int, distance: Int, index: Int, steps: Int) -> Bool {
  -steps < 2 * (offset * steps - distance * index) <= steps
}

// Says whether a step is less than a unit from the mean of `steps` that cover a distance.
spec fn is_near_mean(step: Int, distance: Int, steps: Int) -> Bool {
  distance - steps < step * steps < distance + steps
}

// Says whether only the items between `start` and `end` moved, and their steps are near the mean.
spec fn is_spread(before: [Int], after: [Int], start: Int, end: Int) -> Bool {
  0 <= start < end < before.size
    and after.size == before.size
    and (every i in 0..after.size {
      if i <= start or i >= end { after[i] == before[i] }
    })
    and every i in start + 1..=end {
      is_near_mean(after[i] - after[i - 1], before[end] - before[start], end - start)
    }
}

proof fn steps_add_up(path: [Int], start: Int, end: Int, low: Int, high: Int) {
  require are_steps_within(path, start, end, low, high)
  claim low * (end - start) <= path[end] - path[start] <= high * (end - start)
  decreases end - start

  if start < end { steps_add_up(path, start, end - 1, low, high) }
}

proof fn spreading_keeps_limits(
  before: [Int],
  after: [Int],
  start: Int,
  end: Int,
  low: Int,
  high: Int,
) {
  require is_spread(before, after, start, end), are_steps_within(before, start, end, low, high)
  claim are_steps_within(after, start, end, low, high)
  claim after[start] == before[start] and after[end] == before[end]

  steps_add_up(before, start, end, low, high)
}

// With only two sizes of step, the distance says how many there are of each.
proof fn two_sizes_score(request: Request, path: [Int], start: Int, end: Int, small: Int) {
  spec narrow = gap_score(small - request.item_width, 1, request.standard_gap)
  spec wide = gap_score(small + 1 - request.item_width, 1, request.standard_gap)
  spec wide_count = path[end] - path[start] - small * (end - start)
  spec score = inner_score(request, path, start, end)

  require are_steps_within(path, start, end, small, small + 1)

  claim score.off_standard
    == (end - start - wide_count) * narrow.off_standard + wide_count * wide.off_standard
  claim score.squares == (end - start - wide_count) * narrow.squares + wide_count * wide.squares

  decreases end - start

  if start < end { two_sizes_score(request, path, start, end - 1, small) }
}

proof fn spreading_keeps_score(
  request: Request,
  before: [Int],
  after: [Int],
  start: Int,
  end: Int,
  small: Int,
) {
  spec last = before.size - 1

  require is_spread(before, after, start, end),
    are_steps_within(before, start, end, small, small + 1)

  claim inner_score(request, after, 0, last) == inner_score(request, before, 0, last)

  spreading_keeps_limits(before, after, start, end, small, small + 1)
  two_sizes_score(request, before, start, end, small)
  two_sizes_score(request, after, start, end, small)

  // The steps before and after the part are as they were.
  same_steps_score_alike(request, after, 0, before, 0, start)
  same_steps_score_alike(request, after, end, before, end, last - end)
  inner_score_splits(request, before, 0, start, last)
  inner_score_splits(request, before, start, end, last)
  inner_score_splits(request, after, 0, start, last)
  inner_score_splits(request, after, start, end, last)
}

proof fn passes_no_stop(track: Track, path: [Int], start: Int, end: Int) {
  require track.is_path(path), 0 <= start <= end < path.size
  require every i in start + 1..end { not track.stops.has(path[i]) }
  claim every stop in track.stops { not (path[start] < stop < path[end]) }
  decreases end - start

  if start < end { passes_no_stop(track, path, start, end - 1) }
}

proof fn spreading_is_harmless(track: Track, before: [Int], after: [Int], start: Int, end: Int) {
  require track.is_path(before),
    is_even_part(track, before, start, end),
    is_spread(before, after, start, end)
  require every i in start..=end { track.admits(after[i]) }
  claim track.is_path(after) and is_as_good(after, before)
  claim every i in start + 1..=end { is_even_part(track, after, start, i) }

  spreading_keeps_limits(before, after, start, end, track.pitch.low, track.pitch.high)
  passes_no_stop(track, before, start, end)
  prove every i in start..=end { after[start] <= after[i] <= after[end] } by {
    steps_add_up(after, i, end, 0, track.pitch.high)
  }

  prove every small: Int {
    if are_steps_within(before, start, end, small, small + 1) {
      are_steps_within(after, start, end, small, small + 1)
    }
  } by {
    spreading_keeps_limits(before, after, start, end, small, small + 1)
  }

  prove every small: Int {
    every request: Request {
      if are_steps_within(before, start, end, small, small + 1) {
        inner_score(request, after, 0, after.size - 1)
          == inner_score(request, before, 0, after.size - 1)
      }
    }
  } by {
    spreading_keeps_score(request, before, after, start, end, small)
  }
}

// An even part's own steps are the two sizes that are near its mean.
proof fn even_part_is_near_mean(track: Track, path: [Int], start: Int, end: Int) {
  require is_even_part(track, path, start, end)
  claim every i in start + 1..=end {
    is_near_mean(path[i] - path[i - 1], path[end] - path[start], end - start)
  }

  prove every small: Int {
    every i in start + 1..=end {
      if are_steps_within(path, start, end, small, small + 1) {
        is_near_mean(path[i] - path[i - 1], path[end] - path[start], end - start)
      }
    }
  } by {
    steps_add_up(path, start, i - 1, small, small + 1)
    steps_add_up(path, i, end, small, small + 1)
  }
}

proof fn items_are_between(track: Track, path: [Int], start: Int, end: Int) {
  require track.is_path(path), 0 <= start <= end < path.size
  claim every i in start..=end { path[start] <= path[i] <= path[end] } by {
    steps_add_up(path, i, end, 0, track.pitch.high)
  }
}
