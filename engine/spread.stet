// Spreads out the spare units, where a distance doesn't divide exactly. Gaps of 7, 7, 8, 8 cost the
// same as 8, 7, 8, 7, but the second looks more regular.
part lemmas/spread

import ./cost { gap_score }
import ./request { Request }
import ./rules { Score }
import ./scale { is_in_scale }
import ./score { inner_score, inner_score_splits, same_steps_score_alike }
import ./span { Span }
import ./track { Track }

// Says whether a path has the same ends and the same score as another.
pub spec fn is_as_good(path: [Int], other: [Int]) -> Bool {
  last = path.size - 1
  path.size == other.size
    and (last < 0 or (path[0] == other[0] and path[last] == other[last]))
    and every request: Request {
      inner_score(request, path, 0, last) == inner_score(request, other, 0, last)
    }
}

// Only reorders a path's steps, so its cost stays the same.
pub fn spread_spare_units(track: Track, edit path: List<Int>) {
  proved require track.is_path(path)
  claim never panics
  claim track.is_path(path) and is_as_good(path, old path)

  var start = 0
  while start < path.size - 1 {
    invariant start >= 0 and track.is_path(path) and is_as_good(path, old path)

    end = end_of_even_part(track, path, start)
    if spread_if_clear(track, edit path, start, end) {
      start = end
      continue
    }

    // An item that's up against an obstacle stays there, and each side of it is spread by itself.
    // What's after the last such item is left for the next part, which may go further.
    var held = start
    for i in start + 1..end {
      invariant start <= held < i and is_even_part(track, path, held, end)
      invariant track.is_path(path) and is_as_good(path, old path)

      if track.is_clear(path[i] - 1) and track.is_clear(path[i] + 1) { continue }
      _ = spread_if_clear(track, edit path, held, i)
      held = i
    }

    start = if held > start { held } else { end }
  }
}

// Spreads the items from `start` to `end`, or returns false if one would hit an obstacle.
fn spread_if_clear(track: Track, edit path: List<Int>, start: Int, end: Int) -> Bool {
  proved require track.is_path(path), is_even_part(track, path, start, end)
  claim never panics
  claim track.is_path(path) and is_as_good(path, old path)
  claim every i in end..path.size { path[i] == (old path)[i] }
  claim if not result { path == old path }

  spread = evenly_between(path[start], path[end], end - start)
  if not spread.all(at => track.is_clear(at)) { return false }
  for i, at in spread { path[start + i] = at }
  proof spreading_is_harmless(track, old path, path, start, end)
  true
}

// Returns how far the steps from `start` stay within one unit of each other, without passing a
// stop.
fn end_of_even_part(track: Track, path: [Int], start: Int) -> Int {
  proved require 0 <= start < path.size - 1, track.is_path(path)
  claim never panics
  claim is_even_part(track, path, start, result)

  var end = start + 1, steps = Span.only(path[start + 1] - path[start])
  while end < path.size - 1 and not track.is_stop(path[end]) {
    invariant start < end < path.size and are_steps_within(path, start, end, steps.low, steps.high)
    invariant steps.high - steps.low <= 1
      and every i in start + 1..end { not track.stops.has(path[i]) }

    step = path[end + 1] - path[end]
    steps = Span { low: min(steps.low, step), high: max(steps.high, step) }
    if steps.high - steps.low > 1 { break }
    end += 1
  }

  end
}

// Divides a distance exactly, and rounds each position to the nearest unit.
fn evenly_between(from: Int, to: Int, steps: Int) -> List<Int> {
  proved require from <= to, is_in_scale(from, 2), is_in_scale(to, 2), 0 < steps <= 1 << 56
  claim never panics
  claim result.size == steps + 1
  claim every i, at in result { is_nearest(at - from, to - from, i, steps) }

  List.filled_by(steps + 1, i => from + Int((2 * i128(to - from) * i + steps) / (2 * steps)))
}
