// Spreads out the spare units, where a distance doesn't divide exactly. Gaps of 7, 7, 8, 8 cost the
// same as 8, 7, 8, 7, but the second looks more regular.
import ./span { Span }
import ./track { Track }

// Only reorders a path's steps, so its cost stays the same.
pub fn spread_spare_units(track: Track, edit path: List<Int>) {
  var start = 0
  while start < path.size - 1 {
    end = end_of_even_part(track, path, start)
    if spread_if_clear(track, edit path, start, end) {
      start = end
      continue
    }

    // An item that's up against an obstacle stays there, and each side of it is spread by itself.
    // What's after the last such item is left for the next part, which may go further.
    var held = start
    for i in start + 1..end {
      if track.is_clear(path[i] - 1) and track.is_clear(path[i] + 1) { continue }
      _ = spread_if_clear(track, edit path, held, i)
      held = i
    }

    start = if held > start { held } else { end }
  }
}

// Spreads the items from `start` to `end`, or returns false if one would hit an obstacle.
fn spread_if_clear(track: Track, edit path: List<Int>, start: Int, end: Int) -> Bool {
  spread = evenly_between(path[start], path[end], end - start)
  if not spread.all(at => track.is_clear(at)) { return false }
  for i, at in spread { path[start + i] = at }
  true
}

// Returns how far the steps from `start` stay within one unit of each other, without passing a
// stop.
fn end_of_even_part(track: Track, path: [Int], start: Int) -> Int {
  var end = start + 1, steps = Span.only(path[start + 1] - path[start])
  while end < path.size - 1 and not track.is_stop(path[end]) {
    step = path[end + 1] - path[end]
    steps = Span { low: min(steps.low, step), high: max(steps.high, step) }
    if steps.high - steps.low > 1 { break }
    end += 1
  }

  end
}

// Divides a distance exactly, and rounds each position to the nearest unit.
fn evenly_between(from: Int, to: Int, steps: Int) -> List<Int> {
  List.filled_by(steps + 1, i => from + Int((2 * i128(to - from) * i + steps) / (2 * steps)))
}
