// Spreads out the spare units, where a distance doesn't divide exactly. Gaps of 7, 7, 8, 8 cost the
// same as 8, 7, 8, 7, but the second looks more regular.
part lemmas/spread

import ./cost { gap_score }
import ./detour { least_detour }
import ./request { Request }
import ./rules { Score }
import ./scale { is_in_scale }
import ./score { inner_score, inner_score_splits, same_steps_score_alike }
import ./span { Span }
import ./track { Track }

// Says whether a path has the same ends and the same score as another.
pub spec fn is_as_good(path: [Int], other: [Int]) -> Bool {
  last = path.size - 1
  path.size == other.size
    and (last < 0 or (path[0] == other[0] and path[last] == other[last]))
    and every request: Request {
      inner_score(request, path, 0, last) == inner_score(request, other, 0, last)
    }
}

// Only reorders a path's steps, so its cost stays the same.
pub fn spread_spare_units(track: Track, edit path: List<Int>) {
  proved require track.is_path(path)
  claim never panics
  claim track.is_path(path) and is_as_good(path, old path)

  // A *pin* is the index of an item that an obstacle keeps from its even place. It stays where it
  // is, and each side of it is spread by itself.
  var start = 0, pins = Set<Int>()
  while start < path.size - 1 {
    invariant start >= 0 and track.is_path(path) and is_as_good(path, old path)
    decreases path.size - start

    var end = end_of_even_part(track, path, start, pins)
    while not spread_if_clear(track, edit path, start, end) {
      // Each pin leaves a shorter even part, of a path that's still as good.
      invariant is_even_part(track, path, start, end)
      invariant track.is_path(path) and is_as_good(path, old path)
      decreases end

      end = steer_past_obstacles(track, edit path, start, end)
      pins.add(end)
    }

    // The steps after the part's last obstacle may belong with those that follow it.
    var held = end
    while held > start + 1 and not is_against_obstacle(track, path[held]) { held -= 1 }
    goes_further = held < end
      and is_against_obstacle(track, path[held])
      and end_of_even_part(track, path, held, pins) > end
    start = if goes_further { held } else { end }
  }
}

fn is_against_obstacle(track: Track, at: Int) -> Bool {
  proved require is_in_scale(at, 2)
  claim never panics

  not track.is_clear(at - 1) or not track.is_clear(at + 1)
}

// Spreads the items from `start` to `end`, or returns false if one would hit an obstacle.
fn spread_if_clear(track: Track, edit path: List<Int>, start: Int, end: Int) -> Bool {
  proved require track.is_path(path), is_even_part(track, path, start, end)
  claim never panics
  claim track.is_path(path) and is_as_good(path, old path)
  claim if not result { path == old path and start + 1 < end }

  spread = evenly_between(path[start], path[end], end - start)
  if not spread.all(at => track.is_clear(at)) { return false }
  for i, at in spread { path[start + i] = at }
  proof spreading_is_harmless(track, old path, path, start, end)
  true
}

// Moves the items from `start` to `end` as near to their even places as the obstacles allow, and
// returns the one to pin.
fn steer_past_obstacles(track: Track, edit path: List<Int>, start: Int, end: Int) -> Int {
  proved require track.is_path(path), is_even_part(track, path, start, end), start + 1 < end
  claim never panics
  claim track.is_path(path) and is_as_good(path, old path)
  claim result < end and is_even_part(track, path, start, result)

  proof steps_add_up(path, start, end, track.pitch.low, track.pitch.high)
  proof even_part_is_near_mean(track, path, start, end)
  proof items_are_between(track, path, start, end)
  even = evenly_between(path[start], path[end], end - start)
  sizes = step_sizes(path[end] - path[start], end - start)
  section = track.section(Span { low: path[start], high: path[end] }, sizes)
  detour = least_detour(section, even, path[start..=end])
  for i, at in detour { path[start + i] = at }
  proof spreading_is_harmless(track, old path, path, start, end)
  start + best_pin(track, even, detour)
}

// Of the items that are furthest from their even places, one is against an obstacle, or they could
// all come nearer. A tie goes to the middle, which leaves less to spread again.
fn best_pin(track: Track, even: [Int], detour: [Int]) -> Int {
  proved require even.size == detour.size, even.size > 2
  proved require every at in even { is_in_scale(at, 2) }, every at in detour { is_in_scale(at, 2) }
  claim never panics
  claim 0 < result < even.size - 1

  last = even.size - 1
  ranks = List.filled_by(even.size, i => {
    ((detour[i] - even[i]).abs(), is_against_obstacle(track, detour[i]), min(i, last - i))
  })

  var best = 1
  for i in 2..last {
    if ranks[i] > ranks[best] { best = i }
  }

  best
}

// The sizes of step that divide a distance as evenly as whole units can.
fn step_sizes(distance: Int, steps: Int) -> Span {
  proved require 0 < steps <= distance
  claim 1 <= result.low <= result.high <= result.low + 1
  claim every step: Int { result.holds(step) == is_near_mean(step, distance, steps) }

  Span { low: distance.floor_div(steps), high: distance.ceil_div(steps) }
}

// Returns how far the steps from `start` stay within one unit of each other, without passing a stop
// or a pin.
fn end_of_even_part(track: Track, path: [Int], start: Int, pins: Set<Int>) -> Int {
  proved require 0 <= start < path.size - 1, track.is_path(path)
  claim never panics
  claim is_even_part(track, path, start, result)

  var end = start + 1, steps = Span.only(path[start + 1] - path[start])
  while end < path.size - 1 and not track.is_stop(path[end]) and not pins.has(end) {
    invariant start < end < path.size and are_steps_within(path, start, end, steps.low, steps.high)
    invariant steps.high - steps.low <= 1
      and every i in start + 1..end { not track.stops.has(path[i]) }

    step = path[end + 1] - path[end]
    steps = Span { low: min(steps.low, step), high: max(steps.high, step) }
    if steps.high - steps.low > 1 { break }
    end += 1
  }

  end
}

// Divides a distance exactly, and rounds each position to the nearest unit.
fn evenly_between(from: Int, to: Int, steps: Int) -> List<Int> {
  proved require from <= to, is_in_scale(from, 2), is_in_scale(to, 2), 0 < steps <= 1 << 56
  claim never panics
  claim result.size == steps + 1
  claim every i, at in result { is_nearest(at - from, to - from, i, steps) }
  claim result[0] == from and result[steps] == to and every at in result { from <= at <= to }
  claim every i in 1..=steps { is_near_mean(result[i] - result[i - 1], to - from, steps) }

  List.filled_by(steps + 1, i => from + Int((2 * i128(to - from) * i + steps) / (2 * steps)))
}
