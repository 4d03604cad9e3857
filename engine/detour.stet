// Takes a row of items past the obstacles, as near as it can to the places that would be even. An
// item's *drift* is its distance from its even place.
import ./scale { is_in_scale, longest }
import ./span { Span }
import ./span_list { covers, is_in }
import ./track { Track }

// Says whether a path could take the place of `even`.
pub spec fn is_detour(track: Track, even: [Int], path: [Int]) -> Bool {
  last = even.size - 1
  track.is_path(path)
    and path.size == even.size
    and last >= 0
    and path[0] == even[0]
    and path[last] == even[last]
}

spec fn has_two_steps(track: Track) -> Bool {
  track.pitch.low <= track.pitch.high <= track.pitch.low + 1 and track.stops.size == 0
}

// Returns a path with the same ends as `given`, whose worst drift is as small as can be. The track
// allows two sizes of step at most, and `even` isn't clear.
pub fn least_detour(track: Track, even: [Int], given: [Int]) -> List<Int> {
  proved require is_detour(track, even, given), has_two_steps(track)
  proved require every at in even { is_in_scale(at, 2) }
  claim never panics
  claim is_detour(track, even, result)

  var best = copy given, too_little = 0, enough = 0
  for i, at in given { enough = max(enough, (at - even[i]).abs()) }
  while enough - too_little > 1 {
    invariant is_detour(track, even, best) and 0 <= too_little and enough <= 4 * longest
    decreases enough - too_little

    // A binary search that starts low, since a large drift takes longer to try.
    drift = min(2 * too_little + 1, (too_little + enough) / 2)
    if detour_within(track, even, drift) is some(path) {
      best = path
      enough = drift
    } else {
      too_little = drift
    }
  }

  best
}

fn detour_within(track: Track, even: [Int], drift: Int) -> List<Int>? {
  proved require even.size > 0, every at in even { is_in_scale(at, 2) }
  proved require 0 <= drift <= 4 * longest, has_two_steps(track)
  claim never panics
  claim if result is some(path) { is_detour(track, even, path) }

  var reached: List<List<Span>> = [track.clear_parts(Span.only(even[0]))]
  for i in 1..even.size {
    invariant reached.size == i and are_reached(track, reached, even[0])

    reached.push(track.step(reached[i - 1], Span { low: even[i] - drift, high: even[i] + drift }))
  }

  if not is_in(reached[even.size - 1], even[even.size - 1]) { return none }
  trace_back(track, even, reached)
}

// Says whether each list of clear parts is one step on from the list before.
spec fn are_reached(track: Track, reached: [List<Span>], first: Int) -> Bool {
  reached.size > 0
    and (every span in reached[0] { span == Span.only(first) })
    and (every spans in reached {
      every span in spans { track.is_part(span) }
    })
    and every i in 1..reached.size {
      every to: Int {
        if covers(reached[i], to) { track.is_step_on(reached[i - 1], to) }
      }
    }
}

// Where either size of step would do, it takes the one that drifts less.
fn trace_back(track: Track, even: [Int], reached: [List<Span>]) -> List<Int> {
  proved require reached.size == even.size, even.size > 0, are_reached(track, reached, even[0])
  proved require covers(reached[even.size - 1], even[even.size - 1])
  proved require has_two_steps(track)
  claim never panics
  claim is_detour(track, even, result)

  var path = copy even
  for i in reverse 1..even.size {
    invariant path.size == even.size and path[even.size - 1] == even[even.size - 1]
    invariant every j in i - 1..even.size { covers(reached[j], path[j]) }
    invariant every j in i..even.size { track.is_step(path[j - 1], path[j]) }

    earlier = path[i] - track.pitch.high
    later = path[i] - track.pitch.low
    (nearer, other) = if even[i - 1] <= earlier { (earlier, later) } else { (later, earlier) }
    path[i - 1] = if is_in(reached[i - 1], nearer) { nearer } else { other }
  }

  path
}
