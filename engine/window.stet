// Works back from the end of a course, to find how many items a path along it has, and where each
// of them may be. Within an opening's range, a position may be on the leg before it or the one
// after, so each leg is followed by itself.
import ./course { Course }
import ./span { Span }
import ./track { Track, joined, spans_between }

// What's left of a path: some ordinary steps, and leaps that add up to a distance.
pub data Rest { steps: Int = 0, leaped: Int = 0 }

// Outside of this span, an item on this leg couldn't be followed by the rest of the path.
pub data Window { leg: Int, span: Span, rest: Rest }

// Exactly where on a leg an item could be.
data Reach { leg: Int, spans: List<Span>, rest: Rest }

// Returns the windows for each item of a path of this size, or of the shortest path if the size is
// none. Returns none if there's no such path.
pub fn windows_along(track: Track, course: Course, size: Int?) -> List<List<Window>>? {
  if size is some(items) and is_absurd(track, course, items) { return none }

  route = course.route
  last_leg = course.leaps().size
  var reaches: List<Reach> = [Reach { leg: last_leg, spans: [route.last], rest: Rest {} }]
  var windows = List<List<Window>>(), seen = List.filled(last_leg + 1, List<Span>())
  while not reaches.is_empty() {
    var usable = List<Reach>()
    for reach in reaches {
      var spans = joined(reach.spans.map(span => span.intersection(extent(track, course, reach))))
      if size is none { spans = unseen(spans, edit seen[reach.leg]) }
      clear = spans.flat_map(span => track.clear_parts(span))
      if not clear.is_empty() {
        usable.push(Reach { leg: reach.leg, spans: clear, rest: reach.rest })
      }
    }

    windows.push(usable.map(window_around))
    can_start = usable.any(reach => {
      reach.leg == 0 and reach.spans.any(span => span.overlaps(route.first))
    })

    if can_start and (size is none or size == windows.size) { return windows.reversed() }
    if size == windows.size { return none }
    reaches = step_back(track, course, usable)
  }

  none
}

// This turns down a count at once, where the search would take a step for each item.
fn is_absurd(track: Track, course: Course, size: Int) -> Bool {
  route = course.route
  steps = i128(size) - 1 - course.leaps().size
  var leaped: i128 = 0
  for slot in course.leaps() { leaped += slot.pitch }
  steps < 0
    or route.first.low + leaped + steps * track.pitch.low > route.last.high
    or route.first.high + leaped + steps * track.pitch.high < route.last.low
}

// From the start of a leg, to as far on as leaves room for the rest of the path.
fn extent(track: Track, course: Course, reach: Reach) -> Span {
  latest = course.route.last.high - reach.rest.leaped - reach.rest.steps * track.pitch.low
  span = Span { low: course.route.first.low, high: latest }
  if reach.leg == 0 { return span }
  slot = course.leaps()[reach.leg - 1]
  span.from(slot.posts.low + slot.pitch)
}

// Leaves out what's been seen, since a shortest path can't use a position that's fewer steps from
// the end. Both lists are in order. What's beyond the new spans is behind the search, and
// forgotten.
fn unseen(spans: [Span], edit seen: List<Span>) -> List<Span> {
  fresh = spans.flat_map(span => spans_between(seen, span))
  last = fresh.last() else return []
  seen = joined(seen + fresh).filter(span => span.low <= last.high)
  fresh
}

fn window_around(reach: Reach) -> Window {
  span = Span { low: reach.spans[0].low, high: reach.spans[reach.spans.size - 1].high }
  Window { leg: reach.leg, span, rest: reach.rest }
}

// Returns where the item before could be, whether or not it's clear there. The legs stay in order.
fn step_back(track: Track, course: Course, reaches: [Reach]) -> List<Reach> {
  var earlier = List<Reach>()
  for reach in reaches {
    Reach { leg, spans, rest } = reach
    if leg > 0 {
      slot = course.leaps()[leg - 1]
      posts = spans
        .flat_map(span => track.clear_parts(span.shifted(-slot.pitch).intersection(slot.posts)))
        .map(part => track.with_room_for(part, slot.pitch))
      if earlier.last() is some(last) and last.leg == leg - 1 {
        earlier[earlier.size - 1].spans.append(posts)
      } else {
        leaped = rest.leaped + slot.pitch
        earlier.push(Reach { leg: leg - 1, spans: posts, rest: Rest { ..rest, leaped } })
      }
    }

    sources = spans.flat_map(span => track.sources_of(span))
    earlier.push(Reach { leg, spans: sources, rest: Rest { ..rest, steps: rest.steps + 1 } })
  }

  earlier
}
