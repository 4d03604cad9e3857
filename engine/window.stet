// Works back from the end of a course, to find how many items a path along it has, and where each
// of them may be. Within an opening's range, a position may be on the leg before it or the one
// after, so each leg is followed by itself.
import ./count { is_absurd }
import ./course { Course }
import ./scale { is_span_in_scale, longest }
import ./span { Span }
import ./span_list { are_in_order, covers, joined, spans_between }
import ./track { Track }

// Some ordinary steps, and leaps that add up to a distance.
pub data Moves { steps: Int = 0, leaped: Int = 0 }

// Outside of this span, an item on this leg couldn't be followed by the moves that are still to go.
pub data Window { leg: Int, span: Span, to_go: Moves }

// Exactly where on a leg an item could be.
data Reach { leg: Int, spans: List<Span>, to_go: Moves }

// The least distance that they can cover.
pub spec fn Moves.distance(self, track: Track) -> Int { @leaped + @steps * track.pitch.low }

// Each item that's left covers a unit at least.
pub spec fn Moves.is_sound(self, track: Track, items: Int, runs: Int) -> Bool {
  @steps >= 0 and @leaped >= 0 and items <= @distance(track) <= runs * longest
}

pub spec fn Window.is_sound(self, track: Track, course: Course) -> Bool {
  0 <= @leg <= course.leap_count()
    and @to_go.is_sound(track, 0, 5)
    and @span.high + @to_go.distance(track) <= course.route.last.high
}

pub spec fn Window.is_reached(self, track: Track, course: Course) -> Bool {
  @is_sound(track, course) and course.route.first.low <= @span.low <= @span.high
}

pub spec fn are_windows(windows: [List<Window>], track: Track, course: Course) -> Bool {
  every item_windows in windows {
    every window in item_windows { window.is_sound(track, course) }
  }
}

pub spec fn are_inside(windows: [Window], span: Span) -> Bool {
  every window in windows {
    span.low <= window.span.low and window.span.high <= span.high
  }
}

spec fn are_sound(reaches: [Reach], track: Track, course: Course, items: Int) -> Bool {
  every reach in reaches {
    0 <= reach.leg <= course.leap_count() and reach.to_go.is_sound(track, items, 7)
  }
}

spec fn Reach.is_usable(self, track: Track, course: Course, items: Int) -> Bool {
  0 <= @leg <= course.leap_count()
    and @to_go.is_sound(track, items, 5)
    and @spans.size > 0
    and every span in @spans {
      track.is_part(span) and span.high + @to_go.distance(track) <= course.route.last.high
    }
}

spec fn is_seen_list(seen: [Span]) -> Bool {
  are_in_order(seen) and every span in seen { is_span_in_scale(span, 3) }
}

// Returns the windows for each item of a path of this size, or of the shortest path if the size is
// none. Returns none if there's no such path.
pub fn windows_along(track: Track, course: Course, size: Int?) -> List<List<Window>>? {
  proved require course.is_in_scale()
  claim never panics
  claim if result is some(windows) {
    1 <= windows.size <= 8 * longest
      and are_windows(windows, track, course)
      and are_inside(windows[windows.size - 1], course.route.last)
  }

  route = course.route
  if size is some(items) and is_absurd(track, route, items, course.leaps()) { return none }

  last_leg = course.leaps().size
  var reaches: List<Reach> = [Reach { leg: last_leg, spans: [route.last], to_go: Moves {} }]
  var windows = List<List<Window>>(), seen = List.filled(last_leg + 1, List<Span>())
  while not reaches.is_empty() {
    invariant are_sound(reaches, track, course, windows.size)
      and are_windows(windows, track, course)
    invariant seen.size == last_leg + 1 and every spans in seen { is_seen_list(spans) }
    invariant if windows.size == 0 {
      every reach in reaches { reach.spans == [route.last] }
    } else {
      are_inside(windows[0], route.last)
    }

    decreases 8 * longest - windows.size

    var usable = List<Reach>()
    for reach in reaches {
      invariant seen.size == last_leg + 1 and every spans in seen { is_seen_list(spans) }
      invariant every kept in usable { kept.is_usable(track, course, windows.size) }
      invariant windows.size > 0 or every kept in usable {
        every span in kept.spans { route.last.holds(span.low) and route.last.holds(span.high) }
      }

      spans = usable_spans(track, course, reach, size is none, edit seen[reach.leg])
      if not spans.is_empty() {
        usable.push(Reach { leg: reach.leg, spans, to_go: reach.to_go })
      }
    }

    windows.push(usable.map(window_around))
    can_start = usable.any(reach => {
      reach.leg == 0 and reach.spans.any(span => span.overlaps(route.first))
    })

    if can_start and (size is none or size == windows.size) { return windows.reversed() }
    if size == windows.size { return none }
    reaches = step_back(track, course, usable)
  }

  none
}

// Returns the window of each item that can only be in one place, given how far the items before it
// can reach. With the fewest items, that's usual for a required one or a fixed opening's post.
pub fn fixed_items(track: Track, course: Course, windows: [List<Window>]) -> List<Window> {
  proved require course.is_in_scale(), are_windows(windows, track, course)
  claim never panics
  claim every window in result { window.is_reached(track, course) }

  var fixed = List<Window>(), reached = List<Window>()
  for i, item_windows in windows {
    var next = List<Window>()
    for window in item_windows {
      latest = if i == 0 {
        course.route.first.high
      } else {
        latest_on(track, course, window.leg, reached) else continue
      }

      span = window.span.from(course.route.first.low).up_to(latest)
      if not span.is_empty() and (i > 0 or window.leg == 0) { next.push(Window { ..window, span }) }
    }

    if next is [only] and only.span.low == only.span.high { fixed.push(only) }
    reached = next
  }

  fixed
}

// Returns a position on a leg that no step or leap from these windows can land beyond.
fn latest_on(track: Track, course: Course, leg: Int, reached: [Window]) -> Int? {
  proved require course.is_in_scale(), 0 <= leg <= course.leap_count()
  proved require every window in reached { window.is_reached(track, course) }
  claim never panics

  landings = reached.filter_map(window => {
    if window.leg == leg { return track.latest_after(window.span.high) }
    if window.leg != leg - 1 { return none }
    slot = course.leaps()[window.leg]
    posts = window.span.intersection(slot.posts)
    if posts.is_empty() { none } else { posts.high + slot.pitch }
  })

  landings.max()
}

// Returns the clear parts of a reach that are on its leg, and that a shortest path could use if
// that's what's wanted.
fn usable_spans(
  track: Track,
  course: Course,
  reach: Reach,
  is_shortest: Bool,
  edit seen: List<Span>,
) -> List<Span> {
  proved require course.is_in_scale(), is_seen_list(seen)
  proved require 0 <= reach.leg <= course.leap_count(), reach.to_go.is_sound(track, 0, 7)
  claim never panics
  claim is_seen_list(seen)
  claim every span in result {
    track.is_part(span)
      and is_span_in_scale(span, 2)
      and span.high + reach.to_go.distance(track) <= course.route.last.high
      and covers(reach.spans, span.low)
      and covers(reach.spans, span.high)
  }

  room = extent(track, course, reach)
  var spans = joined(reach.spans.map(span => span.intersection(room)))
  if is_shortest { spans = unseen(spans, edit seen) }

  parts = spans.flat_map(span => track.clear_parts(span))
  prove every part in parts { covers(spans, part.low) and covers(spans, part.high) }
  parts
}

// From the start of a leg, to as far on as leaves room for the rest of the path.
fn extent(track: Track, course: Course, reach: Reach) -> Span {
  proved require course.is_in_scale()
  proved require 0 <= reach.leg <= course.leap_count(), reach.to_go.is_sound(track, 0, 7)
  claim never panics
  claim result.low >= -3 * longest
  claim result.high + reach.to_go.distance(track) == course.route.last.high

  latest = course.route.last.high - reach.to_go.leaped - reach.to_go.steps * track.pitch.low
  span = Span { low: course.route.first.low, high: latest }
  if reach.leg == 0 { return span }
  slot = course.leaps()[reach.leg - 1]
  span.from(slot.posts.low + slot.pitch)
}

// Leaves out what's been seen, since a shortest path can't use a position that's fewer steps from
// the end. Both lists are in order. What's beyond the new spans is behind the search, and
// forgotten.
fn unseen(spans: [Span], edit seen: List<Span>) -> List<Span> {
  proved require is_seen_list(seen), is_seen_list(spans)
  claim never panics
  claim is_seen_list(seen)
  claim every at: Int {
    if covers(result, at) { covers(spans, at) }
  }

  fresh = spans.flat_map(span => spans_between(seen, span))
  last = fresh.last() else return []
  seen = joined(seen + fresh).filter(span => span.low <= last.high)
  fresh
}

fn window_around(reach: Reach) -> Window {
  span = Span { low: reach.spans[0].low, high: reach.spans[reach.spans.size - 1].high }
  Window { leg: reach.leg, span, to_go: reach.to_go }
}

// Returns where the item before could be, whether or not it's clear there. The legs stay in order.
fn step_back(track: Track, course: Course, reaches: [Reach]) -> List<Reach> {
  proved require course.is_in_scale(), every reach in reaches { reach.is_usable(track, course, 0) }
  claim never panics
  claim every items: Int {
    if every reach in reaches { items <= reach.to_go.distance(track) } {
      are_sound(result, track, course, items + 1)
    }
  }

  var earlier = List<Reach>()
  for reach in reaches {
    Reach { leg, spans, to_go } = reach
    if leg > 0 {
      slot = course.leaps()[leg - 1]
      posts = spans
        .flat_map(span => track.clear_parts(span.shifted(-slot.pitch).intersection(slot.posts)))
        .map(part => track.with_room_for(part, slot.pitch))
      if earlier.last() is some(last) and last.leg == leg - 1 {
        earlier[earlier.size - 1].spans.append(posts)
      } else {
        leaped = to_go.leaped + slot.pitch
        earlier.push(Reach { leg: leg - 1, spans: posts, to_go: Moves { ..to_go, leaped } })
      }
    }

    sources = spans.flat_map(span => track.sources_of(span))
    earlier.push(Reach { leg, spans: sources, to_go: Moves { ..to_go, steps: to_go.steps + 1 } })
  }

  earlier
}
