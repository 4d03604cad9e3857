// A request's obstacles and limits, restated for items that are points on a line. A *pitch* is the
// distance from one item's position to the next, which is a gap plus an item's width.
import ./scale { is_in_scale, is_span_in_scale, longest }
import ./span { Span }
import ./span_list { add_joined, are_in_order, covers, spans_between }

pub type Track {
  pub readonly pitch: Span,
  // The positions that aren't blocked, in order. A stop always starts a new span, so all the
  // positions in one span have the same next stop.
  clear: List<Span>,
  // The positions that a step may land on but not jump over, in order.
  pub readonly stops: List<Int>,
}
  claim @pitch.low >= 1 and are_in_order(@clear) and @stops.is_sorted()
  claim every span in @clear { has_no_later_stop(span, @stops) }
  claim @pitch.high >= 0 and is_span_in_scale(@pitch, 2)
  claim (every span in @clear { is_span_in_scale(span, 2) })
    and (every stop in @stops { is_in_scale(stop, 3) })

pub spec fn has_no_later_stop(span: Span, stops: [Int]) -> Bool {
  every stop in stops { not (span.low < stop <= span.high) }
}

pub spec fn Track.admits(self, at: Int) -> Bool { covers(@clear, at) }

// A *clear part* is some or all of one clear span.
pub spec fn Track.is_part(self, part: Span) -> Bool {
  part.low <= part.high and any span in @clear { span.low <= part.low and part.high <= span.high }
}

pub spec fn Track.is_step(self, from: Int, to: Int) -> Bool {
  @pitch.holds(to - from) and every stop in @stops { not (from < stop < to) }
}

pub spec fn Track.jumps_no_stop(self, from: Int, to: Int) -> Bool {
  every stop in @stops { not (from < stop < to) }
}

pub spec fn Track.is_step_on(self, reached: [Span], to: Int) -> Bool {
  any from: Int { covers(reached, from) and @is_step(from, to) }
}

// Says whether `reach` has every step from a span, and goes no further than one can.
pub spec fn Track.is_reach(self, reach: Span, span: Span) -> Bool {
  (every from: Int {
    every to: Int {
      if span.holds(from) and @is_step(from, to) { reach.holds(to) }
    }
  })
    and if reach.low <= reach.high {
      @pitch.low <= @pitch.high
        and reach.low == span.low + @pitch.low
        and @is_in_range(span.high, reach.high)
    }
}

// The farthest that a step can go, as `farthest_from` finds it.
pub spec fn Track.is_in_range(self, from: Int, to: Int) -> Bool {
  to <= from + @pitch.high and every stop in @stops { not (from < stop < to) }
}

pub spec fn Track.is_path(self, path: [Int]) -> Bool {
  (every at in path { @admits(at) })
    and (every i in 1..path.size { @is_step(path[i - 1], path[i]) })
}

// Only the positions in `extent` can be clear. The lists may be in any order.
pub fn Track.new(pitch: Span, extent: Span, blocked: [Span], stops: [Int]) -> Track {
  proved require pitch.low >= 1,
    pitch.high >= 0,
    is_span_in_scale(pitch, 2),
    is_span_in_scale(extent, 2)
  proved require every span in blocked { is_span_in_scale(span, 5) },
    every stop in stops { is_in_scale(stop, 3) }
  claim never panics
  claim result.pitch == pitch
  claim every at: Int {
    result.admits(at) == (extent.holds(at) and not covers(blocked, at))
  }

  claim every stop in result.stops { stops.has(stop) }
  claim every stop in stops { result.stops.has(stop) }

  // An empty span blocks nothing, but still splits the clear span that it's in.
  var barriers = blocked + stops.map(stop => Span { low: stop, high: stop - 1 })
  barriers.sort_by(barrier => barrier.low)
  Track { pitch, clear: spans_between(barriers, extent), stops: stops.sorted() }
}

// Returns the parts of a span where an item may be, in order.
pub fn Track.clear_parts(self, span: Span) -> List<Span> {
  claim every at: Int {
    if span.holds(at) and @admits(at) { covers(result, at) }
  }

  claim every part in result {
    span.low <= part.low <= part.high <= span.high and @is_part(part)
  }

  claim are_in_order(result)

  var parts = List<Span>()
  for i in @clear.partition_point(clear => clear.high < span.low)..@clear.size {
    if @clear[i].low > span.high { break }
    part = @clear[i].intersection(span)
    if not part.is_empty() { parts.push(part) }
  }

  parts
}

// Returns the part of the track that's in a span, with other limits on its steps and no stops.
pub fn Track.section(self, span: Span, pitch: Span) -> Track {
  proved require pitch.low >= 1, pitch.high >= 0, is_span_in_scale(pitch, 2)
  claim result.pitch == pitch and result.stops.is_empty()
  claim every at: Int { result.admits(at) == (span.holds(at) and @admits(at)) }

  Track { pitch, clear: @clear_parts(span), stops: [] }
}

pub fn Track.is_clear(self, at: Int) -> Bool {
  claim result == @admits(at)

  @clear.get(@clear.partition_point(clear => clear.high < at)) is some(clear) and clear.low <= at
}

pub fn Track.is_stop(self, at: Int) -> Bool {
  claim result == @stops.has(at)

  @stops.get(@stops.partition_point(stop => stop < at)) == at
}

// Returns the farthest that one step can go from a position, whether or not it's clear there.
pub fn Track.farthest_from(self, at: Int) -> Int {
  claim @is_in_range(at, result)
  claim every to: Int {
    if @is_in_range(at, to) { to <= result }
  }

  next_stop = @stops.get(@stops.partition_point(stop => stop <= at))
  if next_stop is some(stop) { min(stop, at + @pitch.high) } else { at + @pitch.high }
}

// Returns where one step from a clear part can land, whether or not it's clear there.
pub fn Track.reach_from(self, span: Span) -> Span {
  proved require is_span_in_scale(span, 2)
  claim never panics
  claim @is_reach(result, span) and is_span_in_scale(result, 4)

  // No step is allowed between items that have no width and no gap.
  if @pitch.is_empty() { return @pitch }
  Span { low: span.low + @pitch.low, high: @farthest_from(span.high) }
}

// Returns a position that no step to `at` or beyond can start before.
pub fn Track.earliest_before(self, at: Int) -> Int {
  claim if is_in_scale(at, 3) { -5 * longest <= result <= 3 * longest }
  claim every from: Int {
    every to: Int {
      if @admits(from) and @is_step(from, to) and at <= to { result <= from }
    }
  }

  var earliest = at - @pitch.high
  if @stops[..@stops.partition_point(stop => stop < at)].last() is some(stop) {
    earliest = max(earliest, stop)
  }

  next_clear = @clear.get(@clear.partition_point(clear => clear.high < earliest))
  if next_clear is some(clear) { max(earliest, clear.low) } else { earliest }
}

// Returns a position that no step from `at` or before can land beyond.
pub fn Track.latest_after(self, at: Int) -> Int {
  proved require is_in_scale(at, 3)
  claim never panics
  claim -3 * longest <= result <= 5 * longest
  claim every from: Int {
    every to: Int {
      if from <= at and @is_step(from, to) and @admits(to) { to <= result }
    }
  }

  latest = @farthest_from(at)
  last_clear = @clear[..@clear.partition_point(clear => clear.low <= latest)].last()
  if last_clear is some(clear) { min(latest, clear.high) } else { latest }
}

// Returns where a step to a clear part can start, whether or not it's clear there.
pub fn Track.sources_of(self, part: Span) -> List<Span> {
  proved require is_span_in_scale(part, 2)
  claim never panics

  if @pitch.is_empty() { return [] }

  // The part's first position may be a stop, which no step to the rest of it can start before.
  [Span.only(part.low), part.from(part.low + 1)]
    .filter(span => not span.is_empty())
    .map(span => Span { low: @earliest_before(span.low), high: span.high - @pitch.low })
}

// Returns the positions in a clear part from which going this far would jump no stop.
pub fn Track.with_room_for(self, part: Span, distance: Int) -> Span {
  proved require is_in_scale(distance, 2)
  claim never panics
  claim result.low == part.low and min(part.high, -5 * longest) <= result.high <= part.high
  claim if @is_part(part) {
    every at in result.low..=result.high { @jumps_no_stop(at, at + distance) }
  }

  next_stop = @stops.get(@stops.partition_point(stop => stop <= part.low))
  if next_stop is some(stop) { part.up_to(stop - distance) } else { part }
}

// Returns the positions in `extent` that are one step on from any in `reached`. That's a list of
// clear parts in order, and so is the result.
pub fn Track.step(self, reached: [Span], extent: Span) -> List<Span> {
  proved require every span in reached { @is_part(span) }
  claim never panics
  claim every from: Int {
    every to: Int {
      if covers(reached, from) and @is_step(from, to) and @admits(to) and extent.holds(to) {
        covers(result, to)
      }
    }
  }

  claim every part in result {
    extent.low <= part.low <= part.high <= extent.high and @is_part(part)
  }

  claim every to: Int {
    if covers(result, to) { @is_step_on(reached, to) }
  }

  var landings = List<Span>()
  for i, span in reached {
    invariant every landing in landings {
      extent.low <= landing.low and landing.high <= extent.high
    }

    invariant every from: Int {
      every to: Int {
        if covers(reached[..i], from) and @is_step(from, to) and extent.holds(to) {
          covers(landings, to)
        }
      }
    }

    invariant every to: Int {
      if covers(landings, to) { @is_step_on(reached, to) }
    }

    landing = @reach_from(span).intersection(extent)
    prove every to: Int {
      if @is_part(span) and landing.holds(to) { @is_step_on(reached, to) }
    } by {
      from = max(span.low, to - @pitch.high)
      prove covers(reached, from) and @is_step(from, to)
    }

    add_joined(edit landings, landing)
  }

  var parts = List<Span>()
  for i, landing in landings {
    invariant every at: Int {
      if covers(landings[..i], at) and @admits(at) { covers(parts, at) }
    }

    parts.append(@clear_parts(landing))
  }

  parts
}
