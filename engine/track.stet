// A request's obstacles and limits, restated for items that are points on a line. A *pitch* is the
// distance from one item's position to the next, which is a gap plus an item's width.
import ./span { Span }

pub type Track {
  pub readonly pitch: Span,
  // The positions that aren't blocked, in order. A stop always starts a new span, so all the
  // positions in one span have the same next stop.
  clear: List<Span>,
  // The positions that a step may land on but not jump over, in order.
  stops: List<Int>,
}

// Only the positions in `extent` can be clear. The lists may be in any order.
pub fn Track.new(pitch: Span, extent: Span, blocked: [Span], stops: [Int]) -> Track {
  // An empty span blocks nothing, but still splits the clear span that it's in.
  var barriers = blocked + stops.map(stop => Span { low: stop, high: stop - 1 })
  barriers.sort_by(barrier => barrier.low)
  Track { pitch, clear: spans_between(barriers, extent), stops: stops.sorted() }
}

// Returns the parts of `extent` that no barrier covers. The barriers are in order of their starts.
fn spans_between(barriers: [Span], extent: Span) -> List<Span> {
  var spans = List<Span>(), rest = extent
  for barrier in barriers {
    before = rest.up_to(barrier.low - 1)
    if not before.is_empty() { spans.push(before) }
    rest = rest.from(barrier.high + 1)
  }

  if not rest.is_empty() { spans.push(rest) }
  spans
}

// Returns the parts of a span where an item may be, in order.
pub fn Track.clear_parts(self, span: Span) -> List<Span> {
  var parts = List<Span>()
  for i in @clear.partition_point(clear => clear.high < span.low)..@clear.size {
    if @clear[i].low > span.high { break }
    part = @clear[i].intersection(span)
    if not part.is_empty() { parts.push(part) }
  }

  parts
}

pub fn Track.is_clear(self, at: Int) -> Bool { not @clear_parts(Span.only(at)).is_empty() }

pub fn Track.is_stop(self, at: Int) -> Bool {
  @stops.get(@stops.partition_point(stop => stop < at)) == at
}

// Returns the farthest that one step can go from a position, whether or not it's clear there.
pub fn Track.farthest_from(self, at: Int) -> Int {
  next_stop = @stops.get(@stops.partition_point(stop => stop <= at))
  if next_stop is some(stop) { min(stop, at + @pitch.high) } else { at + @pitch.high }
}

// Returns where one step from a clear part can land, whether or not it's clear there.
pub fn Track.reach_from(self, span: Span) -> Span {
  Span { low: span.low + @pitch.low, high: @farthest_from(span.high) }
}

// Returns a position that no step to `at` or beyond can start before.
pub fn Track.earliest_before(self, at: Int) -> Int {
  var earliest = at - @pitch.high
  if @stops[..@stops.partition_point(stop => stop < at)].last() is some(stop) {
    earliest = max(earliest, stop)
  }

  next_clear = @clear.get(@clear.partition_point(clear => clear.high < earliest))
  if next_clear is some(clear) { max(earliest, clear.low) } else { earliest }
}

// Returns the positions in `window` that are one step on from any in `reached`. That's a list of
// clear parts in order, and so is the result.
pub fn Track.step(self, reached: [Span], window: Span) -> List<Span> {
  var landings = List<Span>()
  for span in reached {
    add_joined(edit landings, @reach_from(span).intersection(window))
  }

  var parts = List<Span>()
  for landing in landings { parts.append(@clear_parts(landing)) }
  parts
}

// Adds a span to a list, as part of the last one if they meet.
fn add_joined(edit spans: List<Span>, span: Span) {
  if span.is_empty() { return }
  if spans.last() is some(last) and last.low <= span.low <= last.high + 1 {
    spans[spans.size - 1].high = max(last.high, span.high)
  } else {
    spans.push(span)
  }
}
