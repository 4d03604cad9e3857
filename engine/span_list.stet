// Sets of positions, as lists of spans.
import ./scale { is_span_in_scale }
import ./span { Span }

pub spec fn covers(spans: [Span], at: Int) -> Bool {
  any span in spans { span.holds(at) }
}

pub spec fn are_in_order(spans: [Span]) -> Bool {
  every j in 0..spans.size {
    spans[j].low <= spans[j].high and every i in 0..j { spans[i].high < spans[j].low }
  }
}

pub fn is_in(spans: [Span], at: Int) -> Bool {
  claim result == covers(spans, at)

  spans.any(span => span.low <= at <= span.high)
}

// Returns the parts of `extent` that no barrier covers. The barriers are in order of their starts.
pub fn spans_between(barriers: [Span], extent: Span) -> List<Span> {
  proved require every j in 0..barriers.size {
    every i in 0..j { barriers[i].low <= barriers[j].low }
  }

  proved require every barrier in barriers { is_span_in_scale(barrier, 5) }
  claim never panics
  claim are_in_order(result)
  claim every at: Int {
    if extent.holds(at) and not covers(barriers, at) { covers(result, at) }
  }

  claim every span in result {
    extent.low <= span.low
      and span.high <= extent.high
      and every barrier in barriers { is_beside(span, barrier) }
  }

  var spans = List<Span>(), rest = extent
  for barrier in barriers {
    before = rest.up_to(barrier.low - 1)
    if not before.is_empty() { spans.push(before) }
    rest = rest.from(max(barrier.low, barrier.high + 1))
  }

  if not rest.is_empty() { spans.push(rest) }
  spans
}

spec fn is_beside(span: Span, barrier: Span) -> Bool {
  span.high < barrier.low or (barrier.low <= span.low and barrier.high < span.low)
}

// Returns the same positions, as the fewest spans that are in order.
pub fn joined(spans: [Span]) -> List<Span> {
  proved require every span in spans { span.low > span.high or is_span_in_scale(span, 3) }
  claim never panics
  claim are_in_order(result) and every span in result { is_span_in_scale(span, 3) }
  claim every at: Int { covers(result, at) == covers(spans, at) }

  sorted = spans.sorted_by(span => span.low)
  var all = List<Span>()
  for i, span in sorted {
    invariant every added in all { i > 0 and added.low <= sorted[i - 1].low }
    invariant every at: Int { covers(all, at) == covers(sorted[..i], at) }

    add_joined(edit all, span)
  }

  all
}

// Adds a span to a list, as part of the last one if they meet.
pub fn add_joined(edit spans: List<Span>, span: Span) {
  claim every at: Int {
    covers(spans, at) == (covers(old spans, at) or span.holds(at))
  }

  claim if are_in_order(old spans) and every earlier in old spans { earlier.low <= span.low } {
    are_in_order(spans) and every added in spans { added.low <= span.low }
  }

  if span.is_empty() { return }
  if spans.last() is some(last) and last.low <= span.low <= last.high + 1 {
    spans[spans.size - 1].high = max(last.high, span.high)
  } else {
    spans.push(span)
  }
}
