// Whether an opening is to blame, when a request has no layout.
import ./request { Opening, Request }
import ./rules
import ./scale { is_span_in_scale, longest }
import ./span { Span }
import ./span_list { covers, spans_between }

// Says whether an opening and its two posts could go anywhere, if there were no other items to fit.
pub fn has_place(request: Request, opening: Opening) -> Bool {
  proved require rules.makes_sense(request), rules.is_opening_sound(request, opening)
  claim never panics
  claim result == rules.has_place(request, opening)

  pitch = request.item_width + opening.width
  posts = first_posts_on_run(request, opening)
  blocked = blocked_spans(request)
  barriers = barriers_for(blocked, leaps_over_required(request, pitch), pitch)
  prove every at: Int {
    if posts.holds(at) {
      rules.is_place(request, opening, at + request.item_width) == not covers(barriers, at)
    }
  } by {
    // An item that's wider than a closed run touches every stretch, wherever it is.
    prove request.shape is :open
      or at >= -request.length
      or rules.touches_any(request, at + pitch) == (request.forbidden.size > 0)
  }

  has_uncovered(posts, barriers)
}

// The positions of an opening's first post that keep it in its range, and both posts on the run.
pub fn first_posts_on_run(request: Request, opening: Opening) -> Span {
  posts = request.first_posts(opening)
  if request.shape is :closed { return posts }
  posts.from(0).up_to(request.mirror(request.item_width + opening.width))
}

// The positions of a first post that's blocked, whose second post is, or that jumps a required one.
fn barriers_for(blocked: [Span], jumps: [Span], pitch: Int) -> List<Span> {
  proved require every span in blocked { -3 * longest <= span.low <= span.high <= 4 * longest }
  proved require every span in jumps { is_span_in_scale(span, 5) }, 1 <= pitch <= 2 * longest
  claim never panics
  claim every span in result { is_span_in_scale(span, 5) }
  claim every at: Int {
    covers(result, at) == (covers(blocked, at) or covers(blocked, at + pitch) or covers(jumps, at))
  }

  blocked + blocked.map(span => span.shifted(-pitch)) + jumps
}

// The positions at which an item would touch a stretch.
fn blocked_spans(request: Request) -> List<Span> {
  proved require rules.makes_sense(request)
  claim never panics
  claim every span in result { -3 * longest <= span.low <= span.high <= 4 * longest }
  claim request.forbidden.size > 0 or result.is_empty()
  claim every at: Int {
    if -request.length <= at < 2 * request.length or request.shape is :open {
      covers(result, at) == rules.touches_any(request, at)
    }
  }

  request.forbidden.flat_map(stretch => request.blocked_by(stretch))
}

// The positions from which a step of this length would jump a required one.
fn leaps_over_required(request: Request, pitch: Int) -> List<Span> {
  proved require rules.makes_sense(request), 1 <= pitch <= 2 * longest
  claim never panics
  claim every span in result { is_span_in_scale(span, 5) }
  claim every at: Int {
    if 0 < at + pitch <= 2 * request.length {
      covers(result, at) == rules.has_required_between(request, at, at + pitch)
    }
  }

  request.required.flat_map(at => request.on_every_lap(Span { low: at - pitch + 1, high: at - 1 }))
}

// Says whether any position in `extent` is outside all of the barriers.
fn has_uncovered(extent: Span, barriers: [Span]) -> Bool {
  proved require every span in barriers { is_span_in_scale(span, 5) }
  claim never panics
  claim result == any at: Int { extent.holds(at) and not covers(barriers, at) }

  near = barriers.filter(span => span.overlaps(extent)).sorted_by(span => span.low)
  uncovered = spans_between(near, extent)
  prove every span in uncovered { extent.holds(span.low) and not covers(barriers, span.low) }
  not uncovered.is_empty()
}
