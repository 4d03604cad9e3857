// Builds a request's track, from its limits, its forbidden stretches and its required positions.
part lemmas/obstacles

import ./request { Limits, Request, Stretch }
import ./rules { Rival }
import ./scale { is_in_scale, is_span_in_scale }
import ./span { Span }
import ./span_list { covers }
import ./track { Track }

pub fn track_for(request: Request) -> Track {
  claim never panics
  claim carries_trails(request, result) and has_pitch_of(request, result)
  claim carries_only_trails(request, result) and has_obstacles_of(request, result)

  extent = Span { low: -request.length, high: 2 * request.length }
  Track.new(pitch(request), extent, blocked(request), stops(request))
}

// Even items with no width can't share a position.
pub fn pitch(request: Request) -> Span { span_of(request.gaps).shifted(request.item_width).from(1) }

pub fn span_of(limits: Limits) -> Span { Span { low: limits.min, high: limits.max } }

fn blocked(request: Request) -> List<Span> {
  claim every span in result { is_span_in_scale(span, 5) }
  claim every at: Int { is_free(request, at) == not covers(result, at) }

  spans = request.forbidden.flat_map(stretch => request.blocked_by(stretch))
  prove every stretch in request.forbidden {
    every at: Int {
      if hits(request, stretch, at) { covers(spans, at) }
    }
  }

  if not request.is_symmetric { return spans }

  images = spans.map(span => mirrored(request, span))
  prove every at: Int {
    if covers(spans, flipped(request, at)) { covers(images, at) }
  }

  prove every stretch in request.forbidden {
    every at: Int {
      if hits(request, stretch, flipped(request, at)) { covers(spans, flipped(request, at)) }
    }
  }

  spans + images
}

pub fn mirrored(request: Request, span: Span) -> Span {
  Span { low: request.mirror(span.high), high: request.mirror(span.low) }
}

pub fn stops(request: Request) -> List<Int> {
  claim every stop in result {
    any at in request.required { is_stop_for(request, at, stop) }
  }

  claim has_every_stop(request, result) and every stop in result { is_in_scale(stop, 3) }

  if request.is_symmetric {
    return request.required.map(at => in_first_half(request, at))
  }

  request.required.flat_map(at => request.on_every_lap(Span.only(at))).map(span => span.low)
}

// Returns whichever of an item and its mirror image is centered in the first half of the run.
fn in_first_half(request: Request, at: Int) -> Int {
  is_centered_past_start = 2 * at + request.item_width > 2 * request.length
  if is_centered_past_start { at - request.length } else { min(at, request.mirror(at)) }
}
