// Why the layers of a search with openings lead back along a real walk. Nothing here is about its
// cost.
part of search

spec fn are_courses_for(request: Request, track: Track, courses: [Course]) -> Bool {
  rules.makes_sense(request)
    and request.openings.size > 0
    and has_pitch_of(request, track)
    and has_obstacles_of(request, track)
    and carries_only_trails(request, track)
    and every course in courses { course.is_sound(request) }
}

spec fn is_allowed(request: Request, best: Found?) -> Bool {
  if best is some(found) { rules.allows_with(request, found.positions, found.openings) }
}

spec fn Search.is_along(self, course: Course) -> Bool {
  course.is_in_scale() and @route.first == course.route.first and @route.last == course.route.last
}

spec fn Search.can_leap(self, slot: Slot) -> Bool {
  1 <= slot.pitch <= 2 * longest and is_span_in_scale(slot.posts, 9)
}

spec fn Search.are_leg_pieces(self, layer: [LegPiece]) -> Bool {
  every kept in layer { @is_layer_piece(kept.piece) }
}

spec fn are_kept_within(layer: [LegPiece], span: Span) -> Bool {
  every kept in layer {
    span.low <= kept.piece.span.low and kept.piece.span.high <= span.high
  }
}

spec fn is_on_leg(layer: [LegPiece], leg: Int, at: Int) -> Bool {
  any kept in layer { kept.leg == leg and kept.piece.span.holds(at) }
}

// Says whether a choice is a real step or leap from the layer before.
spec fn Search.is_reached(
  self,
  leg: Int,
  choice: Choice,
  at: Int,
  previous: [LegPiece],
  leaps: [Slot],
) -> Bool {
  from = choice.before(at, @request.item_width)
  choice.can_go_back()
    and if choice.step is :opening(_) {
      0 < leg <= leaps.size
        and leaps[leg - 1].is_leap(@track, from, at)
        and is_on_leg(previous, leg - 1, from)
    } else {
      @track.is_step(from, at) and is_on_leg(previous, leg, from)
    }
}

spec fn Search.starts_walk(self, leg: Int, piece: Piece) -> Bool {
  leg == 0 and every at in piece.span.low..=piece.span.high { @route.first.holds(at) }
}

spec fn Search.goes_on_from(
  self,
  leg: Int,
  piece: Piece,
  previous: [LegPiece],
  leaps: [Slot],
) -> Bool {
  every at in piece.span.low..=piece.span.high {
    @is_reached(leg, piece.choice(), at, previous, leaps)
  }
}

spec fn Search.comes_after(
  self,
  leg: Int,
  piece: Piece,
  layers: [List<LegPiece>],
  leaps: [Slot],
) -> Bool {
  if layers.size == 0 { return @starts_walk(leg, piece) }
  @goes_on_from(leg, piece, layers[layers.size - 1], leaps)
}

spec fn Search.is_next(
  self,
  kept: LegPiece,
  layers: [List<LegPiece>],
  leaps: [Slot],
  windows: [Window],
) -> Bool {
  @is_layer_piece(kept.piece)
    and @comes_after(kept.leg, kept.piece, layers, leaps)
    and any window in windows {
      window.span.holds(kept.piece.span.low) and window.span.holds(kept.piece.span.high)
    }
}

spec fn Search.are_leg_layers(self, layers: [List<LegPiece>], leaps: [Slot]) -> Bool {
  (every layer in layers { @are_leg_pieces(layer) })
    and (layers.size == 0 or every kept in layers[0] { @starts_walk(kept.leg, kept.piece) })
    and (every i in 1..layers.size {
      every kept in layers[i] { @goes_on_from(kept.leg, kept.piece, layers[i - 1], leaps) }
    })
}

spec fn has_same_ends(path: [Int], other: [Int]) -> Bool {
  last = path.size - 1
  last >= 0 and other.size == path.size and path[0] == other[0] and path[last] == other[last]
}

proof fn kept_piece_follows(
  search: Search,
  leg: Int,
  piece: Piece,
  candidates: [Piece],
  layers: [List<LegPiece>],
  leaps: [Slot],
) {
  require piece.span.low <= piece.span.high,
    every at in piece.span.low..=piece.span.high {
      any source in candidates { source.choice_at(at) == piece.choice() }
    }

  require every source in candidates { search.comes_after(leg, source, layers, leaps) }
  claim search.comes_after(leg, piece, layers, leaps)
}
