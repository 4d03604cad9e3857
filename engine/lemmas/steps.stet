// What it means for one item's pieces to be a step on from the last item's.
part of search

spec fn Search.is_layer_piece(self, piece: Piece) -> Bool {
  piece.applies() and @track.is_part(piece.span)
}

spec fn Search.step_score(self, from: Int, to: Int) -> Score {
  gap_score(to - from - @request.item_width, both_sides, @request.standard_gap)
}

// The score after a step from a piece, if that's counted as off the standard.
spec fn Search.score_over(self, piece: Piece, from: Int, to: Int) -> Score {
  piece.curve.score_at(from).plus(gap_score(to - from - @request.item_width, both_sides, none))
}

// Says whether a choice is a real step from a piece, and doesn't understate its score.
spec fn Search.is_step_from(self, choice: Choice, at: Int, piece: Piece) -> Bool {
  from = choice.before(at, @request.item_width)
  choice.is_step()
    and piece.span.holds(from)
    and @track.is_step(from, at)
    and piece.curve.score_at(from).plus(@step_score(from, at)).is_at_most(choice.curve.score_at(at))
}

spec fn Search.follows(self, next: Piece, piece: Piece) -> Bool {
  next.applies()
    and every at in next.span.low..=next.span.high { @is_step_from(next.choice(), at, piece) }
}

spec fn Search.has_steps_from(self, next: [Piece], piece: Piece) -> Bool {
  every from: Int {
    every to: Int {
      if piece.span.holds(from) and @track.is_step(from, to) {
        offers(next, to, @score_over(piece, from, to))
      }
    }
  }
}

spec fn Search.has_standard_steps_from(self, next: [Piece], piece: Piece) -> Bool {
  every from: Int {
    every to: Int {
      if piece.span.holds(from)
          and @track.is_step(from, to)
          and @request.standard_gap == to - from - @request.item_width {
        offers(next, to, piece.curve.score_at(from).plus(@step_score(from, to)))
      }
    }
  }
}

// Says whether no step from a layer is left out or overpriced.
spec fn Search.has_every_step(self, next: [Piece], layer: [Piece]) -> Bool {
  every piece in layer {
    @has_steps_from(next, piece) and @has_standard_steps_from(next, piece)
  }
}

spec fn Search.steps_from_position(self, next: Piece, piece: Piece, from: Int) -> Bool {
  next.applies() and next.choice().is_step() and every to in next.span.low..=next.span.high {
    @track.pitch.holds(to - from)
      and next.choice().before(to, @request.item_width) == from
      and next.curve.score_at(to) == @score_over(piece, from, to)
  }
}

spec fn Search.steps_by_length(self, next: Piece, piece: Piece, length: Int) -> Bool {
  next.applies() and next.choice().is_step() and every to in next.span.low..=next.span.high {
    piece.span.holds(to - length)
      and next.choice().before(to, @request.item_width) == to - length
      and next.curve.score_at(to)
        == piece.curve.score_at(to - length).plus(@step_score(to - length, to))
  }
}

spec fn Search.are_thresholds_at(
  self,
  thresholds: Thresholds,
  span: Span,
  curve: Curve,
  at: Int,
) -> Bool {
  length = curve.largest_share(at) + @request.item_width
  (at >= thresholds.enters) == (at - length >= span.low)
    and (at >= thresholds.leaves) == (at - length > span.high)
    and (at >= thresholds.wide_enough) == (length >= @track.pitch.low)
    and (at >= thresholds.too_wide) == (length > @track.pitch.high)
    and if at >= thresholds.ties {
      at - curve.smallest_share(at) - @request.item_width >= span.low
    }
}

spec fn Search.are_thresholds(
  self,
  thresholds: Thresholds,
  span: Span,
  reach: Span,
  curve: Curve,
) -> Bool {
  min(reach.low, reach.high + 1) <= thresholds.enters
    and thresholds.leaves <= reach.high + 1
    and (reach.low <= reach.high or thresholds.leaves <= thresholds.enters)
    and every at in reach.low..=reach.high { @are_thresholds_at(thresholds, span, curve, at) }
}

// Says whether a piece has just the part of `reach` that's from `low` to `high`.
spec fn fills(piece: Piece, reach: Span, low: Int, high: Int) -> Bool {
  piece.span.low == max(reach.low, low) and piece.span.high == min(reach.high, high)
}

// What `steps_from` has built.
spec fn Search.are_six_steps(
  self,
  steps: Steps,
  piece: Piece,
  reach: Span,
  thresholds: Thresholds,
) -> Bool {
  span = piece.span
  pitch = @track.pitch
  before_widest = max(thresholds.too_wide, span.low + pitch.high) - 1
  after_narrowest = min(thresholds.wide_enough, span.high + pitch.low + 1)
  last_from_start = min(span.low + pitch.high, before_widest)
  first_from_end = max(span.high + pitch.low, after_narrowest)
  @is_layer_piece(piece)
    and piece.curve.shares > 0
    and @track.is_reach(reach, span)
    and steps.shared.curve.extends(piece.curve, @request.item_width)
    and @are_thresholds(thresholds, span, reach, steps.shared.curve)
    and steps.shared.step is :share
    and steps.shared.span.low == max(thresholds.enters, thresholds.wide_enough)
    and steps.shared.span.high == min(thresholds.leaves, thresholds.too_wide) - 1
    and steps.shared_from_start.curve == steps.shared.curve
    and steps.shared_from_start.step == :from(span.low)
    and fills(
      steps.shared_from_start,
      reach,
      max(span.low + pitch.low, thresholds.ties),
      min(last_from_start, thresholds.enters - 1),
    )
    and @steps_from_position(steps.from_start, piece, span.low)
    and fills(
      steps.from_start,
      reach,
      span.low + pitch.low,
      min(last_from_start, min(thresholds.enters, thresholds.ties) - 1),
    )
    and @steps_from_position(steps.from_end, piece, span.high)
    and fills(steps.from_end, reach, max(first_from_end, thresholds.leaves), span.high + pitch.high)
    and @steps_by_length(steps.narrowest, piece, pitch.low)
    and fills(
      steps.narrowest,
      reach,
      span.low + pitch.low,
      min(span.high + pitch.low, thresholds.wide_enough - 1),
    )
    and @steps_by_length(steps.widest, piece, pitch.high)
    and fills(
      steps.widest,
      reach,
      max(span.low + pitch.high, thresholds.too_wide),
      span.high + pitch.high,
    )
}

proof fn six_steps_follow(
  search: Search,
  piece: Piece,
  reach: Span,
  thresholds: Thresholds,
  steps: Steps,
) {
  require search.are_six_steps(steps, piece, reach, thresholds)
  claim every step in steps.in_order() { search.follows(step, piece) }

  share_follows(search, piece, steps.shared)
  share_follows(search, piece, steps.shared_from_start)
  prove search.follows(steps.from_start, piece)
  prove search.follows(steps.from_end, piece)
  prove search.follows(steps.narrowest, piece)
  prove search.follows(steps.widest, piece)
}

proof fn six_steps_are_enough(
  search: Search,
  piece: Piece,
  reach: Span,
  thresholds: Thresholds,
  steps: Steps,
) {
  require search.are_six_steps(steps, piece, reach, thresholds)
  claim search.has_steps_from(steps.in_order(), piece)

  prove every from: Int {
    every to: Int {
      if piece.span.holds(from) and search.track.is_step(from, to) {
        offers(steps.in_order(), to, search.score_over(piece, from, to))
      }
    }
  } by {
    width = search.request.item_width
    pitch = search.track.pitch
    curve = steps.shared.curve
    gap = to - from - width
    score = search.score_over(piece, from, to)
    prove reach.holds(to) and search.are_thresholds_at(thresholds, piece.span, curve, to)

    // The best gap is the allowed one that's nearest to an even share.
    share = curve.largest_share(to)
    narrowest = max(pitch.low, to - piece.span.high) - width
    widest = min(pitch.high, to - piece.span.low) - width
    best = max(narrowest, min(share, widest))
    nearer_is_cheaper(piece.curve, curve, width, to, best, gap)
    sharing_is_cheapest(piece.curve, curve, width, to, gap)
    prove search.score_over(piece, to - best - width, to).is_at_most(score)

    // Which of the six steps has that gap.
    if best == share {
      prove steps.shared.costs_at_most(to, score)
    } else if share < best and best == pitch.low - width {
      prove steps.narrowest.costs_at_most(to, score)
    } else if share < best {
      prove steps.from_end.costs_at_most(to, score)
    } else if best == pitch.high - width {
      prove steps.widest.costs_at_most(to, score)
    } else if to < thresholds.ties {
      prove steps.from_start.costs_at_most(to, score)
    } else {
      prove steps.shared_from_start.costs_at_most(to, score)
    }
  }
}

proof fn keeps_steps(search: Search, piece: Piece, steps: [Piece], next: [Piece]) {
  require search.has_steps_from(steps, piece)
  require every step in steps { step.span.low > step.span.high or next.has(step) }
  claim search.has_steps_from(next, piece)
}

// Compares a position with the nearer of the two that a binary search ended between. A move of one
// unit changes a share by one at most.
proof fn shares_around(curve: Curve, at: Int, change: Int) {
  spec near = min(at, change)
  spec far = if at < change { change - 1 } else { at }

  require curve.shares >= 2

  claim 0 <= curve.largest_share(far) - curve.largest_share(near) <= far - near
  claim 0 <= curve.smallest_share(far) - curve.smallest_share(near) <= far - near
}

proof fn share_follows(search: Search, piece: Piece, next: Piece) {
  spec width = search.request.item_width

  require search.is_layer_piece(piece),
    piece.curve.shares > 0,
    next.curve.extends(piece.curve, width),
    next.step is not :opening(_)
  require every at in next.span.low..=next.span.high {
    from = next.choice().before(at, width)
    gap = at - from - width
    piece.span.holds(from)
      and search.track.is_step(from, at)
      and (gap == next.curve.largest_share(at)
        or next.curve.smallest_share(at) <= gap <= next.curve.largest_share(at))
  }

  claim search.follows(next, piece)

  prove every at in next.span.low..=next.span.high {
    search.is_step_from(next.choice(), at, piece) and next.curve.applies_at(at)
  } by {
    a_share_costs_no_more(
      piece.curve,
      next.curve,
      width,
      at,
      at - next.choice().before(at, width) - width,
    )
  }
}
