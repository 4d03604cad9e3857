// The candidates for one item's pieces: every way to start, or to step on from the item before.
part of search

// The first positions in a piece's reach from which an even share would lead back into the piece,
// lead past it, be wide enough, and be too wide. From `ties` on, a smaller share leads into it.
data Thresholds { enters: Int, leaves: Int, wide_enough: Int, too_wide: Int, ties: Int }

// The cheapest ways to go one step on from a piece. Each has the positions where it's the best.
data Steps {
  // Over an even share.
  shared: Piece,
  // From the piece's first position, where that's one of the smaller shares.
  shared_from_start: Piece,
  // From its first position or its last, where an even share would lead back outside it.
  from_start: Piece,
  from_end: Piece,
  // Over the smallest gap or the largest, where an even share would be outside the limits.
  narrowest: Piece,
  widest: Piece,
}

// Of two that have the same curve, the earlier one here wins.
fn Steps.in_order(self) -> [Piece; 6] {
  [@shared, @shared_from_start, @from_start, @from_end, @narrowest, @widest]
}

fn Search.first_pieces(self) -> List<Piece> {
  claim never panics
  claim every piece in result { @starts(piece) }
  claim @has_every_start(result)

  span = @route.first
  if @route.start is :item {
    return [Piece { span, curve: Curve.pinned(span.low, Cost {}) }]
  }

  copies = @route.start.gap_copies()
  var pieces: List<Piece> = [Piece { span, curve: Curve.first_gap(copies) }]
  if @request.standard_gap is some(gap) {
    // Only half of a gap across the axis is after the starting point.
    standard = Span.only(gap * copies).halved()
    curve = Curve.pinned(standard.low, @gap_cost(gap, copies))
    pieces.push(Piece { span: span.intersection(standard), curve })
  }

  pieces
}

fn Search.next_pieces(self, layer: [Piece]) -> List<Piece> {
  proved require every piece in layer { @is_layer_piece(piece) }
  claim never panics
  claim every next in result {
    any piece in layer { @follows(next, piece) }
  }

  claim @has_every_step(result, layer)

  var next = List<Piece>()
  for i, piece in layer {
    invariant every added in next {
      any earlier in layer { @follows(added, earlier) }
    }

    invariant every earlier in layer[..i] { @has_steps_from(next, earlier) }

    @add_steps_from(edit next, piece)
  }

  // These come last so that they lose ties, which leaves the other gaps toward the path's end.
  if @request.standard_gap is some(gap) and gap + @request.item_width >= @track.pitch.low {
    for i, piece in layer {
      invariant every added in next {
        any earlier in layer { @follows(added, earlier) }
      }

      invariant every earlier in layer { @has_steps_from(next, earlier) }
      invariant every earlier in layer[..i] { @has_standard_steps_from(next, earlier) }

      step = @step_by(piece, gap).within(@track.reach_from(piece.span))
      prove @follows(step, piece) and @has_standard_steps_from([step], piece)
      next.push(step)
    }
  }

  next
}

// Adds the cheapest ways to go one step on from a piece.
fn Search.add_steps_from(self, edit next: List<Piece>, piece: Piece) {
  proved require @is_layer_piece(piece)
  claim (old next).is_prefix_of(next)
  claim every i in (old next).size..next.size { @follows(next[i], piece) }
  claim @has_steps_from(next, piece)

  if piece.curve.shares == 0 {
    next.push(@step_from(piece, piece.span.low).within(@track.reach_from(piece.span)))
    return
  }

  steps = @steps_from(piece)
  for step in steps {
    if not step.span.is_empty() { next.push(step) }
  }

  proof keeps_steps(self, piece, steps, next)
}

// The new gap takes an even share wherever it can. Elsewhere, since the cost is convex, the best
// step is pressed against whatever rules that out: one end of the piece, or one of the gap's
// limits.
fn Search.steps_from(self, piece: Piece) -> [Piece; 6] {
  proved require @is_layer_piece(piece), piece.curve.shares > 0
  claim never panics
  claim (every step in result { @follows(step, piece) }) and @has_steps_from(result, piece)

  gaps = @track.pitch.shifted(-@request.item_width)
  span = piece.span
  reach = @track.reach_from(span)
  curve = piece.curve.with_shared_gap(@request.item_width)
  thresholds = @find_thresholds(span, reach, curve)
  shared = Span {
    low: max(thresholds.enters, thresholds.wide_enough),
    high: min(thresholds.leaves, thresholds.too_wide) - 1,
  }

  // A step can be pressed against both an end of the piece and a limit. It's left to the limit's
  // piece, since a tie would split off that one position, and the same again with every later item.
  before_widest = max(thresholds.too_wide, span.low + @track.pitch.high) - 1
  after_narrowest = min(thresholds.wide_enough, span.high + @track.pitch.low + 1)

  // Just before `enters`, a step from the piece's start is one of the smaller shares. Giving it a
  // curve of its own would cost the same, but would split off more pieces with every later item.
  from_start =
    @step_from(piece, span.low).within(reach.up_to(min(thresholds.enters - 1, before_widest)))

  steps = Steps {
    shared: Piece { span: shared, curve },
    shared_from_start: Piece {
      span: from_start.span.from(thresholds.ties),
      curve,
      step: :from(span.low),
    },
    from_start: from_start.within(reach.up_to(thresholds.ties - 1)),
    from_end: @step_from(piece, span.high)
      .within(reach.from(max(thresholds.leaves, after_narrowest))),
    narrowest: @step_by(piece, gaps.low).within(reach.up_to(thresholds.wide_enough - 1)),
    widest: @step_by(piece, gaps.high).within(reach.from(thresholds.too_wide)),
  }

  proof six_steps_follow(self, piece, reach, thresholds, steps)
  proof six_steps_are_enough(self, piece, reach, thresholds, steps)
  steps.in_order()
}

fn Search.find_thresholds(self, span: Span, reach: Span, curve: Curve) -> Thresholds {
  proved require 2 <= curve.shares, reach.low > reach.high or reach.low >= curve.origin
  proved require is_span_in_scale(reach, 4), is_in_scale(curve.origin, 5)
  claim never panics
  claim @are_thresholds(result, span, reach, curve)

  width = @request.item_width
  gaps = @track.pitch.shifted(-width)
  thresholds = Thresholds {
    enters: reach.first_where(at => at - curve.largest_share_at(at) - width >= span.low),
    leaves: reach.first_where(at => at - curve.largest_share_at(at) - width > span.high),
    wide_enough: reach.first_where(at => curve.largest_share_at(at) >= gaps.low),
    too_wide: reach.first_where(at => curve.largest_share_at(at) > gaps.high),
    ties: reach.first_where(at => at - curve.smallest_share_at(at) - width >= span.low),
  }

  prove every at in reach.low..=reach.high { @are_thresholds_at(thresholds, span, curve, at) } by {
    shares_around(curve, at, thresholds.enters)
    shares_around(curve, at, thresholds.leaves)
    shares_around(curve, at, thresholds.wide_enough)
    shares_around(curve, at, thresholds.too_wide)
    shares_around(curve, at, thresholds.ties)
  }

  thresholds
}

// A step of any size from one position in a piece.
fn Search.step_from(self, piece: Piece, at: Int) -> Piece {
  proved require @is_layer_piece(piece), piece.span.holds(at)
  claim never panics
  claim result.span.low == at + @track.pitch.low and result.span.high == at + @track.pitch.high
  claim @steps_from_position(result, piece, at) by {
    prove every to in result.span.low..=result.span.high {
      result.curve.largest_share(to) == to - at - @request.item_width
        and result.curve.score_at(to) == @score_over(piece, at, to)
    } by {
      equal_shares(to - at - @request.item_width, both_sides)
    }
  }

  proof settling_is_in_scale(piece.curve, at)
  pinned = Curve.pinned(at, piece.curve.cost_at(at))
  Piece { span: @track.pitch.shifted(at), curve: pinned.with_shared_gap(@request.item_width) }
}

// A step over one size of gap from any position in a piece.
fn Search.step_by(self, piece: Piece, gap: Int) -> Piece {
  spec length = gap + @request.item_width

  proved require @is_layer_piece(piece), 0 <= gap, length <= 2 * longest
  claim never panics
  claim result.span.low == piece.span.low + length and result.span.high == piece.span.high + length
  claim if length >= 1 { @steps_by_length(result, piece, length) }

  pitch = gap + @request.item_width
  curve = piece.curve.with_settled_gap(pitch, @gap_cost(gap, both_sides))
  Piece { span: piece.span.shifted(pitch), curve, step: :gap(gap) }
}

fn Search.gap_cost(self, gap: Int, copies: Int) -> Cost {
  Cost.of_gap(gap, copies, @request.standard_gap)
}
