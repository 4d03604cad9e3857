// What a list of pieces says about each position.
part of piece

pub spec fn are_in_order(pieces: [Piece]) -> Bool {
  every j in 0..pieces.size {
    pieces[j].span.low <= pieces[j].span.high
      and every i in 0..j { pieces[i].span.high < pieces[j].span.low }
  }
}

pub spec fn Piece.applies(self) -> Bool {
  @span.low > @span.high or (@curve.applies_at(@span.low) and @curve.applies_at(@span.high))
}

pub spec fn all_apply(pieces: [Piece]) -> Bool {
  every piece in pieces { piece.applies() }
}

// The way that a piece puts an item at a position.
pub spec data Choice { curve: Curve, step: Step }

pub spec fn Choice.can_go_back(self) -> Bool { @step is not :share or @curve.shares > 0 }

pub spec fn Choice.is_step(self) -> Bool { @can_go_back() and @step is not :opening(_) }

// Where it has the item before.
pub spec fn Choice.before(self, at: Int, width: Int) -> Int {
  match @step {
    :share => at - @curve.largest_share(at) - width
    :gap(gap) | :opening(gap) => at - gap - width
    :from(position) => position
  }
}

pub spec fn Piece.choice_at(self, at: Int) -> Choice? {
  if @span.holds(at) { @choice() } else { none }
}

pub spec fn Piece.choice(self) -> Choice { Choice { curve: @curve, step: @step } }

// The choice of the last piece that has this position.
pub spec fn choice_in(pieces: [Piece], at: Int) -> Choice? {
  claim if result is none {
    every piece in pieces { not piece.span.holds(at) }
  }

  claim if result is not none {
    any piece in pieces { piece.choice_at(at) == result }
  }

  last = pieces.last() else return none
  last.choice_at(at) else choice_in(pieces[..pieces.size - 1], at)
}

// Says whether some piece puts an item at this position for no more than `score`.
pub spec fn offers(pieces: [Piece], at: Int, score: Score) -> Bool {
  any piece in pieces { piece.costs_at_most(at, score) }
}

pub spec fn Piece.costs_at_most(self, at: Int, score: Score) -> Bool {
  @span.holds(at) and @curve.score_at(at).is_at_most(score)
}

pub spec fn is_no_dearer_at(choice: Choice?, other: Choice?, at: Int) -> Bool {
  if other is some(rival) {
    choice is some(chosen) and chosen.curve.score_at(at).is_at_most(rival.curve.score_at(at))
  }
}

pub spec fn is_cheapest_at(choice: Choice?, candidates: [Piece], at: Int) -> Bool {
  (choice is none or any piece in candidates { piece.choice_at(at) == choice })
    and (every piece in candidates { is_no_dearer_at(choice, piece.choice_at(at), at) })
}

spec fn is_cheaper_at(choice: Choice?, a: Choice?, b: Choice?, at: Int) -> Bool {
  (choice == a or choice == b) and is_no_dearer_at(choice, a, at) and is_no_dearer_at(choice, b, at)
}

spec fn can_add(pieces: [Piece], at: Int) -> Bool {
  are_in_order(pieces) and all_apply(pieces) and every piece in pieces { piece.span.high < at }
}

spec fn ends_at(pieces: [Piece], at: Int) -> Bool {
  can_add(pieces, at + 1) and pieces.size > 0 and pieces[pieces.size - 1].span.high == at
}

// Says whether this is the index of the first piece that doesn't end before a position.
spec fn is_next(pieces: [Piece], index: Int, at: Int) -> Bool {
  0 <= index <= pieces.size
    and (index == 0 or pieces[index - 1].span.high < at)
    and (index == pieces.size or at <= pieces[index].span.high)
}

spec fn adds_cheaper(pieces: [Piece], before: [Piece], a: Piece, b: Piece, span: Span) -> Bool {
  every at: Int {
    if span.holds(at) {
      is_cheaper_at(choice_in(pieces, at), a.choice_at(at), b.choice_at(at), at)
    } else {
      choice_in(pieces, at) == choice_in(before, at)
    }
  }
}

spec fn Piece.beats(self, other: Piece, at: Int) -> Bool {
  own = @curve.score_at(at)
  rival = other.curve.score_at(at)
  if own == rival { @curve.shares > other.curve.shares } else { own.is_at_most(rival) }
}

proof fn winner_changes_once(a: Piece, b: Piece, side: Span, low: Int, at: Int, high: Int) {
  require side.low <= low <= at <= high <= side.high
  require low == high or (a.curve.shares > 0 and b.curve.shares > 0)
  require a.curve.is_steeper(b.curve, side.low) == a.curve.is_steeper(b.curve, side.high)
  require b.beats(a, low) == b.beats(a, high)
  claim b.beats(a, at) == b.beats(a, low)

  if low < high {
    steeper_gains(a.curve, b.curve, low, at)
    steeper_gains(a.curve, b.curve, at, high)
  }
}
