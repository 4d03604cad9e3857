// The cheapest way to put one item at each position, as a list of pieces that each have one curve.
import ./curve { Curve }
import ./span { Span }

// How to get back to the item before.
pub type Step =
  // Over the largest of the curve's shared gaps.
  | share
  // Over a gap of this size.
  | gap(Int)
  // To this position.
  | from(Int)

pub data Piece { span: Span, curve: Curve, step: Step = :share }

pub fn Piece.position_before(self, at: Int, item_width: Int) -> Int {
  match @step {
    :share => at - @curve.largest_share_at(at) - item_width
    :gap(gap) => at - gap - item_width
    :from(position) => position
  }
}

pub fn Piece.within(self, span: Span) -> Piece { Piece { ..self, span: @span.intersection(span) } }

// Returns the cheapest of the candidates at each position, in order. Of two that have the same
// curve, the earlier one wins.
pub fn cheapest(candidates: [Piece]) -> List<Piece> {
  decreases candidates.size

  if candidates.size <= 1 { return candidates.filter(piece => not piece.span.is_empty()) }
  half = candidates.size / 2
  merge(cheapest(candidates[..half]), cheapest(candidates[half..]))
}

fn merge(earlier: [Piece], later: [Piece]) -> List<Piece> {
  var merged = List<Piece>(), i = 0, j = 0
  var rest = Span { low: Int.min_value(), high: Int.max_value() }
  while earlier.get(i) is some(whole_a) and later.get(j) is some(whole_b) {
    a = whole_a.within(rest)
    b = whole_b.within(rest)
    if a.span.low < b.span.low {
      add(edit merged, a.within(rest.up_to(b.span.low - 1)))
    } else if b.span.low < a.span.low {
      add(edit merged, b.within(rest.up_to(a.span.low - 1)))
    } else {
      add_cheaper(edit merged, a, b)
    }

    rest.low = merged[merged.size - 1].span.high + 1
    if a.span.high < rest.low { i += 1 }
    if b.span.high < rest.low { j += 1 }
  }

  for piece in earlier[i..] { add(edit merged, piece.within(rest)) }
  for piece in later[j..] { add(edit merged, piece.within(rest)) }
  merged
}

// Adds the cheaper of two pieces, where they overlap. While one stays the steeper, they can only
// cross once.
fn add_cheaper(edit pieces: List<Piece>, a: Piece, b: Piece) {
  for side in a.span.intersection(b.span).split_by(at => a.curve.is_steeper_at(b.curve, at)) {
    for part in side.split_by(at => b.beats_at(a, at)) {
      if part.is_empty() { continue }
      add(edit pieces, if b.beats_at(a, part.low) { b.within(part) } else { a.within(part) })
    }
  }
}

// A tie goes to the curve with more shares, which tends to be the cheapest over a longer span.
fn Piece.beats_at(self, other: Piece, at: Int) -> Bool {
  (@curve.cost_at(at), other.curve.shares) < (other.curve.cost_at(at), @curve.shares)
}

// Adds a piece at the end, as part of the last one if it continues that.
fn add(edit pieces: List<Piece>, piece: Piece) {
  if pieces.last() is some(last) and piece.continues(last) {
    pieces[pieces.size - 1].span.high = piece.span.high
  } else {
    pieces.push(piece)
  }
}

fn Piece.continues(self, before: Piece) -> Bool {
  @span.low == before.span.high + 1 and @curve == before.curve and @step == before.step
}
