// The cheapest way to put one item at each position, as a list of pieces that each have one curve.
import ./curve { Curve }
import ./span { Span }

// `last_gap` is the gap just before the item, or none if that's one of the curve's shared gaps.
pub data Piece { span: Span, curve: Curve, last_gap: Int? = none }

pub fn Piece.within(self, span: Span) -> Piece { Piece { ..self, span: @span.intersection(span) } }

// Returns the cheapest of the candidates at each position, in order. The earlier one wins a tie.
pub fn cheapest(candidates: [Piece]) -> List<Piece> {
  decreases candidates.size

  if candidates.size <= 1 { return candidates.filter(piece => not piece.span.is_empty()) }
  half = candidates.size / 2
  merge(cheapest(candidates[..half]), cheapest(candidates[half..]))
}

fn merge(earlier: [Piece], later: [Piece]) -> List<Piece> {
  var merged = List<Piece>(), i = 0, j = 0
  var rest = Span { low: Int.min_value(), high: Int.max_value() }
  while earlier.get(i) is some(whole_a) and later.get(j) is some(whole_b) {
    a = whole_a.within(rest)
    b = whole_b.within(rest)
    if a.span.low < b.span.low {
      add(edit merged, a.within(rest.up_to(b.span.low - 1)))
    } else if b.span.low < a.span.low {
      add(edit merged, b.within(rest.up_to(a.span.low - 1)))
    } else {
      add_cheaper(edit merged, a, b)
    }

    rest.low = merged[merged.size - 1].span.high + 1
    if a.span.high < rest.low { i += 1 }
    if b.span.high < rest.low { j += 1 }
  }

  for piece in earlier[i..] { add(edit merged, piece.within(rest)) }
  for piece in later[j..] { add(edit merged, piece.within(rest)) }
  merged
}

// Adds the cheaper of two pieces, where they overlap. While one stays the steeper, they can only
// cross once.
fn add_cheaper(edit pieces: List<Piece>, a: Piece, b: Piece) {
  for side in a.span.intersection(b.span).split_by(at => a.curve.is_steeper_at(b.curve, at)) {
    for part in side.split_by(at => b.is_cheaper_at(a, at)) {
      if part.is_empty() { continue }
      add(edit pieces, if b.is_cheaper_at(a, part.low) { b.within(part) } else { a.within(part) })
    }
  }
}

fn Piece.is_cheaper_at(self, other: Piece, at: Int) -> Bool {
  @curve.cost_at(at) < other.curve.cost_at(at)
}

// Adds a piece at the end, as part of the last one if it continues that.
fn add(edit pieces: List<Piece>, piece: Piece) {
  if pieces.last() is some(last) and piece.continues(last) {
    pieces[pieces.size - 1].span.high = piece.span.high
  } else {
    pieces.push(piece)
  }
}

fn Piece.continues(self, before: Piece) -> Bool {
  @span.low == before.span.high + 1 and @curve == before.curve and @last_gap == before.last_gap
}
