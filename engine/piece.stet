// The cheapest way to put one item at each position, as a list of pieces that each have one curve.
part lemmas/piece

import ./cost { Cost }
import ./curve { Curve, steeper_gains }
import ./rules { Score }
import ./scale { is_in_scale, is_span_in_scale, longest }
import ./span { Span }

// How to get back to the item before.
pub type Step =
  // Over the largest of the curve's shared gaps.
  | share
  // Over a gap of this size.
  | gap(Int)
  // To this position.
  | from(Int)
  // Over an opening of this width, to the leg before.
  | opening(Int)

pub data Piece { span: Span, curve: Curve, step: Step = :share }

pub fn Piece.position_before(self, at: Int, item_width: Int) -> Int {
  proved require @curve.applies_at(at), @choice().can_go_back()
  proved require 0 <= item_width <= longest, is_in_scale(@choice().before(at, item_width), 2)
  claim never panics
  claim result == @choice().before(at, item_width)

  match @step {
    :share => at - @curve.largest_share_at(at) - item_width
    :gap(gap) | :opening(gap) => at - gap - item_width
    :from(position) => position
  }
}

pub fn Piece.within(self, span: Span) -> Piece { Piece { ..self, span: @span.intersection(span) } }

// The same piece after a leap of this distance, which costs nothing.
pub fn Piece.after_leap(self, distance: Int) -> Piece {
  proved require is_span_in_scale(@span, 20),
    is_in_scale(@curve.origin, 4),
    is_in_scale(distance, 5)
  claim never panics
  claim result.span.low == @span.low + distance and result.span.high == @span.high + distance
  claim if @applies() and distance >= 0 and result.span.high <= 4 * longest { result.applies() }

  Piece { ..self, span: @span.shifted(distance), curve: @curve.with_settled_gap(distance, Cost {}) }
}

// Returns the cheapest of the candidates at each position, in order. Of two that have the same
// curve, the earlier one wins.
pub fn cheapest(candidates: [Piece]) -> List<Piece> {
  proved require all_apply(candidates)
  claim never panics except ["deep recursion"]
  claim are_in_order(result) and all_apply(result)
  claim every at: Int { is_cheapest_at(choice_in(result, at), candidates, at) }
  decreases candidates.size

  if candidates.size <= 1 { return candidates.filter(piece => not piece.span.is_empty()) }
  half = candidates.size / 2
  merge(cheapest(candidates[..half]), cheapest(candidates[half..]))
}

fn merge(earlier: [Piece], later: [Piece]) -> List<Piece> {
  proved require are_in_order(earlier), are_in_order(later), all_apply(earlier), all_apply(later)
  claim never panics
  claim are_in_order(result) and all_apply(result)
  claim every at: Int {
    is_cheaper_at(choice_in(result, at), choice_in(earlier, at), choice_in(later, at), at)
  }

  var merged = List<Piece>(), i = 0, j = 0
  var rest = Span { low: Int.min_value(), high: Int.max_value() }
  while earlier.get(i) is some(whole_a) and later.get(j) is some(whole_b) {
    invariant rest.high == Int.max_value() and can_add(merged, rest.low)
    invariant is_next(earlier, i, rest.low) and is_next(later, j, rest.low)
    invariant every at: Int {
      if at < rest.low {
        is_cheaper_at(choice_in(merged, at), choice_in(earlier, at), choice_in(later, at), at)
      }
    }

    decreases Int.max_value() - rest.low

    a = whole_a.within(rest)
    b = whole_b.within(rest)
    if a.span.low < b.span.low {
      add(edit merged, a.within(rest.up_to(b.span.low - 1)))
    } else if b.span.low < a.span.low {
      add(edit merged, b.within(rest.up_to(a.span.low - 1)))
    } else {
      add_cheaper(edit merged, a, b)
    }

    rest.low = merged[merged.size - 1].span.high + 1

    if a.span.high < rest.low { i += 1 }
    if b.span.high < rest.low { j += 1 }
  }

  add_rest(edit merged, earlier, i, rest)
  add_rest(edit merged, later, j, rest)
  merged
}

// Adds the cheaper of two pieces, where they overlap. While one stays the steeper, they can only
// cross once.
fn add_cheaper(edit pieces: List<Piece>, a: Piece, b: Piece) {
  spec both = Span { low: max(a.span.low, b.span.low), high: min(a.span.high, b.span.high) }

  proved require a.applies(), b.applies(), both.low <= both.high, can_add(pieces, both.low)
  claim never panics
  claim ends_at(pieces, both.high) and adds_cheaper(pieces, old pieces, a, b, both)

  [first, second] = split_by_steeper(a.span.intersection(b.span), a.curve, b.curve)
  add_cheaper_on(edit pieces, a, b, first)
  if second.is_empty() { return }
  add_cheaper_on(edit pieces, a, b, second)
}

fn split_by_steeper(span: Span, a: Curve, b: Curve) -> [Span; 2] {
  spec first = result[0]
  spec second = result[1]

  proved require -3 * longest <= span.low <= span.high <= 4 * longest
  proved require is_in_scale(a.origin, 4),
    is_in_scale(b.origin, 4),
    is_in_scale(a.shares, 15),
    is_in_scale(b.shares, 15)
  claim never panics
  claim first.low == span.low
    and span.holds(first.high)
    and second.low == first.high + 1
    and second.high == span.high
  claim a.is_steeper(b, first.low) == a.is_steeper(b, first.high)
  claim second.low > second.high or a.is_steeper(b, second.low) == a.is_steeper(b, second.high)

  span.split_by(at => a.is_steeper_at(b, at))
}

fn add_cheaper_on(edit pieces: List<Piece>, a: Piece, b: Piece, side: Span) {
  proved require a.applies(), b.applies(), side.low <= side.high, can_add(pieces, side.low)
  proved require a.span.holds(side.low),
    a.span.holds(side.high),
    b.span.holds(side.low),
    b.span.holds(side.high)
  proved require a.curve.is_steeper(b.curve, side.low) == a.curve.is_steeper(b.curve, side.high)
  claim never panics
  claim ends_at(pieces, side.high) and adds_cheaper(pieces, old pieces, a, b, side)

  prove a.curve.applies_at(side.low)
    and a.curve.applies_at(side.high)
    and b.curve.applies_at(side.low)
    and b.curve.applies_at(side.high)
  [first, second] = side.split_by(at => b.beats_at(a, at))
  (winner, loser) = if b.beats_at(a, first.low) { (b, a) } else { (a, b) }
  prove every at in first.low..=first.high { b.beats(a, at) == b.beats(a, first.low) } by {
    winner_changes_once(a, b, side, first.low, at, first.high)
  }

  prove every at in second.low..=second.high { b.beats(a, at) != b.beats(a, first.low) } by {
    winner_changes_once(a, b, side, second.low, at, second.high)
  }

  add(edit pieces, winner.within(first))
  if not second.is_empty() { add(edit pieces, loser.within(second)) }
}

// Adds what's left of one list, once the other has run out.
fn add_rest(edit pieces: List<Piece>, others: [Piece], start: Int, rest: Span) {
  proved require are_in_order(others),
    all_apply(others),
    is_next(others, start, rest.low),
    rest.high == Int.max_value()
  proved require start == others.size or can_add(pieces, rest.low)
  claim if start == others.size {
    pieces == old pieces
  } else {
    are_in_order(pieces) and all_apply(pieces)
  }

  claim every at: Int {
    choice_in(pieces, at)
      == if at < rest.low {
        choice_in(old pieces, at)
      } else {
        choice_in(others, at) else choice_in(old pieces, at)
      }
  }

  for i in start..others.size { add(edit pieces, others[i].within(rest)) }
}

// A tie goes to the curve with more shares, which tends to be the cheapest over a longer span.
fn Piece.beats_at(self, other: Piece, at: Int) -> Bool {
  claim if @curve.shares >= 0 and other.curve.shares >= 0 { result == @beats(other, at) }

  (@curve.cost_at(at), other.curve.shares) < (other.curve.cost_at(at), @curve.shares)
}

// Adds a piece at the end, as part of the last one if it continues that.
fn add(edit pieces: List<Piece>, piece: Piece) {
  proved require piece.applies(), piece.span.low <= piece.span.high, can_add(pieces, piece.span.low)
  claim ends_at(pieces, piece.span.high)
  claim every at: Int {
    choice_in(pieces, at) == (piece.choice_at(at) else choice_in(old pieces, at))
  }

  if pieces.last() is some(last) and piece.continues(last) {
    pieces[pieces.size - 1].span.high = piece.span.high
  } else {
    pieces.push(piece)
  }
}

fn Piece.continues(self, before: Piece) -> Bool {
  @span.low == before.span.high + 1 and @curve == before.curve and @step == before.step
}
