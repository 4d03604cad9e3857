import random
import ./cost { Cost }

fn piece(low: Int, high: Int, squares: Int, origin: Int, shares: Int) -> Piece {
  Piece { span: Span { low, high }, curve: Curve { settled: Cost { squares }, origin, shares } }
}

fn costs_at(pieces: [Piece], at: Int) -> List<Cost> {
  pieces.filter(piece => piece.span.overlaps(Span.only(at))).map(piece => piece.curve.cost_at(at))
}

test "two curves can cross twice" {
  gentle = piece(10, 60, 0, 0, 4)
  steep = piece(10, 60, 120, 10, 2)
  expect cheapest([gentle, steep])
    == [piece(10, 11, 0, 0, 4), piece(12, 28, 120, 10, 2), piece(29, 60, 0, 0, 4)]
}

test "the earlier piece wins a tie, and pieces of one curve are joined" {
  first = piece(0, 9, 0, 0, 1)
  expect cheapest([first, Piece { ..first, step: :gap(1) }]) == [first]
  expect cheapest([piece(5, 9, 0, 0, 1), piece(0, 4, 0, 0, 1)]) == [first]
}

test "each position gets the least cost of any candidate" (seed: u64) {
  var rng = random.new(seed), candidates = List<Piece>()
  for _ in 0..rng.below(8) {
    low = rng.below(30)
    high = low + rng.below(30) - 2
    candidates.push(piece(low, high, rng.below(400), low - rng.below(12), 1 + rng.below(8)))
  }

  pieces = cheapest(candidates)
  expect pieces.map(piece => piece.span.low).is_sorted()
  for at in 0..60 {
    expect costs_at(pieces, at) == costs_at(candidates, at).sorted().first_items(1)
  }
}

test "a tie goes to the curve with more shares" {
  expect cheapest([piece(4, 4, 8, 2, 2), piece(4, 4, 0, 0, 4)]) == [piece(4, 4, 0, 0, 4)]
}
