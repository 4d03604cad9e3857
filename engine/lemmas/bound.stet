// Why no path costs less than the bounds in bound.stet.
part of bound

spec fn Remainder.total_from(self, from: Int) -> Int {
  last = @route.last.low
  both_sides * (last - from - @steps * @request.item_width)
    + @route.end.gap_copies() * @route.end_gap(@request, last)
}

spec fn Remainder.shares(self) -> Int { both_sides * @steps + @route.end.gap_copies() }

spec fn Remainder.even_squares_from(self, from: Int) -> Int {
  shared_squares(@total_from(from), @shares())
}

spec fn Remainder.squares_through(self, piece: Piece, at: Int) -> Int {
  piece.curve.squares_at(at) + @even_squares_from(at)
}

proof fn best_is_least(remainder: Remainder, piece: Piece, best: Int, at: Int) {
  spec least = remainder.squares_through(piece, best)

  require piece.span.holds(best), piece.span.holds(at)
  require best == piece.span.low or least <= remainder.squares_through(piece, best - 1)
  require best == piece.span.high or least <= remainder.squares_through(piece, best + 1)

  claim least <= remainder.squares_through(piece, at)

  prove every x in piece.span.low + 1..piece.span.high {
    2 * remainder.squares_through(piece, x)
      <= remainder.squares_through(piece, x - 1) + remainder.squares_through(piece, x + 1)
  } by {
    shared_squares_are_convex(remainder.total_from(x), remainder.shares())
  }

  lowest_is_least(x => remainder.squares_through(piece, x), piece.span, best, at)
}

proof fn inner_gaps_pool(request: Request, path: [Int], from: Int, to: Int) {
  spec total = 2 * (path[to] - path[from] - (to - from) * request.item_width)

  require 0 <= from <= to < path.size

  claim shared_squares(total, 2 * (to - from)) <= 2 * inner_score(request, path, from, to).squares

  decreases to - from

  if from < to {
    gap = path[to] - path[to - 1] - request.item_width
    inner_gaps_pool(request, path, from, to - 1)
    pooling_helps(total - 2 * gap, 2 * (to - 1 - from), 2 * gap, 2)
  }
}

proof fn even_gaps_are_least(remainder: Remainder, from: Span, path: [Int]) {
  spec index = path.size - 1 - remainder.steps

  require remainder.is_sound(), remainder.ends(path, from)

  claim remainder.even_squares_from(path[index])
    <= remainder.route.score_after(remainder.request, path, index).squares

  last = path[path.size - 1]
  copies = remainder.route.end.gap_copies()
  gap = remainder.route.end_gap(remainder.request, last)
  between_items = 2 * (last - path[index] - remainder.steps * remainder.request.item_width)
  inner_gaps_pool(remainder.request, path, index, path.size - 1)
  equal_shares(gap, copies)
  pooling_helps(between_items, 2 * remainder.steps, copies * gap, copies)
}

proof fn cut_gaps_make_up_distance(request: Request, path: [Int], from: Int, to: Int) {
  spec cut = inner_score(request, path, from, to).off_standard

  require 0 <= from <= to < path.size
  require every i in 1..path.size {
    rules.is_within(rules.gap_before(request, path, i), request.gaps)
  }

  claim 0 <= cut <= to - from and (request.standard_gap is not none or cut == to - from)
  claim if request.standard_gap is some(standard) {
    extra = path[to] - path[from] - (to - from) * (standard + request.item_width)
    cut * (request.gaps.min - standard) <= extra <= cut * (request.gaps.max - standard)
  }

  decreases to - from

  if from < to { cut_gaps_make_up_distance(request, path, from, to - 1) }
}

// Says whether `bound` is no more than any number of cut gaps that could end the route.
spec fn Remainder.is_off_standard_bound(self, bound: Int, from: Span) -> Bool {
  standard = @request.standard_gap else return bound <= @shares()
  every cut in 0..=@steps {
    if @could_cut(cut, standard, from) { bound <= both_sides * cut }
  }
}

spec fn Remainder.could_cut(self, cut: Int, standard: Int, from: Span) -> Bool {
  distance = @steps * (standard + @request.item_width)
  @route.last.low - from.high - distance <= cut * (@request.gaps.max - standard)
    and from.low + distance - @route.last.high <= cut * (standard - @request.gaps.min)
}

proof fn paths_cut_enough_gaps(remainder: Remainder, bound: Int, from: Span, path: [Int]) {
  spec request = remainder.request
  spec index = path.size - 1 - remainder.steps

  require remainder.ends(path, from), remainder.is_off_standard_bound(bound, from)

  claim bound <= remainder.route.score_after(request, path, index).off_standard

  cut_gaps_make_up_distance(request, path, index, path.size - 1)
  cut = inner_score(request, path, index, path.size - 1).off_standard
  if request.standard_gap is some(standard) { prove remainder.could_cut(cut, standard, from) }
}
