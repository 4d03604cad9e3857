// Why the layers lead back along a real path, which costs no more than they say. A *layer* has the
// pieces for one item.
part of search

spec fn Search.is_layer(self, pieces: [Piece]) -> Bool {
  are_in_order(pieces) and every piece in pieces { @is_layer_piece(piece) }
}

spec fn are_within(pieces: [Piece], span: Span) -> Bool {
  every piece in pieces { span.holds(piece.span.low) and span.holds(piece.span.high) }
}

spec fn is_part_of(part: Piece, piece: Piece) -> Bool {
  part.choice() == piece.choice()
    and piece.span.holds(part.span.low)
    and piece.span.holds(part.span.high)
}

spec fn come_from(pieces: [Piece], sources: [Piece]) -> Bool {
  every piece in pieces {
    every at in piece.span.low..=piece.span.high {
      any source in sources { source.choice_at(at) == piece.choice() }
    }
  }
}

proof fn cheapest_come_from(best: [Piece], candidates: [Piece]) {
  require are_in_order(best), every at: Int { is_cheapest_at(choice_in(best, at), candidates, at) }
  claim come_from(best, candidates)
}

// Says whether a piece only has places for a first item, and doesn't understate their scores.
spec fn Search.starts(self, piece: Piece) -> Bool {
  piece.applies() and every at in piece.span.low..=piece.span.high {
    @route.first.holds(at) and @route.start_score(@request, at).is_at_most(piece.curve.score_at(at))
  }
}

spec fn Search.is_backed_by(self, layer: [Piece], previous: [Piece]) -> Bool {
  every piece in layer {
    every at in piece.span.low..=piece.span.high {
      any earlier in previous { @is_step_from(piece.choice(), at, earlier) }
    }
  }
}

spec fn Search.are_layers(self, layers: [List<Piece>]) -> Bool {
  (every layer in layers { @is_layer(layer) })
    and (layers.size == 0 or every piece in layers[0] { @starts(piece) })
    and (every i in 1..layers.size { @is_backed_by(layers[i], layers[i - 1]) })
}

proof fn layer_is_backed(
  search: Search,
  layers: [List<Piece>],
  candidates: [Piece],
  layer: [Piece],
) {
  require search.is_layer(layer), come_from(layer, candidates)
  require if layers.last() is some(previous) {
    every next in candidates {
      any piece in previous { search.follows(next, piece) }
    }
  } else {
    every piece in candidates { search.starts(piece) }
  }

  claim if layers.last() is some(previous) {
    search.is_backed_by(layer, previous)
  } else {
    every piece in layer { search.starts(piece) }
  }
}

spec fn Search.total_score(self, piece: Piece, at: Int) -> Score {
  piece.curve.score_at(at).plus(@route.end_score(@request, at))
}

spec fn Search.is_traced(self, layer: [Piece], from: Int, at: Int) -> Bool {
  any piece in layer {
    piece.span.holds(at) and piece.choice().before(at, @request.item_width) == from
  }
}

proof fn traced_path_is_real(search: Search, layers: [List<Piece>], path: [Int], index: Int) {
  require search.are_layers(layers), 0 <= index < path.size, path.size == layers.size
  require any piece in layers[0] { piece.span.holds(path[0]) }
  require every i in 1..path.size { search.is_traced(layers[i], path[i - 1], path[i]) }
  claim search.route.first.holds(path[0])
  claim every i in 0..=index {
    search.track.admits(path[i]) and (i == 0 or search.track.is_step(path[i - 1], path[i]))
  }

  claim every piece in layers[index] {
    if piece.span.holds(path[index]) {
      search.route.score_before(search.request, path, index)
        .is_at_most(piece.curve.score_at(path[index]))
    }
  }

  decreases index

  if index > 0 {
    traced_path_is_real(search, layers, path, index - 1)
    prove search.is_backed_by(layers[index], layers[index - 1]) and search.is_layer(layers[index])
  }
}
