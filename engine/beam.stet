// Which of an item's pieces the rough search keeps.
import ./cost { Cost }
import ./piece { Piece }

// The least that a path through a piece could cost, and how many gaps are off the standard so far.
pub data Prospect { bound: Cost, off_standard: Int }

pub Prospect is Ordered

pub fn Prospect.of(piece: Piece, bound: Cost) -> Prospect {
  Prospect { bound, off_standard: piece.curve.settled.off_standard }
}

// Returns the indexes of the `width` lowest bounds, in order. Where those tie, most places go to
// the paths that have their standard gaps first. A quarter go to those that have them last, since
// one obstacle can stop all the others.
pub fn shortlist(prospects: [Prospect], width: Int) -> List<Int> {
  proved require width >= 1
  claim never panics
  claim every j, index in result {
    0 <= index < prospects.size and every i in 0..j { result[i] < index }
  }

  if prospects.size <= width { return List.filled_by(prospects.size, i => i) }
  ranked = List.filled_by(prospects.size, i => (prospects[i], i)).sorted()
  worst = ranked[width - 1].0.bound
  ties = ranked.filter(entry => entry.0.bound == worst)
  late = ties.last_items(ranked[..width].count(entry => entry.0.bound == worst) / 4)
  early = ranked[..width - late.size]
  chosen = List.filled_by(prospects.size, i => i)
  chosen.filter(i => early.any(entry => entry.1 == i) or late.any(entry => entry.1 == i))
}
