// Which of an item's pieces a search keeps.
import ./cost { Budget, Cost, fits_budget, is_within_budget }
import ./piece { Piece }

// A rough pass keeps only a few pieces for each item, so it may miss any layout. An exact one keeps
// every piece that could lead to a layout within its budget.
pub type Pass = rough | exact

// How many pieces a rough pass keeps for each item. It only affects speed, and the choice among
// layouts that are equally good.
const rough_places = 16

// The least that a path through a piece could cost, and how many gaps are off the standard so far.
pub data Prospect { bound: Cost, off_standard: Int }

pub Prospect is Ordered

// A piece has no bound, and so no prospect, if no path through it can finish.
pub fn Prospect.of(piece: Piece, bound: Cost?) -> Prospect? {
  Prospect { bound: try bound, off_standard: piece.curve.settled.off_standard }
}

// Returns the indexes of the pieces to keep, in order.
pub fn promising(prospects: [Prospect?], budget: Budget?, pass: Pass) -> List<Int> {
  claim never panics
  claim are_indexes(result, prospects.size)
  claim every i, prospect in prospects {
    if pass is :exact and is_affordable(prospect, budget) { result.has(i) }
  }

  var indexes = List.filled_by(prospects.size, i => i)
  indexes.retain(i => prospects[i] is some(prospect) and fits_budget(prospect.bound, budget))
  if pass is :exact or indexes.size <= rough_places { return indexes }
  shortlist(indexes.filter_map(i => prospects[i]), rough_places).map(i => indexes[i])
}

pub spec fn is_affordable(prospect: Prospect?, budget: Budget?) -> Bool {
  prospect is some(known) and is_within_budget(known.bound.score(), budget)
}

// Says whether these are some of a list's indexes, in rising order.
pub spec fn are_indexes(indexes: [Int], size: Int) -> Bool {
  every j, index in indexes {
    0 <= index < size and every i in 0..j { indexes[i] < index }
  }
}

// Returns the indexes of the lowest bounds, in order. Where those tie, most places go to the paths
// that have their standard gaps first. A quarter go to those that have them last, since one
// obstacle can stop all the others.
fn shortlist(prospects: [Prospect], places: Int) -> List<Int> {
  proved require places >= 1
  claim never panics
  claim are_indexes(result, prospects.size)

  if prospects.size <= places { return List.filled_by(prospects.size, i => i) }
  ranked = List.filled_by(prospects.size, i => (prospects[i], i)).sorted()
  worst = ranked[places - 1].0.bound
  ties = ranked.filter(entry => entry.0.bound == worst)
  late = ties.last_items(ranked[..places].count(entry => entry.0.bound == worst) / 4)
  early = ranked[..places - late.size]
  chosen = List.filled_by(prospects.size, i => i)
  chosen.filter(i => early.any(entry => entry.1 == i) or late.any(entry => entry.1 == i))
}
