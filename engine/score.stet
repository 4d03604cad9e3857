// What a path or a layout scores, as the proofs add it up. Nothing here runs.
import ./cost { gap_score }
import ./request { Request }
import ./rules { Score }

pub spec fn twice(score: Score) -> Score { score.plus(score) }

// The score of the gaps between the items at two indexes.
pub spec fn inner_score(request: Request, path: [Int], from: Int, to: Int) -> Score {
  if not (0 <= from < to < path.size) { return Score {} }
  gap = path[to] - path[to - 1] - request.item_width
  inner_score(request, path, from, to - 1).plus(gap_score(gap, 1, request.standard_gap))
}

pub proof fn inner_score_splits(request: Request, path: [Int], from: Int, middle: Int, to: Int) {
  require 0 <= from <= middle <= to < path.size
  claim inner_score(request, path, from, to)
    == inner_score(request, path, from, middle).plus(inner_score(request, path, middle, to))
  decreases to - middle

  if middle < to { inner_score_splits(request, path, from, middle, to - 1) }
}
