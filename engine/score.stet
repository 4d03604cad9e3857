// What a path or a layout scores, as the proofs add it up. Nothing here runs.
import ./cost { gap_score }
import ./request { Request }
import ./rules { Score }

pub spec fn twice(score: Score) -> Score { score.plus(score) }

// The score of the gaps between the items at two indexes.
pub spec fn inner_score(request: Request, path: [Int], from: Int, to: Int) -> Score {
  if not (0 <= from < to < path.size) { return Score {} }
  gap = path[to] - path[to - 1] - request.item_width
  inner_score(request, path, from, to - 1).plus(gap_score(gap, 1, request.standard_gap))
}

// The score of all of a layout's gaps.
pub spec fn layout_score(request: Request, positions: [Int]) -> Score {
  standard = request.standard_gap
  has_first_gap = request.shape is :open and positions.size > 0
  first = if has_first_gap { gap_score(positions[0], 1, standard) } else { Score {} }
  first
    .plus(inner_score(request, positions, 0, positions.size - 1))
    .plus(gap_score(rules.last_gap(request, positions), 1, standard))
}

// The search counts each of a path's gaps twice, whether or not it has a mirror image.
pub spec fn search_score(request: Request, positions: [Int]) -> Score {
  score = layout_score(request, positions)
  if request.is_symmetric { score } else { twice(score) }
}

pub proof fn inner_score_splits(request: Request, path: [Int], from: Int, middle: Int, to: Int) {
  require 0 <= from <= middle <= to < path.size
  claim inner_score(request, path, from, to)
    == inner_score(request, path, from, middle).plus(inner_score(request, path, middle, to))
  decreases to - middle

  if middle < to { inner_score_splits(request, path, from, middle, to - 1) }
}

// Says whether `steps` steps of one list, from `start`, are the same as some of another's.
pub spec fn has_same_steps(
  path: [Int],
  start: Int,
  other: [Int],
  other_start: Int,
  steps: Int,
) -> Bool {
  0 <= start
    and 0 <= other_start
    and 0 <= steps
    and start + steps < path.size
    and other_start + steps < other.size
    and every i in start..=start + steps {
      path[i] - path[start] == other[i - start + other_start] - other[other_start]
    }
}

pub proof fn same_steps_score_alike(
  request: Request,
  path: [Int],
  start: Int,
  other: [Int],
  other_start: Int,
  steps: Int,
) {
  require has_same_steps(path, start, other, other_start, steps)
  claim inner_score(request, path, start, start + steps)
    == inner_score(request, other, other_start, other_start + steps)
  decreases steps

  if steps > 0 {
    same_steps_score_alike(request, path, start, other, other_start, steps - 1)
  }
}

pub proof fn mirrored_steps_score_alike(request: Request, positions: [Int], steps: Int) {
  spec last = positions.size - 1

  require rules.pairs_off(request, positions), 0 <= steps <= last

  claim inner_score(request, positions, 0, steps)
    == inner_score(request, positions, last - steps, last)

  decreases steps

  if steps > 0 {
    mirrored_steps_score_alike(request, positions, steps - 1)
    inner_score_splits(request, positions, last - steps, last - steps + 1, last)
  }
}

proof fn leading_gaps_score(request: Request, positions: [Int], gaps: [Int], index: Int) {
  spec leading = if request.shape is :open { 1 } else { 0 }

  require rules.are_gaps_of(request, positions, gaps), 0 <= index < positions.size

  claim rules.score_of(request, gaps[..leading + index])
    == rules.score_of(request, gaps[..leading]).plus(inner_score(request, positions, 0, index))

  decreases index

  if index > 0 {
    leading_gaps_score(request, positions, gaps, index - 1)
    one_more_gap(request, gaps, leading + index - 1)
  }
}

proof fn one_more_gap(request: Request, gaps: [Int], index: Int) {
  require 0 <= index < gaps.size
  claim rules.score_of(request, gaps[..index + 1])
    == rules.score_of(request, gaps[..index]).plus(gap_score(gaps[index], 1, request.standard_gap))
}

// The score that the proofs add up is the one that the rules give a layout's gaps.
pub proof fn measured_gaps_score_alike(request: Request, positions: [Int], gaps: [Int]) {
  require rules.are_gaps_of(request, positions, gaps)
  claim rules.score_of(request, gaps) == layout_score(request, positions)

  if positions.size > 0 {
    leading_gaps_score(request, positions, gaps, positions.size - 1)
  }
}
