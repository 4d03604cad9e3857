// A slow model that tries every layout. It's written from SPEC.md and NOTES.md, and calls nothing
// of the package's.
import spacing { Layout, Limits, Request }

// The lowest score is the best layout.
pub data Score { count: Int, squares: Int }

Score is Ordered

pub fn score_of(layout: Layout) -> Score {
  Score { count: layout.positions.size, squares: layout.gaps.sum(gap => gap * gap) }
}

// Returns the score of the best layout, if there's any.
pub fn best_score(request: Request) -> Score? {
  var scores = List<Score>(), positions = List<Int>()
  try_all(request, edit positions, edit scores)
  scores.min()
}

fn try_all(request: Request, edit positions: List<Int>, edit scores: List<Score>) {
  if layout_at(request, positions) is some(layout) { scores.push(score_of(layout)) }
  for at in 0..=request.length {
    if positions.last() is some(last) {
      if at <= last or not is_within(at - last - request.item_width, request.gaps) { continue }
    }

    positions.push(at)
    try_all(request, edit positions, edit scores)
    _ = positions.pop()
  }
}

// Returns the layout with items at these positions, if it follows every rule.
pub fn layout_at(request: Request, positions: [Int]) -> Layout? {
  width = request.item_width
  starts = [0] + positions.map(at => at + width)
  ends = positions + [request.length]
  gaps = List.filled_by(ends.size, i => ends[i] - starts[i])
  for i, gap in gaps {
    is_first = i == 0
    is_last = i == gaps.size - 1
    if is_first and not is_within(gap, request.start_gap else request.gaps) { return none }
    if is_last and not is_within(gap, request.end_gap else request.gaps) { return none }
    if not is_first and not is_last and not is_within(gap, request.gaps) { return none }
  }

  if request.count is some(count) and count != positions.size { return none }
  if Set.of(positions).size < positions.size { return none }
  if not request.required.all(at => positions.has(at)) { return none }
  for at in positions {
    for point in at..=at + width {
      if request.forbidden.any(stretch => stretch.from <= point <= stretch.to) { return none }
    }
  }

  Layout { positions, gaps }
}

fn is_within(gap: Int, limits: Limits) -> Bool { limits.min <= gap <= limits.max }
