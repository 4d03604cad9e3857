// A slow model that tries every layout. It's written from SPEC.md and NOTES.md, and calls nothing
// of the package's.
import spacing { Layout, Limits, Request, Stretch }

// The lowest score is the best layout.
pub data Score { count: Int, off_standard: Int, squares: Int }

pub Score is Ordered

pub fn score_of(request: Request, layout: Layout) -> Score {
  Score {
    count: layout.positions.size,
    off_standard: layout.gaps.count(gap => request.standard_gap != gap),
    squares: layout.gaps.sum(gap => gap * gap),
  }
}

// Returns the score of the best layout, if there's any.
pub fn best_score(request: Request) -> Score? {
  var scores = List<Score>(), positions = List<Int>()
  try_all(request, edit positions, edit scores)
  scores.min()
}

fn try_all(request: Request, edit positions: List<Int>, edit scores: List<Score>) {
  if layout_at(request, positions) is some(layout) { scores.push(score_of(request, layout)) }
  for at in 0..=request.length {
    if positions.last() is some(last) {
      if at <= last or not is_within(at - last - request.item_width, request.gaps) { continue }
    }

    positions.push(at)
    try_all(request, edit positions, edit scores)
    _ = positions.pop()
  }
}

// Returns the layout with items at these positions, if it follows every rule.
pub fn layout_at(request: Request, positions: [Int]) -> Layout? {
  gaps = try match request.shape {
    :open => open_gaps(request, positions)
    :closed => closed_gaps(request, positions)
  }

  if request.count is some(count) and count != positions.size { return none }
  if Set.of(positions).size < positions.size { return none }
  if not request.required.all(at => positions.has(at)) { return none }
  if not positions.all(at => is_clear(request, at)) { return none }
  if request.is_symmetric and not positions.all(at => positions.has(reflection(request, at))) {
    return none
  }

  Layout { positions, gaps }
}

// The distance to an item's nearer edge, when the run is measured in the other direction.
pub fn reflection(request: Request, at: Int) -> Int {
  distance = request.length - (at + request.item_width)
  if request.shape is :closed { distance.floor_mod(request.length) } else { distance }
}

fn open_gaps(request: Request, positions: [Int]) -> List<Int>? {
  starts = [0] + positions.map(at => at + request.item_width)
  ends = positions + [request.length]
  gaps = List.filled_by(ends.size, i => ends[i] - starts[i])
  for i, gap in gaps {
    is_first = i == 0
    is_last = i == gaps.size - 1
    if is_first and not is_within(gap, request.start_gap else request.gaps) { return none }
    if is_last and not is_within(gap, request.end_gap else request.gaps) { return none }
    if not is_first and not is_last and not is_within(gap, request.gaps) { return none }
  }

  gaps
}

fn closed_gaps(request: Request, positions: [Int]) -> List<Int>? {
  if not positions.all(at => 0 <= at < request.length) { return none }
  around = positions + [try positions.first() + request.length]
  gaps = List.filled_by(positions.size, i => around[i + 1] - around[i] - request.item_width)
  if gaps.all(gap => is_within(gap, request.gaps)) { gaps } else { none }
}

pub fn is_clear(request: Request, at: Int) -> Bool {
  for point in at..=at + request.item_width {
    if request.forbidden.any(stretch => covers(request, stretch, point)) { return false }
  }

  true
}

fn covers(request: Request, stretch: Stretch, point: Int) -> Bool {
  if request.shape is :open { return stretch.from <= point <= stretch.to }

  // A closed run's starting point is at both 0 and its length.
  place = point.floor_mod(request.length)
  names: List<Int> = if place == 0 { [0, request.length] } else { [place] }
  names.any(name => {
    if stretch.from <= stretch.to {
      stretch.from <= name <= stretch.to
    } else {
      name >= stretch.from or name <= stretch.to
    }
  })
}

pub fn is_within(gap: Int, limits: Limits) -> Bool { limits.min <= gap <= limits.max }
