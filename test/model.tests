// A slow model that tries every layout. It's written from SPEC.md and NOTES.md, and calls nothing
// of the package's.
import spacing { End, Layout, Limits, Opening, Placement, Request, Stretch }

// The lowest score is the best layout.
pub data Score { count: Int, off_standard: Int, squares: Int }

pub Score is Ordered

pub fn score_of(request: Request, layout: Layout) -> Score {
  var gaps = List<Int>()
  for i, gap in layout.gaps {
    if not layout.openings.any(placed => placed.gap_index == i) { gaps.push(gap) }
  }

  Score {
    count: layout.positions.size,
    off_standard: gaps.count(gap => request.standard_gap != gap),
    squares: gaps.sum(gap => gap * gap),
  }
}

// Returns the score of the best layout, if there's any.
pub fn best_score(request: Request) -> Score? {
  var scores = List<Score>(), positions = List<Int>()
  try_all(request, request.openings, edit positions, edit scores)
  scores.min()
}

// A gap that's outside the limits has to be one of the `spare` openings, and uses that up.
fn try_all(
  request: Request,
  spare: [Opening],
  edit positions: List<Int>,
  edit scores: List<Score>,
) {
  for chosen in choices_of_gaps(request, positions) {
    if layout_at(request, positions, chosen) is some(layout) {
      scores.push(score_of(request, layout))
    }
  }

  for at in 0..=request.length {
    var left = copy spare
    if positions.last() is some(last) {
      if at <= last { continue }
      start = last + request.item_width
      if not is_within(at - start, request.gaps) {
        used = left.find_where(opening => is_filled_by(request, opening, start, at - start))
        _ = left.remove(used else continue)
      }
    }

    positions.push(at)
    try_all(request, left, edit positions, edit scores)
    _ = positions.pop()
  }
}

// Returns every way to give each opening the index of a gap that it could be.
fn choices_of_gaps(request: Request, positions: [Int]) -> List<List<Int>> {
  var choices: List<List<Int>> = [[]]
  for opening in request.openings {
    indexes = List
      .filled_by(positions.size, i => i)
      .filter(i => placement(request, positions, opening, i) is not none)
    choices = choices.flat_map(chosen => indexes.map(i => chosen + [i]))
  }

  choices
}

// Says where an opening would be as the gap at an index, if that's between items and suits it.
fn placement(request: Request, positions: [Int], opening: Opening, gap_index: Int) -> Placement? {
  post = if request.shape is :open { gap_index - 1 } else { gap_index }
  start = try positions.get(post) + request.item_width
  is_last_gap = request.shape is :closed and post == positions.size - 1
  end = if is_last_gap { positions[0] + request.length } else { try positions.get(post + 1) }
  if not is_filled_by(request, opening, start, end - start) { return none }
  Placement { start: on_run(request, start), gap_index }
}

// Says whether a gap has an opening's width, and is within its range.
pub fn is_filled_by(request: Request, opening: Opening, start: Int, gap: Int) -> Bool {
  into_range = on_run(request, start - opening.from)
  range = opening.to - opening.from + if opening.from > opening.to { request.length } else { 0 }
  gap == opening.width and 0 <= into_range and into_range + gap <= range
}

pub fn on_run(request: Request, at: Int) -> Int {
  if request.shape is :closed { at.floor_mod(request.length) } else { at }
}

// Returns the layout with items at these positions, if it follows every rule. `chosen` has the
// index of each opening's gap.
pub fn layout_at(request: Request, positions: [Int], chosen: [Int] = []) -> Layout? {
  gaps = try match request.shape {
    :open => open_gaps(request, positions, chosen)
    :closed => closed_gaps(request, positions, chosen)
  }

  if Set.of(chosen).size != request.openings.size { return none }
  var openings = List<Placement>(), spaces = List<(Int, Int)>()
  for i, opening in request.openings {
    openings.push(try placement(request, positions, opening, chosen[i]))
    spaces.push((openings[i].start, opening.width))
  }

  images = spaces.map(((start, width)) => (on_run(request, request.length - start - width), width))
  if request.is_symmetric and images.sorted() != spaces.sorted() { return none }

  if request.count is some(count) and count != positions.size { return none }
  if Set.of(positions).size < positions.size { return none }
  if not request.required.all(at => positions.has(at)) { return none }
  if not positions.all(at => is_clear(request, at)) { return none }
  if request.is_symmetric and not positions.all(at => positions.has(reflection(request, at))) {
    return none
  }

  Layout { positions, gaps, openings }
}

// The distance to an item's nearer edge, when the run is measured in the other direction.
pub fn reflection(request: Request, at: Int) -> Int {
  distance = request.length - (at + request.item_width)
  if request.shape is :closed { distance.floor_mod(request.length) } else { distance }
}

fn open_gaps(request: Request, positions: [Int], chosen: [Int]) -> List<Int>? {
  starts = [0] + positions.map(at => at + request.item_width)
  ends = positions + [request.length]
  gaps = List.filled_by(ends.size, i => ends[i] - starts[i])
  for i, gap in gaps {
    is_first = i == 0
    is_last = i == gaps.size - 1
    if is_first and not is_within(gap, request.start_gap else request.gaps) { return none }
    if is_last and not is_within(gap, request.end_gap else request.gaps) { return none }
    if not (is_first or is_last or chosen.has(i) or is_within(gap, request.gaps)) { return none }
  }

  gaps
}

fn closed_gaps(request: Request, positions: [Int], chosen: [Int]) -> List<Int>? {
  if not positions.all(at => 0 <= at < request.length) { return none }
  around = positions + [try positions.first() + request.length]
  gaps = List.filled_by(positions.size, i => around[i + 1] - around[i] - request.item_width)
  is_allowed = every i, gap in gaps { chosen.has(i) or is_within(gap, request.gaps) }
  if is_allowed { gaps } else { none }
}

pub fn is_clear(request: Request, at: Int) -> Bool {
  for point in at..=at + request.item_width {
    if request.forbidden.any(stretch => covers(request, stretch, point)) { return false }
  }

  true
}

fn covers(request: Request, stretch: Stretch, point: Int) -> Bool {
  if request.shape is :open { return stretch.from <= point <= stretch.to }

  // A closed run's starting point is at both 0 and its length.
  place = point.floor_mod(request.length)
  names: List<Int> = if place == 0 { [0, request.length] } else { [place] }
  names.any(name => {
    if stretch.from <= stretch.to {
      stretch.from <= name <= stretch.to
    } else {
      name >= stretch.from or name <= stretch.to
    }
  })
}

// Measures from a unit before a stretch to a unit after it.
pub fn gap_to_cross(request: Request, stretch: Stretch) -> Int {
  if stretch.from <= stretch.to { return (stretch.to + 1) - (stretch.from - 1) }
  request.length - (stretch.from - 1) + (stretch.to + 1)
}

// Says whether a stretch is too long for an ordinary gap, and no other gap that's tried holds it.
pub fn is_too_wide(request: Request, stretch: Stretch) -> Bool {
  needed = gap_to_cross(request, stretch)
  if needed <= request.gaps.max { return false }

  length = request.length
  width = request.item_width
  if request.shape is :open {
    if clear_sides(request, stretch) != (true, true) { return false }
    start_max = (request.start_gap else request.gaps).max
    end_max = (request.end_gap else request.gaps).max
    if stretch.from > length or (length <= start_max and length <= end_max) { return false }
    for at in 0..=length - width {
      if at <= start_max and stretch.to < at { return false }
      if length - (at + width) <= end_max and at + width < stretch.from { return false }
    }
  }

  for opening in request.openings {
    for start in 0..length {
      if not is_filled_by(request, opening, start, opening.width) { continue }
      if request.shape is :open and (start < width or start + opening.width + width > length) {
        continue
      }

      spare = on_run(request, stretch.from - 1 - start)
      if 0 <= spare and spare + needed <= opening.width { return false }
    }
  }

  true
}

// Says whether any place for an item on an open run is wholly before a stretch, and wholly after
// it.
fn clear_sides(request: Request, stretch: Stretch) -> (Bool, Bool) {
  places = List.filled_by(max(0, request.length - request.item_width + 1), at => at)
  (places.any(at => at + request.item_width < stretch.from), places.any(at => at > stretch.to))
}

// Returns the end that a stretch blocks, and the first gap there that's found to clear it.
pub fn blocked_end(request: Request, stretch: Stretch) -> (End, Int)? {
  if request.shape is :closed { return none }
  (which_end, limits): (End, Limits?) = match clear_sides(request, stretch) {
    (false, true) => (:start, request.start_gap)
    (true, false) => (:end, request.end_gap)
    else => return none
  }

  alone = Request { ..request, forbidden: [stretch] }
  var gap = 0
  while not is_clear(alone, if which_end is :start { gap } else { reflection(request, gap) }) {
    gap += 1
  }

  if gap > (limits else request.gaps).max { (which_end, gap) } else { none }
}

pub fn is_within(gap: Int, limits: Limits) -> Bool { limits.min <= gap <= limits.max }
