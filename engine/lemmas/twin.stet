// Why a lap, or half of a symmetric layout, has the same score as the layout.
part of route

proof fn lap_scores_alike(request: Request, positions: [Int], start: Int) {
  spec size = positions.size

  require request.shape is :closed, 0 <= start < size

  claim inner_score(request, read_from(request, positions, start), 0, size)
    == layout_score(request, positions)

  path = read_from(request, positions, start)
  turn = size - start
  same_steps_score_alike(request, path, 0, positions, start, turn - 1)
  same_steps_score_alike(request, path, turn, positions, 0, start)
  inner_score_splits(request, path, 0, turn, size)
  inner_score_splits(request, positions, 0, start, size - 1)
}

spec fn is_first_on_axis(request: Request, positions: [Int]) -> Bool {
  request.shape is :closed and positions.size > 0 and 2 * positions[0] + request.item_width == 0
}

spec fn is_last_on_axis(request: Request, positions: [Int]) -> Bool {
  request.shape is :closed
    and positions.last() is some(last)
    and 2 * last + request.item_width == 2 * request.length
}

// Lists an item that's centered on a closed run's starting point at both ends.
spec fn unrolled(request: Request, positions: [Int]) -> [Int] {
  if is_first_on_axis(request, positions) { return positions + [positions[0] + request.length] }
  if is_last_on_axis(request, positions) {
    return [positions[positions.size - 1] - request.length] + positions
  }

  positions
}

spec fn start_of(request: Request, positions: [Int]) -> Boundary {
  if request.shape is :open { return :edge }
  if is_first_on_axis(request, positions) or is_last_on_axis(request, positions) {
    :item
  } else {
    :axis
  }
}

spec fn middle_of(whole: [Int]) -> Boundary {
  if whole.size % 2 == 1 { :item } else { :axis }
}

proof fn halves_score_alike(request: Request, route: Route, path: [Int], whole: [Int]) {
  require whole.size > 0, rules.pairs_off(request, whole), path == whole[..(whole.size + 1) / 2]
  require route.end == middle_of(whole)
  claim inner_score(request, whole, 0, whole.size - 1) == route.score_after(request, path, 0)

  last = whole.size - 1
  steps = path.size - 1
  same_steps_score_alike(request, path, 0, whole, 0, steps)
  mirrored_steps_score_alike(request, whole, steps)
  inner_score_splits(request, whole, 0, last - steps, last)
}

proof fn half_scores_alike(request: Request, route: Route, path: [Int], positions: [Int]) {
  spec whole = unrolled(request, positions)

  require positions.size > 0,
    rules.is_symmetric(request, positions),
    path == whole[..(whole.size + 1) / 2]
  require route.is_mirrored,
    route.start == start_of(request, positions),
    route.end == middle_of(whole)

  claim route.count_for(path.size) == positions.size
  claim route.score_of(request, path) == layout_score(request, positions)

  size = positions.size
  halves_score_alike(request, route, path, whole)

  // An item on the axis is at both ends of the whole, so the last gap is one of its inner ones.
  if is_first_on_axis(request, positions) {
    same_steps_score_alike(request, whole, 0, positions, 0, size - 1)
  } else if is_last_on_axis(request, positions) {
    same_steps_score_alike(request, whole, 1, positions, 0, size - 1)
  }
}
