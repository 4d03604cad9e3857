// Why a lap, or half of a symmetric layout, has the same score as the layout.
part of route

proof fn lap_scores_alike(request: Request, positions: [Int], start: Int) {
  spec size = positions.size

  require request.shape is :closed, 0 <= start < size

  claim inner_score(request, read_from(request, positions, start), 0, size)
    == layout_score(request, positions)

  path = read_from(request, positions, start)
  turn = size - start
  prove every i in 0..turn { path[i] == positions[start + i] }
  prove every i in turn..=size { path[i] == positions[i - turn] + request.length }
  same_steps_score_alike(request, path, 0, positions, start, turn - 1)
  same_steps_score_alike(request, path, turn, positions, 0, start)
  inner_score_splits(request, path, 0, turn, size)
  inner_score_splits(request, positions, 0, start, size - 1)
  prove path[turn] - path[turn - 1] - request.item_width == rules.last_gap(request, positions)
}

spec fn is_first_on_axis(request: Request, positions: [Int]) -> Bool {
  request.shape is :closed and positions.size > 0 and 2 * positions[0] + request.item_width == 0
}

spec fn is_last_on_axis(request: Request, positions: [Int]) -> Bool {
  request.shape is :closed
    and positions.last() is some(last)
    and 2 * last + request.item_width == 2 * request.length
}

// Lists an item that's centered on a closed run's starting point at both ends.
spec fn unrolled(request: Request, positions: [Int]) -> [Int] {
  if is_first_on_axis(request, positions) { return positions + [positions[0] + request.length] }
  if is_last_on_axis(request, positions) {
    return [positions[positions.size - 1] - request.length] + positions
  }

  positions
}

spec fn start_of(request: Request, positions: [Int]) -> Boundary {
  if request.shape is :open { return :edge }
  if is_first_on_axis(request, positions) or is_last_on_axis(request, positions) {
    :item
  } else {
    :axis
  }
}

spec fn middle_of(whole: [Int]) -> Boundary {
  if whole.size % 2 == 1 { :item } else { :axis }
}

proof fn unrolled_pairs_off(request: Request, positions: [Int]) {
  claim rules.pairs_off(request, unrolled(request, positions))
    == rules.is_symmetric(request, positions)

  size = positions.size
  whole = unrolled(request, positions)
  if is_first_on_axis(request, positions) {
    prove every i in 1..size { whole[i] == positions[1..][i - 1] }
  } else if is_last_on_axis(request, positions) {
    prove every i in 1..size { whole[i] == positions[..size - 1][i - 1] }
  }
}

proof fn halves_score_alike(request: Request, route: Route, path: [Int], whole: [Int]) {
  require whole.size > 0, rules.pairs_off(request, whole), path == whole[..(whole.size + 1) / 2]
  require route.end == middle_of(whole)
  claim inner_score(request, whole, 0, whole.size - 1) == route.score_after(request, path, 0)

  last = whole.size - 1
  steps = path.size - 1
  same_steps_score_alike(request, path, 0, whole, 0, steps)
  mirrored_steps_score_alike(request, whole, steps)
  inner_score_splits(request, whole, 0, last - steps, last)
  prove whole[last - steps] == flipped(request, path[steps])
  if whole.size % 2 == 0 {
    prove last - steps == steps + 1
    prove inner_score(request, whole, 0, steps + 1)
      == inner_score(request, whole, 0, steps).plus(route.end_score(request, path[steps]))
  }
}

proof fn half_scores_alike(request: Request, route: Route, path: [Int], positions: [Int]) {
  spec whole = unrolled(request, positions)

  require positions.size > 0,
    rules.is_symmetric(request, positions),
    path == whole[..(whole.size + 1) / 2]
  require route.is_mirrored,
    route.start == start_of(request, positions),
    route.end == middle_of(whole)

  claim route.count_for(path.size) == positions.size
  claim route.score_of(request, path) == layout_score(request, positions)

  size = positions.size
  unrolled_pairs_off(request, positions)
  halves_score_alike(request, route, path, whole)
  if is_first_on_axis(request, positions) {
    same_steps_score_alike(request, whole, 0, positions, 0, size - 1)
    prove inner_score(request, whole, 0, size) == layout_score(request, positions)
  } else if is_last_on_axis(request, positions) {
    same_steps_score_alike(request, whole, 1, positions, 0, size - 1)
    inner_score_splits(request, whole, 0, 1, size)
    unfold inner_score(request, whole, 0, 1) 2
    prove whole[1] - whole[0] - request.item_width == rules.last_gap(request, positions)
    prove inner_score(request, whole, 0, size) == layout_score(request, positions)
  } else {
    prove positions[size - 1] == flipped(request, positions[0])
    prove rules.last_gap(request, positions)
      == if request.shape is :open { path[0] } else { 2 * path[0] }
  }
}
