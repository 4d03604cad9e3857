// Turns a path along a route back into a layout's positions.
part of route

// Returns the positions of the layout that a path stands for.
pub fn Route.positions(self, request: Request, path: [Int]) -> List<Int> {
  spec count = @count_for(path.size)

  proved require rules.makes_sense(request), @is_exact(request), @stands_for(request, path, count)
  proved require request.openings.is_empty(), request.count is none or request.count == count
  claim never panics
  claim rules.allows(request, result) and @is_twin(request, path, result)
  claim @keeps_neighbors(request, path, result)

  if not @is_mirrored and @start is not :item {
    proof open_trail_is_layout(request, self, path)
    proof open_trail_keeps_neighbors(request, self, path)
    return path
  }

  if not @is_mirrored {
    proof lap_is_ring(request, self, path)
    positions = listed_ring(request, path)
    proof listed_lap_is_layout(request, self, path, positions)
    proof listed_ring_keeps_neighbors(request, self, path, positions)
    return positions
  }

  whole = @with_mirror_image(request, path)
  proof mirrored_trail_is_row(request, self, path, whole)
  positions = if @start is :item { listed_ring(request, whole) } else { copy whole }
  proof mirrored_row_is_layout(request, self, path, whole, positions)
  proof mirrored_row_keeps_neighbors(request, self, path, whole, positions)
  positions
}

// An item on the axis at the path's end is only listed once.
fn Route.with_mirror_image(self, request: Request, path: [Int]) -> List<Int> {
  proved require path.size > 0, every at in path { is_in_scale(at, 2) }
  claim @is_mirrored_as(request, path, result)

  size = if @end is :item { 2 * path.size - 1 } else { 2 * path.size }
  List.filled_by(size, i => if i < path.size {
    path[i]
  } else {
    request.mirror(path[size - 1 - i])
  })
}

// A *ring* goes around a closed run, and has the same item at both ends. This lists each item once,
// from the run's starting point.
fn listed_ring(request: Request, ring: [Int]) -> List<Int> {
  proved require is_ring(request, ring)
  claim is_listed_from(request, result, ring)

  if ring[0] < 0 { return ring[1..] }
  items = ring[..ring.size - 1]
  proof rows_rise(request, ring)
  next_lap = items.partition_point(at => at < request.length)
  items[next_lap..].map(at => at - request.length) + items[..next_lap]
}
