// Why a layout's gaps are just its path's steps, their mirror images and any gaps across the axis.
// That's how the proofs find an opening in the layout.
part of route

// Says whether the gap after the item at an index is the one from `from` to `to`, on some lap.
pub spec fn are_neighbors(request: Request, positions: [Int], i: Int, from: Int, to: Int) -> Bool {
  rules.has_neighbor(request, positions, i)
    and positions[i] == rules.wrapped(request, from)
    and rules.gap_after(request, positions, i) == to - from - request.item_width
}

pub spec fn has_neighbors(request: Request, positions: [Int], from: Int, to: Int) -> Bool {
  any i in 0..positions.size { are_neighbors(request, positions, i, from, to) }
}

spec fn has_steps_of(request: Request, positions: [Int], row: [Int]) -> Bool {
  every j in 1..row.size { has_neighbors(request, positions, row[j - 1], row[j]) }
}

spec fn is_step_of(request: Request, positions: [Int], i: Int, row: [Int]) -> Bool {
  any j in 1..row.size { are_neighbors(request, positions, i, row[j - 1], row[j]) }
}

// Says whether a path, with its mirror image, has a step from `from` to `to`.
pub spec fn Route.has_step(self, request: Request, path: [Int], from: Int, to: Int) -> Bool {
  last = path.size - 1
  last >= 0
    and ((any j in 1..path.size { from == path[j - 1] and to == path[j] })
      or (@is_mirrored and any j in 1..path.size {
        from == flipped(request, path[j]) and to == flipped(request, path[j - 1])
      })
      or (@start is :axis and from == flipped(request, path[0]) and to == path[0] + request.length)
      or (@end is :axis and from == path[last] and to == flipped(request, path[last])))
}

pub spec data Pair { from: Int, to: Int }

pub spec fn Route.is_gap_of(self, request: Request, path: [Int], positions: [Int], i: Int) -> Bool {
  any pair: Pair {
    @has_step(request, path, pair.from, pair.to)
      and are_neighbors(request, positions, i, pair.from, pair.to)
  }
}

pub spec fn Route.keeps_neighbors(self, request: Request, path: [Int], positions: [Int]) -> Bool {
  (every pair: Pair {
    if @has_step(request, path, pair.from, pair.to) {
      has_neighbors(request, positions, pair.from, pair.to)
    }
  })
    and (every i in 0..positions.size {
      if rules.has_neighbor(request, positions, i) { @is_gap_of(request, path, positions, i) }
    })
}

proof fn open_trail_keeps_neighbors(request: Request, route: Route, path: [Int]) {
  require request.shape is :open, not route.is_mirrored, route.start is :edge, route.end is :edge
  claim route.keeps_neighbors(request, path, path)

  prove every j in 1..path.size { are_neighbors(request, path, j - 1, path[j - 1], path[j]) }
}

proof fn turned_ring_has_same_steps(
  request: Request,
  ring: [Int],
  positions: [Int],
  next_lap: Int,
) {
  spec size = positions.size
  spec moved = size - next_lap

  require is_ring(request, ring), ring[0] >= 0, is_turned_from(request, positions, ring, next_lap)

  claim has_steps_of(request, positions, ring)
  claim every i in 0..size { is_step_of(request, positions, i, ring) }

  rows_rise(request, ring)
  prove every j in 0..next_lap {
    are_neighbors(request, positions, j + moved, ring[j], ring[j + 1])
  }

  prove every j in next_lap..size {
    are_neighbors(request, positions, j - next_lap, ring[j], ring[j + 1])
  }
}

proof fn listed_ring_has_same_steps(request: Request, ring: [Int], positions: [Int]) {
  spec size = positions.size

  require is_ring(request, ring), is_listed_from(request, positions, ring)
  require rules.is_in_order(request, positions)

  claim has_steps_of(request, positions, ring)
  claim every i in 0..size { is_step_of(request, positions, i, ring) }

  if ring[0] < 0 {
    prove every i in 0..size - 1 {
      are_neighbors(request, positions, i, ring[i + 1], ring[i + 2])
    }
  } else {
    prove every next_lap in 1..ring.size {
      if is_turned_from(request, positions, ring, next_lap) {
        has_steps_of(request, positions, ring)
          and every i in 0..size { is_step_of(request, positions, i, ring) }
      }
    } by {
      turned_ring_has_same_steps(request, ring, positions, next_lap)
    }
  }
}

// A row has a path's steps and their mirror images, which is all of them but one across the start.
spec fn Route.has_steps_like(self, request: Request, path: [Int], row: [Int]) -> Bool {
  (every j in 1..row.size { @has_step(request, path, row[j - 1], row[j]) }) and every pair: Pair {
    if @has_step(request, path, pair.from, pair.to) {
      (any j in 1..row.size { pair.from == row[j - 1] and pair.to == row[j] })
        or (@start is :axis
          and row.size > 0
          and pair.from == row[row.size - 1]
          and pair.to == row[0] + request.length)
    }
  }
}

proof fn row_keeps_neighbors(
  request: Request,
  route: Route,
  path: [Int],
  row: [Int],
  positions: [Int],
) {
  spec last = row.size - 1
  spec around = Pair { from: row.last() else 0, to: (row.first() else 0) + request.length }

  require row.size > 0,
    route.has_steps_like(request, path, row),
    has_steps_of(request, positions, row)
  require if route.start is :axis {
    route.has_step(request, path, around.from, around.to)
      and are_neighbors(request, positions, last, around.from, around.to)
  }

  require every i in 0..positions.size {
    if rules.has_neighbor(request, positions, i) and not (route.start is :axis and i == last) {
      is_step_of(request, positions, i, row)
    }
  }

  claim route.keeps_neighbors(request, path, positions)
}

proof fn listed_ring_keeps_neighbors(
  request: Request,
  route: Route,
  path: [Int],
  positions: [Int],
) {
  require not route.is_mirrored, route.start is :item, route.end is :item
  require is_ring(request, path), is_listed_from(request, positions, path)
  require rules.is_in_order(request, positions)
  claim route.keeps_neighbors(request, path, positions)

  listed_ring_has_same_steps(request, path, positions)
}

proof fn mirrored_row_keeps_neighbors(
  request: Request,
  route: Route,
  path: [Int],
  whole: [Int],
  positions: [Int],
) {
  require route.is_mirrored,
    route.end is not :edge,
    (route.start is :edge) == (request.shape is :open)
  require route.is_mirrored_as(request, path, whole), rules.pairs_off(request, whole)
  require rules.is_in_order(request, positions)
  require if route.start is :item {
    is_ring(request, whole) and is_listed_from(request, positions, whole)
  } else {
    positions == whole
  }

  claim route.keeps_neighbors(request, path, positions)

  if route.start is :item {
    listed_ring_has_same_steps(request, whole, positions)
  } else {
    prove every j in 1..whole.size { are_neighbors(request, whole, j - 1, whole[j - 1], whole[j]) }
  }

  row_keeps_neighbors(request, route, path, whole, positions)
}
