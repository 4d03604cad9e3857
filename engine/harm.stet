// What would go wrong on a real job, said without the formulas in rules.stet. These proofs would
// fail if a slip in those let a bad layout count as a good one. Nothing here runs.
import ./layout { Placement }
import ./request { Request, Stretch }
import ./rules

// No two items overlap or share a position, even across a closed run's starting point.
pub spec fn has_no_overlap(request: Request, positions: [Int]) -> Bool {
  room = max(request.item_width, 1)
  every j in 0..positions.size {
    every i in 0..j {
      positions[i] + room <= positions[j]
        and (request.shape is :open or positions[j] + room <= positions[i] + request.length)
    }
  }
}

// No point of an item, from one edge to the other, is a point of a forbidden stretch.
pub spec fn covers_nothing_forbidden(request: Request, positions: [Int]) -> Bool {
  every at in positions {
    every point in at..=at + request.item_width {
      every stretch in request.forbidden { not has_point(request, stretch, point) }
    }
  }
}

spec fn has_point(request: Request, stretch: Stretch, point: Int) -> Bool {
  if request.shape is :open { return stretch.from <= point <= stretch.to }

  // A closed run's starting point is at both 0 and its length.
  place = if point >= request.length { point - request.length } else { point }
  is_in(stretch, place) or (place == 0 and is_in(stretch, request.length))
}

spec fn is_in(stretch: Stretch, place: Int) -> Bool {
  if stretch.from <= stretch.to {
    stretch.from <= place <= stretch.to
  } else {
    place >= stretch.from or place <= stretch.to
  }
}

// Someone who measures from the other direction finds an item at each of the same distances.
pub spec fn looks_the_same_backward(request: Request, positions: [Int]) -> Bool {
  every at in positions {
    backward = request.length - (at + request.item_width)
    positions.has(backward)
      or (request.shape is :closed
        and (positions.has(backward + request.length) or positions.has(backward - request.length)))
  }
}

pub proof fn allowed_layouts_do_no_harm(
  request: Request,
  positions: [Int],
  placements: [Placement],
) {
  require rules.makes_sense(request), rules.allows_with(request, positions, placements)
  claim has_no_overlap(request, positions) and covers_nothing_forbidden(request, positions)
  claim if request.is_symmetric { looks_the_same_backward(request, positions) }
}
