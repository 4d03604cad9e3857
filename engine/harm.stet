// What would go wrong on a real job, said without the formulas in rules.stet. These proofs would
// fail if a slip in those let a bad layout count as a good one. Nothing here runs.
import ./layout { Placement }
import ./request { End, Opening, Request, Stretch }
import ./rules

// No two items overlap or share a position, even across a closed run's starting point.
pub spec fn has_no_overlap(request: Request, positions: [Int]) -> Bool {
  room = max(request.item_width, 1)
  every j in 0..positions.size {
    every i in 0..j {
      positions[i] + room <= positions[j]
        and (request.shape is :open or positions[j] + room <= positions[i] + request.length)
    }
  }
}

// No point of an item, from one edge to the other, is a point of a forbidden stretch.
pub spec fn covers_nothing_forbidden(request: Request, positions: [Int]) -> Bool {
  every at in positions {
    every point in at..=at + request.item_width {
      every stretch in request.forbidden { not has_point(request, stretch, point) }
    }
  }
}

spec fn has_point(request: Request, stretch: Stretch, point: Int) -> Bool {
  if request.shape is :open { return stretch.from <= point <= stretch.to }

  // A closed run's starting point is at both 0 and its length.
  place = if point >= request.length { point - request.length } else { point }
  is_in(stretch, place) or (place == 0 and is_in(stretch, request.length))
}

spec fn is_in(stretch: Stretch, place: Int) -> Bool {
  if stretch.from <= stretch.to {
    stretch.from <= place <= stretch.to
  } else {
    place >= stretch.from or place <= stretch.to
  }
}

// Someone who measures from the other direction finds an item at each of the same distances.
pub spec fn looks_the_same_backward(request: Request, positions: [Int]) -> Bool {
  every at in positions {
    backward = request.length - (at + request.item_width)
    positions.has(backward)
      or (request.shape is :closed
        and (positions.has(backward + request.length) or positions.has(backward - request.length)))
  }
}

// Someone who looks an opening up in the answer finds a gap of its width, that no other one has.
pub spec fn has_own_gaps(request: Request, gaps: [Int], placements: [Placement]) -> Bool {
  placements.size == request.openings.size and every j, placed in placements {
    gaps.get(placed.gap_index) == request.openings[j].width
      and every i in 0..j { placements[i].gap_index != placed.gap_index }
  }
}

// Each unit of an opening is in its range, and no item stands in its way.
pub spec fn leaves_openings_clear(
  request: Request,
  positions: [Int],
  placements: [Placement],
) -> Bool {
  placements.size == request.openings.size and every i, placed in placements {
    is_clear_opening(request, positions, request.openings[i], placed.start)
  }
}

spec fn is_clear_opening(request: Request, positions: [Int], opening: Opening, start: Int) -> Bool {
  lap = if request.shape is :closed { request.length } else { 0 }
  end = start + opening.width
  0 <= start < request.length
    and (every unit in start..end {
      has_unit(opening, if unit < request.length { unit } else { unit - lap })
    })
    and every at in positions {
      is_beside(request, at - lap, start, end)
        and is_beside(request, at, start, end)
        and is_beside(request, at + lap, start, end)
    }
}

// A unit is named by where it begins.
spec fn has_unit(opening: Opening, unit: Int) -> Bool {
  if opening.from <= opening.to {
    opening.from <= unit < opening.to
  } else {
    unit >= opening.from or unit < opening.to
  }
}

spec fn is_beside(request: Request, at: Int, start: Int, end: Int) -> Bool {
  at + request.item_width <= start or end <= at
}

// Someone who moves the stretch that's blamed hasn't done so for nothing. With any count, and no
// other obstacle, every layout that has the right gaps and openings would have an item touching it.
pub spec fn blocks_every_layout(request: Request, stretch: Stretch) -> Bool {
  every rival: rules.PlacedRival {
    if is_well_spaced(request, rival.positions, rival.placements) {
      any at in rival.positions { rules.touches(request, at, stretch) }
    }
  }
}

// Someone who allows the gap that they're told to can use it. On an open run, there's room for an
// item on each side of the stretch with just that gap between them, and with no smaller one.
pub spec fn is_least_to_cross(request: Request, stretch: Stretch, gap: Int) -> Bool {
  before = stretch.from - 1 - request.item_width
  can_cross(request, stretch, before, gap) and every at: Int {
    every other: Int {
      if can_cross(request, stretch, at, other) { gap <= other }
    }
  }
}

spec fn can_cross(request: Request, stretch: Stretch, at: Int, gap: Int) -> Bool {
  next = at + request.item_width + gap
  at < stretch.from <= next
    and is_clear_place(request, stretch, at)
    and is_clear_place(request, stretch, next)
}

// Someone who leaves the gap that they're told to at that end has an item on the run, and clear of
// the stretch. After any smaller gap, it would touch it.
pub spec fn is_least_to_clear(
  request: Request,
  stretch: Stretch,
  which_end: End,
  gap: Int,
) -> Bool {
  is_clear_place(request, stretch, place_from(request, which_end, gap))
    and every smaller in 0..gap {
      rules.touches(request, place_from(request, which_end, smaller), stretch)
    }
}

spec fn place_from(request: Request, which_end: End, gap: Int) -> Int {
  if which_end is :start { gap } else { request.length - gap - request.item_width }
}

spec fn is_clear_place(request: Request, stretch: Stretch, at: Int) -> Bool {
  rules.is_on_run(request, at) and not rules.touches(request, at, stretch)
}

pub spec fn is_well_spaced(request: Request, positions: [Int], placements: [Placement]) -> Bool {
  rules.is_in_order(request, positions)
    and rules.has_openings(request, positions, placements)
    and rules.keeps_limits(request, positions, placements)
}

pub proof fn allowed_layouts_do_no_harm(
  request: Request,
  positions: [Int],
  placements: [Placement],
) {
  require rules.makes_sense(request), rules.allows_with(request, positions, placements)
  claim has_no_overlap(request, positions) and covers_nothing_forbidden(request, positions)
  claim if request.is_symmetric { looks_the_same_backward(request, positions) }
}

pub proof fn allowed_openings_do_no_harm(
  request: Request,
  positions: [Int],
  gaps: [Int],
  placements: [Placement],
) {
  require rules.makes_sense(request), rules.allows_with(request, positions, placements)
  require rules.are_gaps_of(request, positions, gaps)
  claim has_own_gaps(request, gaps, placements)
  claim leaves_openings_clear(request, positions, placements)

  allowed_layouts_do_no_harm(request, positions, placements)
}
