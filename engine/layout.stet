// Measures a proposed layout, and checks it against the rules. The search's answers all come
// through here, so a mistake there can't reach a caller.
import ./request { Limits, Opening, Request }
import ./rules { Rival }
import ./scale { is_in_scale }

pub data Layout {
  // The distance from the starting point to each item's near edge, in rising order.
  positions: List<Int>,
  // The gap after each item. For an open run, the gap before the first item comes ahead of those.
  gaps: List<Int>,
  // Where each of the request's openings went, in the order that they were listed.
  openings: List<Placement> = [],
}

// An opening's clear space begins at `start`, and is the gap at this index of the layout's `gaps`.
pub data Placement { start: Int, gap_index: Int }

// Returns the layout with its items and openings in these places, or none if it would break a rule.
pub fn checked_layout(request: Request, positions: [Int], openings: [Placement] = []) -> Layout? {
  proved require rules.makes_sense(request)
  claim never panics
  claim (result is not none) == rules.allows_with(request, positions, openings)
  claim if result is some(layout) {
    layout.positions == positions
      and layout.openings == openings
      and rules.are_gaps_of(request, positions, layout.gaps)
      and layout.gaps.sum() + positions.size * request.item_width == request.length
  }

  if not is_in_order(request, positions) { return none }
  if request.shape is :closed and positions.is_empty() { return none }
  gaps = measure_gaps(request, positions)
  is_allowed = uses_required(request, positions)
    and avoids_forbidden(request, positions)
    and has_openings(request, positions, gaps, openings)
    and keeps_limits(request, gaps, openings)
    and (request.count is none or request.count == positions.size)
    and (not request.is_symmetric or is_symmetric(request, positions))
    and (not request.is_symmetric or are_mirrored(request, openings))
  if is_allowed { Layout { positions, gaps, openings } } else { none }
}

fn is_in_order(request: Request, positions: [Int]) -> Bool {
  claim result == rules.is_in_order(request, positions)

  positions.all(at => request.is_on_run(at))
    and every i in 1..positions.size { positions[i - 1] < positions[i] }
}

fn measure_gaps(request: Request, positions: [Int]) -> List<Int> {
  claim rules.are_gaps_of(request, positions, result)
  claim result.sum() + positions.size * request.item_width == request.length

  match request.shape {
    :open => gaps_around(positions, request.item_width, 0, request.length)
    :closed => {
      first = positions[0]
      gaps_around(
        positions[1..],
        request.item_width,
        first + request.item_width,
        first + request.length,
      )
    }
  }
}

// Returns the gaps that some items leave between `start` and `end`.
fn gaps_around(positions: [Int], width: Int, start: Int, end: Int) -> List<Int> {
  claim result.size == positions.size + 1
  claim result.sum() + positions.size * width == end - start
  claim every i, gap in result {
    gap == (positions.get(i) else end) - if i == 0 { start } else { positions[i - 1] + width }
  }

  var gaps = List<Int>(), gap_start = start
  for at in positions {
    gaps.push(at - gap_start)
    gap_start = at + width
  }

  gaps.push(end - gap_start)
  gaps
}

fn uses_required(request: Request, positions: [Int]) -> Bool {
  claim if positions.is_sorted() { result == rules.uses_required(request, positions) }

  request.required.all(at => has_item_between(positions, at, at))
}

fn avoids_forbidden(request: Request, positions: [Int]) -> Bool {
  claim if rules.makes_sense(request)
      and rules.is_in_order(request, positions)
      and request.item_width <= request.length {
    result == rules.avoids_forbidden(request, positions)
  }

  not request.forbidden.any(stretch => {
    request.blocked_by(stretch).any(span => has_item_between(positions, span.low, span.high))
  })
}

fn has_openings(request: Request, positions: [Int], gaps: [Int], openings: [Placement]) -> Bool {
  proved require rules.makes_sense(request), rules.is_in_order(request, positions)
  proved require rules.are_gaps_of(request, positions, gaps)
  claim never panics
  claim result == rules.has_openings(request, positions, openings)

  leading = request.leading_gaps()
  openings.size == request.openings.size and every i, placed in openings {
    leading <= placed.gap_index < gaps.size - leading
      and gaps[placed.gap_index] == request.openings[i].width
      and placed.start
        == request.wrapped(positions[placed.gap_index - leading] + request.item_width)
      and is_in_range(request, request.openings[i], placed.start)
  }
}

fn is_in_range(request: Request, opening: Opening, start: Int) -> Bool {
  is_on_next_lap = request.shape is :closed and start < opening.from
  unrolled = if is_on_next_lap { start + request.length } else { start }
  opening.from <= unrolled <= request.range_end(opening) - opening.width
}

fn are_mirrored(request: Request, openings: [Placement]) -> Bool {
  proved require openings.size == request.openings.size
  proved require every placed in openings { is_in_scale(placed.start, 2) }
  claim never panics
  claim result == rules.are_mirrored(request, openings)

  spaces = List.filled_by(openings.size, i => (openings[i].start, request.openings[i].width))
  listed = Set.of(spaces)
  spaces.all(((start, width)) => {
    listed.has((request.wrapped(request.length - start - width), width))
  })
}

fn keeps_limits(request: Request, gaps: [Int], openings: [Placement]) -> Bool {
  proved require gaps.size > 0
  claim never panics
  claim every layout: Rival {
    if rules.are_gaps_of(request, layout.positions, gaps) {
      result == rules.keeps_limits(request, layout.positions, openings)
    }
  }

  exempt = Set.of(openings.map(placed => placed.gap_index))
  if request.shape is :closed {
    return every i, gap in gaps { is_within(gap, request.gaps) or exempt.has(i) }
  }

  last = gaps.size - 1
  (every i in 1..last { is_within(gaps[i], request.gaps) or exempt.has(i) })
    and is_within(gaps[0], request.start_limits())
    and is_within(gaps[last], request.end_limits())
}

fn is_within(gap: Int, limits: Limits) -> Bool { limits.min <= gap <= limits.max }

fn is_symmetric(request: Request, positions: [Int]) -> Bool {
  claim if rules.is_in_order(request, positions) {
    result == rules.is_symmetric(request, positions)
  }

  var start = 0, end = positions.size
  if request.shape is :closed {
    // An item that's centered on the starting point has no partner.
    if positions[0] == 0 and request.item_width == 0 {
      start += 1
    } else if request.mirror(positions[end - 1]) + request.length == positions[end - 1] {
      end -= 1
    }
  }

  paired = positions[start..end]
  every i, at in paired { paired[paired.size - 1 - i] == request.mirror(at) }
}

fn has_item_between(positions: [Int], low: Int, high: Int) -> Bool {
  claim if positions.is_sorted() {
    result == any at in positions { low <= at <= high }
  }

  positions.get(positions.partition_point(at => at < low)) is some(at) and at <= high
}
