// The rules that a layout has to follow, as the proofs read them. Nothing here runs, and nothing
// here calls the code that it judges.
import ./request { Limits, Request, Stretch }

// Says whether items at these positions follow every rule of the request.
pub spec fn allows(request: Request, positions: [Int]) -> Bool {
  is_in_order(request, positions)
    and uses_required(request, positions)
    and avoids_forbidden(request, positions)
    and keeps_limits(request, positions)
    and (request.count is none or request.count == positions.size)
}

// The items are on the run, and no two are in the same place.
pub spec fn is_in_order(request: Request, positions: [Int]) -> Bool {
  (every at in positions { 0 <= at <= request.length - request.item_width })
    and (every i in 1..positions.size { positions[i - 1] < positions[i] })
}

pub spec fn uses_required(request: Request, positions: [Int]) -> Bool {
  every at in request.required { positions.has(at) }
}

pub spec fn avoids_forbidden(request: Request, positions: [Int]) -> Bool {
  every at in positions {
    every stretch in request.forbidden { not touches(request, at, stretch) }
  }
}

pub spec fn touches(request: Request, at: Int, stretch: Stretch) -> Bool {
  at <= stretch.to and stretch.from <= at + request.item_width
}

pub spec fn keeps_limits(request: Request, positions: [Int]) -> Bool {
  (every i in 1..positions.size { is_within(gap_before(request, positions, i), request.gaps) })
    and is_within(first_gap(request, positions), request.start_gap else request.gaps)
    and is_within(last_gap(request, positions), request.end_gap else request.gaps)
}

pub spec fn is_within(gap: Int, limits: Limits) -> Bool { limits.min <= gap <= limits.max }

// Says whether these are the gaps that someone would measure along the run, in order.
pub spec fn are_gaps_of(request: Request, positions: [Int], gaps: [Int]) -> Bool {
  gaps.size == positions.size + 1
    and gaps[0] == first_gap(request, positions)
    and (every i in 1..positions.size { gaps[i] == gap_before(request, positions, i) })
    and gaps[positions.size] == last_gap(request, positions)
}

pub spec fn gap_before(request: Request, positions: [Int], i: Int) -> Int {
  require 1 <= i < positions.size

  positions[i] - positions[i - 1] - request.item_width
}

// With no items, the whole run is both the first gap and the last.
pub spec fn first_gap(request: Request, positions: [Int]) -> Int {
  if positions.size == 0 { request.length } else { positions[0] }
}

pub spec fn last_gap(request: Request, positions: [Int]) -> Int {
  if positions.size == 0 { return request.length }
  request.length - positions[positions.size - 1] - request.item_width
}
