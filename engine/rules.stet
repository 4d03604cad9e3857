// The rules that a layout has to follow, as the proofs read them. Nothing here runs, and nothing
// here calls the code that it judges.
import ./layout { Placement }
import ./problem { Problem }
import ./request { End, Limits, Opening, Request, Stretch }

// Any list of positions at all, for claims about every layout that there could be.
pub spec data Rival { positions: List<Int> }

// The same, with any list of gaps.
pub spec data MeasuredRival { positions: List<Int>, gaps: List<Int> }

// The same, with any places for the openings.
pub spec data PlacedRival { positions: List<Int>, placements: List<Placement> }

// Says whether a request is free of mistakes. It may still have no layout.
pub spec fn makes_sense(request: Request) -> Bool {
  request.gaps.min <= request.gaps.max
    and are_end_limits_sound(request, request.start_gap)
    and are_end_limits_sound(request, request.end_gap)
    and (if request.standard_gap is some(gap) { is_within(gap, request.gaps) })
    and (every stretch in request.forbidden { is_stretch_sound(request, stretch) })
    and (every at in request.required { is_on_run(request, at) })
    and are_openings_sound(request)
    and are_ranges_apart(request)
}

spec fn are_end_limits_sound(request: Request, limits: Limits?) -> Bool {
  if limits is some(given) { request.shape is :open and given.min <= given.max }
}

pub spec fn is_stretch_sound(request: Request, stretch: Stretch) -> Bool {
  match request.shape {
    :open => stretch.from <= stretch.to
    :closed => stretch.from <= request.length and stretch.to <= request.length
  }
}

pub spec fn are_openings_sound(request: Request) -> Bool {
  every opening in request.openings { is_opening_sound(request, opening) }
}

pub spec fn is_opening_sound(request: Request, opening: Opening) -> Bool {
  opening.from <= request.length
    and opening.to <= request.length
    and 0 < opening.width <= range_end(request, opening) - opening.from
}

pub spec fn range_end(request: Request, opening: Opening) -> Int {
  is_across_start = request.shape is :closed and opening.from > opening.to
  if is_across_start { opening.to + request.length } else { opening.to }
}

pub spec fn are_ranges_apart(request: Request) -> Bool {
  every j in 0..request.openings.size {
    every i in 0..j {
      not overlap(request, request.openings[i], request.openings[j])
    }
  }
}

// On a closed run, either range may reach past the starting point to the other.
pub spec fn overlap(request: Request, a: Opening, b: Opening) -> Bool {
  overlap_when_moved(request, a, b, 0)
    or (request.shape is :closed
      and (overlap_when_moved(request, a, b, request.length)
        or overlap_when_moved(request, b, a, request.length)))
}

spec fn overlap_when_moved(request: Request, a: Opening, b: Opening, distance: Int) -> Bool {
  max(a.from, b.from + distance) < min(range_end(request, a), range_end(request, b) + distance)
}

// The kinds of reason for a refusal.
spec type Kind = mistake | forbidden_item | no_place | too_wide | blocked_end | nothing_fits

// A request is refused for the first of these that applies. The last is only for when there's
// nothing more exact to say.
spec fn first_kind(request: Request) -> Kind {
  if not makes_sense(request) { return :mistake }
  if not is_nothing_required_forbidden(request) { return :forbidden_item }
  if any opening in request.openings { not has_place(request, opening) } { return :no_place }
  if not is_none_too_wide(request) { return :too_wide }
  if not is_no_end_blocked(request) { return :blocked_end }
  :nothing_fits
}

// Says whether a refusal gives a true reason, and no other kind of reason comes before it.
pub spec fn is_reason(request: Request, problem: Problem) -> Bool {
  match problem {
    :reversed_limits(limits) => limits.min > limits.max
      and (limits == request.gaps or request.start_gap == limits or request.end_gap == limits)
    :reversed_stretch(stretch) =>
      request.shape is :open and request.forbidden.has(stretch) and stretch.from > stretch.to
    :stretch_off_run(stretch) => request.shape is :closed
      and request.forbidden.has(stretch)
      and (stretch.from > request.length or stretch.to > request.length)
    :required_off_run(at) => is_required(request, at) and not is_on_run(request, at)
    :closed_run_has_no_ends =>
      request.shape is :closed and (request.start_gap is not none or request.end_gap is not none)
    :standard_outside_limits(gap) =>
      request.standard_gap == gap and not is_within(gap, request.gaps)
    :opening_has_no_width(opening) => request.openings.has(opening) and opening.width == 0
    :reversed_range(opening) =>
      request.shape is :open and request.openings.has(opening) and opening.from > opening.to
    :range_off_run(opening) => request.openings.has(opening)
      and (opening.from > request.length or opening.to > request.length)
    :range_too_short(opening) => request.openings.has(opening)
      and 0 <= range_end(request, opening) - opening.from < opening.width
    :ranges_overlap(a, b) => overlap(request, a, b) and any j in 0..request.openings.size {
      request.openings[j] == b and any i in 0..j { request.openings[i] == a }
    }
    :required_is_forbidden(at, stretch) => first_kind(request) is :forbidden_item
      and is_required(request, at)
      and request.forbidden.has(stretch)
      and touches(request, at, stretch)
    :opening_has_no_place(opening) => first_kind(request) is :no_place
      and request.openings.has(opening)
      and not has_place(request, opening)
    :stretch_too_wide(stretch, gap) => first_kind(request) is :too_wide
      and is_first_too_wide(request, stretch)
      and gap == stretch_length(request, stretch) + 2
    :stretch_blocks_end(stretch, which_end, gap) => first_kind(request) is :blocked_end
      and is_first_blocking_an_end(request, stretch)
      and blocks_end(request, stretch, which_end)
      and gap == end_gap_for(request, stretch, which_end)
    :nothing_fits => first_kind(request) is :nothing_fits
  }
}

pub spec fn is_nothing_required_forbidden(request: Request) -> Bool {
  every at in request.required {
    every stretch in request.forbidden { not touches(request, at, stretch) }
  }
}

pub spec fn has_place(request: Request, opening: Opening) -> Bool {
  any start: Int { is_place(request, opening, start) }
}

// Says whether an opening could begin here, going only by its own posts and what's between them.
pub spec fn is_place(request: Request, opening: Opening, start: Int) -> Bool {
  first = start - request.item_width
  second = start + opening.width
  is_in_range(request, opening, start)
    and (request.shape is :closed or (is_on_run(request, first) and is_on_run(request, second)))
    and not (touches_any(request, first) or touches_any(request, second))
    and not has_required_between(request, first, second)
}

pub spec fn touches_any(request: Request, at: Int) -> Bool {
  any stretch in request.forbidden { touches(request, wrapped(request, at), stretch) }
}

pub spec fn has_required_between(request: Request, first: Int, second: Int) -> Bool {
  lap = if request.shape is :closed { request.length } else { 0 }
  any at in request.required {
    first < at - lap < second or first < at < second or first < at + lap < second
  }
}

pub spec fn is_none_too_wide(request: Request) -> Bool {
  every stretch in request.forbidden { not is_too_wide(request, stretch) }
}

pub spec fn is_first_too_wide(request: Request, stretch: Stretch) -> Bool {
  request.forbidden.has(stretch)
    and is_too_wide(request, stretch)
    and every other in request.forbidden {
      if is_too_wide(request, other) { comes_no_later(stretch, other) }
    }
}

// Says whether a stretch has to be crossed, and no kind of gap that the request allows could hold
// it.
pub spec fn is_too_wide(request: Request, stretch: Stretch) -> Bool {
  stretch_length(request, stretch) + 2 > request.gaps.max
    and (request.shape is :closed or is_between_ends(request, stretch))
    and every opening in request.openings { not fits_in_opening(request, stretch, opening) }
}

pub spec fn stretch_length(request: Request, stretch: Stretch) -> Int {
  is_across_start = request.shape is :closed and stretch.from > stretch.to
  if is_across_start {
    request.length - stretch.from + stretch.to
  } else {
    stretch.to - stretch.from
  }
}

// There's room for an item on each side of it, and neither end gap could hold it.
spec fn is_between_ends(request: Request, stretch: Stretch) -> Bool {
  has_room_before(request, stretch)
    and has_room_after(request, stretch)
    and end_gap_for(request, stretch, :start) > largest_gap_at(request, :start)
    and end_gap_for(request, stretch, :end) > largest_gap_at(request, :end)
}

// An item that's flush with an open run's start is on the run, and stops short of the stretch.
pub spec fn has_room_before(request: Request, stretch: Stretch) -> Bool {
  request.item_width <= request.length and request.item_width < stretch.from
}

pub spec fn has_room_after(request: Request, stretch: Stretch) -> Bool {
  stretch.to < request.length - request.item_width
}

spec fn end_gap_for(request: Request, stretch: Stretch, which_end: End) -> Int {
  if which_end is :start { stretch.to + 1 } else { request.length - stretch.from + 1 }
}

spec fn largest_gap_at(request: Request, which_end: End) -> Int {
  ((if which_end is :start { request.start_gap } else { request.end_gap }) else request.gaps).max
}

// An item only fits on the side of the stretch that's away from this end, whose gap can't hold it.
pub spec fn blocks_end(request: Request, stretch: Stretch, which_end: End) -> Bool {
  request.shape is :open
    and has_room_before(request, stretch) == (which_end is :end)
    and has_room_after(request, stretch) == (which_end is :start)
    and end_gap_for(request, stretch, which_end) > largest_gap_at(request, which_end)
}

pub spec fn blocks_an_end(request: Request, stretch: Stretch) -> Bool {
  blocks_end(request, stretch, :start) or blocks_end(request, stretch, :end)
}

pub spec fn is_no_end_blocked(request: Request) -> Bool {
  every stretch in request.forbidden { not blocks_an_end(request, stretch) }
}

pub spec fn is_first_blocking_an_end(request: Request, stretch: Stretch) -> Bool {
  request.forbidden.has(stretch) and every other in request.forbidden {
    if blocks_an_end(request, other) { comes_no_later(stretch, other) }
  }
}

spec fn comes_no_later(stretch: Stretch, other: Stretch) -> Bool {
  stretch.from < other.from or (stretch.from == other.from and stretch.to <= other.to)
}

// On a closed run, the opening may reach past the starting point to the stretch.
pub spec fn fits_in_opening(request: Request, stretch: Stretch, opening: Opening) -> Bool {
  length = stretch_length(request, stretch)
  can_hold(request, opening, stretch.from, length)
    or (request.shape is :closed
      and can_hold(request, opening, stretch.from + request.length, length))
}

// The opening is wide enough, and can reach past both edges of the `length` units after `from`.
spec fn can_hold(request: Request, opening: Opening, from: Int, length: Int) -> Bool {
  is_open = request.shape is :open
  low = if is_open { max(opening.from, request.item_width) } else { opening.from }
  high = if is_open {
    min(opening.to, request.length - request.item_width)
  } else {
    range_end(request, opening)
  }

  length + 2 <= opening.width <= high - low and low < from and from + length < high
}

pub spec fn is_required(request: Request, at: Int) -> Bool {
  any required in request.required { required == at }
}

// Says whether a request has no openings, and items at these positions follow its every rule.
pub spec fn allows(request: Request, positions: [Int]) -> Bool {
  allows_with(request, positions, [])
}

// Says whether items and openings in these places follow every rule of the request.
pub spec fn allows_with(request: Request, positions: [Int], placements: [Placement]) -> Bool {
  is_in_order(request, positions)
    and uses_required(request, positions)
    and avoids_forbidden(request, positions)
    and has_openings(request, positions, placements)
    and keeps_limits(request, positions, placements)
    and (request.count is none or request.count == positions.size)
    and (not request.is_symmetric or is_symmetric(request, positions))
    and (not request.is_symmetric or are_mirrored(request, placements))
}

// The items are on the run, and no two are in the same place.
pub spec fn is_in_order(request: Request, positions: [Int]) -> Bool {
  (every at in positions { is_on_run(request, at) })
    and (every i in 1..positions.size { positions[i - 1] < positions[i] })
}

pub spec fn is_on_run(request: Request, at: Int) -> Bool {
  match request.shape {
    :open => 0 <= at and at + request.item_width <= request.length
    :closed => 0 <= at < request.length
  }
}

pub spec fn uses_required(request: Request, positions: [Int]) -> Bool {
  every at in request.required { positions.has(at) }
}

pub spec fn avoids_forbidden(request: Request, positions: [Int]) -> Bool {
  every at in positions {
    every stretch in request.forbidden { not touches(request, at, stretch) }
  }
}

// On a closed run, either the item or the stretch may reach past the starting point to the other.
pub spec fn touches(request: Request, at: Int, stretch: Stretch) -> Bool {
  width = request.item_width
  lap = request.length
  if request.shape is :open { return meets(at, width, stretch.from, stretch.to) }

  to = if stretch.to < stretch.from { stretch.to + lap } else { stretch.to }
  meets(at - lap, width, stretch.from, to)
    or meets(at, width, stretch.from, to)
    or meets(at + lap, width, stretch.from, to)
}

spec fn meets(at: Int, width: Int, from: Int, to: Int) -> Bool { at <= to and from <= at + width }

pub spec fn has_openings(request: Request, positions: [Int], placements: [Placement]) -> Bool {
  placements.size == request.openings.size
    and every i, placed in placements { is_placed(request, positions, request.openings[i], placed) }
}

// The opening is the whole gap after one item, and another item follows it.
pub spec fn is_placed(
  request: Request,
  positions: [Int],
  opening: Opening,
  placed: Placement,
) -> Bool {
  post = first_post(request, placed)
  has_neighbor(request, positions, post)
    and gap_after(request, positions, post) == opening.width
    and placed.start == wrapped(request, positions[post] + request.item_width)
    and (is_in_range(request, opening, placed.start)
      or (request.shape is :closed
        and is_in_range(request, opening, placed.start + request.length)))
}

// The index of the item before an opening.
pub spec fn first_post(request: Request, placed: Placement) -> Int {
  if request.shape is :open { placed.gap_index - 1 } else { placed.gap_index }
}

pub spec fn has_neighbor(request: Request, positions: [Int], i: Int) -> Bool {
  0 <= i < if request.shape is :open { positions.size - 1 } else { positions.size }
}

pub spec fn is_in_range(request: Request, opening: Opening, start: Int) -> Bool {
  opening.from <= start and start + opening.width <= range_end(request, opening)
}

// The same place on a closed run, if it's a lap before or after that.
pub spec fn wrapped(request: Request, at: Int) -> Int {
  if request.shape is :closed and at < 0 { return at + request.length }
  if request.shape is :closed and at >= request.length { at - request.length } else { at }
}

// Each opening's mirror image is itself, or another of them.
pub spec fn are_mirrored(request: Request, placements: [Placement]) -> Bool {
  placements.size == request.openings.size and every i in 0..placements.size {
    width = request.openings[i].width
    any j in 0..placements.size {
      request.openings[j].width == width
        and placements[j].start == wrapped(request, request.length - placements[i].start - width)
    }
  }
}

pub spec fn is_opening_after(request: Request, placements: [Placement], i: Int) -> Bool {
  any placed in placements { first_post(request, placed) == i }
}

pub spec fn keeps_limits(request: Request, positions: [Int], placements: [Placement]) -> Bool {
  (every i in 1..positions.size {
    is_within(gap_before(request, positions, i), request.gaps)
      or is_opening_after(request, placements, i - 1)
  })
    and match request.shape {
      :open => is_within(first_gap(request, positions), request.start_gap else request.gaps)
        and is_within(last_gap(request, positions), request.end_gap else request.gaps)
      :closed => positions.size > 0
        and (is_within(last_gap(request, positions), request.gaps)
          or is_opening_after(request, placements, positions.size - 1))
    }
}

pub spec fn is_within(gap: Int, limits: Limits) -> Bool { limits.min <= gap <= limits.max }

// The items pair off from the outside in. On a closed run, an item that's centered on the starting
// point is its own mirror image. It's the first if it has no width, and otherwise the last.
pub spec fn is_symmetric(request: Request, positions: [Int]) -> Bool {
  size = positions.size
  width = request.item_width
  if request.shape is :closed and size > 0 {
    if 2 * positions[0] + width == 0 { return pairs_off(request, positions[1..]) }
    if 2 * positions[size - 1] + width == 2 * request.length {
      return pairs_off(request, positions[..size - 1])
    }
  }

  pairs_off(request, positions)
}

pub spec fn pairs_off(request: Request, positions: [Int]) -> Bool {
  every i in 0..positions.size {
    positions[i] + positions[positions.size - 1 - i] + request.item_width == request.length
  }
}

// Says whether these are the gaps that someone would measure along the run, in order.
pub spec fn are_gaps_of(request: Request, positions: [Int], gaps: [Int]) -> Bool {
  leading = if request.shape is :open { 1 } else { 0 }
  gaps.size == leading + positions.size
    and gaps.size > 0
    and (request.shape is :closed or gaps[0] == first_gap(request, positions))
    and (every i in 1..positions.size {
      gaps[leading + i - 1] == gap_before(request, positions, i)
    })
    and gaps[gaps.size - 1] == last_gap(request, positions)
}

pub spec fn gap_before(request: Request, positions: [Int], i: Int) -> Int {
  require 1 <= i < positions.size

  positions[i] - positions[i - 1] - request.item_width
}

pub spec fn gap_after(request: Request, positions: [Int], i: Int) -> Int {
  require 0 <= i < positions.size

  if i + 1 < positions.size {
    gap_before(request, positions, i + 1)
  } else {
    last_gap(request, positions)
  }
}

// With no items, the whole run is both the first gap and the last.
pub spec fn first_gap(request: Request, positions: [Int]) -> Int {
  if positions.size == 0 { request.length } else { positions[0] }
}

// On a closed run, the last gap goes on past the starting point to the first item.
pub spec fn last_gap(request: Request, positions: [Int]) -> Int {
  if positions.size == 0 { return request.length }
  end = if request.shape is :open { request.length } else { request.length + positions[0] }
  end - positions[positions.size - 1] - request.item_width
}

// How far a layout is from the ideal. Standard gaps count first, and then evenness.
pub spec data Score { off_standard: Int = 0, squares: Int = 0 }

// For a given number of gaps and a given total, the sum of squares is least when they're most even.
pub spec fn score_of(request: Request, gaps: [Int]) -> Score {
  Score {
    off_standard: gaps.count(gap => request.standard_gap != gap),
    squares: gaps.sum(gap => gap * gap),
  }
}

pub spec fn Score.is_at_most(self, other: Score) -> Bool {
  @off_standard < other.off_standard
    or (@off_standard == other.off_standard and @squares <= other.squares)
}

pub spec fn Score.plus(self, other: Score) -> Score {
  Score { off_standard: @off_standard + other.off_standard, squares: @squares + other.squares }
}
