// Whether a stretch is to blame, when a request has no layout.
import ./place { first_posts_on_run }
import ./request { End, Opening, Request, Stretch }
import ./rules

// Of the stretches that are too wide, returns the one with the lowest `from`, and then `to`.
pub fn first_too_wide(request: Request) -> Stretch? {
  proved require rules.makes_sense(request)
  claim never panics
  claim if result is some(stretch) {
    rules.is_first_too_wide(request, stretch)
  } else {
    rules.is_none_too_wide(request)
  }

  too_wide = request.forbidden.filter(stretch => is_too_wide(request, stretch))
  prove every stretch in too_wide {
    request.forbidden.has(stretch) and rules.is_too_wide(request, stretch)
  }

  prove every stretch in request.forbidden {
    if rules.is_too_wide(request, stretch) { too_wide.has(stretch) }
  }

  too_wide.min_by(stretch => (stretch.from, stretch.to))
}

// The smallest gap that holds a stretch, which leaves a unit clear on each side of it.
pub fn gap_to_cross(request: Request, stretch: Stretch) -> Int {
  request.stretch_end(stretch) - stretch.from + 2
}

// Says whether a layout would have to cross a stretch, and no gap that's allowed could. It's too
// long for `gaps` and for every opening. On an open run, there's also room for an item on each side
// of it, and neither end gap can clear it.
fn is_too_wide(request: Request, stretch: Stretch) -> Bool {
  proved require rules.is_stretch_sound(request, stretch), rules.are_openings_sound(request)
  claim never panics
  claim result == rules.is_too_wide(request, stretch)

  gap_to_cross(request, stretch) > request.gaps.max
    and (request.shape is :closed or End.all.all(which_end => {
      has_room_at(request, stretch, which_end)
        and not end_gap_can_clear(request, stretch, which_end)
    }))
    and not request.openings.any(opening => fits_in_opening(request, stretch, opening))
}

// Of the stretches that block an end, returns the one with the lowest `from`, and then `to`.
pub fn first_blocking_an_end(request: Request) -> (Stretch, End)? {
  claim never panics
  claim if result is some((stretch, which_end)) {
    rules.is_first_blocking_an_end(request, stretch)
      and rules.blocks_end(request, stretch, which_end)
  } else {
    rules.is_no_end_blocked(request)
  }

  blocking = request.forbidden.filter(stretch => blocked_end(request, stretch) is not none)
  first = try blocking.min_by(stretch => (stretch.from, stretch.to))
  (first, try blocked_end(request, first))
}

// A stretch blocks an end if an item only fits on its other side, and that end's gap can't clear
// it.
fn blocked_end(request: Request, stretch: Stretch) -> End? {
  claim never panics
  claim (result is not none) == rules.blocks_an_end(request, stretch)
  claim if result is some(which_end) { rules.blocks_end(request, stretch, which_end) }

  has_room_before = has_room_at(request, stretch, :start)
  if request.shape is :closed or has_room_before == has_room_at(request, stretch, :end) {
    return none
  }

  which_end: End = if has_room_before { :end } else { :start }
  if end_gap_can_clear(request, stretch, which_end) { none } else { which_end }
}

// Says whether an item fits between a stretch and one end of an open run.
fn has_room_at(request: Request, stretch: Stretch, which_end: End) -> Bool {
  match which_end {
    :start => request.item_width < stretch.from and request.is_on_run(0)
    :end => request.is_on_run(stretch.to + 1)
  }
}

// Says whether the gap at one end of an open run may reach beyond a stretch, which then can't block
// that end.
fn end_gap_can_clear(request: Request, stretch: Stretch, which_end: End) -> Bool {
  limits = if which_end is :start { request.start_limits() } else { request.end_limits() }
  gap_to_clear(request, stretch, which_end) <= limits.max
}

// The smallest gap at one end of an open run that reaches a unit beyond a stretch.
pub fn gap_to_clear(request: Request, stretch: Stretch, which_end: End) -> Int {
  match which_end {
    :start => stretch.to + 1
    :end => request.length - stretch.from + 1
  }
}

// Says whether an opening could have a post on each side of a stretch.
fn fits_in_opening(request: Request, stretch: Stretch, opening: Opening) -> Bool {
  proved require rules.is_stretch_sound(request, stretch), rules.is_opening_sound(request, opening)
  claim never panics
  claim result == rules.fits_in_opening(request, stretch, opening)

  pitch = request.item_width + opening.width
  posts = first_posts_on_run(request, opening)
  request.blocked_by(stretch)
    .any(blocked => not posts.from(blocked.high + 1 - pitch).up_to(blocked.low - 1).is_empty())
}
