// Whether a stretch is to blame, when a request has no layout.
import ./place { first_posts_on_run }
import ./request { Opening, Request, Stretch }
import ./rules

// Of the stretches that are too wide, returns the one with the lowest `from`, and then `to`.
pub fn first_too_wide(request: Request) -> Stretch? {
  proved require rules.makes_sense(request)
  claim never panics
  claim if result is some(stretch) {
    rules.is_first_too_wide(request, stretch)
  } else {
    rules.is_none_too_wide(request)
  }

  too_wide = request.forbidden.filter(stretch => is_too_wide(request, stretch))
  prove every stretch in too_wide {
    request.forbidden.has(stretch) and rules.is_too_wide(request, stretch)
  }

  prove every stretch in request.forbidden {
    if rules.is_too_wide(request, stretch) { too_wide.has(stretch) }
  }

  too_wide.min_by(stretch => (stretch.from, stretch.to))
}

// The smallest gap that holds a stretch, which leaves a unit clear on each side of it.
pub fn gap_to_cross(request: Request, stretch: Stretch) -> Int {
  request.stretch_end(stretch) - stretch.from + 2
}

// A stretch that no gap within `gaps` has to cross isn't to blame, however long it is.
fn is_too_wide(request: Request, stretch: Stretch) -> Bool {
  proved require rules.is_stretch_sound(request, stretch), rules.are_openings_sound(request)
  claim never panics
  claim result == rules.is_too_wide(request, stretch)

  gap_to_cross(request, stretch) > request.gaps.max
    and not (request.shape is :open and fits_at_an_end(request, stretch))
    and not request.openings.any(opening => fits_in_opening(request, stretch, opening))
}

// Says whether all of an open run's items, if it needs any, could be on one side of a stretch.
fn fits_at_an_end(request: Request, stretch: Stretch) -> Bool {
  largest_start = request.start_limits().max
  largest_end = request.end_limits().max
  before = stretch.from - 1 - request.item_width
  after = stretch.to + 1
  stretch.from > request.length
    or request.length <= min(largest_start, largest_end)
    or (request.is_on_run(after) and after <= largest_start)
    or (request.is_on_run(before) and request.mirror(before) <= largest_end)
}

// Says whether an opening could have a post on each side of a stretch.
fn fits_in_opening(request: Request, stretch: Stretch, opening: Opening) -> Bool {
  proved require rules.is_stretch_sound(request, stretch), rules.is_opening_sound(request, opening)
  claim never panics
  claim result == rules.fits_in_opening(request, stretch, opening)

  pitch = request.item_width + opening.width
  posts = first_posts_on_run(request, opening)
  request.blocked_by(stretch)
    .any(blocked => not posts.from(blocked.high + 1 - pitch).up_to(blocked.low - 1).is_empty())
}
