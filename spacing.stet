// Spaces items along a run as evenly as possible, around obstacles.

pub module

import ./engine/count { choose_count }
import ./engine/course { courses_for }
import ./engine/harm
import ./engine/layout { checked_layout }
import ./engine/lemmas/crossing { too_wide_blocks_every_layout }
import ./engine/obstacles { track_for }
import ./engine/problem { check_request, explain }
import ./engine/request as requests
import ./engine/route { routes_for }
import ./engine/rules
import ./engine/score { measured_gaps_score_alike }
import ./engine/search { best_with_openings, most_even }

pub type Distance = requests.Distance
pub type Limits = requests.Limits
pub type Shape = requests.Shape
pub type End = requests.End
pub type Stretch = requests.Stretch
pub type Opening = requests.Opening
pub type Request = requests.Request
pub type Layout = layout.Layout
pub type Placement = layout.Placement
pub type Problem = problem.Problem

// Chooses how many items to use, and where to put them. It reads nothing but the request, so the
// same request always gets the same answer.
pub fn lay_out(request: Request) -> Layout fails Problem uses nothing {
  // Every call ends with a layout or a refusal. The only recursion halves a list each time.
  claim terminates
  claim never panics except ["deep recursion"]

  // Every required position is used, no item touches a forbidden stretch, every opening is where
  // it's said to be, every other gap is within its limits, and the count and the symmetry are as
  // requested.
  claim if succeeds {
    rules.allows_with(request, result.positions, result.openings)
  }

  // So nothing overlaps, nothing forbidden is covered, and a symmetric layout really looks it.
  claim if succeeds {
    harm.has_no_overlap(request, result.positions)
      and harm.covers_nothing_forbidden(request, result.positions)
      and (not request.is_symmetric or harm.looks_the_same_backward(request, result.positions))
  } by {
    harm.allowed_layouts_do_no_harm(request, result.positions, result.openings)
  }

  // And every opening is a gap of its own, inside its range, with nothing standing in it.
  claim if succeeds {
    harm.has_own_gaps(request, result.gaps, result.openings)
      and harm.leaves_openings_clear(request, result.positions, result.openings)
  } by {
    harm.allowed_openings_do_no_harm(request, result.positions, result.gaps, result.openings)
  }

  // The gaps are the real ones, and with the items they fill the run exactly.
  claim if succeeds { rules.are_gaps_of(request, result.positions, result.gaps) }
  claim if succeeds {
    result.gaps.sum() + result.positions.size * request.item_width == request.length
  }

  // A request with no openings or mistakes gets a layout if it has one, and none has fewer items.
  // With openings, this claim and the next say nothing, and test/ checks the same rules.
  claim every rival: rules.Rival {
    if rules.makes_sense(request) and rules.allows(request, rival.positions) {
      succeeds and result.positions.size <= rival.positions.size
    }
  }

  // No layout with that count has more standard gaps, or has as many and is more even.
  claim every rival: rules.MeasuredRival {
    if succeeds
        and rules.allows(request, rival.positions)
        and rules.are_gaps_of(request, rival.positions, rival.gaps)
        and rival.positions.size == result.positions.size {
      rules.score_of(request, result.gaps).is_at_most(rules.score_of(request, rival.gaps))
    }
  } by {
    measured_gaps_score_alike(request, rival.positions, rival.gaps)
  }

  // The claims from here on are about refusals. The reason that's given for one is true, and is the
  // first that applies.
  claim if fails problem { rules.is_reason(request, problem) }

  // A mistake is always refused, and is always called one.
  claim if not rules.makes_sense(request) { fails }
  claim if not rules.makes_sense(request) {
    never fails :nothing_fits
      | :required_is_forbidden(_, _)
      | :opening_has_no_place(_)
      | :stretch_too_wide(_, _)
      | :stretch_blocks_end(_, _, _)
  }

  // A stretch that counts as too wide is always refused, and really leaves no layout by itself.
  claim every stretch in request.forbidden {
    if rules.makes_sense(request) and rules.is_too_wide(request, stretch) {
      fails and harm.blocks_every_layout(request, stretch)
    }
  } by {
    too_wide_blocks_every_layout(request, stretch)
  }

  // So is one that blocks an end.
  claim every stretch in request.forbidden {
    if rules.blocks_an_end(request, stretch) {
      fails and harm.blocks_every_layout(request, stretch)
    }
  }

  // One that has no room for an item on either side is never named, but is never built on.
  claim every stretch in request.forbidden {
    has_room = rules.has_room_before(request, stretch) or rules.has_room_after(request, stretch)
    if succeeds and request.shape is :open and not has_room { result.positions.is_empty() }
  }

  // A gap that's given with a refusal can be used, and no smaller one would clear the stretch.
  claim if fails :stretch_too_wide(stretch, gap) {
    request.shape is :closed or harm.is_least_to_cross(request, stretch, gap)
  }

  claim if fails :stretch_blocks_end(stretch, which_end, gap) {
    harm.is_least_to_clear(request, stretch, which_end, gap)
  }

  check_request(request)
  track = track_for(request)
  if not request.openings.is_empty() {
    best = best_with_openings(request, track, courses_for(request)) else fail explain(request)
    return checked_layout(request, best.positions, best.openings)
      else panic("the search's layout breaks a rule")
  }

  routes = routes_for(request)
  count = choose_count(request, track, routes) else fail explain(request)
  positions = most_even(request, track, routes, count) else panic("the search missed a layout")
  checked_layout(request, positions) else panic("the search's layout breaks a rule")
}
