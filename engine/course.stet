// Turns a request with openings into a question about paths. A *course* is a route, with the
// openings in the order that it meets them. A path crosses each in one step, which is a *leap*, and
// the leaps divide the path into *legs*.
import ./layout { Placement }
import ./request { Request }
import ./route { Route, routes_for }
import ./span { Span }

// Where an opening's first post may be, and how far on its second one is. `opening` is its index in
// the request.
pub data Slot { opening: Int, posts: Span, pitch: Int }

pub data Course { route: Route, slots: List<Slot> }

// The slots that the path leaps. Each is at the end of the leg that has its index.
pub fn Course.leaps(self) -> [Slot] { @slots }

// Says where each of the request's openings is in a layout, given the first post of each leap.
pub fn Course.placements(
  self,
  request: Request,
  positions: [Int],
  posts: [Int],
) -> List<Placement> {
  var placements = List.filled(@slots.size, Placement { start: 0, gap_index: 0 })
  for i, slot in @slots {
    placements[slot.opening] = placement_after(request, positions, posts[i])
  }

  placements
}

fn placement_after(request: Request, positions: [Int], post: Int) -> Placement {
  at = request.wrapped(post)
  Placement {
    start: request.wrapped(at + request.item_width),
    gap_index: request.leading_gaps() + positions.partition_point(other => other < at),
  }
}

// If the request has a layout, then a path along one of these has the same gaps.
pub fn courses_for(request: Request) -> List<Course> {
  if request.shape is :closed or request.is_symmetric { return [] }  // These are still to come.
  routes_for(request).map(route => Course { route, slots: slots_of(request) })
}

// No two ranges overlap, so the order of the request's list makes no difference to this one.
fn slots_of(request: Request) -> List<Slot> {
  slots = List.filled_by(request.openings.size, i => {
    opening = request.openings[i]
    Slot {
      opening: i,
      posts: request.first_posts(opening),
      pitch: request.item_width + opening.width,
    }
  })

  slots.sorted_by(slot => slot.posts.low)
}
