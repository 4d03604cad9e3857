// Turns a request with openings into a question about paths. A *course* is a route, with the
// openings in the order that it meets them. A path crosses each in one step, which is a *leap*, and
// the leaps divide the path into *legs*.
import ./request { Request }
import ./route { Route, routes_for }
import ./span { Span }

// Where an opening's first post may be, and how far on its second one is. `opening` is its index in
// the request.
pub data Slot { opening: Int, posts: Span, pitch: Int }

pub data Course { route: Route, slots: List<Slot> }

// The slots that the path leaps. Each is at the end of the leg that has its index.
pub fn Course.leaps(self) -> [Slot] { @slots }

// If the request has a layout, then a path along one of these has the same gaps.
pub fn courses_for(request: Request) -> List<Course> {
  if request.shape is :closed or request.is_symmetric { return [] }  // These are still to come.
  routes_for(request).map(route => Course { route, slots: slots_of(request) })
}

// No two ranges overlap, so the order of the request's list makes no difference to this one.
fn slots_of(request: Request) -> List<Slot> {
  slots = List.filled_by(request.openings.size, i => {
    opening = request.openings[i]
    Slot {
      opening: i,
      posts: request.first_posts(opening),
      pitch: request.item_width + opening.width,
    }
  })

  slots.sorted_by(slot => slot.posts.low)
}
