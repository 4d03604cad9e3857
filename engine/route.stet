// Turns a request into a question about paths. A *path* is a rising list of clear positions on a
// track, each one step from the last, and a *route* says where it may start and finish.
import ./request { Request }
import ./span { Span }
import ./track { Track }

pub data Route { first: Span, last: Span }

pub fn track_for(request: Request) -> Track {
  width = request.item_width

  // Even items with no width can't share a position.
  pitch = Span { low: request.gaps.min + width, high: request.gaps.max + width }.from(1)
  blocked = request.forbidden.map(stretch => Span { low: stretch.from - width, high: stretch.to })
  Track.new(pitch, Span { low: 0, high: request.length - width }, blocked, required(request))
}

// Every layout that has an item is a path along one of these.
pub fn routes_for(request: Request) -> List<Route> {
  start = request.start_limits()
  end = request.end_limits()
  flush = request.length - request.item_width
  var first = Span { low: start.min, high: start.max }
  var last = Span { low: flush - end.max, high: flush - end.min }

  // A path can't jump a required position, so it uses them all if it starts and ends outside them.
  for at in request.required {
    first = first.up_to(at)
    last = last.from(at)
  }

  [Route { first, last }]
}

fn required(request: Request) -> List<Int> { request.required.map(at => Int(at)) }
