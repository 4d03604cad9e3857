// Random requests. They're shaped so that many have a layout, which few of arbitrary numbers would.
import random { Rng }
import spacing { Limits, Opening, Request, Stretch }
import ./common { stretch }

// So short that any limits will do, including items and gaps of no width.
pub fn tiny_request(edit rng: Rng) -> Request {
  request = Request {
    length: rng.below(11),
    item_width: rng.below(3),
    gaps: limits(edit rng, 0, 3, 6),
  }

  with_extras(edit rng, request)
}

// Long enough for gaps to differ by several units, and with few enough items to try every layout.
pub fn small_request(edit rng: Rng) -> Request {
  length = 15 + rng.below(30)
  gaps = limits(edit rng, length / 8, 3, 7)
  with_extras(edit rng, Request { length, item_width: rng.below(4), gaps })
}

// Has dozens of items and many obstacles, so that the search has more pieces than it keeps at
// first.
pub fn long_request(edit rng: Rng) -> Request {
  length = 150 + rng.below(150)
  gaps = Limits { min: 4 + rng.below(4), max: 10 + rng.below(8) }
  var request = with_extras(edit rng, Request { length, item_width: rng.below(3), gaps })
  request.is_symmetric = false
  for _ in 0..rng.below(10) {
    from = rng.below(length - 5)
    request.forbidden.push(Stretch { from, to: from + rng.below(5) })
  }

  request
}

// Each obstacle counts twice here, so some are left out, or few of these would have a layout.
pub fn long_symmetric_request(edit rng: Rng) -> Request {
  var request = long_request(edit rng)
  request.is_symmetric = true
  request.forbidden.truncate(8)
  request
}

// The other samples' stretches are short. These have any length, and may be past an open run's end.
pub fn request_with_long_stretches(edit rng: Rng) -> Request {
  var request = if rng.below(2) == 0 { tiny_request(edit rng) } else { small_request(edit rng) }
  if rng.below(2) == 0 { request = with_openings(edit rng, request, 2) }
  for _ in 0..=rng.below(2) {
    from = rng.below(request.length + 1)
    request.forbidden.push(match request.shape {
      :open => stretch(from + rng.below(2), from + 1 + rng.below(request.length + 1))
      :closed => stretch(from, rng.below(request.length + 1))
    })
  }

  request
}

// Adds up to `most` openings, in any order. The run is divided into parts, and each range is some
// or all of one part, so they often share an edge or reach an end.
pub fn with_openings(edit rng: Rng, take plain: Request, most: Int) -> Request {
  var request = plain
  length = request.length
  if rng.below(3) > 0 { request.is_symmetric = false }  // Few of these could face each other.
  borders = ([0, length] + List.filled_by(rng.below(most), _ => rng.below(length + 1))).sorted()
  turn = if request.shape is :closed { rng.below(length + 1) } else { 0 }
  for i in 1..borders.size {
    room = borders[i] - borders[i - 1]
    if room == 0 { continue }
    widest = min(room, 2 * request.gaps.max + 1)
    width = 1 + rng.below(if rng.below(3) == 0 { widest } else { widest.ceil_div(3) })
    spare = room - width
    slide = [0, spare, spare, spare, rng.below(spare + 1)][rng.below(5)]
    from = turn + borders[i - 1] + rng.below(spare - slide + 1)
    request.openings.push(opening_from(request, from, width, slide))
  }

  rng.shuffle(edit request.openings)
  request
}

// Makes a request symmetric, and adds openings that could face each other, as few at random would.
// Each one's range then grows by any part of the room on either side.
pub fn with_facing_openings(edit rng: Rng, take plain: Request) -> Request {
  var request = Request { ..plain, is_symmetric: true }
  length = request.length
  widest = min(length / 2, 2 * request.gaps.max) + 1
  var spaces = List<(Int, Int)>(), from = 0
  if request.shape is :closed and rng.below(2) == 0 and length > 2 {
    from = 1 + rng.below(widest.ceil_div(2))
    spaces.push((length - from, length + from))
  }

  for _ in 0..rng.below(3) {
    start = from + rng.below(length / 4 + 1)
    end = start + 1 + rng.below(widest)
    if 2 * end > length { break }
    spaces += [(start, end), (length - end, length - start)]
    from = end
  }

  middle = max(from, (length - 1 - rng.below(widest)) / 2)
  if 2 * middle < length and rng.below(2) == 0 { spaces.push((middle, length - middle)) }
  spaces.sort()

  is_closed = request.shape is :closed
  var taken = if is_closed and spaces.last() is some(last) { last.1 - length } else { 0 }
  var limit = length
  for i, (start, end) in spaces {
    first = start - rng.below(start - taken + 1)
    if is_closed and i == 0 { limit = first + length }
    taken = end + rng.below((spaces.get(i + 1).map(next => next.0) else limit) - end + 1)
    lap = if first < 0 { length } else { 0 }
    request.openings.push(
      opening_from(request, first + lap, end - start, taken - first - (end - start))
    )
  }

  rng.shuffle(edit request.openings)
  request
}

// A range that's all of a closed run can only be written from its starting point.
fn opening_from(request: Request, from: Int, width: Int, slide: Int) -> Opening {
  length = request.length
  if width + slide == length { return Opening { width, from: 0, to: length } }
  [first, last] = [from, from + width + slide].map(at => if at > length { at - length } else { at })
    else panic("a range has two ends")
  Opening { width, from: first, to: last }
}

fn with_extras(edit rng: Rng, take plain: Request) -> Request {
  var request = plain
  length = request.length
  request.is_symmetric = rng.below(3) == 0
  if rng.below(3) == 0 {
    request.standard_gap = request.gaps.min + rng.below(request.gaps.max - request.gaps.min + 1)
  }

  is_closed = rng.below(2) == 0
  if is_closed {
    request.shape = :closed
  } else {
    if rng.below(3) == 0 {
      request.start_gap = limits(edit rng, 0, length / 4, length / 2)
    }

    if rng.below(3) == 0 {
      request.end_gap = limits(edit rng, 0, length / 4, length / 2)
    }
  }

  places = if is_closed { length } else { length - request.item_width + 1 }
  if places > 0 and rng.below(2) == 0 {
    for _ in 0..=rng.below(2) { request.required.push(rng.below(places)) }
  }

  for _ in 0..rng.below(4) {
    from = rng.below(length + 1)
    to = from + rng.below(4)
    request.forbidden.push(Stretch { from, to: if is_closed { to % (length + 1) } else { to } })
  }

  if rng.below(3) == 0 {
    typical_pitch = max(1, request.item_width + (request.gaps.min + request.gaps.max) / 2)
    request.count = max(0, length / typical_pitch - 1 + rng.below(3))
  }

  request
}

// The minimum is up to `slack` more than `least`, and the maximum up to `range` more than that.
fn limits(edit rng: Rng, least: Int, slack: Int, range: Int) -> Limits {
  smallest = least + rng.below(slack + 1)
  Limits { min: smallest, max: smallest + rng.below(range + 1) }
}
