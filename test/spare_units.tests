// Where a distance doesn't divide exactly, the longer gaps aren't bunched together.
import random
import spacing { Layout, Limits, Request, Stretch, lay_out }
import ./common { flush }
import ./model { is_clear, on_run, reflection }
import ./samples { long_request, long_symmetric_request, with_facing_openings, with_openings }

// Says whether any two series of equally many gaps are within a unit of the same length.
fn is_regular(positions: [Int]) -> Bool {
  for apart in 1..positions.size {
    lengths =
      List.filled_by(positions.size - apart, i => positions[i + apart] - positions[i]).sorted()
    if lengths[lengths.size - 1] - lengths[0] > 1 { return false }
  }

  true
}

// The sizes of a row's steps, from each item to the next, with the smallest first.
fn step_sizes(row: [Int]) -> List<Int> {
  Set.of(List.filled_by(row.size - 1, i => row[i + 1] - row[i])).keys().sorted()
}

fn has_spare_units(row: [Int]) -> Bool { step_sizes(row) is [small, large] and large == small + 1 }

// How far a position is from where the item at an index would be, with nothing in the way.
fn drift(row: [Int], index: Int, at: Int) -> Int {
  steps = row.size - 1
  offset = (row[steps] - row[0]).mul_div(index, steps, :half_up) else panic("the samples are small")
  (at - row[0] - offset).abs()
}

// The least drift that the worst item can have, in any order of a row's steps that's usable.
fn least_drift(request: Request, row: [Int]) -> Int {
  sizes = step_sizes(row)
  var worst_by_place = Map.of_pairs([(row[0], 0)])
  for index in 1..row.size {
    var next = Map<Int, Int>()
    for from, worst_before in worst_by_place {
      for at in sizes.map(size => from + size).filter(at => is_usable(request, at)) {
        worst = max(worst_before, drift(row, index, at))
        next[at] = min(worst, next.get(at) else worst)
      }
    }

    worst_by_place = next
  }

  worst_by_place.get(row[row.size - 1]) else panic("the row's own order is usable")
}

fn is_usable(request: Request, at: Int) -> Bool {
  is_clear(request, at) and (not request.is_symmetric or is_clear(request, reflection(request, at)))
}

// Says whether an item is required, or is right beside an obstacle.
fn is_held(request: Request, at: Int) -> Bool {
  place = if request.shape is :closed { at.floor_mod(request.length) } else { at }
  request.required.has(place)
    or (request.is_symmetric and request.required.has(reflection(request, at)))
    or not is_usable(request, at - 1)
    or not is_usable(request, at + 1)
}

// Returns the items as one row: half of a symmetric layout, or one lap from a fixed item.
fn as_row(request: Request, positions: [Int]) -> List<Int> {
  length = request.length
  if request.is_symmetric {
    earlier = positions.map(at => at - length)
    laps = if request.shape is :closed { earlier + positions } else { copy positions }
    return laps.filter(at => 0 <= 2 * at + request.item_width <= length)
  }

  if request.shape is :open { return positions }
  is_turned = not request.required.is_empty() or positions[0] != 0
  start = if is_turned { positions.find_where(at => is_held(request, at)) } else { some(0) }
  first = start else panic("a closed run has an item at its start, or one that's held")
  positions[first..] + positions[..=first].map(at => at + length)
}

// An opening's posts are held where they are, just as required items are.
fn with_posts_required(request: Request, layout: Layout) -> Request {
  posts = layout.openings.flat_map(placed => {
    [placed.start - request.item_width, placed.start + layout.gaps[placed.gap_index]]
  })

  Request { ..request, required: request.required + posts.map(at => on_run(request, at)) }
}

fn expect_spread(asked: Request) {
  layout = lay_out(asked) catch _ { return }
  request = with_posts_required(asked, layout)
  row = as_row(request, layout.positions)
  var start = 0
  for end in 1..row.size {
    if end < row.size - 1 and not is_held(request, row[end]) { continue }
    part = row[start..=end]

    // A standard gap may be any size beside the others, so only some parts have spare units.
    if request.standard_gap is none or has_spare_units(part) { expect is_regular(part) }
    start = end
  }
}

test "spare units are spread from each held item to the next" (seed: u64) {
  var rng = random.new(seed)
  for request in [long_request(edit rng), long_symmetric_request(edit rng)] {
    expect_spread(request)
    expect_spread(Request { ..request, standard_gap: none })
  }
}

test "an obstacle moves no item over a unit further than it has to move one" (seed: u64) {
  var rng = random.new(seed)
  for _ in 0..10 {
    var request = Request { ..long_request(edit rng), required: [] }
    request.forbidden.truncate(1)
    layout = lay_out(request) catch _ { continue }
    row = as_row(request, layout.positions)
    if not has_spare_units(row) { continue }
    limit = least_drift(request, row) + 1
    for index, at in row { expect drift(row, index, at) <= limit }
  }
}

test "one obstacle doesn't bunch up the spare units of a whole run" {
  request = Request {
    length: 285,
    item_width: 1,
    gaps: Limits { min: 4, max: 11 },
    required: [237],
    forbidden: [Stretch { from: 173, to: 176 }],
    count: 36,
  }

  // The 22 gaps from the first item to the one just after the stretch average 6.77.
  expect lay_out(request).gaps[1..12] == [7, 7, 6, 7, 7, 7, 6, 7, 7, 7, 7]
}

test "an obstacle that no item is against doesn't bunch up the spare units either" {
  request = Request {
    length: 150,
    item_width: 0,
    gaps: Limits { min: 1, max: 20 },
    start_gap: flush,
    end_gap: flush,
    forbidden: [Stretch { from: 75, to: 75 }],
    count: 21,
  }

  // Even marks would be 7.5 apart, and the middle one only has to move a unit to miss the stretch.
  for i, at in lay_out(request).positions { expect (2 * at - 15 * i).abs() <= 2 }
}

test "spare units are spread on each side of an opening by itself" (seed: u64) {
  var rng = random.new(seed)
  for request in [
    with_openings(edit rng, long_request(edit rng), 4),
    with_facing_openings(edit rng, long_symmetric_request(edit rng)),
  ] {
    expect_spread(request)
    expect_spread(Request { ..request, standard_gap: none })
  }
}

test "a closed run's spare units are spread all the way from an opening around to it" (seed: u64) {
  var rng = random.new(seed)
  for _ in 0..10 {
    plain = Request { ..long_request(edit rng), required: [], standard_gap: none }
    if plain.shape is :open { continue }
    var request = with_openings(edit rng, plain, 1)
    request.forbidden.truncate(1)
    layout = lay_out(request) catch _ { continue }
    after = layout.openings[0].gap_index + 1
    row = layout.positions[after..] + layout.positions[..after].map(at => at + request.length)
    if not has_spare_units(row) { continue }
    limit = least_drift(request, row) + 1
    for index, at in row { expect drift(row, index, at) <= limit }
  }
}
