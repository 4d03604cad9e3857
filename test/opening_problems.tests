// Why a request with openings is refused.
import random
import spacing { Limits, Opening, Request, Stretch, lay_out }
import ./common { fence, message, ring }
import ./model { is_clear, is_filled_by, on_run }
import ./samples { small_request, tiny_request, with_openings }

const long_ring = Request { ..ring, length: 20_000 }

fn opening(width: Int, from: Int, to: Int) -> Opening { Opening { width, from, to } }

fn message_with(request: Request, openings: [Opening]) -> Text {
  message(Request { ..request, openings })
}

test "an opening has to have a width" {
  expect message_with(each(fence, long_ring), [opening(0, 500, 900)])
    == "the opening of 0 within 500 to 900 has no width"
}

test "a range can't be shorter than its opening" {
  expect message_with(fence, [opening(3_000, 8_100, 11_000)])
    == "the opening of 3000 within 8100 to 11000 is wider than its range"
  short = each(opening(3_000, 18_500, 1_499), opening(1, 700, 700), opening(1, 20_000, 0))
  expect message_with(long_ring, [short]).ends_with("is wider than its range")
}

test "only a closed run's range can be reversed" {
  reversed = opening(3_000, 18_500, 1_500)
  expect message_with(fence, [reversed])
    == "the opening of 3000 within 18500 to 1500 has a range that ends before it starts"
  expect message_with(long_ring, [reversed]) == "it fits"
}

test "a range may reach the run's length, and not pass it" {
  request = each(fence, long_ring)
  expect message_with(request, [opening(3_000, 15_000, 20_000)]) == "it fits"
  expect message_with(request, [opening(3_000, 15_000, 20_001)])
    == "the opening of 3000 within 15000 to 20001 has a range past the run's length"
  off_run = opening(1, 20_001, 50)
  expect lay_out(Request { ..long_ring, openings: [off_run] }) fails :range_off_run(_)
}

test "two ranges may share an edge, and no more" {
  sliding = opening(3_000, 6_000, 12_000)
  expect message_with(fence, [sliding, opening(800, 12_000, 14_000)]) == "it fits"
  expect message_with(fence, [opening(800, 11_999, 14_000), opening(900, 100, 1_000), sliding])
    == "the opening of 800 within 11999 to 14000 shares part of its range with "
      + "the opening of 3000 within 6000 to 12000"
  expect lay_out(Request { ..fence, openings: [sliding, sliding] }) fails :ranges_overlap(_, _)
}

// Each unit of the run is named by where it begins.
fn units_of(range: Opening, length: Int) -> List<Int> {
  List.filled_by(length, unit => unit).filter(unit => if range.from <= range.to {
    range.from <= unit < range.to
  } else {
    unit >= range.from or unit < range.to
  })
}

test "a closed run's ranges overlap just when they have a unit in common" (seed: u64) {
  var rng = random.new(seed)
  for _ in 0..20 {
    ranges = List.filled_by(2 + rng.below(2), _ => opening(1, rng.below(7), rng.below(7)))
    openings = ranges.filter(range => not units_of(range, 6).is_empty())
    units = openings.flat_map(range => units_of(range, 6))
    request = Request { ..ring, length: 6, item_width: 0, gaps: Limits { min: 1, max: 6 } }
    expect message_with(request, openings).contains("shares part")
      == (Set.of(units).size < units.size)
  }
}

const gate = Opening { width: 3_000, from: 8_100, to: 11_100 }

test "an opening with a required item inside it, or a post that's forbidden, has no place" {
  request = each(
    Request { ..fence, required: [9_000] },
    Request { ..fence, forbidden: [Stretch { from: 7_900, to: 8_000 }] },
  )

  expect message_with(request, [opening(800, 2_000, 4_000), gate])
    == "there's no place for the opening of 3000 within 8100 to 11100"
}

test "an opening has no place if a post would be off the run" {
  expect message_with(fence, [each(opening(900, 0, 1_000), opening(900, 19_000, 20_000))])
    == "it fits"
  expect message_with(fence, [each(opening(900, 0, 999), opening(900, 19_001, 20_000))])
    .starts_with("there's no place")
}

test "a mistake or a required item that's forbidden is named ahead of an opening with no place" {
  request = Request { ..fence, required: [9_000], openings: [gate] }
  expect lay_out(Request { ..request, standard_gap: 9 }) fails :standard_outside_limits(9)
  expect lay_out(Request {
    ..request,
    forbidden: [Stretch { from: 9_000, to: 9_001 }],
  }) fails :required_is_forbidden(9_000, _)
}

test "an opening isn't blamed when only a mirror image is in its way" {
  centered = opening(3_000, 8_500, 11_500)
  request = Request { ..fence, is_symmetric: true, required: [11_500] }
  expect message_with(request, [centered]) == "it fits"
  pair = [opening(1_000, 5_000, 6_000), opening(1_000, 13_000, 17_000)]
  expect message_with(Request { ..fence, is_symmetric: true, required: [14_500] }, pair)
    == "no layout meets all of the request"
}

fn can_begin_at(request: Request, gap: Opening, start: Int) -> Bool {
  first = start - request.item_width
  second = start + gap.width
  inside = List.filled_by(second - first - 1, i => on_run(request, first + 1 + i))
  is_filled_by(request, gap, start, gap.width)
    and (request.shape is :closed or (first >= 0 and second + request.item_width <= request.length))
    and is_clear(request, first)
    and is_clear(request, second)
    and not request.required.any(at => inside.has(at))
}

test "an opening is named just when trying each place for it finds none" (seed: u64) {
  var rng = random.new(seed)
  for plain in [tiny_request(edit rng), tiny_request(edit rng), small_request(edit rng)] {
    request = with_openings(edit rng, plain, 3)
    starts = List.filled_by(request.length, start => start)
    stuck = request.openings.filter(gap => not starts.any(at => can_begin_at(request, gap, at)))
    _ = lay_out(request) catch problem {
      match problem {
        :opening_has_no_place(named) => expect stuck.has(named)
        :stretch_too_wide(_, _) | :stretch_blocks_end(_, _, _) | :nothing_fits =>
          expect stuck.is_empty()
        else => expect problem is :required_is_forbidden(_, _)
      }

      continue
    }

    expect stuck.is_empty()
  }
}
