import spacing { Limits, Request, Stretch, lay_out }
import ./common { message, shelf }

test "reversed limits are refused, wherever they are" {
  reversed = Limits { min: 20, max: 19 }
  request = each(
    Request { ..shelf, gaps: reversed },
    Request { ..shelf, start_gap: reversed },
    Request { ..shelf, end_gap: reversed },
  )

  expect message(request) == "a gap can't be at least 20 and at most 19"
}

test "a reversed stretch is refused, and not ignored" {
  expect message(Request { ..shelf, forbidden: [Stretch { from: 50, to: 49 }] })
    == "the forbidden stretch from 50 to 49 ends before it starts"
}

test "a stretch may go past the end of an open run" {
  request = Request { ..shelf, forbidden: [Stretch { from: 74, to: 500 }] }
  expect lay_out(request).positions.last() == 71
}

test "a required item has to be wholly on the run" {
  request = Request { ..shelf, end_gap: Limits { min: 0, max: 30 } }
  expect message(Request { ..request, required: [98] }) == "it fits"
  expect message(Request { ..request, required: [99] })
    == "the item required at 99 wouldn't be on the run"
}

test "a required item that touches a stretch is named" {
  request = Request { ..shelf, required: [20, 48], forbidden: [Stretch { from: 50, to: 55 }] }
  expect message(request)
    == "the item required at 48 would touch the forbidden stretch from 50 to 55"
}

test "a stretch that's too wide is named, with the gap that it needs" {
  expect message(Request { ..shelf, forbidden: [Stretch { from: 30, to: 70 }] })
    == "the forbidden stretch from 30 to 70 is too wide to cross, and needs a gap of 42"
}

test "required items that are too close don't fit" {
  expect message(Request { ..shelf, required: [40, 52] }) == "it fits"
  expect message(Request { ..shelf, required: [40, 51] }) == "no layout meets all of the request"
}

test "a closed run refuses what only an open one can have" {
  ring = Request { ..shelf, shape: :closed }
  expect message(Request { ..ring, end_gap: shelf.gaps })
    == "a closed run can't have limits for its start gap or end gap"
  expect message(Request { ..ring, forbidden: [Stretch { from: 95, to: 101 }] })
    == "the forbidden stretch from 95 to 101 goes past the closed run's length"
  expect lay_out(Request { ..ring, required: [100] }) fails :required_off_run(100)
  expect lay_out(Request { ..ring, count: 0 }) fails :nothing_fits
}

test "a standard gap that could never be used is refused" {
  expect message(Request { ..shelf, standard_gap: each(10, 30) }) == "it fits"
  expect lay_out(Request { ..shelf, standard_gap: 9 }) fails :standard_outside_limits(9)
  expect message(Request { ..shelf, standard_gap: 31 })
    == "the standard gap of 31 isn't within the limits"
}

test "a mistake is named ahead of a required item that's forbidden" {
  clash = Request { ..shelf, required: [50], forbidden: [Stretch { from: 50, to: 55 }] }
  expect lay_out(Request { ..clash, required: [50, 99] }) fails :required_off_run(99)
  expect lay_out(Request { ..clash, standard_gap: 9 }) fails :standard_outside_limits(9)
}

test "a required item can touch a stretch across a closed run's starting point" {
  ring = Request { ..shelf, shape: :closed, forbidden: [Stretch { from: 1, to: 4 }] }
  expect message(Request { ..ring, required: [98] }) == "it fits"
  expect message(Request { ..ring, required: [99] })
    == "the item required at 99 would touch the forbidden stretch from 1 to 4"
}

test "a required item isn't blamed when only its mirror image is forbidden" {
  request = Request { ..shelf, required: [20], forbidden: [Stretch { from: 78, to: 79 }] }
  expect message(request) == "it fits"
  expect lay_out(Request { ..request, is_symmetric: true }) fails :nothing_fits
}
