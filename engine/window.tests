import ./course { courses_for }
import ./obstacles { track_for }
import ./request { Limits, Opening, Request, Stretch }

const flush = Limits { min: 0, max: 0 }

const marks = Request {
  length: 50,
  item_width: 0,
  gaps: Limits { min: 5, max: 10 },
  start_gap: flush,
  end_gap: flush,
  openings: [Opening { width: 20, from: 8, to: 42 }],
}

fn windows_for(request: Request, size: Int?) -> List<List<Window>>? {
  windows_along(track_for(request), courses_for(request)[0], size)
}

test "an item that's in an opening's range has a window on each side of it" {
  windows = windows_for(marks, none) else panic("the marks fit")
  expect windows.size == 5
  expect windows[2].map(window => (window.leg, window.span.low, window.span.high))
    == [(0, 20, 22), (1, 30, 39)]
}

test "an opening that can't slide far enough costs an item" {
  narrow = Request { ..marks, openings: [Opening { width: 20, from: 11, to: 39 }] }
  expect windows_for(narrow, none)?.size == 6
}

test "an opening may cross a forbidden stretch, and not a required position" {
  expect windows_for(Request { ..marks, forbidden: [Stretch { from: 11, to: 29 }] }, none)?.size
    == 5
  expect windows_for(Request { ..marks, required: [25] }, none) is none
}

test "a size that's set is kept if it fits" {
  size = each(-1..12)
  expect windows_for(marks, size)?.size == if 5 <= size <= 8 { some(size) } else { none }
}

test "an absurd size is turned down at once" {
  long = Request { ..marks, length: 1_000_000_000_000_000 }
  expect windows_for(long, each(1_000_000_000_000, 1 << 56)) is none
}

test "an obstacle that no gap can cross ends the search at once, however small a gap may be" {
  request = Request {
    ..marks,
    length: 1_000_000_000_000_000,
    gaps: Limits { min: 0, max: 100_000_000_000_000 },
    forbidden: [Stretch { from: 500_000_000_000_000, to: 600_000_000_000_000 }],
  }

  expect windows_for(request, none) is none
}
