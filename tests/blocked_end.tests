// A stretch that leaves no room for an item between it and an end of an open run.
import spacing { Limits, Request, Stretch, lay_out }

const flush = Limits { min: 0, max: 0 }

const fence = Request {
  length: 20_000,
  item_width: 100,
  gaps: Limits { min: 900, max: 2_400 },
  start_gap: flush,
  end_gap: flush,
}

fn message(request: Request) -> Text {
  _ = lay_out(request) catch problem { return "{problem}" }
  "it fits"
}

test "a stretch over an end is refused with the gap that's needed there" {
  expect message(Request { ..fence, forbidden: [Stretch { from: 19_000, to: 30_000 }] })
    == "the forbidden stretch from 19000 to 30000 blocks the end, and needs an end gap of 1001"
  expect message(Request { ..fence, forbidden: [Stretch { from: 0, to: 3_000 }] })
    == "the forbidden stretch from 0 to 3000 blocks the start, and needs a start gap of 3001"
}
