// The fences that the jobs start from, in millimeters.
import random { Rng }
import spacing { Limits, Opening, Request, Stretch }

pub const flush = Limits { min: 0, max: 0 }
pub const rails = Limits { min: 1_200, max: 2_400 }

pub fn up_to(max: Int) -> Limits { Limits { min: 0, max } }

pub fn fence(length: Int, ends: Limits? = flush) -> Request {
  Request { length, item_width: 100, gaps: rails, start_gap: ends, end_gap: ends }
}

pub fn drain_near(edit rng: Rng, at: Int) -> Stretch {
  from = at + rng.below(40_000)
  Stretch { from, to: from + 100 + rng.below(900) }
}

// A fence with a drain somewhere in each 50 m.
pub fn drained(meters: Int) -> Request {
  var rng = random.new(7)
  forbidden = List.filled_by(meters / 50, i => drain_near(edit rng, i * 50_000 + 5_000))
  Request { ..fence(meters * 1_000 + 77, ends: none), forbidden }
}

// The same fence, with a gate that can slide 20 m in each 200 m.
pub fn gated(meters: Int) -> Request {
  var rng = random.new(8)
  openings = List.filled_by(meters / 200, i => {
    from = i * 200_000 + 5_000 + rng.below(160_000)
    width = 900 + rng.below(3_000)
    Opening { width, from, to: from + width + 20_000 }
  })

  Request { ..drained(meters), openings }
}
