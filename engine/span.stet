// A range of whole numbers, which lets the search handle many positions at once.

// Both ends are included. It's empty if `low` is above `high`.
pub data Span { low: Int, high: Int }

pub spec fn Span.holds(self, at: Int) -> Bool { @low <= at <= @high }

pub fn Span.only(at: Int) -> Span { Span { low: at, high: at } }

pub fn Span.is_empty(self) -> Bool { @low > @high }

pub fn Span.shifted(self, distance: Int) -> Span {
  Span { low: @low + distance, high: @high + distance }
}

// Returns the numbers whose doubles are in this span.
pub fn Span.halved(self) -> Span { Span { low: @low.ceil_div(2), high: @high.floor_div(2) } }

pub fn Span.intersection(self, other: Span) -> Span {
  Span { low: max(@low, other.low), high: min(@high, other.high) }
}

pub fn Span.overlaps(self, other: Span) -> Bool { not @intersection(other).is_empty() }

// Returns the part that's at or above `low`.
pub fn Span.from(self, low: Int) -> Span { Span { low: max(@low, low), high: @high } }

// Returns the part that's at or below `high`.
pub fn Span.up_to(self, high: Int) -> Span { Span { low: @low, high: min(@high, high) } }

// Returns the first number that passes a test, or `high + 1` if none does. This is a binary search,
// so every number after one that passes has to pass too.
pub inline fn Span.first_where(self, passes: fn(Int) -> Bool) -> Int {
  claim min(@low, @high + 1) <= result <= @high + 1
  claim if result > @low { value_at(passes, result - 1) == false }
  claim if result <= @high { value_at(passes, result) == true }

  if @is_empty() or not passes(@high) { return @high + 1 }
  if passes(@low) { return @low }

  var failing = @low, passing = @high
  while passing - failing > 1 {
    invariant @low <= failing < passing <= @high

    middle = failing + (passing - failing) / 2
    if passes(middle) { passing = middle } else { failing = middle }
  }

  passing
}

// Splits a span where a test's answer changes, which it may do at most once. If it never does, the
// second part is empty.
pub inline fn Span.split_by(self, answer: fn(Int) -> Bool) -> [Span; 2] {
  spec first = result[0]
  spec second = result[1]

  claim if @low <= @high {
    first.low == @low
      and @holds(first.high)
      and second.low == first.high + 1
      and second.high == @high
  } else {
    first.low > first.high and second.low > second.high
  }

  claim if @low < @high {
    value_at(answer, @low) is some(early)
      and value_at(answer, first.high) == early
      and if second.low <= @high {
        value_at(answer, second.low) == not early and value_at(answer, @high) == not early
      }
  }

  if @low >= @high { return [self, @from(@high + 1)] }
  first_answer = answer(@low)
  change = @first_where(at => answer(at) != first_answer)
  [@up_to(change - 1), @from(change)]
}

// Returns the first number where a convex function is least. The span can't be empty.
pub inline fn Span.lowest_point(self, height: fn(Int) -> i128) -> Int {
  claim if @low <= @high { @holds(result) }
  claim if @low < result <= @high { rises_after(height, result - 1) == false }
  claim if @low <= result < @high { rises_after(height, result) == true }

  @up_to(@high - 1).first_where(at => height(at + 1) >= height(at))
}

pub spec fn is_convex(height: fn(Int) -> Int, low: Int, high: Int) -> Bool {
  every at in low + 1..high { 2 * height(at) <= height(at - 1) + height(at + 1) }
}

// A convex function never falls, going away from a point that's no higher than its neighbors.
pub proof fn convex_rises(height: fn(Int) -> Int, lowest: Int, near: Int, far: Int) {
  require lowest <= near <= far, is_convex(height, lowest, far)
  require lowest == far or height(lowest) <= height(lowest + 1)
  claim height(near) <= height(far) and (lowest == far or height(far - 1) <= height(far))
  decreases far - lowest

  if lowest < far { convex_rises(height, lowest, min(near, far - 1), far - 1) }
}

pub proof fn convex_falls(height: fn(Int) -> Int, lowest: Int, near: Int, far: Int) {
  require far <= near <= lowest, is_convex(height, far, lowest)
  require lowest == far or height(lowest) <= height(lowest - 1)
  claim height(near) <= height(far) and (lowest == far or height(far + 1) <= height(far))
  decreases lowest - far

  if far < lowest { convex_falls(height, lowest, max(near, far + 1), far + 1) }
}

pub proof fn lowest_is_least(height: fn(Int) -> Int, span: Span, lowest: Int, at: Int) {
  require span.holds(lowest), span.holds(at), is_convex(height, span.low, span.high)
  require lowest == span.low or height(lowest) <= height(lowest - 1)
  require lowest == span.high or height(lowest) <= height(lowest + 1)
  claim height(lowest) <= height(at)

  if lowest <= at {
    convex_rises(height, lowest, lowest, at)
  } else {
    convex_falls(height, lowest, lowest, at)
  }
}

// To a proof, these are none if the function would panic. So a claim that gives them a value also
// says that the call returned, which lets a caller use that function's own claims.
pub fn value_at(test: fn(Int) -> Bool, at: Int) -> Bool? { test(at) }

pub fn rises_after(height: fn(Int) -> i128, at: Int) -> Bool? { height(at + 1) >= height(at) }
