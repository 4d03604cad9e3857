// A range of whole numbers, which lets the search handle many positions at once.

// Both ends are included. It's empty if `low` is above `high`.
pub data Span { low: Int, high: Int }

pub fn Span.only(at: Int) -> Span { Span { low: at, high: at } }

pub fn Span.is_empty(self) -> Bool { @low > @high }

pub fn Span.shifted(self, distance: Int) -> Span {
  Span { low: @low + distance, high: @high + distance }
}

pub fn Span.intersection(self, other: Span) -> Span {
  Span { low: max(@low, other.low), high: min(@high, other.high) }
}

pub fn Span.overlaps(self, other: Span) -> Bool { not @intersection(other).is_empty() }

// Returns the part that's at or above `low`.
pub fn Span.from(self, low: Int) -> Span { Span { low: max(@low, low), high: @high } }

// Returns the part that's at or below `high`.
pub fn Span.up_to(self, high: Int) -> Span { Span { low: @low, high: min(@high, high) } }
