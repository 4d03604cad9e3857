// How large the numbers can get, for the proofs that none overflows. Nothing here runs.
import ./span { Span }

// The limit of a Distance.
pub const longest = 1_000_000_000_000_000

// Says whether a number is no further from 0 than this many of the longest runs.
pub spec fn is_in_scale(number: Int, runs: Int) -> Bool {
  -runs * longest <= number <= runs * longest
}

pub spec fn is_span_in_scale(span: Span, runs: Int) -> Bool {
  is_in_scale(span.low, runs) and is_in_scale(span.high, runs)
}
