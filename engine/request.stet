// What a caller asks for.

// A length or a position, in whole units of the caller's choice. The limit leaves room to add
// several distances in an Int, and to add up their squares in an i128.
pub type Distance = Int where 0 <= it <= 1_000_000_000_000_000

// The smallest and largest that a gap may be. Both are allowed.
pub data Limits { min: Distance, max: Distance }

// A part of the run that no item may touch, even at `from` or `to`.
pub data Stretch { from: Distance, to: Distance }

pub data Request {
  length: Distance,
  item_width: Distance,
  // The limits on the clear space between one item and the next.
  gaps: Limits,
  // The limits before the first item and after the last, if they differ from `gaps`.
  start_gap: Limits? = none,
  end_gap: Limits? = none,
  // Positions that must have an item, in any order. A position is that of an item's near edge.
  required: List<Distance> = [],
  // These may be in any order, and may overlap.
  forbidden: List<Stretch> = [],
  // The number of items, including the required ones. If it's none, it's as few as possible.
  count: Size? = none,
}

internal fn Request.start_limits(self) -> Limits { @start_gap else @gaps }

internal fn Request.end_limits(self) -> Limits { @end_gap else @gaps }

internal fn Request.is_on_run(self, at: Int) -> Bool { 0 <= at <= @length - @item_width }
