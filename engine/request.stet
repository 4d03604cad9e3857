// What a caller asks for.
import ./scale { longest }
import ./span { Span }

// A length or a position, in whole units of the caller's choice. The limit leaves room to add
// several distances in an Int, and to add up their squares in an i128.
pub type Distance = Int where 0 <= it <= 1_000_000_000_000_000

// The smallest and largest that a gap may be. Both are allowed.
pub data Limits { min: Distance, max: Distance }

// An open run has two ends, like a shelf. A closed one comes back to its start, like a hatband.
pub type Shape = open | closed

// An open run's two ends. Positions are measured from its start.
pub type End = start | end

// A part of the run that no item may touch, even at `from` or `to`. On a closed run, it passes over
// the starting point if `from` is above `to`.
pub data Stretch { from: Distance, to: Distance }

// A gap of an exact width, such as a gate, that lies wholly between `from` and `to`. On a closed
// run, that range passes over the starting point if `from` is above `to`.
pub data Opening { width: Distance, from: Distance, to: Distance }

pub data Request {
  length: Distance,
  shape: Shape = :open,
  item_width: Distance,
  // The limits on the clear space between one item and the next.
  gaps: Limits,
  // The limits at an open run's two ends, if they differ from `gaps`.
  start_gap: Limits? = none,
  end_gap: Limits? = none,
  // Positions that must have an item, in any order. A position is that of an item's near edge.
  required: List<Distance> = [],
  // These may be in any order, and may overlap.
  forbidden: List<Stretch> = [],
  // The number of items, including the required ones. If it's none, it's as few as possible.
  count: Size? = none,
  // Whether the layout has to be the same when it's measured the other way: from the far end of an
  // open run, or backward from the starting point of a closed one.
  is_symmetric: Bool = false,
  // A gap to use as often as possible, such as the width of a ready-made panel. The other gaps are
  // then made even. It has to be within `gaps`, and never changes the count.
  standard_gap: Distance? = none,
  // These may be in any order, and their ranges may share an edge but no more.
  openings: List<Opening> = [],
}

internal fn Request.start_limits(self) -> Limits { @start_gap else @gaps }

internal fn Request.end_limits(self) -> Limits { @end_gap else @gaps }

// On a closed run, an item may lie across the starting point.
internal fn Request.is_on_run(self, at: Int) -> Bool {
  match @shape {
    :open => 0 <= at <= @length - @item_width
    :closed => 0 <= at < @length
  }
}

// The distances from the starting point at which an item would touch a stretch.
internal fn Request.blocked_by(self, stretch: Stretch) -> List<Span> {
  @on_every_lap(Span { low: stretch.from - @item_width, high: @stretch_end(stretch) })
}

// Where a stretch ends, which is on the next lap if it passes over the starting point.
internal fn Request.stretch_end(self, stretch: Stretch) -> Int {
  if stretch.to < stretch.from { stretch.to + @length } else { stretch.to }
}

// Where an opening's range ends, which is on the next lap if it passes over the starting point.
internal fn Request.range_end(self, opening: Opening) -> Int {
  if opening.to < opening.from { opening.to + @length } else { opening.to }
}

// The positions of an opening's first post that keep it within its range.
internal fn Request.first_posts(self, opening: Opening) -> Span {
  Span { low: opening.from, high: @range_end(opening) - opening.width }.shifted(-@item_width)
}

// The same request with no openings, and with any gap allowed between items.
internal fn Request.without_limits(self) -> Request {
  is_open = @shape is :open
  Request {
    ..self,
    gaps: Limits { min: 0, max: longest },
    start_gap: if is_open { @start_limits() } else { none },
    end_gap: if is_open { @end_limits() } else { none },
    openings: [],
  }
}

// Brings a place that's within a lap of a closed run back onto it.
internal fn Request.wrapped(self, at: Int) -> Int {
  if @shape is :open or 0 <= at < @length { return at }
  if at < 0 { at + @length } else { at - @length }
}

// How many of a layout's gaps come before its first item.
internal fn Request.leading_gaps(self) -> Int {
  if @shape is :open { 1 } else { 0 }
}

// Repeats a span for two laps of a closed run in each direction, which is as far as a search goes.
internal fn Request.on_every_lap(self, span: Span) -> List<Span> {
  match @shape {
    :open => [span]
    :closed => [-2, -1, 0, 1, 2].map(lap => span.shifted(lap * @length))
  }
}

// The position that's as far from the run's end as this one is from its start.
internal fn Request.mirror(self, at: Int) -> Int { @length - @item_width - at }
