import ./span_list { joined }

type Spot = Int where 0 <= it <= 24
type Step = Int where 1 <= it <= 8

const extent = Span { low: 0, high: 24 }

fn span(low: Int, high: Int) -> Span { Span { low, high } }

fn members(spans: [Span]) -> List<Int> {
  var all = List<Int>()
  for part in spans {
    for at in part.low..=part.high { all.push(at) }
  }

  all
}

test "blocked spans may overlap and be in any order" {
  track = Track.new(span(1, 5), extent, [span(20, 30), span(5, 6), span(3, 9), span(-4, 0)], [])
  expect track.clear_parts(extent) == [span(1, 2), span(10, 19)]
  expect track.clear_parts(span(2, 11)) == [span(2, 2), span(10, 11)]
  expect track.clear_parts(span(3, 9)).is_empty()
}

test "a step may land on a stop, and not jump it" {
  track = Track.new(span(3, 5), extent, [], [10])
  expect track.clear_parts(span(7, 10)) == [span(7, 9), span(10, 10)]
  expect track.step(track.clear_parts(span(7, 10)), extent) == [span(10, 10), span(13, 15)]
}

test "a step reaches what trying each position would" (
  pitches: (Step, Step),
  start: (Spot, Spot),
  blocks: [(Spot, Step)],
  stops: [Spot],
) {
  pitch = span(min(pitches.0, pitches.1), max(pitches.0, pitches.1))
  blocked = blocks.first_items(3).map(((low, size)) => span(low, low + size / 3))
  few_stops: List<Int> = stops.first_items(2).map(stop => Int(stop))
  track = Track.new(pitch, extent, blocked, few_stops)
  reached = track.clear_parts(span(min(start.0, start.1), max(start.0, start.1)))

  expected = members([extent]).filter(to => {
    not members(blocked).has(to) and members(reached).any(from => {
      pitch.low <= to - from <= pitch.high and not few_stops.any(stop => from < stop < to)
    })
  })

  expect members(track.step(reached, extent)) == expected
}

test "a step back reaches what trying each position would" (
  pitches: (Step, Step),
  end: (Spot, Spot),
  stops: [Spot],
) {
  pitch = span(pitches.0, pitches.1)
  few_stops: List<Int> = stops.first_items(2).map(stop => Int(stop))
  track = Track.new(pitch, extent, [], few_stops)
  reached = track.clear_parts(span(min(end.0, end.1), max(end.0, end.1)))

  expected = members([extent]).filter(from => {
    members(reached).any(to => {
      pitch.low <= to - from <= pitch.high and not few_stops.any(stop => from < stop < to)
    })
  })

  expect members(joined(reached.flat_map(part => track.sources_of(part)))) == expected
}
