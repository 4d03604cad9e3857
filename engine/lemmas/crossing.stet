// Why no layout gets past a stretch that's too wide: whichever gap it lay in would have to hold it.
import ../harm { blocks_every_layout, is_well_spaced }
import ../layout { Placement }
import ../request { Request, Stretch }
import ../rules

pub proof fn too_wide_blocks_every_layout(request: Request, stretch: Stretch) {
  require rules.are_openings_sound(request), rules.is_stretch_sound(request, stretch)
  require rules.is_too_wide(request, stretch)
  claim blocks_every_layout(request, stretch)

  prove every rival: rules.PlacedRival {
    if is_well_spaced(request, rival.positions, rival.placements) {
      any at in rival.positions { rules.touches(request, at, stretch) }
    }
  } by {
    avoided_is_not_too_wide(request, rival.positions, rival.placements, stretch)
  }
}

proof fn avoided_is_not_too_wide(
  request: Request,
  positions: [Int],
  placements: [Placement],
  stretch: Stretch,
) {
  require rules.are_openings_sound(request), rules.is_stretch_sound(request, stretch)
  require is_well_spaced(request, positions, placements)
  claim if rules.is_too_wide(request, stretch) {
    any at in positions { rules.touches(request, at, stretch) }
  }

  if any at in positions { rules.touches(request, at, stretch) } { return }
  next = positions.find_where(at => at >= stretch.from) else positions.size
  last = positions.size - 1
  if 0 < next <= last {
    gap_holds(request, positions, placements, stretch, next - 1, stretch.from)
  } else if request.shape is :closed {
    // It's in the last gap, and on the next lap if it's before the first item.
    lap = if next == 0 { request.length } else { 0 }
    gap_holds(request, positions, placements, stretch, last, stretch.from + lap)
  }
}

// The stretch lies in the gap after item i, where it begins at `from`.
proof fn gap_holds(
  request: Request,
  positions: [Int],
  placements: [Placement],
  stretch: Stretch,
  i: Int,
  from: Int,
) {
  require rules.are_openings_sound(request), rules.is_stretch_sound(request, stretch)
  require is_well_spaced(request, positions, placements), rules.has_neighbor(request, positions, i)
  require from == stretch.from
    or (request.shape is :closed and from == stretch.from + request.length)
  require positions[i] + request.item_width < from
  require from + rules.stretch_length(request, stretch)
    < positions[i] + request.item_width + rules.gap_after(request, positions, i)
  claim not rules.is_too_wide(request, stretch)
}
