// Finds the most even path of a given size, by dynamic programming. For each item in turn, it works
// out the cheapest way to put that item at each position, from the same for the item before.
//
// The loop over the items has two shapes: `best_on_route` here, and `best_on_course` in legs.stet
// for a request with openings. The proof that a layout is the best needs each item's pieces to be
// one list, in order, inside one span. With openings, an item may be on several legs whose pieces
// overlap, so those are kept apart, and the layout is only proved to follow the rules.
part steps, legs
part lemmas/layers, lemmas/legs, lemmas/search, lemmas/steps

import ./beam { Pass, Prospect, promising }
import ./bound { Remainder, Waypoint, are_in_scale, are_on }
import ./cost { Budget, Cost, both_sides, equal_shares, fits_budget, gap_score, is_within_budget }
import ./course { Course, Slot, Walk, is_free_to_turn, lap_from_post }
import ./curve {
  Curve, a_share_costs_no_more, curves_are_convex, nearer_is_cheaper, settling_is_in_scale,
  sharing_is_cheapest,
}
import ./layout { Placement }
import ./obstacles { carries_only_trails, carries_trails, has_obstacles_of, has_pitch_of }
import ./piece {
  Choice, Piece, all_apply, are_in_order, cheapest, choice_in, is_cheapest_at, offers,
}
import ./request { Request }
import ./route { Route, has_path, has_twin, misses_no_layout }
import ./rules { Rival, Score }
import ./scale { is_in_scale, is_span_in_scale, longest }
import ./score { inner_score, inner_score_splits, layout_score, search_score }
import ./span { Span, lowest_is_least }
import ./spread { spread_spare_units }
import ./track { Track }
import ./window { Window, are_inside, are_windows, fixed_items, windows_along }

// A search for paths of one size. If it has a course, the route only stands in for that.
type Search {
  request: read Request,
  track: read Track,
  route: Route,
  size: Int,
  course: read Course? = none,
}
  claim rules.makes_sense(@request) and has_pitch_of(@request, @track) and @route.is_sound()
  claim carries_only_trails(@request, @track) and 1 <= @size <= (1 << 56) + 2
  claim if @course is some(course) {
    course.is_sound(@request)
      and has_obstacles_of(@request, @track)
      and @route.first == course.route.first
      and @route.last == course.route.last
      and (@request.count is none or @request.count == course.route.count_for(@size))
  } else {
    @request.openings.is_empty()
      and @route.is_exact(@request)
      and (@request.count is none or @request.count == @route.count_for(@size))
  }

// A position for the last item, and the whole path's cost.
data Ending { at: Int, cost: Cost }

// `rank` is the index of the search that found it.
pub data Found { positions: List<Int>, openings: List<Placement> = [], cost: Cost, rank: Int = 0 }

// Says whether the paths along a track and its routes are just the request's layouts.
pub spec fn is_plan_for(request: Request, track: Track, routes: [Route]) -> Bool {
  rules.makes_sense(request)
    and request.openings.is_empty()
    and has_pitch_of(request, track)
    and carries_trails(request, track)
    and carries_only_trails(request, track)
    and misses_no_layout(request, routes)
    and every route in routes { route.is_sound() and route.is_exact(request) }
}

// Returns the positions of the most even layout that has `count` items, if there is one.
pub fn most_even(request: Request, track: Track, routes: [Route], count: Int) -> List<Int>? {
  proved require is_plan_for(request, track, routes),
    request.count is none or request.count == count
  proved require 0 <= count <= 1 << 56
  claim never panics except ["deep recursion"]
  claim if count == 0 { result == [] }
  claim if count != 0 and has_path(track, routes, count) { result is not none }
  claim if count != 0 and result is some(positions) {
    rules.allows(request, positions) and positions.size == count
  }

  claim every rival: Rival {
    if rules.allows(request, rival.positions) and rival.positions.size == count {
      result is some(positions)
        and layout_score(request, positions).is_at_most(layout_score(request, rival.positions))
    }
  }

  if count == 0 { return [] }
  searches = searches_for(request, track, routes, count)
  best = best_of(searches)
  proof searches_miss_nothing(request, track, routes, count, searches, best)
  best?.positions
}

fn searches_for(request: Request, track: Track, routes: [Route], count: Int) -> List<Search> {
  proved require is_plan_for(request, track, routes),
    request.count is none or request.count == count
  proved require 1 <= count <= 1 << 56
  claim never panics
  claim are_searches_for(result, request, track, routes, count)

  routes.filter_map(route => Search { request, track, route, size: try route.path_size(count) })
}

// Returns the cheapest layout that the searches find. A rough pass usually finds a good one, whose
// cost lets the exact pass skip most pieces. That only looks for a better one, since there may be
// countless others that are as good.
fn best_of(searches: [Search]) -> Found? {
  claim is_found_by(result, searches)
  claim every search in searches { search.is_matched_by(result, none) }

  rough = improved(none, searches, :rough)
  improved(rough, searches, :exact)
}

// Returns the cheapest of a known layout and those that the searches find in one pass. Of two that
// tie, it's the one from the earlier search.
fn improved(known: Found?, searches: [Search], pass: Pass) -> Found? {
  claim result == known or (result is not none and is_found_by(result, searches))
  claim if pass is :exact {
    every search in searches { search.is_matched_by(result, none) }
  }

  var best = copy known
  for rank, search in searches {
    invariant pass is :rough or every done in searches[..rank] { done.is_matched_by(best, none) }

    budget = best.map(found => Budget { cost: found.cost, allows_tie: rank < found.rank })
    found = search.best_layout(budget, pass) else continue
    if fits_budget(found.cost, budget) { best = Found { ..found, rank } }
  }

  best
}

// It may miss a layout that's over the budget, or any layout in a rough pass.
fn Search.best_layout(self, budget: Budget?, pass: Pass) -> Found? {
  claim never panics except ["deep recursion"]
  claim if result is some(found) { @is_real(found) }
  claim if pass is :exact { @is_matched_by(result, budget) }

  course = @course else return @best_on_route(budget, pass)
  @best_on_course(course, budget, pass)
}

fn Search.best_on_route(self, budget: Budget?, pass: Pass) -> Found? {
  proved require @course is none
  claim never panics except ["deep recursion"]
  claim if result is some(found) { @is_real(found) }
  claim if pass is :exact { @is_matched_by(result, budget) }

  extents = try @extents()
  waypoints = @waypoints(extents)
  var layers = List<List<Piece>>()
  for i, extent in extents {
    invariant i == 0 or pass is :rough or @keeps_contenders(layers[i - 1], i - 1, budget)
    invariant layers.size == i and @are_layers(layers)
    invariant i == 0 or i < @size or are_within(layers[i - 1], @route.last)

    candidates = if layers.last() is some(layer) { @next_pieces(layer) } else { @first_pieces() }
    pieces = @best_pieces(candidates, extent)
    remainder = Remainder { request: @request, route: @route, steps: @size - 1 - i, waypoints }
    layer = kept_pieces(pieces, remainder, budget, pass)
    proof layer_is_backed(self, layers, candidates, layer)
    proof if pass is :exact {
      candidates_keep_contenders(self, layers, candidates, budget)
      layer_keeps_contenders(self, remainder, extent, candidates, pieces, layer, budget)
    }

    if layer.is_empty() { return none }
    layers.push(layer)
  }

  ending = try @best_ending(layers[@size - 1])
  proof if pass is :exact {
    ending_beats_contenders(self, layers[@size - 1], ending, budget)
  }

  var path = @trace_back(layers, ending.at)
  spread_spare_units(@track, edit path)
  Found { positions: @route.positions(@request, path), cost: ending.cost }
}

// Returns the cheapest of the candidates at each clear position in an extent.
fn Search.best_pieces(self, candidates: [Piece], extent: Span) -> List<Piece> {
  proved require all_apply(candidates)
  claim @is_layer(result) and are_within(result, extent) and come_from(result, candidates)
  claim @undercuts(result, candidates, extent)

  trimmed = candidates.map(piece => piece.within(extent))
  best = cheapest(trimmed)
  proof cheapest_come_from(best, trimmed)
  pieces = @clear_parts(best)
  prove every i, candidate in candidates {
    every at in candidate.span.low..=candidate.span.high {
      if extent.holds(at) { offers(best, at, candidate.curve.score_at(at)) }
    }
  } by {
    prove trimmed[i].choice_at(at) == candidate.choice()
      and is_cheapest_at(choice_in(best, at), trimmed, at)
  }

  pieces
}

// Returns the pieces that a pass keeps, when this much of the route comes after them.
fn kept_pieces(pieces: [Piece], remainder: Remainder, budget: Budget?, pass: Pass) -> List<Piece> {
  proved require remainder.is_sound(), are_in_order(pieces), all_apply(pieces)
  claim never panics
  claim are_in_order(result) and every piece in result { pieces.has(piece) }
  claim if pass is :exact {
    every piece in pieces { result.has(piece) or is_hopeless(piece, remainder, budget) }
  }

  prospects = pieces.map(piece => Prospect.of(piece, remainder.least_cost(piece)))
  promising(prospects, budget, pass).map(i => pieces[i])
}

// Returns each item's *extent*, which is a span outside of which the items after it couldn't finish
// the route. Returns none if the route is too short for them.
fn Search.extents(self) -> List<Span>? {
  claim never panics
  claim if result is some(extents) {
    extents.size == @size
      and extents[@size - 1] == @route.last
      and (@size - 1) * @track.pitch.low <= 6 * longest
      and every i, extent in extents { @is_extent(extent, i) and is_span_in_scale(extent, 3) }
  } else {
    every path: Rival { not @is_full_path(path.positions) }
  }

  proof paths_start_lowest(self)
  var extents = List.filled(@size, @route.last)
  for i in reverse 1..@size {
    invariant extents[i - 1].high == @route.last.high - (@size - i) * @track.pitch.low
    invariant every j in i - 1..@size {
      @is_extent(extents[j], j) and is_span_in_scale(extents[j], 3)
    }

    next = extents[i]
    extent = Span {
      low: @track.earliest_before(next.low),
      high: next.high - @track.pitch.low,
    }.from(@route.first.low)

    prove @is_extent(extent, i - 1)
    if extent.is_empty() { return none }
    extents[i - 1] = extent
  }

  extents
}

// A required item is a waypoint if the items before it only just reach it, and those after it only
// just reach the end. That's usual with the fewest items.
fn Search.waypoints(self, extents: [Span]) -> List<Waypoint> {
  proved require extents.size == @size, (@size - 1) * @track.pitch.low <= 6 * longest
  proved require every i, extent in extents {
    @is_extent(extent, i) and is_span_in_scale(extent, 3)
  }

  claim never panics
  claim @are_waypoints(result)

  if @track.stops.is_empty() { return [] }
  var fixed = List<Int>(), latest = @route.first.high
  for i in 1..@size {
    invariant is_in_scale(latest, 3) and every path: Rival {
      if @is_full_path(path.positions) { path.positions[i - 1] <= latest }
    }

    invariant every j in fixed { 0 <= j < @size and @is_fixed(j, extents[j].low) }

    latest = min(@track.latest_after(latest), extents[i].high)
    if latest == extents[i].low and @track.is_stop(latest) { fixed.push(i) }
  }

  var waypoints = List<Waypoint>()
  for _, i in reverse fixed {
    invariant @are_waypoints(waypoints)

    remainder = Remainder { request: @request, route: @route, steps: @size - 1 - i, waypoints }
    waypoint = remainder.waypoint_at(extents[i].low) else continue
    waypoints.push(waypoint)
  }

  waypoints
}

fn Search.clear_parts(self, pieces: [Piece]) -> List<Piece> {
  proved require are_in_order(pieces), all_apply(pieces)
  claim @is_layer(result)
  claim every part in result {
    any piece in pieces { is_part_of(part, piece) }
  }

  claim every piece in pieces { @has_clear_parts_of(result, piece) }

  var parts = List<Piece>()
  for i, piece in pieces {
    invariant @is_layer(parts) and every part in parts {
      any whole in pieces[..i] { is_part_of(part, whole) }
    }

    own_parts = @track.clear_parts(piece.span).map(span => piece.within(span))
    prove @has_clear_parts_of(own_parts, piece)
    parts.append(own_parts)
  }

  parts
}

// Returns the cheapest way to end in a layer, or the first if they tie.
fn Search.best_ending(self, layer: [Piece]) -> Ending? {
  proved require every piece in layer { @is_layer_piece(piece) }
  claim if result is some(best) {
    any piece in layer { @is_ending(best, piece) }
  }

  claim every piece in layer { result is some(best) and @beats_all_of(best, piece) }

  var best: Ending? = none
  for piece in layer {
    ending = @ending_in(piece)
    if best is some(earlier) and earlier.cost <= ending.cost { continue }
    best = ending
  }

  best
}

// The best position in a piece is either the most even one, or the first whose last gap isn't above
// the standard.
fn Search.ending_in(self, piece: Piece) -> Ending {
  proved require @is_layer_piece(piece)
  claim never panics
  claim @is_ending(result, piece) and @beats_all_of(result, piece)

  prove piece.curve.applies_at(piece.span.low)
    and piece.curve.applies_at(piece.span.high)
    and is_span_in_scale(piece.span, 2)
  evenest = piece.span.lowest_point(at => @total_cost(piece, at).squares)
  prove every at in piece.span.low..=piece.span.high {
    @total_score(piece, evenest).squares <= @total_score(piece, at).squares
  } by {
    evenest_ending_is_least(self, piece, evenest, at)
  }

  ending = Ending { at: evenest, cost: @total_cost(piece, evenest) }
  standard = @request.standard_gap else return ending
  at = piece.span.first_where(at => @route.gap_after(@request, at) <= standard)
  if at > piece.span.high { return ending }
  cost = @total_cost(piece, at)
  if cost < ending.cost { Ending { at, cost } } else { ending }
}

fn Search.total_cost(self, piece: Piece, at: Int) -> Cost {
  claim if piece.curve.shares >= 0 { result.score() == @total_score(piece, at) }

  piece.curve.cost_at(at).plus(@gap_cost(@route.gap_after(@request, at), @route.end.gap_copies()))
}

// Returns the positions that led to the last item's.
fn Search.trace_back(self, layers: [List<Piece>], last: Int) -> List<Int> {
  proved require @size > 0,
    layers.size == @size,
    @are_layers(layers),
    choice_in(layers[@size - 1], last) is not none
  claim never panics
  claim result.size == @size and result[@size - 1] == last
  claim @track.is_path(result) and @route.first.holds(result[0])
  claim every piece in layers[@size - 1] {
    if piece.span.holds(last) {
      @route.score_before(@request, result, @size - 1).is_at_most(piece.curve.score_at(last))
    }
  }

  var positions = List.filled(@size, last)
  for i in reverse 1..@size {
    invariant positions.size == @size and positions[@size - 1] == last
    invariant any piece in layers[i - 1] { piece.span.holds(positions[i - 1]) }
    invariant every j in i..@size { @is_traced(layers[j], positions[j - 1], positions[j]) }

    at = positions[i]
    piece = layers[i][layers[i].partition_point(piece => piece.span.high < at)]
    prove piece.span.holds(at) and @is_layer_piece(piece)
    prove any earlier in layers[i - 1] { @is_step_from(piece.choice(), at, earlier) }
    positions[i - 1] = piece.position_before(at, @request.item_width)
  }

  proof traced_path_is_real(self, layers, positions, @size - 1)
  positions
}
