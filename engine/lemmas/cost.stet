// Why sharing a distance evenly gives the least sum of squares. The sum is the highest of some
// straight lines, one for each size that the smaller shares could have.
part of cost

pub spec fn shared_squares(total: Int, count: Int) -> Int {
  opaque
  if count <= 0 { 0 } else { tangent(total.floor_div(count), total, count) }
}

// The sum of the squares, if every share is either `small` or one more.
pub spec fn tangent(small: Int, total: Int, count: Int) -> Int {
  (2 * small + 1) * total - count * small * (small + 1)
}

pub spec fn can_share(total: Int, count: Int) -> Bool { count > 0 or (count == 0 and total == 0) }

pub proof fn tangent_is_below(small: Int, total: Int, count: Int) {
  require can_share(total, count)
  claim tangent(small, total, count) <= shared_squares(total, count)

  if count > 0 {
    best = total.floor_div(count)
    spare = total - best * count
    apart = best - small
    prove 0 <= spare < count

    // The difference isn't negative, whichever side of the best size this one is on.
    prove tangent(best, total, count) - tangent(small, total, count)
      == count * apart * (apart - 1) + 2 * apart * spare
  }
}

pub proof fn tangent_touches(small: Int, total: Int, count: Int) {
  require count > 0, small * count <= total <= (small + 1) * count
  claim shared_squares(total, count) == tangent(small, total, count)
}

pub proof fn equal_shares(gap: Int, count: Int) {
  require count >= 0
  claim shared_squares(count * gap, count) == count * gap * gap
}

// Two groups of gaps do at least as well if they pool their distances.
pub proof fn pooling_helps(total: Int, count: Int, other_total: Int, other_count: Int) {
  require can_share(total, count), can_share(other_total, other_count)
  claim shared_squares(total + other_total, count + other_count)
    <= shared_squares(total, count) + shared_squares(other_total, other_count)

  if count + other_count > 0 {
    small = (total + other_total).floor_div(count + other_count)
    tangent_is_below(small, total, count)
    tangent_is_below(small, other_total, other_count)
  }
}

pub proof fn shared_squares_are_convex(total: Int, count: Int) {
  claim 2 * shared_squares(total, count)
    <= shared_squares(total - 2, count) + shared_squares(total + 2, count)

  if count > 0 {
    tangent_is_below(total.floor_div(count), total - 2, count)
    tangent_is_below(total.floor_div(count), total + 2, count)
  }
}
