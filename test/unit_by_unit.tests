// A second model, for runs that have too many layouts to try them all. It works out the best score
// for each item at every single position. Symmetric runs are left to pair_by_pair.tests.
import spacing { Request }
import ./model { Score, is_clear, is_filled_by, is_within }

// An item's position, and the openings that come before it, as one bit for each.
type Place = (Int, Int)

// Returns the score of the best layout that has any items, if there is one.
pub fn best_score(request: Request) -> Score? {
  var scores = List<Score>()
  first_limits = request.start_gap else request.gaps
  if request.shape is :open {
    var firsts = Map<Place, Score>()
    for at in first_limits.min..=first_limits.max {
      firsts[(at, 0)] = with_item(request, Score { count: 0, off_standard: 0, squares: 0 }, at)
    }

    add_scores(request, firsts, request.length, edit scores)
  } else {
    widest = max(request.gaps.max, request.openings.map(opening => opening.width).max() else 0)
    for at in 0..widest + request.item_width {
      firsts = Map.of_pairs([((at, 0), Score { count: 1, off_standard: 0, squares: 0 })])
      add_scores(request, firsts, request.length + at, edit scores)
    }
  }

  scores.filter(score => request.count is none or request.count == score.count).min()
}

// Adds the score of each way to go on from these first items, with a last gap that ends at `end`.
fn add_scores(request: Request, firsts: Map<Place, Score>, end: Int, edit scores: List<Score>) {
  all_openings = (1 << request.openings.size) - 1
  var items = copy firsts
  items.retain((place, _) => not request.required.any(wanted => wanted < place.0))
  while items.size > 0 {
    var next = Map<Place, Score>()
    for (at, used), score in items {
      if not is_clear(request, at) { continue }
      start = at + request.item_width
      is_past_required = not request.required.any(wanted => wanted > at)
      is_end_gap = is_within(end - start, request.end_gap else request.gaps)
      if is_past_required and is_end_gap and used == all_openings {
        scores.push(Score { ..with_item(request, score, end - start), count: score.count })
      }

      var steps = List<(Place, Score)>()
      for gap in request.gaps.min..=request.gaps.max {
        steps.push(((start + gap, used), with_item(request, score, gap)))
      }

      for i, opening in request.openings {
        with_this = used | (1 << i)
        if with_this == used or not is_filled_by(request, opening, start, opening.width) {
          continue
        }

        steps.push(((start + opening.width, with_this), Score { ..score, count: score.count + 1 }))
        is_last_gap = request.shape is :closed and start + opening.width == end
        if is_past_required and is_last_gap and with_this == all_openings { scores.push(score) }
      }

      for (place, longer) in steps {
        to = place.0
        if to > request.length or (to == request.length and request.shape is :closed) { continue }
        if request.required.any(wanted => at < wanted < to) { continue }
        if next.get(place) is some(known) and known <= longer { continue }
        next[place] = longer
      }
    }

    items = next
  }
}

fn with_item(request: Request, score: Score, gap: Int) -> Score {
  Score {
    count: score.count + 1,
    off_standard: score.off_standard + if request.standard_gap == gap { 0 } else { 1 },
    squares: score.squares + gap * gap,
  }
}
