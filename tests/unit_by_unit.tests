// A second model, for runs that have too many layouts to try them all. It works out the best score
// for each item at every single position. Symmetric runs are left to pair_by_pair.tests.
import spacing { Request }
import ./model { Score, is_clear, is_within }

// Returns the score of the best layout that has any items, if there is one.
pub fn best_score(request: Request) -> Score? {
  var scores = List<Score>()
  first_limits = request.start_gap else request.gaps
  if request.shape is :open {
    var firsts = Map<Int, Score>()
    for at in first_limits.min..=first_limits.max {
      firsts[at] = with_item(request, Score { count: 0, off_standard: 0, squares: 0 }, at)
    }

    add_scores(request, firsts, request.length, edit scores)
  } else {
    for at in 0..request.gaps.max + request.item_width {
      firsts = Map.of_pairs([(at, Score { count: 1, off_standard: 0, squares: 0 })])
      add_scores(request, firsts, request.length + at, edit scores)
    }
  }

  scores.filter(score => request.count is none or request.count == score.count).min()
}

// Adds the score of each way to go on from these first items, with a last gap that ends at `end`.
fn add_scores(request: Request, firsts: Map<Int, Score>, end: Int, edit scores: List<Score>) {
  var items = copy firsts
  items.retain((at, _) => not request.required.any(wanted => wanted < at))
  while items.size > 0 {
    var next = Map<Int, Score>()
    for at, score in items {
      if not is_clear(request, at) { continue }
      last_gap = end - at - request.item_width
      is_past_required = not request.required.any(wanted => wanted > at)
      if is_past_required and is_within(last_gap, request.end_gap else request.gaps) {
        scores.push(Score { ..with_item(request, score, last_gap), count: score.count })
      }

      for gap in request.gaps.min..=request.gaps.max {
        to = at + request.item_width + gap
        if to > request.length or (to == request.length and request.shape is :closed) { break }
        if request.required.any(wanted => at < wanted < to) { break }
        longer = with_item(request, score, gap)
        if next.get(to) is some(known) and known <= longer { continue }
        next[to] = longer
      }
    }

    items = next
  }
}

fn with_item(request: Request, score: Score, gap: Int) -> Score {
  Score {
    count: score.count + 1,
    off_standard: score.off_standard + if request.standard_gap == gap { 0 } else { 1 },
    squares: score.squares + gap * gap,
  }
}
