// The unit-by-unit model for symmetric runs. It places each item together with its mirror image,
// from the outside in, and works out the best score for each pair at every single position.
import spacing { Request }
import ./model { Score, is_clear, is_within, reflection }

// Returns the score of the best symmetric layout that has any items, if there is one.
pub fn best_score(request: Request) -> Score? {
  width = request.item_width
  var scores = List<Score>(), outermost = Map<Int, Score>()
  for at in 0..=request.length / 2 {
    if request.shape is :closed {
      if 2 * at + width > 0 and is_within(2 * at, request.gaps) {
        outermost[at] = with_gaps(request, items(2), 2 * at, 1)
      }
    } else if [request.start_gap, request.end_gap].all(
      end => is_within(at, end else request.gaps)
    ) {
      outermost[at] = with_gaps(request, items(2), at, 2)
    }
  }

  add_scores(request, outermost, edit scores)
  if request.shape is :closed and width % 2 == 0 {
    // One item is centered on the starting point.
    add_scores(request, Map.of_pairs([(-width / 2, items(1))]), edit scores)
  }

  scores.filter(score => request.count is none or request.count == score.count).min()
}

// Adds the score of each way to fill the space inside these pairs.
fn add_scores(request: Request, outermost: Map<Int, Score>, edit scores: List<Score>) {
  width = request.item_width
  wanted = request.required.map(at => outer_twin(request, at))
  var pairs = copy outermost
  pairs.retain((at, _) => not wanted.any(other => other < at))
  while pairs.size > 0 {
    var next = Map<Int, Score>()
    for at, score in pairs {
      twin = request.length - width - at
      if twin < at or not is_clear(request, at) or not is_clear(request, twin) { continue }
      if not wanted.any(other => other > at) {
        if twin == at {
          scores.push(Score { ..score, count: score.count - 1 })
        } else if is_within(twin - at - width, request.gaps) {
          scores.push(with_gaps(request, score, twin - at - width, 1))
        }
      }

      for gap in request.gaps.min..=request.gaps.max {
        to = at + width + gap
        if to == at or wanted.any(other => at < other < to) { continue }
        inner = with_gaps(request, Score { ..score, count: score.count + 2 }, gap, 2)
        if next.get(to) is some(known) and known <= inner { continue }
        next[to] = inner
      }
    }

    pairs = next
  }
}

// The position of whichever comes first, of an item and its mirror image.
fn outer_twin(request: Request, at: Int) -> Int {
  twin = reflection(request, at)
  is_across_start = request.shape is :closed and at + request.item_width > request.length
  min(at, twin) - if is_across_start { request.length } else { 0 }
}

fn items(count: Int) -> Score { Score { count, off_standard: 0, squares: 0 } }

fn with_gaps(request: Request, score: Score, gap: Int, copies: Int) -> Score {
  Score {
    count: score.count,
    off_standard: score.off_standard + if request.standard_gap == gap { 0 } else { copies },
    squares: score.squares + copies * gap * gap,
  }
}
