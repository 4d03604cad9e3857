// The unit-by-unit model for symmetric runs. It places each item together with its mirror image,
// from the outside in, and works out the best score for each pair at every single position.
import spacing { Request }
import ./model { Score, is_clear, is_filled_by, is_within, reflection }

// The position of a pair's first item, and the openings outside the pair, as one bit for each.
type Place = (Int, Int)

// Returns the score of the best symmetric layout that has any items, if there is one.
pub fn best_score(request: Request) -> Score? {
  width = request.item_width
  var scores = List<Score>(), outermost = Map<Place, Score>()
  for at in 0..=request.length / 2 {
    if request.shape is :closed {
      if 2 * at + width > 0 and is_within(2 * at, request.gaps) {
        outermost[(at, 0)] = with_gaps(request, items(2), 2 * at, 1)
      }

      if opening_at(request, -at, 2 * at) is some(bit) { outermost[(at, bit)] = items(2) }
    } else if [request.start_gap, request.end_gap].all(
      end => is_within(at, end else request.gaps)
    ) {
      outermost[(at, 0)] = with_gaps(request, items(2), at, 2)
    }
  }

  add_scores(request, outermost, edit scores)
  if request.shape is :closed and width % 2 == 0 and request.length > 0 {
    // One item is centered on the starting point.
    add_scores(request, Map.of_pairs([((-width / 2, 0), items(1))]), edit scores)
  }

  scores.filter(score => request.count is none or request.count == score.count).min()
}

// Adds the score of each way to fill the space inside these pairs.
fn add_scores(request: Request, outermost: Map<Place, Score>, edit scores: List<Score>) {
  width = request.item_width
  wanted = request.required.map(at => outer_twin(request, at))
  all_openings = (1 << request.openings.size) - 1
  var pairs = copy outermost
  pairs.retain((place, _) => not wanted.any(other => other < place.0))
  while pairs.size > 0 {
    var next = Map<Place, Score>()
    for (at, used), score in pairs {
      twin = request.length - width - at
      if twin < at or not is_clear(request, at) or not is_clear(request, twin) { continue }
      start = at + width
      if not wanted.any(other => other > at) {
        if used == all_openings and twin == at {
          scores.push(Score { ..score, count: score.count - 1 })
        } else if used == all_openings and is_within(twin - start, request.gaps) {
          scores.push(with_gaps(request, score, twin - start, 1))
        } else if opening_at(request, start, twin - start) == all_openings - used {
          scores.push(score)
        }
      }

      var steps = List<(Place, Score)>()
      two_more = Score { ..score, count: score.count + 2 }
      for gap in request.gaps.min..=request.gaps.max {
        steps.push(((start + gap, used), with_gaps(request, two_more, gap, 2)))
      }

      for gap in request.openings.map(opening => opening.width) {
        near = opening_at(request, start, gap) else continue
        far = opening_at(request, twin - gap, gap) else continue
        if near != far and (used & (near | far)) == 0 {
          steps.push(((start + gap, used | near | far), two_more))
        }
      }

      for (place, inner) in steps {
        if place.0 == at or wanted.any(other => at < other < place.0) { continue }
        if next.get(place) is some(known) and known <= inner { continue }
        next[place] = inner
      }
    }

    pairs = next
  }
}

// Returns the bit of the opening that a gap could be.
fn opening_at(request: Request, start: Int, gap: Int) -> Int? {
  1 << try request.openings.find_where(opening => is_filled_by(request, opening, start, gap))
}

// The position of whichever comes first, of an item and its mirror image.
fn outer_twin(request: Request, at: Int) -> Int {
  twin = reflection(request, at)
  is_across_start = request.shape is :closed and at + request.item_width > request.length
  min(at, twin) - if is_across_start { request.length } else { 0 }
}

fn items(count: Int) -> Score { Score { count, off_standard: 0, squares: 0 } }

fn with_gaps(request: Request, score: Score, gap: Int, copies: Int) -> Score {
  Score {
    count: score.count,
    off_standard: score.off_standard + if request.standard_gap == gap { 0 } else { copies },
    squares: score.squares + copies * gap * gap,
  }
}
