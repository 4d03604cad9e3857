// Which of an item's pieces the rough search keeps.
import ./cost { Cost }

// Returns the indexes of the lowest `width` bounds, in order. Of those that tie for the last
// places, it takes the first, the last and others evenly between. Neighbors would all be stopped by
// one obstacle, and the path that has its standard gaps first is at one extreme.
pub fn shortlist(bounds: [Cost], width: Int) -> List<Int> {
  proved require width >= 1
  claim never panics
  claim every j, index in result {
    0 <= index < bounds.size and every i in 0..j { result[i] < index }
  }

  if bounds.size <= width { return List.filled_by(bounds.size, i => i) }
  worst = bounds.sorted()[width - 1]
  ties = bounds.count(bound => bound == worst)
  places = width - bounds.count(bound => bound < worst)
  var kept = List<Int>(), ties_seen = 0, ties_kept = 0
  for i, bound in bounds {
    if bound < worst { kept.push(i) }
    if bound != worst { continue }
    if i128(ties_kept) * (ties - 1) <= i128(ties_seen) * (places - 1) {
      kept.push(i)
      ties_kept += 1
    }

    ties_seen += 1
  }

  kept
}
