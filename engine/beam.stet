// Which of an item's pieces the rough search keeps.
import ./cost { Cost }

// Returns the indexes of the lowest `width` bounds, in order.
pub fn shortlist(bounds: [Cost], width: Int) -> List<Int> {
  proved require width >= 1
  claim never panics
  claim every j, index in result {
    0 <= index < bounds.size and every i in 0..j { result[i] < index }
  }

  if bounds.size <= width { return List.filled_by(bounds.size, i => i) }
  worst = bounds.sorted()[width - 1]
  var kept = List<Int>(), room = width - bounds.count(bound => bound < worst)
  for i, bound in bounds {
    if bound < worst { kept.push(i) }
    if bound == worst and room > 0 {
      kept.push(i)
      room -= 1
    }
  }

  kept
}
