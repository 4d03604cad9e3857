// Openings are dealt with in order along the run, and named by their indexes in the request.

// Returns each index of a list once, from that of the lowest key to that of the highest.
pub fn indexes_by(keys: [Int]) -> List<Int> {
  claim never panics
  claim result.size == keys.size and every index in result { 0 <= index < keys.size }
  claim every index in 0..keys.size { result.has(index) }
  claim every j in 0..result.size {
    every i in 0..j {
      result[i] != result[j] and keys[result[i]] <= keys[result[j]]
    }
  }

  var pairs = List.filled_by(keys.size, i => (keys[i], i))
  pairs.sort()
  pairs.map(pair => pair.1)
}
