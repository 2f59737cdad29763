// Sorts a few keys by counting, for each one, the keys below it. That takes no branch that depends
// on them, and vectors count for many at once.

pub const most_keys = 64
const lanes = 16

// Keys in two halves, which all have to differ. A high half is under the largest Int.
pub data Keys { high: [Int; most_keys] = [0; most_keys], low: [Int; most_keys] = [0; most_keys] }

// The place that each of the first `count` keys has in ascending order.
pub simd fn places_of(keys: Keys, count: Size) -> [Int; most_keys] {
  require count <= most_keys

  var places = [0; most_keys]
  for row in 0..count.ceil_div(lanes) {
    var high = [0; lanes], low = [0; lanes], below = [0; lanes]
    for k in 0..lanes {
      (high[k], low[k]) = (keys.high[row * lanes + k], keys.low[row * lanes + k])
    }

    for other in 0..count {
      // Adding 1 to a high half only decides a tie. Neither sum can wrap.
      for k in 0..lanes {
        below[k] +%= Int(keys.high[other] < high[k] +% Int(keys.low[other] < low[k]))
      }
    }

    for k in 0..lanes { places[row * lanes + k] = below[k] }
  }

  places
}
