// Sorts a few keys by counting, for each one, the keys below it. That takes no branch that depends
// on them, and vectors count for many at once.
import ./reorder { are_places, place_in }

pub const most_keys = 64
const lanes = 16

// Keys in two halves.
pub data Keys { high: [Int; most_keys] = [0; most_keys], low: [Int; most_keys] = [0; most_keys] }

pub spec fn Keys.at(self, at: Int) -> Int {
  require 0 <= at < most_keys

  (@high[at] << 64) + @low[at]
}

spec fn Keys.first(self, count: Int) -> [Int] {
  require 0 <= count <= most_keys

  range_list(0, count).map(at => ((@high.get(at) else 0) << 64) + (@low.get(at) else 0))
}

// The place that each of the first `count` keys has in ascending order.
pub simd fn places_of(keys: Keys, count: Size) -> [Int; most_keys] {
  require count <= most_keys
  proved require every j in 0..count {
    keys.high[j] < Int.max_value() and every i in 0..j { keys.at(i) != keys.at(j) }
  }

  claim are_places(result[..count])
  claim every j in 0..count {
    every i in 0..count { (result[i] < result[j]) == (keys.at(i) < keys.at(j)) }
  }

  spec all = keys.first(count)
  var places = [0; most_keys]
  for row in 0..count.ceil_div(lanes) {
    invariant every at in 0..min(row * lanes, count) { places[at] == place_in(all, all[at]) }

    var high = [0; lanes], low = [0; lanes], below = [0; lanes]
    for k in 0..lanes {
      (high[k], low[k]) = (keys.high[row * lanes + k], keys.low[row * lanes + k])
    }

    for other in 0..count {
      invariant every k in 0..lanes {
        if row * lanes + k < count { below[k] == place_in(all[..other], all[row * lanes + k]) }
      }

      // Adding 1 to a high half only decides a tie. Neither sum can wrap.
      for k in 0..lanes {
        invariant every j in 0..lanes {
          if row * lanes + j < count {
            below[j] == place_in(all[..other + Int(j < k)], all[row * lanes + j])
          }
        }

        below[k] +%= Int(keys.high[other] < high[k] +% Int(keys.low[other] < low[k]))
      }
    }

    for k in 0..lanes { places[row * lanes + k] = below[k] }
  }

  prove every j in 0..count {
    every i in 0..count {
      (places[i] < places[j]) == (keys.at(i) < keys.at(j)) and places[i] < count
    }
  } by {
    reorder.counting_keeps_order(all, all[i], all[j])
    reorder.counting_keeps_order(all, all[j], all[i])
  }

  places
}
