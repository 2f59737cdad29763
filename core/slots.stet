// The slots of a queue, which are the players of a tournament.
//
// Of `width` slots, slot s has its value at s, and its key at `width + s`, with s in the spare
// bits. A vacant slot's key is past all others, and holds the number of the next vacant slot.
part proofs/slots

import sorted
import ./key { Key, after_all, is_key, key_step, spare, spare_bits, spare_of }
import ./tournament { has_same_players, is_played }

pub data Entry<T: Plain> { key: Key, value: T }

pub spec fn holds<T: Plain>(keys: [Key], values: [T], width: Int, entry: Entry<T>) -> Bool {
  opaque

  entry.key < after_all
    and 2 * width <= keys.size
    and width <= values.size
    and any slot in 0..width { is_in_slot(keys, values, width, entry, slot) }
}

pub spec fn is_in_slot<T: Plain>(
  keys: [Key],
  values: [T],
  width: Int,
  entry: Entry<T>,
  slot: Int,
) -> Bool {
  0 <= slot < width <= values.size
    and 2 * width <= keys.size
    and keys[width + slot] == entry.key + slot
    and identical(values[slot], entry.value)
}

pub spec fn are_sound(keys: [Key], width: Int, vacancies: [Int]) -> Bool {
  opaque

  claim if result { 0 <= width <= key_step and 2 * width <= keys.size }

  are_numbered(keys, width)
    and (every at, slot in vacancies {
      0 <= slot < width
        and keys[width + slot] == after_all + (vacancies.get(at + 1) else width) * key_step + slot
    })
    and every j in 0..vacancies.size {
      every i in 0..j { vacancies[i] != vacancies[j] }
    }
}

pub spec fn are_numbered(keys: [Key], width: Int) -> Bool {
  0 <= width <= key_step
    and 2 * width <= keys.size
    and every at in width..2 * width { spare(keys[at]) == at - width }
}

// Puts an entry in the first vacant slot, and returns the next.
pub inline fn fill<T: Plain>(
  edit keys: [Key],
  edit values: [T],
  width: Size,
  slot: Size,
  entry: Entry<T>,
  _vacancies: ProofOnly<List<Int>>,
) -> Size {
  proved require are_sound(keys, width, _vacancies) and _vacancies.first() == slot
  proved require is_key(entry.key) and entry.key < after_all
  claim slot < width and keys == (old keys).with_item_at(width + slot, entry.key + slot)
  claim are_sound(keys, width, _vacancies[1..]) and result == (_vacancies.get(1) else width)
  claim if width <= values.size {
    every other: Entry<T> {
      holds(keys, values, width, other)
        == (holds(old keys, old values, width, other) or identical(other, entry))
    }
  }

  next = Int(u64.wrap(keys[width + slot]) >> spare_bits)
  (keys[width + slot], values[slot]) = (entry.key + slot, entry.value)
  next
}

// Puts an entry in place of the winner, and returns the new winner.
pub inline fn replace_winner<T: Plain>(
  edit keys: [Key],
  edit values: [T],
  width: Size,
  winner: Key,
  entry: Entry<T>,
  _vacancies: ProofOnly<List<Int>>,
) -> Key {
  proved require are_sound(keys, width, _vacancies) and is_played(keys, width, winner)
  proved require winner < after_all
    and is_key(entry.key)
    and entry.key < after_all
    and width <= values.size
  claim are_sound(keys, width, _vacancies) and is_played(keys, width, result)
  claim holds(keys, values, width, entry)
  claim every other: Entry<T> {
    if holds(keys, values, width, other) {
      holds(old keys, old values, width, other) or identical(other, entry)
    }
  }

  claim every other: Entry<T> {
    if holds(old keys, old values, width, other) {
      holds(keys, values, width, other) or is_winner(old values, winner, other)
    }
  }

  slot = spare_of(winner)
  proof winners_slot(keys, values, width, winner, _vacancies)
  (keys[width + slot], values[slot]) = (entry.key + slot, entry.value)
  best = tournament.replay(edit keys, width, width + slot)
  best
}

// Makes the winner's slot the first vacant one, and returns the new winner.
pub inline fn remove_winner<T: Plain>(
  edit keys: [Key],
  values: [T],
  width: Size,
  winner: Key,
  vacant: Size,
  _vacancies: ProofOnly<List<Int>>,
) -> Key {
  spec vacancies = [spare(winner)] + _vacancies

  proved require are_sound(keys, width, _vacancies) and is_played(keys, width, winner)
  proved require winner < after_all
    and vacant == (_vacancies.first() else width)
    and width <= values.size
  claim are_sound(keys, width, vacancies) and is_played(keys, width, result)
  claim every other: Entry<T> {
    if holds(keys, values, width, other) { holds(old keys, values, width, other) }
  }

  claim every other: Entry<T> {
    if holds(old keys, values, width, other) {
      holds(keys, values, width, other) or is_winner(values, winner, other)
    }
  }

  slot = spare_of(winner)
  proof winners_slot(keys, values, width, winner, _vacancies)
  keys[width + slot] = vacancy(slot, vacant)
  best = tournament.replay(edit keys, width, width + slot)
  best
}

inline fn vacancy(slot: Size, next: Size) -> Key { after_all + i128(next * key_step + slot) }

// Moves the slots to where a wider tournament has them. The new ones are vacant.
pub fn widen<T: Plain>(edit keys: [Key], values: [T], narrow: Size, width: Size) {
  require narrow < width <= key_step and 2 * width <= keys.size and width <= values.size
  proved require are_numbered(keys, narrow)
  claim are_sound(keys, width, range_list(narrow, width))
  claim every entry: Entry<T> {
    holds(keys, values, width, entry) == holds(old keys, values, narrow, entry)
  }

  keys.copy_items(narrow, width, narrow)
  vacate(edit keys, width, narrow)
}

fn vacate(edit keys: [Key], width: Size, first: Size) {
  require first <= width <= key_step and 2 * width <= keys.size
  proved require every at in width..width + first { spare(keys[at]) == at - width }
  claim are_sound(keys, width, range_list(first, width))
  claim every at in width..width + first { keys[at] == (old keys)[at] }
  claim every at in width + first..2 * width { keys[at] >= after_all + (at - width) }

  for slot in first..width { keys[width + slot] = vacancy(slot, slot + 1) }
}

// Moves the best entries to the first slots, and vacates the rest. Returns the worst key that's
// kept.
pub fn keep_best<T: Plain>(edit keys: [Key], edit values: [T], width: Size, count: Size) -> Key {
  require 0 < count < width and 2 * width <= keys.size and width <= values.size
  proved require are_numbered(keys, width)
  claim are_sound(keys, width, range_list(count, width)) and spare(result) == 0
  claim every entry: Entry<T> {
    if holds(keys, values, width, entry) { holds(old keys, old values, width, entry) }
  }

  claim every entry: Entry<T> {
    if holds(old keys, old values, width, entry) and entry.key < result {
      holds(keys, values, width, entry)
    }
  }

  claim result >= after_all
    or any entry: Entry<T> { entry.key == result and holds(keys, values, width, entry) }

  worst = nth_key(edit keys, width, count - 1)

  // An entry never moves to a later slot, so each is read before its slot is used again.
  var kept = 0
  spec var origins = List<Int>()
  for slot in 0..width {
    invariant kept <= slot and origins.size == kept
    invariant every at, origin in origins {
      0 <= origin < slot
        and keys[width + at] - at == (old keys)[width + origin] - origin
        and identical(values[at], (old values)[origin])
    }

    invariant every origin in 0..slot {
      if (old keys)[width + origin] <= worst { origins.has(origin) }
    }

    key = keys[width + slot]
    (keys[width + kept], values[kept]) = (key - slot + kept, values[slot])
    kept += Int(key <= worst)
    spec origins = if key <= worst { origins + [slot] } else { origins }
  }

  if kept != count { select_nth_is_wrong() }

  vacate(edit keys, width, count)

  // Each entry up to the worst was moved. Without this step, only the longer search finds a proof.
  prove every origin in 0..width {
    every entry: Entry<T> {
      if is_in_slot(old keys, old values, width, entry, origin)
          and entry.key + origin <= worst
          and entry.key < after_all {
        holds(keys, values, width, entry)
      }
    }
  }

  spec last = Entry { key: worst - spare_of(worst), value: (old values)[spare_of(worst)] }
  prove last.key >= after_all or holds(keys, values, width, last)
  worst - spare_of(worst)
}

// This uses the matches as working space.
fn nth_key(edit keys: [Key], width: Size, n: Size) -> Key {
  require n < width and 2 * width <= keys.size
  claim has_same_players(keys, old keys, width)
  claim keys.get(width + spare(result)) == result and spare(result) < width

  keys.copy_items(width, 0, width)
  sorted.select_nth(edit keys[..width], n, (a, b) => a < b)
  slot = spare_of(keys[n])
  if slot >= width or keys[width + slot] != keys[n] { select_nth_is_wrong() }
  keys[n]
}

// It makes no claim about which key it finds, so that's checked.
pub fn select_nth_is_wrong() -> never { panic("select_nth finds the nth lowest key") }

// The entry whose key won the tournament.
pub spec fn is_winner<T: Plain>(values: [T], winner: Key, entry: Entry<T>) -> Bool {
  spec slot = spare(winner)
  entry.key == winner - slot and slot < values.size and identical(entry.value, values[slot])
}
