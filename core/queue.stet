// A priority queue of fixed size. When it's full it forgets its worst entries, and notes from which
// key on it has forgotten things, so that what it does return is never out of turn.
//
// It's a tournament. An entry stays in one slot, and a change replays the matches from that slot
// to the final, which takes no branch that depends on the keys.
import sorted
import ./buffer { Buffer }
import ./key { Key, after_all, spare_bits, spare_of }

// A slot's number has to fit in a key's spare bits. A queue with more room, which would be over
// 8 MB, works as if it had this much.
const most_slots = 1 << spare_bits
const first_width = 16

pub type Queue<T: Plain, room> {
  // Slot s has its key at `width + s`, with s in the spare bits. Each key n before those is the
  // better of keys 2n and 2n + 1, so key 1 is the best of all.
  keys: Buffer<Key, 2 * room>,
  values: Buffer<T, room>,
  blank: T,

  // The number of slots that take part. It grows as needed, so a short queue has few rounds.
  width: Int where 0 <= it <= most_slots = 0,
  best: Key = after_all,

  // The first vacant slot, or `width` if there's none. Its key holds the number of the next.
  vacant: Size = 0,

  // Entries from this key on may have been forgotten.
  horizon: Key = after_all,
} where room >= 2

// The blank only gives the unused slots a value.
pub inline fn Queue.new<T: Plain, room>(blank: T) -> Queue<T, room> {
  require room >= 2

  Queue { keys: Buffer<Key, 2 * room>(0), values: Buffer<T, room>(blank), blank }
}

pub inline fn Queue.peek<T: Plain, room>(self) -> T? {
  if @best >= @horizon { none } else { @values.items()[spare_of(@best)] }
}

// Nothing that's forgotten ranks before something that's kept, and the best entry is always kept.
pub inline fn Queue.offer<T: Plain, room>(edit self, key: Key, value: T) {
  if key >= @horizon { return }
  if @vacant == @width {
    @make_room()
    @play_all()
  }

  slot = @take_slot(value)
  @replay(slot, key)
}

// A quicker way to offer many entries, which has to be followed by `play_all`.
pub inline fn Queue.load<T: Plain, room>(edit self, key: Key, value: T) {
  if key >= @horizon { return }
  if @vacant == @width { @make_room() }
  slot = @take_slot(value)
  @keys.items()[@width + slot] = key | i128(slot)
}

pub fn Queue.play_all<T: Plain, room>(edit self) {
  if @width > 0 { @best = play_all(edit @keys.items()[..2 * @width]) }
}

inline fn play_all(edit keys: [Key]) -> Key {
  for at in reverse 1..keys.size / 2 { keys[at] = min(keys[2 * at], keys[2 * at + 1]) }
  keys[1]
}

inline fn Queue.take_slot<T: Plain, room>(edit self, value: T) -> Size {
  slot = @vacant
  @vacant = Int(u64.wrap(@keys.items()[@width + slot]) >> spare_bits)
  @values.items()[slot] = value
  slot
}

// Puts another entry in place of the one that `peek` gave.
pub inline fn Queue.replace_best<T: Plain, room>(edit self, key: Key, value: T) {
  slot = spare_of(@best)
  @values.items()[slot] = value
  @replay(slot, key)
}

pub inline fn Queue.remove_best<T: Plain, room>(edit self) {
  slot = spare_of(@best)
  @replay(slot, vacancy(@vacant))
  @vacant = slot
}

pub fn Queue.has_forgotten<T: Plain, room>(self) -> Bool { @horizon != after_all }

pub fn Queue.clear<T: Plain, room>(edit self) {
  (@width, @vacant, @best, @horizon) = (0, 0, after_all, after_all)
}

inline fn vacancy(next: Size) -> Key { after_all | i128(next << spare_bits) }

inline fn Queue.replay<T: Plain, room>(edit self, slot: Size, key: Key) {
  @best = replay(edit @keys.items()[..2 * @width], @width + slot, key | i128(slot))
}

// Changes one key and replays the matches above it. Returns the best key.
inline fn replay(edit keys: [Key], start: Size, key: Key) -> Key {
  require (start | 1) < keys.size

  var best = key, at = start
  while at > 1 {
    keys[at] = best
    best = min(best, keys[at ^ 1])
    at >>= 1
  }

  best
}

// Frees some slots of a full queue, by growing if it can. The matches then have to be played again.
fn Queue.make_room<T: Plain, room>(edit self) {
  var kept = @width
  width = min(max(2 * @width, first_width), min(room, most_slots))
  @keys.grow_to(2 * width, 0)
  @values.grow_to(width, @blank)
  if width > kept {
    @keys.items().copy_items(kept, width, kept)
  } else {
    kept = width * 3 / 4
    worst = keep_best(edit @keys.items()[..2 * width], edit @values.items(), kept)
    @horizon = min(@horizon, worst + most_slots)
  }

  vacate(edit @keys.items()[width..2 * width], kept)
  (@width, @vacant) = (width, kept)
}

inline fn vacate(edit slots: [Key], first: Size) {
  for slot in first..slots.size { slots[slot] = vacancy(slot + 1) | i128(slot) }
}

// Moves the best entries to the first slots, and returns the key of the worst of them.
fn keep_best<T: Plain>(edit keys: [Key], edit values: [T], count: Size) -> Key {
  width = keys.size / 2
  keys.copy_items(width, 0, width)
  sorted.select_nth(edit keys[..width], count - 1, (a, b) => a < b)
  worst = keys[count - 1]

  // An entry never moves to a later slot, so each is read before its slot is used again.
  var kept = 0
  for slot in 0..width {
    key = keys[width + slot]
    (keys[width + kept], values[kept]) = (key - slot + kept, values[slot])
    kept += Int(key <= worst)
  }

  worst - spare_of(worst)
}
