// A priority queue of fixed size. When it's full it forgets its worse half, and notes from which
// key on it has forgotten things, so that what it does return is never out of turn.
//
// It's a tournament. An entry stays in one slot, and a change replays the matches from that slot
// to the final, which takes no branch that depends on the keys.
import hint
import sorted
import ./key { Key, after_all, spare_bits }

const most_slots = 1 << spare_bits
const first_width = 16

pub type Queue<T: Plain, room> {
  // Each key has the number of its slot in its spare bits.
  keys: [Key; room],
  values: [T; room],

  // The slot that won each match. Match n is between matches 2n and 2n + 1, and slot s enters as
  // match `width + s`.
  winners: [u32; room],

  // The number of slots that take part, which is even. It grows, so a short queue has few rounds.
  width: Size = 0,
  best: Key = after_all,

  // The first vacant slot, or `most_slots` if there's none. Its key holds the number of the next.
  vacant: Size = most_slots,

  // Entries from this key on may have been forgotten.
  horizon: Key = after_all,
} where room >= 2

// The filler only gives the unused slots a value.
pub inline fn Queue.new<T: Plain, room>(filler: T) -> Queue<T, room> {
  require room >= 2

  Queue { keys: [0; room], values: [filler; room], winners: [0; room] }
}

pub inline fn Queue.peek<T: Plain, room>(self) -> T? {
  if @best >= after_all { none } else { @values[slot_of(@best)] }
}

// Nothing that's forgotten ranks before something that's kept, and the best entry is always kept.
pub inline fn Queue.offer<T: Plain, room>(edit self, key: Key, value: T) {
  if key >= @horizon { return }
  if @vacant == most_slots {
    @make_room()
    if key >= @horizon { return }
  }

  slot = @vacant
  @vacant = Int(u64.wrap(@keys[slot]) >> spare_bits)
  @values[slot] = value
  @replay(slot, key)
}

// Takes out the entry that `peek` gave, and offers another.
pub inline fn Queue.replace_best<T: Plain, room>(edit self, key: Key, value: T) {
  if key >= @horizon { return @remove_best() }
  slot = slot_of(@best)
  @values[slot] = value
  @replay(slot, key)
}

pub inline fn Queue.remove_best<T: Plain, room>(edit self) {
  slot = slot_of(@best)
  @replay(slot, vacancy(@vacant))
  @vacant = slot
}

pub fn Queue.has_forgotten<T: Plain, room>(self) -> Bool { @horizon != after_all }

// Lets an empty queue take entries of any rank again.
pub fn Queue.reopen<T: Plain, room>(edit self) { @horizon = after_all }

inline fn slot_of(key: Key) -> Size { Int(u64.wrap(key) % most_slots) }

inline fn vacancy(next: Size) -> Key { after_all | i128(next << spare_bits) }

inline fn Queue.replay<T: Plain, room>(edit self, slot: Size, key: Key) {
  var best = key | i128(slot), at = (@width + slot) / 2
  @keys[slot] = best
  best = min(best, @keys[slot ^ 1])
  while at > 1 {
    @winners[at] = u32(slot_of(best))
    rival = at ^ 1
    best = min(best, @keys[@winners[rival]])
    at /= 2
  }

  @best = best
}

fn Queue.make_room<T: Plain, room>(edit self) {
  hint.no_inline()
  wider = min(max(2 * @width, first_width), min(room, most_slots) / 2 * 2)
  var kept = @width
  if wider > @width { @width = wider } else { kept = @forget_worse_half() }

  for slot in reverse kept..@width {
    @keys[slot] = vacancy(@vacant) | i128(slot)
    @vacant = slot
  }

  half = @width / 2
  for pair in 0..half {
    @winners[half + pair] = u32(slot_of(min(@keys[2 * pair], @keys[2 * pair + 1])))
  }

  for at in reverse 1..half {
    @winners[at] = u32(slot_of(min(@keys[@winners[2 * at]], @keys[@winners[2 * at + 1]])))
  }

  @best = @keys[@winners[1]]
}

// Moves the better half to the first slots, and returns its size.
fn Queue.forget_worse_half<T: Plain, room>(edit self) -> Size {
  kept = @width / 2
  sorted.select_nth(edit @keys[..@width], kept - 1, (a, b) => a < b)
  @horizon = @keys[kept - 1] - slot_of(@keys[kept - 1])

  // Each key that's kept still names the slot of its value. The winners serve as scratch space.
  for at in 0..kept { @winners[at] = u32(slot_of(@keys[at])) }
  for at in 0..kept {
    var from = Int(@winners[at])
    while from < at { from = @winners[from] }
    @values.swap(at, from)
    @keys[at] += at - slot_of(@keys[at])
  }

  kept
}
