// A priority queue of fixed size. When it's full it forgets its worst entries, and notes from which
// key on it has forgotten things, so that what it does return is never out of turn.
//
// It's a tournament. An entry stays in one slot, and a change replays the matches from that slot
// to the final, which takes no branch that depends on the keys.
import hint
import sorted
import ./key { Key, after_all, spare_bits }

const most_slots = 1 << spare_bits
const first_width = 16

data Slot<T: Plain> {
  // This has the number of the slot in its spare bits.
  key: Key,
  value: T,

  // The slot that won the match with this slot's number. Match n is between matches 2n and 2n + 1,
  // and slot s enters as match `width + s`.
  winner: u32,
}

// The cases share their memory, so a short queue doesn't pay for clearing all of its room.
type Storage<T: Plain, room> =
  | small([Slot<T>; room / 64])
  | medium([Slot<T>; room / 16])
  | large([Slot<T>; room / 4])
  | whole([Slot<T>; room])

inline fn Storage.slots<T: Plain, room>(self) -> edit [Slot<T>] {
  match edit self {
    :small(slots) => slots[..]
    :medium(slots) => slots[..]
    :large(slots) => slots[..]
    :whole(slots) => slots[..]
  }
}

pub type Queue<T: Plain, room> {
  storage: Storage<T, room>,
  blank: T,

  // The number of slots that take part, which is even. It grows, so a short queue has few rounds.
  width: Size = 0,
  best: Key = after_all,

  // The first vacant slot, or `most_slots` if there's none. Its key holds the number of the next.
  vacant: Size = most_slots,

  // Entries from this key on may have been forgotten.
  horizon: Key = after_all,
} where room >= 2

// The blank only gives the unused slots a value.
pub inline fn Queue.new<T: Plain, room>(blank: T) -> Queue<T, room> {
  require room >= 2

  Queue { storage: :small([Slot { key: 0, value: blank, winner: 0 }; room / 64]), blank }
}

pub inline fn Queue.peek<T: Plain, room>(self) -> T? {
  if @best >= after_all { none } else { @storage.slots()[slot_of(@best)].value }
}

// Nothing that's forgotten ranks before something that's kept, and the best entry is always kept.
pub inline fn Queue.offer<T: Plain, room>(edit self, key: Key, value: T) {
  if key >= @horizon { return }
  if @vacant == most_slots {
    @make_room()
    if key >= @horizon { return }
  }

  slot = @vacant
  edit taken = @storage.slots()[slot]
  next = Int(u64.wrap(taken.key) >> spare_bits)
  taken.value = value
  @vacant = next
  @replay(slot, key)
}

// Takes out the entry that `peek` gave, and offers another.
pub inline fn Queue.replace_best<T: Plain, room>(edit self, key: Key, value: T) {
  if key >= @horizon { return @remove_best() }
  slot = slot_of(@best)
  @storage.slots()[slot].value = value
  @replay(slot, key)
}

pub inline fn Queue.remove_best<T: Plain, room>(edit self) {
  slot = slot_of(@best)
  @replay(slot, vacancy(@vacant))
  @vacant = slot
}

pub fn Queue.has_forgotten<T: Plain, room>(self) -> Bool { @horizon != after_all }

// Lets an empty queue take entries of any rank again.
pub fn Queue.reopen<T: Plain, room>(edit self) { @horizon = after_all }

inline fn slot_of(key: Key) -> Size { Int(u64.wrap(key) % most_slots) }

inline fn vacancy(next: Size) -> Key { after_all | i128(next << spare_bits) }

inline fn Queue.replay<T: Plain, room>(edit self, slot: Size, key: Key) {
  var best = key | i128(slot), at = (@width + slot) / 2
  edit slots = @storage.slots()
  slots[slot].key = best
  best = min(best, slots[slot ^ 1].key)
  while at > 1 {
    slots[at].winner = u32(slot_of(best))
    best = min(best, slots[slots[at ^ 1].winner].key)
    at /= 2
  }

  @best = best
}

// Frees some slots of a full queue, by growing if it can.
fn Queue.make_room<T: Plain, room>(edit self) {
  hint.no_inline()
  var kept = @width
  width = min(max(2 * @width, first_width), min(room, most_slots) / 2 * 2)
  while @storage.slots().size < width { @enlarge() }
  edit slots = @storage.slots()
  if width == kept {
    kept = width * 3 / 4
    @horizon = keep_best(edit slots[..width], kept)
  }

  for slot in kept..width { slots[slot].key = vacancy(slot + 1) | i128(slot) }
  slots[width - 1].key = vacancy(most_slots) | i128(width - 1)
  @best = play_all(edit slots[..width])
  (@width, @vacant) = (width, kept)
}

fn Queue.enlarge<T: Plain, room>(edit self) {
  hint.no_inline()
  blank = Slot { key: 0, value: @blank, winner: 0 }
  @storage = match @storage {
    :small(slots) => :medium(padded<T, room / 16>(slots, blank))
    :medium(slots) => :large(padded<T, room / 4>(slots, blank))
    :large(slots) => :whole(padded<T, room>(slots, blank))
    :whole(_) => panic("no queue is wider than its room")
  }
}

inline fn padded<T: Plain, size>(slots: [Slot<T>], blank: Slot<T>) -> [Slot<T>; size] {
  var wider = [blank; size]
  wider[..slots.size].copy_from(slots)
  wider
}

// Plays every match, and returns the best key.
fn play_all<T: Plain>(edit slots: [Slot<T>]) -> Key {
  half = slots.size / 2
  for pair in 0..half {
    slots[half + pair].winner = u32(slot_of(min(slots[2 * pair].key, slots[2 * pair + 1].key)))
  }

  for at in reverse 1..half {
    (left, right) = (slots[2 * at].winner, slots[2 * at + 1].winner)
    slots[at].winner = u32(slot_of(min(slots[left].key, slots[right].key)))
  }

  slots[slots[1].winner].key
}

// Moves the best entries to the first slots, and returns the key of the worst of them.
fn keep_best<T: Plain>(edit slots: [Slot<T>], count: Size) -> Key {
  sorted.select_nth(edit slots, count - 1, (a, b) => a.key < b.key)
  for at in 0..count { slots[at].key += at - slot_of(slots[at].key) }
  slots[count - 1].key - (count - 1)
}
