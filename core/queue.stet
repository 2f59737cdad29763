// A priority queue of fixed size. When it's full it forgets its worse half, and notes from which
// rank on it has forgotten things, so that what it does return is never out of turn.
import sorted
import ./listing { Rank }

pub data Ranked<T: Plain> { rank: Rank, value: T }

pub type Queue<T: Plain, room> {
  // The first `size` of these are a binary heap.
  entries: [Ranked<T>; room],
  size: Size = 0,

  // Once something has been forgotten, this is the worst rank that was kept.
  horizon: Rank? = none,
} where size <= room and room >= 2

// The filler only gives the unused entries a value.
pub fn Queue.new<T: Plain, room>(filler: Ranked<T>) -> Queue<T, room> {
  require room >= 2

  Queue { entries: [filler; room] }
}

// Nothing that's forgotten ranks before something that's kept, and the best entry is always kept.
pub fn Queue.offer<T: Plain, room>(edit self, entry: Ranked<T>) {
  if @size == room { @forget_worse_half() }
  if @horizon is some(horizon) and not entry.rank.is_before(horizon) { return }
  @size += 1
  rise(edit @entries, @size - 1, entry)
}

pub fn Queue.pop<T: Plain, room>(edit self) -> Ranked<T>? {
  if @size == 0 { return none }
  best = @entries[0]
  @size -= 1

  // The last entry usually belongs near the bottom, so the gap sinks all the way before it's
  // filled.
  var gap = 0
  while 2 * gap + 1 < @size {
    left = 2 * gap + 1
    child = left + Int(@entries[left + 1].rank.is_before(@entries[left].rank))
    if child == @size { break }  // That's the last entry itself.
    @entries[gap] = @entries[child]
    gap = child
  }

  last = @entries[@size]
  rise(edit @entries, gap, last)
  best
}

pub fn Queue.has_forgotten<T: Plain, room>(self) -> Bool { @horizon is not none }

pub fn Queue.clear<T: Plain, room>(edit self) {
  @size = 0
  @horizon = none
}

fn Queue.forget_worse_half<T: Plain, room>(edit self) {
  // A sorted array is a heap.
  sorted.sort_unstable(edit @entries, (a, b) => a.rank.is_before(b.rank))
  @size = room / 2
  @horizon = @entries[@size - 1].rank
}

// Puts the entry in a gap of the heap, or as far above it as its rank calls for.
inline fn rise<T: Plain>(edit heap: [Ranked<T>], start: Size, entry: Ranked<T>) {
  var gap = start
  while gap > 0 {
    parent = (gap - 1) / 2
    if not entry.rank.is_before(heap[parent].rank) { break }
    heap[gap] = heap[parent]
    gap = parent
  }

  heap[gap] = entry
}
