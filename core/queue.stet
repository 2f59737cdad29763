// A priority queue of fixed size. It forgets its worst entries when it's full, and also when it's
// told to by `forget_from`. Its horizon is the key from which on it may have forgotten things, and
// it returns nothing from there on, so what it does return is never out of turn.
//
// It's a tournament. An entry stays in one slot, and a change replays the matches from that slot
// to the final, which takes no branch that depends on the keys.
import ./buffer { Buffer }
import ./key { Key, after_all, is_key, key_step, spare_of }
import ./slots { Entry }
import ./tournament

// A slot's number has to fit in a key's spare bits, so any more room would go to waste.
pub const most_slots = key_step

// A tournament needs two players.
pub const fewest_slots = 2
const first_width = 16

pub type Queue<T: Plain, room> {
  keys: Buffer<Key, room, 2>,
  values: Buffer<T, room, 1>,
  blank: T,

  // The number of slots that take part. It grows as needed, so a short queue has few rounds.
  width: Int where 0 <= it <= most_slots = 0,
  best: Key = after_all,

  // The first vacant slot, or `width` if there's none.
  vacant: Size = 0,
  vacancies: ProofOnly<List<Int>> = proof_only([]),

  // Entries from this key on may have been forgotten.
  pub readonly horizon: Key = after_all,
} where fewest_slots <= room <= most_slots and width <= room

// Each entry has one of the `width` slots to itself, so the queue holds at most `room` of them.
pub spec fn Queue.holds<T: Plain, room>(self, entry: Entry<T>) -> Bool {
  slots.holds(@keys.items(), @values.items(), @width, entry)
}

// An entry is only forgotten if it's past the horizon, or ties with the last entry before that.
pub spec fn Queue.accounts_for<T: Plain, room>(self, entry: Entry<T>) -> Bool {
  @holds(entry)
    or entry.key >= @horizon
    or (entry.key + key_step >= @horizon
      and any other: Entry<T> { other.key == entry.key and @holds(other) })
}

// The slots are sound, though the matches may be out of date.
pub spec fn Queue.is_loaded<T: Plain, room>(self) -> Bool {
  @width <= @values.items().size
    and @width != 1
    and (@width > 0 or @best == after_all)
    and is_key(@horizon)
    and @vacant == (@vacancies.first() else @width)
    and slots.are_sound(@keys.items(), @width, @vacancies)
}

pub spec fn Queue.is_ready<T: Plain, room>(self) -> Bool {
  @is_loaded() and (@width == 0 or tournament.is_played(@keys.items(), @width, @best))
}

pub spec fn Queue.is_new<T: Plain, room>(self) -> Bool {
  @is_ready() and @horizon == after_all and every entry: Entry<T> { not @holds(entry) }
}

// The blank only gives the unused slots a value.
pub inline fn Queue.new<T: Plain, room>(blank: T) -> Queue<T, room> {
  require fewest_slots <= room <= most_slots

  Queue { keys: Buffer<Key, room, 2>(0), values: Buffer<T, room, 1>(blank), blank }
}

// The best entry, unless something that's been forgotten might be better.
pub inline fn Queue.peek<T: Plain, room>(self) -> Entry<T>? {
  proved require @is_ready()
  claim if result is some(best) { @holds(best) and @is_best(best) }
  claim every entry: Entry<T> {
    if @holds(entry) { entry.key >= (result?.key else @horizon) }
  }

  proof if @width > 0 {
    slots.winners_slot(@keys.items(), @values.items(), @width, @best, @vacancies)
  }

  if @best >= @horizon { return none }
  Entry { key: @best - spare_of(@best), value: @values.items()[spare_of(@best)] }
}

pub spec fn Queue.is_best<T: Plain, room>(self, entry: Entry<T>) -> Bool {
  entry.key < @horizon and slots.is_winner(@values.items(), @best, entry)
}

pub inline fn Queue.offer<T: Plain, room>(edit self, entry: Entry<T>) {
  proved require @is_ready() and is_key(entry.key)
  claim @is_ready() and @has_added(old self, entry)

  if entry.key >= @horizon { return }
  if @vacant == @width {
    @make_room()
    @play_all()
  }

  slot = @vacant
  spec before = @keys.items()
  @vacant = slots.fill(edit @keys.items(), edit @values.items(), @width, @vacant, entry, @vacancies)
  @vacancies = proof_only(@vacancies[1..])
  proof tournament.changing_a_player(before, @width, @best, @width + slot, entry.key + slot)
  spec filled = @keys.items()
  @best = tournament.replay(edit @keys.items(), @width, @width + slot)
  proof slots.same_slots(
    @keys.items(),
    @values.items(),
    filled,
    @values.items(),
    @width,
    @vacancies,
  )
}

// A quicker way to offer many entries, which has to be followed by `play_all`.
pub inline fn Queue.load<T: Plain, room>(edit self, entry: Entry<T>) {
  proved require @is_loaded() and is_key(entry.key)
  claim @is_loaded() and @has_added(old self, entry)

  if entry.key >= @horizon { return }
  if @vacant == @width { @make_room() }
  @vacant = slots.fill(edit @keys.items(), edit @values.items(), @width, @vacant, entry, @vacancies)
  @vacancies = proof_only(@vacancies[1..])
}

pub spec fn Queue.has_added<T: Plain, room>(self, before: Queue<T, room>, added: Entry<T>) -> Bool {
  @horizon <= before.horizon
    and (@holds(added) or added.key >= @horizon)
    and (every entry: Entry<T> {
      if before.holds(entry) { @accounts_for(entry) }
    })
    and every entry: Entry<T> {
      if @holds(entry) { before.holds(entry) or identical(entry, added) }
    }
}

pub fn Queue.play_all<T: Plain, room>(edit self) {
  proved require @is_loaded()
  claim @is_ready()
  claim (@horizon, @width, @vacant) == (old @horizon, old @width, old @vacant)
  claim every entry: Entry<T> { @holds(entry) == (old self).holds(entry) }

  if @width > 0 { @best = tournament.play_all(edit @keys.items(), @width) }
  proof slots.same_slots(
    @keys.items(),
    @values.items(),
    (old @keys).items(),
    @values.items(),
    @width,
    @vacancies,
  )
}

// Puts another entry in place of the one that `peek` gave.
pub inline fn Queue.replace_best<T: Plain, room>(edit self, added: Entry<T>) {
  proved require @is_ready() and @has_best() and is_key(added.key) and added.key < after_all
  claim @is_ready() and @has_kept_the_rest(old self) and @holds(added)
  claim every entry: Entry<T> {
    if @holds(entry) { (old self).holds(entry) or identical(entry, added) }
  }

  @best =
    slots.replace_winner(edit @keys.items(), edit @values.items(), @width, @best, added, @vacancies)
}

pub inline fn Queue.remove_best<T: Plain, room>(edit self) {
  proved require @is_ready() and @has_best()
  claim @is_ready() and @has_kept_the_rest(old self)
  claim every entry: Entry<T> {
    if @holds(entry) { (old self).holds(entry) }
  }

  slot = spare_of(@best)
  @best =
    slots.remove_winner(edit @keys.items(), @values.items(), @width, @best, @vacant, @vacancies)
  (@vacant, @vacancies) = (slot, proof_only([slot] + @vacancies))
}

pub spec fn Queue.has_best<T: Plain, room>(self) -> Bool { @best < @horizon }

// Whether it still has every entry but the best of those that it had before.
pub spec fn Queue.has_kept_the_rest<T: Plain, room>(self, before: Queue<T, room>) -> Bool {
  @horizon == before.horizon and every entry: Entry<T> {
    if before.holds(entry) { @holds(entry) or before.is_best(entry) }
  }
}

// Forgets the entries from this key on, including any that are offered later.
pub inline fn Queue.forget_from<T: Plain, room>(edit self, key: Key) {
  proved require @is_loaded() and is_key(key)
  claim @is_loaded() and @horizon == min(old @horizon, key)
  claim every entry: Entry<T> { @holds(entry) == (old self).holds(entry) }

  @horizon = min(@horizon, key)
}

pub fn Queue.has_forgotten<T: Plain, room>(self) -> Bool { @horizon != after_all }

pub fn Queue.clear<T: Plain, room>(edit self) {
  claim @is_new()

  (@width, @vacant, @best, @horizon) = (0, 0, after_all, after_all)
  @vacancies = proof_only([])
}

// Frees some slots of a full queue, by growing if it can. The matches then have to be played again.
fn Queue.make_room<T: Plain, room>(edit self) {
  proved require @is_loaded()
  claim never panics except [slots.select_nth_is_wrong]
  claim @is_loaded() and @vacant != @width and @horizon <= old @horizon
  claim every entry: Entry<T> {
    if (old self).holds(entry) { @accounts_for(entry) }
  }

  claim every entry: Entry<T> {
    if @holds(entry) { (old self).holds(entry) }
  }

  // Nothing is forgotten until every slot that there's room for is in use.
  claim @horizon == old @horizon or old @width == room

  var kept = @width
  width = min(max(2 * @width, first_width), room)
  @keys.grow_to(2 * width, 0)
  @values.grow_to(width, @blank)
  proof slots.same_slots(
    @keys.items(),
    @values.items(),
    (old @keys).items(),
    (old @values).items(),
    @width,
    @vacancies,
  )
  if width > kept {
    slots.widen(edit @keys.items(), @values.items(), kept, width)
  } else {
    kept = width * 3 / 4
    worst = slots.keep_best(edit @keys.items(), edit @values.items(), width, kept)
    if worst < @horizon { @horizon = worst + key_step }
  }

  (@width, @vacant, @vacancies) = (width, kept, proof_only(range_list(kept, width)))
}
