// The listings that a search is about to read, from all of its trees.
//
// One queue holds the next listing of each node whose parent has been passed. Taking the best of
// them, and adding the one after it or else the node's children, gives the listings in order of
// rank.
import ./conflicts { keys_identify_jobs }
import ./cursor { Cursor, enter, points_into }
import ./filling { Filling }
import ./key { Key, before_all, standing }
import ./listing { Listing, group_of }
import ./query { Query, walk_trees }
import ./queue { Queue }
import ./reader { Reader, Starts, Tree, Window }
import ./shape { is_arranged, is_below, is_in_subtree, is_under, node_at, tree_of }
import ./slots { Entry, select_nth_is_wrong }
import ./tree { Node, node_size }
import ./walk { is_yet_to_meet, node_after }

pub type Frontier<room> {
  pub readonly reader: Reader,
  pub readonly occupations: [u32],
  pub readonly window: Window,
  waiting: Queue<Cursor, room>,
  filling: Filling = Filling(),

  // Every job up to this key has been returned, or lies outside the window.
  pub readonly passed: Key = before_all,
}
  claim keys_identify_jobs(@reader.listings)

pub spec fn Frontier.is_to_come<room>(self, x: Listing) -> Bool {
  is_filed(x, @reader.listings, @occupations) and @window.has(x) and standing(x) > @passed
}

pub spec fn is_filed(x: Listing, listings: [Listing], occupations: [u32]) -> Bool {
  listings.has(x) and occupations.has(x.occupation)
}

// Each listing that's to come can be reached from the queue, unless it's past the queue's horizon.
pub spec fn Frontier.is_sound<room>(self) -> Bool {
  @waiting.is_ready() and @has_sound_entries() and every x: Listing {
    if @is_to_come(x) { @covers(x) }
  }
}

spec fn Frontier.has_sound_entries<room>(self) -> Bool {
  every entry: Entry<Cursor> {
    if @waiting.holds(entry) {
      is_sound_entry(entry, @reader.listings, @occupations, @window)
    }
  }
}

spec fn Frontier.covers<room>(self, x: Listing) -> Bool { covers(@waiting, @reader.listings, x) }

spec fn covers<room>(queue: Queue<Cursor, room>, listings: [Listing], x: Listing) -> Bool {
  opaque

  standing(x) >= queue.horizon
    or any entry: Entry<Cursor> { queue.holds(entry) and leads_to(entry, listings, x) }
}

spec fn is_sound_entry(
  entry: Entry<Cursor>,
  listings: [Listing],
  occupations: [u32],
  window: Window,
) -> Bool {
  opaque

  listings.get(entry.value.start + entry.value.offset) is some(listing)
    and occupations.has(listing.occupation)
    and points_into(entry, listings, window, Tree {
      start: entry.value.start,
      group: group_of(listing),
    })
}

// An entry also stands for the other listings of its job, which have the same key.
spec fn leads_to(entry: Entry<Cursor>, listings: [Listing], x: Listing) -> Bool {
  opaque

  claim if result { entry.key <= standing(x) }
  claim if entry.key == standing(x) { result }

  entry.key == standing(x)
    or (entry.key < standing(x)
      and listings.get(entry.value.start + entry.value.offset) is some(listing)
      and is_below(tree_of(listings, group_of(listing)), entry.value.offset, x))
}

pub inline fn Frontier.new<room>(
  listings: [Listing],
  occupations: [u32],
  window: Window,
) -> Frontier<room> {
  proved require is_arranged(listings) and conflicts.are_none_in(listings)

  proof conflicts.no_conflicts_make_keys_identify_jobs(listings)
  waiting = Queue<Cursor, room>(Cursor { start: 0, offset: 0 })
  Frontier { reader: Reader(listings), occupations, window, waiting }
}

// Returns the best listing that's to come, and passes it.
pub inline fn Frontier.next<room>(edit self) -> Listing? {
  proved require @is_sound()
  claim never panics except [Reader.count, select_nth_is_wrong]
  claim @is_sound()
  claim if result is some(found) { (old self).is_to_come(found) and @passed == standing(found) }
  claim @passed >= old @passed
  claim every x: Listing {
    if (old self).is_to_come(x) { result is some(found) and standing(found) <= standing(x) }
  }

  loop {
    invariant @is_sound() and @passed >= old @passed
    invariant every x: Listing {
      if (old self).is_to_come(x) { standing(x) > @passed }
    }

    best = @waiting.peek() else {
      if not @waiting.has_forgotten() { return none }
      @fill_queue()
      continue
    }

    prove every x: Listing {
      if @covers(x) { best.key <= standing(x) }
    }

    listing = @reader.listing(best.value.start + best.value.offset)
    @advance(Tree { start: best.value.start, group: group_of(listing) }, best)

    // The listings of one job have the same key, so they come up one after another.
    if best.key <= @passed { continue }
    proof ties_fit_alike(@reader.listings, @window, listing)
    @passed = best.key
    if @window.has(listing) { return listing }
    @filling.pass_over(@window, listing, best.key)
  }
}

// Whether the queue has moved on from its best entry, and lost nothing that ranks after that.
spec fn Frontier.has_moved_on<room>(self, before: Frontier<room>, best: Entry<Cursor>) -> Bool {
  @waiting.is_ready() and @has_sound_entries() and every x: Listing {
    if before.covers(x) and @window.has(x) and standing(x) != best.key { @covers(x) }
  }
}

spec fn Frontier.starts_with<room>(self, best: Entry<Cursor>, tree: Tree) -> Bool {
  @waiting.is_ready()
    and @has_sound_entries()
    and @waiting.is_best(best)
    and points_into(best, @reader.listings, @window, tree)
    and @occupations.has(tree.occupation())
}

// Replaces the queue's best entry with the next listing of its node, or else with the children.
inline fn Frontier.advance<room>(edit self, tree: Tree, best: Entry<Cursor>) {
  proved require @starts_with(best, tree)
  claim @has_moved_on(old self, best)

  // By the end of a node, this has asked for both of its children.
  offset = best.value.offset
  @reader.prefetch(tree, 2 * offset + node_size)

  next = cursor.step(edit @reader, @window, tree, best)
    else return @descend(tree, offset / node_size + 1, proof_only(best))

  @replace_best(next, tree, proof_only(best))
}

fn Frontier.descend<room>(edit self, tree: Tree, parent: Node, _best: ProofOnly<Entry<Cursor>>) {
  spec items = (old @reader).items(tree)

  proved require @starts_with(_best, tree) and shape.first_of(parent) < items.size
  proved require every x: Listing {
    if is_below(items, _best.value.offset, x) and @window.has(x) and standing(x) != _best.key {
      is_under(items, parent, x)
    }
  }

  claim never panics except [Reader.count, select_nth_is_wrong]
  claim @has_moved_on(old self, _best)

  (left, right) = cursor.children_in_reach(edit @reader, @window, tree, parent)
  if left is some(best) {
    @replace_best(enter(edit @reader, @window, tree, 2 * parent, best), tree, proof_only(_best))
    if right is some(other) {
      @offer(enter(edit @reader, @window, tree, 2 * parent + 1, other), tree)
    }
  } else if right is some(best) {
    @replace_best(enter(edit @reader, @window, tree, 2 * parent + 1, best), tree, proof_only(_best))
  } else {
    proof about_an_entry(_best, @reader.listings, @occupations, @window, tree)
    @waiting.remove_best()
  }
}

inline fn Frontier.replace_best<room>(
  edit self,
  entry: Entry<Cursor>,
  tree: Tree,
  _best: ProofOnly<Entry<Cursor>>,
) {
  spec items = (old @reader).items(tree)

  proved require @starts_with(_best, tree) and points_into(entry, @reader.listings, @window, tree)
  claim @waiting.is_ready() and @has_sound_entries()
  claim every x: Listing {
    if is_below(items, entry.value.offset, x) { @covers(x) }
  }

  claim every x: Listing {
    if (old self).covers(x) {
      @covers(x) or standing(x) == _best.key or is_below(items, _best.value.offset, x)
    }
  }

  proof about_an_entry(entry, @reader.listings, @occupations, @window, tree)
  @waiting.replace_best(entry)
}

inline fn Frontier.offer<room>(edit self, entry: Entry<Cursor>, tree: Tree) {
  proved require @waiting.is_ready() and @has_sound_entries()
  proved require points_into(entry, @reader.listings, @window, tree)
    and @occupations.has(tree.occupation())
  claim @waiting.is_ready() and @has_sound_entries()
  claim every x: Listing {
    if (old self).covers(x) or is_below(@reader.items(tree), entry.value.offset, x) { @covers(x) }
  }

  @waiting.offer(entry)
  proof adding_an_entry(@waiting, old @waiting, @reader.listings, entry)
}

// Queues the topmost listings that haven't been passed. At first those are the roots. Later this
// recovers what the queue has forgotten.
pub fn Frontier.fill_queue<room>(edit self) {
  claim never panics except [Reader.count, select_nth_is_wrong]
  claim @is_sound()

  @filling = @filling.next(@waiting.horizon)
  @waiting.clear()
  walk_trees<room, Frontier<room>>(edit self, @occupations)
  @waiting.play_all()
}

Frontier<room> is Query {
  inline fn listings(self) -> [Listing] { @reader.listings }
  inline fn starts_of(edit self, batch: [u32]) -> Starts { @reader.starts_of(batch) }
  spec fn requested(self) -> [u32] { @occupations }
  spec fn is_right_so_far(self) -> Bool { @waiting.is_loaded() and @has_sound_entries() }
  spec fn has_dealt_with(self, x: Listing) -> Bool { not @is_to_come(x) or @covers(x) }
  inline fn walk_tree(edit self, tree: Tree) { @fill_from(tree) }
}

inline fn Frontier.fill_from<room>(edit self, tree: Tree) {
  proved require @waiting.is_loaded() and @has_sound_entries()
  proved require tree.is_in(@reader.listings) and @occupations.has(tree.occupation())
  claim @waiting.is_loaded() and @has_sound_entries()
  claim every x: Listing {
    if (old self).covers(x) or (@is_to_come(x) and group_of(x) == tree.group) { @covers(x) }
  }

  spec items = @reader.items(tree)
  proof shape.a_root_leads_to_its_group(@reader.listings, tree.group)

  // Once a node is found missing, later ones aren't looked for.
  var missing = Int.max_value(), node: Node = 1
  loop {
    decreases walk.steps_left(items, node)
    invariant @waiting.is_loaded()
      and @has_sound_entries()
      and shape.first_of(missing) >= items.size
    invariant shape.first_of(node / 2) <= items.size
    invariant every x: Listing {
      if (old self).covers(x) { @covers(x) }
    }

    invariant every x: Listing {
      if is_in_subtree(items, 1, x) and @window.has(x) and standing(x) > @passed {
        @covers(x) or is_yet_to_meet(items, node, x)
      }
    }

    proof walk.a_step_misses_nothing(items, node)
    proof walk.a_step_leaves_fewer(items, node)
    progress = if node < missing {
      cursor.progress_in(edit @reader, @window, tree, node, @passed)
    } else {
      :missing
    }

    if progress is :missing { missing = min(missing, node) }
    goes_below = match progress {
      :missing | :finished => false
      :below_the_node => true
      :at(entry, listing) => not @load_from_node(tree, entry, listing)
    }

    node = if goes_below { 2 * node } else { node_after(node) else return }
  }
}

// Queues the entry that the filling chooses from this one's node. Returns false if it chooses none.
inline fn Frontier.load_from_node<room>(
  edit self,
  tree: Tree,
  entry: Entry<Cursor>,
  listing: Listing,
) -> Bool {
  spec items = (old @reader).items(tree)

  proved require @waiting.is_loaded() and @has_sound_entries()
  proved require points_into(entry, @reader.listings, @window, tree)
    and @occupations.has(tree.occupation())
    and items.get(entry.value.offset) == listing
  claim @waiting.is_loaded() and @has_sound_entries()
  claim every x: Listing {
    if (old self).covers(x) { @covers(x) }
  }

  claim every x: Listing {
    if is_below(items, entry.value.offset, x) and @window.has(x) {
      if result { @covers(x) } else { is_under(items, node_at(entry.value.offset), x) }
    }
  }

  chosen =
    @filling.choose(edit @waiting, edit @reader, @window, tree, entry, listing) else return false
  proof about_an_entry(chosen, @reader.listings, @occupations, @window, tree)
  spec before = @waiting
  @waiting.load(chosen)
  proof adding_an_entry(@waiting, before, @reader.listings, chosen)
  true
}

proof fn ties_fit_alike(listings: [Listing], window: Window, listing: Listing) {
  require keys_identify_jobs(listings), listings.has(listing)
  claim every x: Listing {
    if listings.has(x) and standing(x) == standing(listing) { window.has(x) == window.has(listing) }
  }
}

proof fn about_an_entry(
  entry: Entry<Cursor>,
  listings: [Listing],
  occupations: [u32],
  window: Window,
  tree: Tree,
) {
  items = tree_of(listings, tree.group)

  require is_arranged(listings),
    points_into(entry, listings, window, tree),
    occupations.has(tree.occupation())

  claim is_sound_entry(entry, listings, occupations, window)
  claim every x: Listing {
    leads_to(entry, listings, x)
      == (entry.key == standing(x) or is_below(items, entry.value.offset, x))
  }
}

proof fn adding_an_entry<room>(
  queue: Queue<Cursor, room>,
  before: Queue<Cursor, room>,
  listings: [Listing],
  added: Entry<Cursor>,
) {
  require queue.has_added(before, added), key.is_key(queue.horizon)
  claim every x: Listing {
    if covers(before, listings, x) or leads_to(added, listings, x) { covers(queue, listings, x) }
  }
}
