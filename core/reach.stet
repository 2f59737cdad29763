// Finds the job that pays a wage for the fewest hours.
import ./key { keys_are_in_order_of_rank, standing }
import ./listing { Listing, group_of }
import ./pay { Rate, minutes_in_week, rates_are_in_one_order }
import ./query { Query, walk_trees }
import ./reader { Reader, Starts, Tree, Window }
import ./shape { place_across, is_arranged, is_below, is_in_subtree, remains_in, is_tree, is_under }
import ./tree { Node, is_left_of, offset_of }
import ./walk { is_yet_to_meet, node_after }

// A repeat is spotted if it's among this many different occupations that have listings.
const most_remembered = 4096

// The listing that was found, if any, and the reads that it took.
pub data Shortest { listing: Listing?, reads: Int }

// Of the listings that allow at least these minutes and pay the wage or more, finds the one that
// allows the fewest. If several tie, it's the one that a search would give first.
pub fn shortest_paying(
  listings: [Listing],
  wage: Rate,
  occupations: [u32],
  least: Int,
) -> Shortest {
  proved require is_arranged(listings)
  claim if result.listing is some(found) {
    counts(found, wage, least) and listings.has(found) and occupations.has(found.occupation)
  }

  claim every x in listings {
    if occupations.has(x.occupation) { is_settled(x, result.listing, wage, least) }
  }

  var advice = Advice { reader: Reader(listings), wage, occupations, least }
  walk_trees<most_remembered, Advice>(edit advice, occupations)
  Shortest { listing: advice.shortest, reads: advice.reader.reads }
}

type Advice {
  reader: Reader,
  wage: Rate,
  occupations: [u32],
  least: Int,
  shortest: Listing? = none,
}

Advice is Query {
  inline fn listings(self) -> [Listing] { @reader.listings }
  inline fn starts_of(edit self, batch: [u32]) -> Starts { @reader.starts_of(batch) }
  spec fn requested(self) -> [u32] { @occupations }

  spec fn is_right_so_far(self) -> Bool {
    if @shortest is some(found) {
      counts(found, @wage, @least)
        and @reader.listings.has(found)
        and @occupations.has(found.occupation)
    }
  }

  spec fn has_dealt_with(self, x: Listing) -> Bool { is_settled(x, @shortest, @wage, @least) }
  inline fn walk_tree(edit self, tree: Tree) {
    improve(edit @shortest, edit @reader, tree, @wage, @least)
  }
}

pub spec fn counts(x: Listing, wage: Rate, least: Int) -> Bool {
  x.most_minutes() >= least and pays(x, wage)
}

pub spec fn pays(x: Listing, wage: Rate) -> Bool {
  opaque

  x.rate().compare(wage) >= 0
}

// Whether x is known not to improve on the shortest so far.
pub spec fn is_settled(x: Listing, shortest: Listing?, wage: Rate, least: Int) -> Bool {
  not counts(x, wage, least) or (shortest is some(found) and place_across(found) <= place_across(x))
}

// The shortest is as it was, or is a better one from this tree.
spec fn is_improved(
  shortest: Listing?,
  before: Listing?,
  listings: [Listing],
  tree: Tree,
  wage: Rate,
  least: Int,
) -> Bool {
  shortest == before
    or (shortest is some(found)
      and counts(found, wage, least)
      and listings.has(found)
      and group_of(found) == tree.group
      and if before is some(other) { place_across(found) <= place_across(other) })
}

// In a fixed tree, this goes below at most two nodes on a level: the last with too few hours, and
// the first after it that pays enough. In a flexible one, it goes on past jobs that end too soon.
inline fn improve(
  edit shortest: Listing?,
  edit reader: Reader,
  tree: Tree,
  wage: Rate,
  least: Int,
) {
  proved require tree.is_in(reader.listings)
  claim is_improved(shortest, old shortest, reader.listings, tree, wage, least)
  claim every x in reader.listings {
    if group_of(x) == tree.group { is_settled(x, shortest, wage, least) }
  }

  spec items = reader.items(tree)
  proof shape.a_root_leads_to_its_group(reader.listings, tree.group)
  var node: Node = 1
  loop {
    decreases walk.steps_left(items, node)
    invariant is_improved(shortest, old shortest, reader.listings, tree, wage, least)
    invariant every x: Listing {
      if is_in_subtree(items, 1, x) {
        is_settled(x, shortest, wage, least) or is_yet_to_meet(items, node, x)
      }
    }

    proof walk.a_step_misses_nothing(items, node)
    proof walk.a_step_leaves_fewer(items, node)
    goes_below = reader.at(tree, offset_of(node)) is some(best)
      and improve_at(edit shortest, edit reader, tree, node, best, wage, least)
    node = if goes_below { 2 * node } else { node_after(node) else return }
  }
}

// Returns whether something under the node might improve on it further.
inline fn improve_at(
  edit shortest: Listing?,
  edit reader: Reader,
  tree: Tree,
  node: Node,
  best: Listing,
  wage: Rate,
  least: Int,
) -> Bool {
  proved require tree.is_in(reader.listings) and reader.items(tree).get(offset_of(node)) == best
  claim is_improved(shortest, old shortest, reader.listings, tree, wage, least)
  claim every x: Listing {
    if is_in_subtree(reader.items(tree), node, x) {
      is_settled(x, shortest, wage, least) or (result and is_under(reader.items(tree), node, x))
    }
  }

  spec items = reader.items(tree)
  window = Window { least, most: minutes_in_week }
  proof pay_falls_below(items, offset_of(node), wage)
  if best.rate().compare(wage) < 0 or not reader.may_reach(window, tree, node, best) {
    return false
  }

  if would_improve(shortest, best) {
    if window.has(best) { shortest = best }
  } else if reader.left_bound(tree, node) is some(bound) and not would_improve(shortest, bound) {
    return false
  }

  for offset in offset_of(node) + 1..offset_of(node + 1) {
    invariant every x: Listing {
      if is_in_subtree(items, node, x) {
        is_settled(x, shortest, wage, least) or remains_in(items, node, offset, x)
      }
    }

    listing = reader.at(tree, offset) else return false
    proof pay_falls_below(items, offset, wage)
    if listing.rate().compare(wage) < 0 { return false }
    if window.has(listing) and would_improve(shortest, listing) { shortest = listing }
  }

  true
}

inline fn would_improve(shortest: Listing?, listing: Listing) -> Bool {
  is_left_of(listing, shortest else return true)
}

proof fn pay_falls_below(tree: [Listing], offset: Int, wage: Rate) {
  require is_tree(tree), 0 <= offset < tree.size
  claim pays(tree[offset], wage) == (tree[offset].rate().compare(wage) >= 0)
  claim every x: Listing {
    if is_below(tree, offset, x) and pays(x, wage) { pays(tree[offset], wage) }
  }

  prove every x: Listing {
    if standing(tree[offset]) <= standing(x) and pays(x, wage) { pays(tree[offset], wage) }
  } by {
    keys_are_in_order_of_rank(x, tree[offset])
    rates_are_in_one_order(tree[offset].rate(), x.rate(), wage)
  }
}
