// Takes a query through each tree of the occupations that it asks for.
import ./listing { Listing, group_of }
import ./reader { Starts, Tree, batch_size }
import ./seen { Seen }

// A search that's filling its queue, or advice that's looking for the shortest job. This is a trait
// and not a closure so that the loop's proof can say what the query has done so far.
pub trait Query {
  listings(self) -> [Listing]
  spec requested(self) -> [u32]

  // Whether all that it has found so far is right.
  spec is_right_so_far(self) -> Bool

  // Whether it has done all that it needs to about this listing.
  spec has_dealt_with(self, x: Listing) -> Bool

  // Finds a batch of occupations with the query's own reader, which counts the reads.
  starts_of(edit self, batch: [u32]) -> Starts
    require batch.size <= batch_size

  walk_tree(edit self, tree: Tree)
    proved require @is_right_so_far()
    proved require tree.is_in(@listings()) and @requested().has(tree.occupation())
    claim @is_right_so_far()
    claim every x in @listings() {
      if (old self).has_dealt_with(x) or group_of(x) == tree.group { @has_dealt_with(x) }
    }
}

// A tree that was walked twice would be read twice, all the way down. So this skips a repeated
// occupation, if it's among the first `room` different ones that have listings.
pub inline fn walk_trees<room, Q: Query>(edit query: Q, occupations: [u32]) {
  proved require query.is_right_so_far() and occupations == query.requested()
  claim query.is_right_so_far() and has_walked(query, occupations)

  var walked = Seen<room>(occupations.size), done = 0
  while done < occupations.size {
    invariant 0 <= done <= occupations.size
    invariant query.is_right_so_far() and has_walked(query, occupations[..done])

    batch = occupations[done..].first_items(batch_size)
    starts = query.starts_of(batch)
    for at, occupation in batch {
      invariant query.is_right_so_far() and has_walked(query, occupations[..done + at])
      invariant every each: u32 {
        if walked.holds(each) { occupations[..done + at].has(each) }
      }

      if walked.has(occupation) { continue }
      if starts.has_listings(at, occupation, query.listings()) { walked.add(occupation) }
      query.walk_tree(starts.fixed_tree(at, occupation))
      if starts.flexible_tree(at, occupation) is some(tree) { query.walk_tree(tree) }
    }

    done += batch.size
  }
}

spec fn has_walked<Q: Query>(query: Q, occupations: [u32]) -> Bool {
  every x in query.listings() {
    if occupations.has(x.occupation) { query.has_dealt_with(x) }
  }
}
