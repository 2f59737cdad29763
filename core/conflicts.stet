// Finds a job whose listings disagree on either end of its hours, or on its hourly rate.
import ./key { standing }
import ./listing { Listing, is_same_job }
import ./radix { Piece, Scratch, all_come_before }

const piece_size = 4096
const fewest_to_hash = 64

pub spec fn conflict(a: Listing, b: Listing) -> Bool {
  opaque

  claim if result { a.job == b.job }

  a.job == b.job and not is_same_job(a, b)
}

pub spec fn are_none_in(listings: [Listing]) -> Bool {
  every a in listings {
    every b in listings { not conflict(a, b) }
  }
}

// A key leaves out a job's most hours, so it only stands for one job if there are no conflicts.
pub spec fn keys_identify_jobs(listings: [Listing]) -> Bool {
  opaque

  every a in listings {
    every b in listings {
      if standing(a) == standing(b) { is_same_job(a, b) }
    }
  }
}

pub proof fn no_conflicts_make_keys_identify_jobs(listings: [Listing]) {
  require are_none_in(listings)
  claim keys_identify_jobs(listings)

  // Listings with one key have one job number, so they'd conflict if their most hours differed.
  prove every a in listings {
    every b in listings {
      if standing(a) == standing(b) { is_same_job(a, b) }
    }
  }
}

// Whether this is the lowest job whose listings conflict, or none if there's no such job.
pub spec fn is_lowest(job: u32?, listings: [Listing]) -> Bool {
  (if job is some(found) {
    any a in listings {
      any b in listings { a.job == found and conflict(a, b) }
    }
  })
    and every a in listings {
      every b in listings {
        if conflict(a, b) { job is some(found) and found <= a.job }
      }
    }
}

// Returns the lowest such job, and leaves the listings in no useful order.
// allow(may-not-terminate): each call has fewer listings than its caller.
pub fn lowest(edit listings: [Listing], edit scratch: Scratch) -> u32? {
  claim is_permutation(listings, old listings) and is_lowest(result, listings)

  can_hash = fewest_to_hash <= listings.size <= piece_size
  if can_hash and is_cleared_by_hashing(listings) { return none }
  few = if listings.size > piece_size { piece_size } else { fewest_to_hash - 1 }
  var pieces =
    radix.spread(edit listings, edit scratch, few, :job) else return lowest_in_piece(edit listings)
  while pieces.next(listings) is some(Piece { start, end, .. }) {
    invariant is_permutation(listings, old listings) and pieces.lie_in(listings)
    invariant are_none_in(listings[..pieces.done])

    spec before = listings
    found = lowest(edit listings[start..end], edit scratch)
    proof radix.finishing_a_piece(listings, before, old listings, start, end, :job)
    proof pieces_share_no_job(listings, start, end, found)
    if found is not none { return found }
  }

  none
}

proof fn pieces_share_no_job(listings: [Listing], start: Int, end: Int, found: u32?) {
  require 0 <= start <= end <= listings.size
  require are_none_in(listings[..start]), is_lowest(found, listings[start..end])
  require all_come_before(listings[..start], listings[start..end], :job)
  require all_come_before(listings[..end], listings[end..], :job)
  claim if found is none { are_none_in(listings[..end]) } else { is_lowest(found, listings) }
}

fn lowest_in_piece(edit piece: [Listing]) -> u32? {
  claim is_permutation(piece, old piece) and is_lowest(result, piece)

  radix.sort_piece(edit piece, :job)
  var found: u32? = none
  for at in 1..piece.size {
    (a, b) = (piece[at - 1], piece[at])
    proof one_more_listing(piece[..at], b, found)
    if found is none and a.job == b.job and not agree(a, b) { found = a.job }
  }

  found
}

proof fn one_more_listing(listings: [Listing], next: Listing, found: u32?) {
  last = listings[listings.size - 1]

  require listings.size > 0,
    is_lowest(found, listings),
    every x in listings { x.job <= last.job <= next.job }

  claim is_lowest(
    if found is none and conflict(last, next) { some(next.job) } else { found },
    listings + [next],
  )

  prove every x in listings {
    if conflict(x, next) or conflict(next, x) { conflict(x, last) or conflict(last, next) }
  }
}

const table_bits = 14
const table_size = 1 << table_bits

// Compares each listing with the first of its job, which it finds in a hash table. Returns false if
// they differ, or if the jobs' numbers collide so often that a sort would be quicker.
fn is_cleared_by_hashing(piece: [Listing]) -> Bool {
  require piece.size <= piece_size
  claim if result { are_none_in(piece) }

  // An entry is a position in the piece, or `piece_size` if it's free.
  var table = [u16(piece_size); table_size], collisions = 0
  spec var last_probes = List<Int>()
  for at, listing in piece {
    invariant every entry in table { entry < at or entry == piece_size }
    invariant last_probes.size == at
    invariant every i, probe in last_probes { is_found_at(table, piece, piece[i], probe) }

    var probe = hash(listing.job)
    var first = min(Int(table[probe % table_size]), at)
    while piece[first].job != listing.job {
      invariant probe >= hash(listing.job) and first == min(Int(table[probe % table_size]), at)
      invariant has_passed_other_jobs(table, piece, listing.job, probe)

      collisions += 1
      if collisions > 4 * piece.size { return false }
      probe += 1
      first = min(Int(table[probe % table_size]), at)
    }

    table[probe % table_size] = u16(first)
    if not agree(listing, piece[first]) { return false }

    spec last_probes = last_probes + [probe]
  }

  prove every j in 0..piece.size {
    every i in 0..piece.size { not conflict(piece[i], piece[j]) }
  } by {
    if piece[i].job == piece[j].job and probed(table, piece, last_probes[i]) is some(first) {
      agreeing_with_a_third(piece[i], piece[j], first)
    }
  }

  true
}

proof fn agreeing_with_a_third(a: Listing, b: Listing, third: Listing) {
  require a.job == third.job, not conflict(a, third), not conflict(b, third)
  claim not conflict(a, b)

  key.keys_are_in_order_of_rank(a, third)
  key.keys_are_in_order_of_rank(b, third)
  key.keys_are_in_order_of_rank(a, b)
}

inline fn hash(job: u32) -> Int { Int((job *% 0x9e37_79b1) >> (32 - table_bits)) }

spec fn probed(table: [u16], piece: [Listing], probe: Int) -> Listing? {
  piece.get(try table.get(probe % table_size))
}

spec fn has_passed_other_jobs(table: [u16], piece: [Listing], job: u32, end: Int) -> Bool {
  every probe in hash(job)..end {
    probed(table, piece, probe) is some(other) and other.job != job
  }
}

// Looking up the listing's job ends at this probe, which finds a listing that agrees with it.
spec fn is_found_at(table: [u16], piece: [Listing], listing: Listing, probe: Int) -> Bool {
  probe >= hash(listing.job)
    and has_passed_other_jobs(table, piece, listing.job, probe)
    and probed(table, piece, probe) is some(first)
    and first.job == listing.job
    and not conflict(listing, first)
}

pub inline fn agree(a: Listing, b: Listing) -> Bool {
  claim if a.job == b.job { result == not conflict(a, b) }

  a.fewest_minutes() == b.fewest_minutes()
    and a.most_minutes() == b.most_minutes()
    and a.rate().compare(b.rate()) == 0
}
