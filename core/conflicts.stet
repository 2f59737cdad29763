// Finds a job whose listings disagree on its hours or its hourly rate.
import sorted
import ./listing { Listing, is_same_job }
import ./radix { Scratch, split }

const piece_size = 4096
const fewest_to_hash = 64

pub spec fn are_none_in(listings: [Listing]) -> Bool {
  every a in listings {
    every b in listings { a.job != b.job or is_same_job(a, b) }
  }
}

// Returns the lowest such job, and leaves the listings in no useful order.
pub fn lowest(edit listings: [Listing], edit scratch: Scratch) -> u32? {
  var found: u32? = none
  split(
    edit listings,
    edit scratch,
    piece_size,
    each => each.job,
    (edit piece, edit _) => {
      if found is none { found = lowest_in_piece(edit piece) }
    },
  )

  found
}

fn lowest_in_piece(edit piece: [Listing]) -> u32? {
  if fewest_to_hash <= piece.size <= piece_size and is_cleared_by_hashing(piece) { return none }
  sorted.sort_unstable(edit piece, (a, b) => a.job < b.job)
  for at in 1..piece.size {
    (a, b) = (piece[at - 1], piece[at])
    if a.job == b.job and not agree(a, b) { return a.job }
  }

  none
}

const table_bits = 14

// Compares each listing with the first of its job, which it finds in a hash table. Returns false if
// they differ, or if the jobs' numbers collide so often that a sort would be quicker.
fn is_cleared_by_hashing(piece: [Listing]) -> Bool {
  require piece.size <= piece_size

  // An entry is a position in the piece, or `piece_size` if it's free.
  var table = [u16(piece_size); 1 << table_bits], collisions = 0
  for at, listing in piece {
    var entry = Int((listing.job *% 0x9e37_79b1) >> (32 - table_bits))
    var first = min(Int(table[entry]), at)
    while piece[first].job != listing.job {
      collisions += 1
      if collisions > 4 * piece.size { return false }
      entry = (entry + 1) % table.size
      first = min(Int(table[entry]), at)
    }

    table[entry] = u16(first)
    if not agree(listing, piece[first]) { return false }
  }

  true
}

inline fn agree(a: Listing, b: Listing) -> Bool {
  a.minutes == b.minutes and a.rate().compare(b.rate()) == 0
}
