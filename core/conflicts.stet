// Finds a job whose listings disagree on its hours or its hourly rate.
import ./listing { Listing }
import ./radix { Scratch, split }

const piece_size = 4096
const short_piece_size = 64

// Returns the lowest such job, and leaves the listings in no useful order.
pub fn lowest(edit listings: [Listing], edit scratch: Scratch) -> u32? {
  var found: u32? = none
  split(
    edit listings,
    edit scratch,
    piece_size,
    each => each.job,
    (edit piece, edit _) => {
      if found is none { found = lowest_in_piece(piece) }
    },
  )

  found
}

// A piece that's longer than `piece_size` has only one job.
fn lowest_in_piece(piece: [Listing]) -> u32? {
  if piece.size > piece_size {
    if piece.all(each => agree(each, piece[0])) { none } else { piece[0].job }
  } else if piece.size > short_piece_size {
    lowest_by_hashing<4 * piece_size>(piece)
  } else {
    lowest_by_hashing<4 * short_piece_size>(piece)
  }
}

// Compares each listing with the first of its job, which it finds in a hash table.
fn lowest_by_hashing<entries>(piece: [Listing]) -> u32? {
  require piece.size <= piece_size, piece.size < entries

  // An entry is a position in the piece, or `piece_size` if it's free.
  var table = [u16(piece_size); entries], found: u32? = none
  for at, listing in piece {
    var entry = (Int(listing.job *% 0x9e37_79b1) * entries) >> 32
    var first = min(Int(table[entry]), at)
    while piece[first].job != listing.job {
      entry = (entry + 1) % entries
      first = min(Int(table[entry]), at)
    }

    table[entry] = u16(first)
    if not agree(listing, piece[first]) { found = min(found else listing.job, listing.job) }
  }

  found
}

inline fn agree(a: Listing, b: Listing) -> Bool {
  a.minutes == b.minutes and a.rate().compare(b.rate()) == 0
}
