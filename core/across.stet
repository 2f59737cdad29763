// Sorts listings in the order that runs across a tree: by hours, and then by rank.
import ./listing { Listing }
import ./pay { order_of }
import ./places { Keys, places_of }
import ./radix { Scratch, split }

const few = 32

pub fn sort(edit listings: [Listing], edit scratch: Scratch) {
  split(edit listings, edit scratch, few, each => each.minutes, sort_by_pay)
}

// A piece that's more than a few listings has the same hours throughout.
fn sort_by_pay(edit piece: [Listing], edit scratch: Scratch) {
  split(edit piece, edit scratch, few, each => -order_of(each.rate()), sort_by_job)
}

// And here it has the same pay too.
fn sort_by_job(edit piece: [Listing], edit scratch: Scratch) {
  split(
    edit piece,
    edit scratch,
    few,
    each => each.job,
    (edit rest, edit _) => {
      if rest.size <= few { sort_few(edit rest) }
    },
  )
}

fn sort_few(edit piece: [Listing]) {
  require piece.size <= few

  if piece.size < 2 { return }
  var keys = Keys {}, given = [piece[0]; few]
  for at, listing in piece {
    given[at] = listing

    // The key is the minutes, the pay, the job and the position, so the pay spans both halves.
    pay = Int.max_value() - order_of(listing.rate())
    keys.high[at] = (Int(listing.minutes) << 48) + (pay >> 15)
    keys.low[at] = ((pay & 0x7fff) << 48) + (Int(listing.job) << 16) + at
  }

  places = places_of(keys, piece.size)
  for at in 0..piece.size { piece[places[at]] = given[at] }
}
