// Sorts listings in the order that runs across a tree: by hours, and then by rank.
import ./listing { Listing }
import ./pay { order_of }
import ./radix { Scratch, split }

const few = 16

pub fn sort(edit listings: [Listing], edit scratch: Scratch) {
  split(edit listings, edit scratch, few, each => each.minutes, sort_by_pay)
}

// A piece that's more than a few listings has the same hours throughout.
fn sort_by_pay(edit piece: [Listing], edit scratch: Scratch) {
  split(edit piece, edit scratch, few, each => -order_of(each.rate()), sort_by_job)
}

// And here it has the same pay too.
fn sort_by_job(edit piece: [Listing], edit scratch: Scratch) {
  split(
    edit piece,
    edit scratch,
    few,
    each => each.job,
    (edit rest, edit _) => {
      if rest.size <= few { sort_few(edit rest) }
    },
  )
}

// Each listing's place is the number of keys below its own, which takes no branch to count.
fn sort_few(edit piece: [Listing]) {
  require piece.size <= few

  if piece.size < 2 { return }
  var keys = [i128(0); few], unsorted = [piece[0]; few]
  for at, listing in piece {
    unsorted[at] = listing
    pay = Int.max_value() - order_of(listing.rate())
    keys[at] =
      (i128(listing.minutes) << 112) | (i128(pay) << 48) | i128((Int(listing.job) << 16) + at)
  }

  for at in 0..piece.size {
    var place = 0
    for other in 0..piece.size { place += Int(keys[other] < keys[at]) }
    piece[place] = unsorted[at]
  }
}
