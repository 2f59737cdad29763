// Sorts listings in the order that runs across a tree: by hours, and then by rank.
import ./key { standing }
import ./listing { Listing }
import ./pay { order_of }
import ./places { Keys, places_of }
import ./radix { Field, Piece, Scratch, all_come_before, are_alike, number_of }
import ./reorder
import ./shape { place_across }

const few = 32

pub spec fn is_sorted(listings: [Listing]) -> Bool {
  every j in 0..listings.size {
    every i in 0..j { place_across(listings[i]) <= place_across(listings[j]) }
  }
}

pub fn sort(edit listings: [Listing], edit scratch: Scratch) {
  claim is_permutation(listings, old listings) and is_sorted(listings)

  sort_by(edit listings, edit scratch, :hours)
}

// The listings are alike in the fields that count for more than this one.
spec fn is_next_field(listings: [Listing], field: Field) -> Bool {
  match field {
    :hours => true
    :pay => are_alike(listings, :hours)
    :job => are_alike(listings, :hours) and are_alike(listings, :pay)
    :group => false
  }
}

// allow(may-not-terminate): each call has a later field, or at most half its caller's range.
fn sort_by(edit listings: [Listing], edit scratch: Scratch, field: Field) {
  proved require is_next_field(listings, field)
  claim is_permutation(listings, old listings) and is_sorted(listings)

  var pieces = radix.spread(edit listings, edit scratch, few, field)
    else return finish(edit listings, edit scratch, field)
  while pieces.next(listings) is some(Piece { start, end, needs_spreading }) {
    invariant is_permutation(listings, old listings) and pieces.lie_in(listings)
    invariant is_sorted(listings[..pieces.done])

    spec before = listings
    if needs_spreading {
      sort_by(edit listings[start..end], edit scratch, field)
    } else {
      finish(edit listings[start..end], edit scratch, field)
    }

    proof radix.finishing_a_piece(listings, before, old listings, start, end, field)
    proof sorted_pieces_join(listings, start, end, field)
  }
}

// allow(may-not-terminate): see `sort_by`.
fn finish(edit piece: [Listing], edit scratch: Scratch, field: Field) {
  proved require is_next_field(piece, field) and (piece.size <= few or are_alike(piece, field))
  claim is_permutation(piece, old piece) and is_sorted(piece)

  if piece.size <= few { return sort_few(edit piece) }

  if field is not :job {
    sort_by(edit piece, edit scratch, if field is :hours { :pay } else { :job })
  }
}

fn sort_few(edit piece: [Listing]) {
  require piece.size <= few
  claim is_permutation(piece, old piece) and is_sorted(piece)

  if piece.size < 2 { return }
  var keys = Keys {}, given = [piece[0]; few]
  for at, listing in piece {
    invariant every i in 0..at {
      given[i] == piece[i]
        and keys.high[i] < Int.max_value()
        and keys.at(i) == sort_key(piece[i], i)
    }

    given[at] = listing

    // The key is the minutes, the pay, the job and the position, so the pay spans both halves.
    pay = Int.max_value() - order_of(listing.rate())
    keys.high[at] = (Int(listing.fewest_minutes()) << 48) + (pay >> 15)
    keys.low[at] = ((pay & 0x7fff) << 48) + (Int(listing.job) << 16) + at
  }

  places = places_of(keys, piece.size)
  for at in 0..piece.size {
    invariant every i in 0..at { piece[places[i]] == given[i] }

    piece[places[at]] = given[at]
  }

  proof reorder.moving_loses_nothing(old piece, piece, places[..piece.size])
  prove every j in 0..piece.size {
    every i in 0..piece.size {
      if places[i] < places[j] { place_across(given[i]) <= place_across(given[j]) }
    }
  } by {
    sort_keys_keep_order(given[i], i, given[j], j)
  }

  prove every j in 0..piece.size {
    every i in 0..j { place_across(piece[i]) <= place_across(piece[j]) }
  } by {
    prove places[..piece.size].has(i) and places[..piece.size].has(j)
  }
}

spec fn sort_key(listing: Listing, at: Int) -> Int {
  pay = Int.max_value() + number_of(listing, :pay)
  (((Int(listing.fewest_minutes()) << 48) + pay / 0x8000) << 64)
    + ((pay % 0x8000) << 48)
    + (Int(listing.job) << 16)
    + at
}

proof fn sort_keys_keep_order(a: Listing, a_at: Int, b: Listing, b_at: Int) {
  require 0 <= a_at < few, 0 <= b_at < few
  claim if sort_key(a, a_at) < sort_key(b, b_at) { place_across(a) <= place_across(b) }

  fields_make_the_order(a)
  fields_make_the_order(b)
}

proof fn fields_make_the_order(x: Listing) {
  claim standing(x)
    == ((number_of(x, :pay) - 1) << 64) + (Int(x.fewest_minutes()) << 49) + (Int(x.job) << 17)
}

proof fn sorted_pieces_join(listings: [Listing], start: Int, end: Int, field: Field) {
  require 0 <= start <= end <= listings.size, is_next_field(listings, field)
  require is_sorted(listings[..start]), is_sorted(listings[start..end])
  require all_come_before(listings[..start], listings[start..end], field)
  claim is_sorted(listings[..end])
}
