// Puts a corrected listing among arranged ones, and arranges again each occupation that it changes.
part proofs/amendment

import ./conflicts { are_none_in, conflict }
import ./listing { Listing, filed_under, is_same_job }
import ./occupations
import ./radix { Scratch }
import ./shape { is_arranged }

pub spec fn is_filed_alike(a: Listing, b: Listing) -> Bool {
  a.job == b.job and a.occupation == b.occupation
}

// They have the same jobs under the same occupations.
pub spec fn are_filed_alike(first: [Listing], second: [Listing]) -> Bool {
  (every a in first {
    any b in second { is_filed_alike(a, b) }
  })
    and every b in second {
      any a in first { is_filed_alike(a, b) }
    }
}

// What an amendment makes of each listing.
pub spec fn amended(listing: Listing, corrected: Listing) -> Listing {
  opaque

  claim is_filed_alike(result, listing)

  if is_filed_alike(listing, corrected) { return corrected }
  if conflict(listing, corrected) { filed_under(corrected, listing.occupation) } else { listing }
}

pub spec fn all_amended(listings: [Listing], corrected: Listing) -> [Listing] {
  listings.map(each => amended(each, corrected))
}

// A listing of this job in this occupation, if there is one.
pub fn find(listings: [Listing], job: u32, occupation: u32) -> Listing? {
  proved require is_arranged(listings)
  claim if result is some(found) {
    listings.has(found) and found.job == job and found.occupation == occupation
  } else {
    every x in listings { x.job != job or x.occupation != occupation }
  }

  (start, end) = stretch_of(listings, occupation)
  listings[start..end].first_where(each => each.job == job)
}

// There's no index by job, so this has to look at every listing to find the job's other ones.
pub fn apply(edit listings: [Listing], corrected: Listing) {
  proved require is_arranged(listings) and are_none_in(listings)
  claim is_permutation(listings, all_amended(old listings, corrected))
  claim is_arranged(listings) and are_none_in(listings)

  var scratch = Scratch(), done = 0
  while listings[done..].find_where(each => is_replaced(each, corrected)) is some(ahead) {
    invariant is_amended_up_to(listings, old listings, corrected, done)
    decreases listings.size - done

    spec before = listings
    (start, end) = stretch_of(listings, listings[done + ahead].occupation)
    amend_occupation(edit listings[start..end], corrected, edit scratch)
    proof amending_an_occupation(listings, before, old listings, corrected, done, start, end)
    done = end
  }

  proof the_rest_stay(listings, old listings, corrected, done)
  proof amending_makes_no_conflict(listings, old listings, corrected)
}

// The occupations before `done` have been amended, and the rest are as they were given.
spec fn is_amended_up_to(
  listings: [Listing],
  given: [Listing],
  corrected: Listing,
  done: Int,
) -> Bool {
  0 <= done <= listings.size == given.size
    and is_arranged(listings)
    and is_permutation(listings[..done], all_amended(given[..done], corrected))
    and listings[done..] == given[done..]
    and (done == 0
      or done == listings.size
      or listings[done - 1].occupation < listings[done].occupation)
}

// A listing may move between the occupation's two trees, which changes the shape of both.
fn amend_occupation(edit stretch: [Listing], corrected: Listing, edit scratch: Scratch) {
  claim is_permutation(stretch, all_amended(old stretch, corrected)) and is_arranged(stretch)

  for at in 0..stretch.size {
    if is_replaced(stretch[at], corrected) {
      stretch[at] = filed_under(corrected, stretch[at].occupation)
    }
  }

  prove stretch == all_amended(old stretch, corrected)
  occupations.arrange(edit stretch, edit scratch)
}

// A search would return a job twice if its listings disagreed, so they have to change together.
inline fn is_replaced(listing: Listing, corrected: Listing) -> Bool {
  claim amended(listing, corrected)
    == if result { filed_under(corrected, listing.occupation) } else { listing }

  listing.job == corrected.job
    and (listing.occupation == corrected.occupation or not conflicts.agree(listing, corrected))
}

// Where an occupation's listings start and end.
fn stretch_of(listings: [Listing], occupation: u32) -> (Size, Size) {
  proved require is_arranged(listings)
  claim is_stretch_of(listings, occupation, result.0, result.1)

  (
    listings.partition_point(each => each.occupation < occupation),
    listings.partition_point(each => each.occupation <= occupation),
  )
}

spec fn is_stretch_of(listings: [Listing], occupation: u32, start: Int, end: Int) -> Bool {
  0 <= start <= end <= listings.size and every at, x in listings {
    (x.occupation < occupation) == (at < start) and (x.occupation > occupation) == (at >= end)
  }
}
