// Puts a corrected listing among arranged ones, and arranges again each occupation that it changes.
import ./conflicts
import ./listing { Listing, filed_under }
import ./occupations
import ./radix { Scratch }

// A listing of this job in this occupation, if there is one.
pub fn find(listings: [Listing], job: u32, occupation: u32) -> Listing? {
  (start, end) = stretch_of(listings, occupation)
  listings[start..end].first_where(each => each.job == job)
}

// There's no index by job, so this has to look at every listing to find the job's other ones.
pub fn apply(edit listings: [Listing], corrected: Listing) {
  var scratch = Scratch(), done = 0
  while listings[done..].find_where(each => is_replaced(each, corrected)) is some(ahead) {
    (start, end) = stretch_of(listings, listings[done + ahead].occupation)
    amend_occupation(edit listings[start..end], corrected, edit scratch)
    done = end
  }
}

// A listing may move between the occupation's two trees, which changes the shape of both.
fn amend_occupation(edit stretch: [Listing], corrected: Listing, edit scratch: Scratch) {
  for at in 0..stretch.size {
    if is_replaced(stretch[at], corrected) {
      stretch[at] = filed_under(corrected, stretch[at].occupation)
    }
  }

  occupations.arrange(edit stretch, edit scratch)
}

// A search would return a job twice if its listings disagreed, so they have to change together.
inline fn is_replaced(listing: Listing, corrected: Listing) -> Bool {
  listing.job == corrected.job
    and (listing.occupation == corrected.occupation or not conflicts.agree(listing, corrected))
}

// Where an occupation's listings start and end.
fn stretch_of(listings: [Listing], occupation: u32) -> (Size, Size) {
  (
    listings.partition_point(each => each.occupation < occupation),
    listings.partition_point(each => each.occupation <= occupation),
  )
}
