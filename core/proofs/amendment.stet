part of amendment

proof fn amending_an_occupation(
  listings: [Listing],
  before: [Listing],
  given: [Listing],
  corrected: Listing,
  done: Int,
  start: Int,
  end: Int,
) {
  require done <= start < end <= before.size == listings.size
  require is_amended_up_to(before, given, corrected, done)
  require is_stretch_of(before, before[start].occupation, start, end)
  require every at in done..start { amended(before[at], corrected) == before[at] }
  require listings[..start] == before[..start], listings[end..] == before[end..]
  require is_permutation(listings[start..end], all_amended(before[start..end], corrected))
  require is_arranged(listings[start..end])
  claim is_amended_up_to(listings, given, corrected, end)

  replacing_a_stretch(listings, before, before[start].occupation, start, end)
  prove all_amended(given[done..start], corrected) == listings[done..start]
  prove given[..end] == given[..done] + given[done..start] + before[start..end]
  prove listings[..end] == before[..done] + listings[done..start] + listings[start..end]
}

proof fn replacing_a_stretch(
  listings: [Listing],
  before: [Listing],
  occupation: u32,
  start: Int,
  end: Int,
) {
  require is_arranged(before), is_stretch_of(before, occupation, start, end)
  require listings.size == before.size,
    listings[..start] == before[..start],
    listings[end..] == before[end..]
  require is_arranged(listings[start..end]),
    every x in listings[start..end] { x.occupation == occupation }
  claim is_arranged(listings) and is_stretch_of(listings, occupation, start, end)

  occupations.arranged_pieces_split(before, start)
  occupations.arranged_pieces_split(before, end)
  occupations.arranged_pieces_join(listings, start, end)
  occupations.arranged_pieces_join(listings, end, listings.size)
}

proof fn the_rest_stay(listings: [Listing], given: [Listing], corrected: Listing, done: Int) {
  require is_amended_up_to(listings, given, corrected, done)
  require every x in listings[done..] { amended(x, corrected) == x }
  claim is_permutation(listings, all_amended(given, corrected))

  prove all_amended(given[done..], corrected) == listings[done..]
}

proof fn amending_one(listing: Listing, corrected: Listing) {
  claim if listing.job == corrected.job {
    is_same_job(amended(listing, corrected), corrected)
  } else {
    amended(listing, corrected) == listing
  }
}

proof fn amending_makes_no_conflict(listings: [Listing], given: [Listing], corrected: Listing) {
  require are_none_in(given), is_permutation(listings, all_amended(given, corrected))
  claim are_none_in(listings)

  // The job's listings all agree with the corrected one, and so with each other.
  prove every a in given {
    every b in given { not conflict(amended(a, corrected), amended(b, corrected)) }
  }
}

pub proof fn only_the_job_changes(listings: [Listing], given: [Listing], corrected: Listing) {
  require is_permutation(listings, all_amended(given, corrected))
  claim listings.size == given.size and are_filed_alike(listings, given)
  claim if any x in given { is_filed_alike(x, corrected) } { listings.has(corrected) }
  claim every x in listings {
    if x.job == corrected.job { is_same_job(x, corrected) }
  }

  claim every x: Listing {
    if x.job != corrected.job { listings.count_of(x) == given.count_of(x) }
  }

  prove every x: Listing {
    if x.job != corrected.job { listings.count_of(x) == given.count_of(x) }
  } by {
    others_keep_their_count(given, corrected, x)
  }
}

proof fn others_keep_their_count(given: [Listing], corrected: Listing, x: Listing) {
  decreases given.size
  claim if x.job != corrected.job {
    all_amended(given, corrected).count_of(x) == given.count_of(x)
  }

  last = given.last() else return
  amending_one(last, corrected)
  others_keep_their_count(given[..given.size - 1], corrected, x)
}
