// Laws that span several calls. This file is only here for its proofs, and users can't import it.
import ./bestpay { Board, MoreHours, NoSuchListing, Search, default_room }
import ./core/listing { Listing, fits, is_same_job, rank_of }
import ./core/pay { Rate, rates_are_in_one_order }
import ./core/reader { Reader }
import ./core/slots { select_nth_is_wrong }

// A listing's pay for one minute, as a fraction: the pay for some stretch of time, over the minutes
// that are worked in it at the job's most hours.
spec fn pay_per_minute(listing: Listing) -> (Int, Int) {
  pay = Int(listing.pay)
  weekly = Int(listing.most_minutes())
  match listing.per() {
    :hour => (pay, 60)
    :day(days) => (pay * days, weekly)
    :week => (pay, weekly)
    :fortnight => (pay, 2 * weekly)
    :half_month => (24 * pay, 52 * weekly)
    :month => (12 * pay, 52 * weekly)
    :year => (pay, 52 * weekly)
  }
}

spec fn pays_more(a: Listing, b: Listing) -> Bool {
  pay_per_minute(a).0 * pay_per_minute(b).1 > pay_per_minute(b).0 * pay_per_minute(a).1
}

pub proof fn rates_compare_exactly(a: Listing, b: Listing) {
  claim (a.rate().compare(b.rate()) > 0) == pays_more(a, b)
  claim (a.rate().compare(b.rate()) < 0) == pays_more(b, a)
}

pub proof fn a_wage_compares_exactly(listing: Listing, wage: u32) {
  (pay, minutes) = (pay_per_minute(listing).0, pay_per_minute(listing).1)

  claim (listing.rate().compare(Rate.hourly(wage)) >= 0) == (pay * 60 >= wage * minutes)
}

// The figure that a seeker is shown is never above the pay for an hour, or a whole unit below it.
pub proof fn shown_pay_is_rounded_down(listing: Listing) {
  (pay, minutes) = (pay_per_minute(listing).0, pay_per_minute(listing).1)
  shown = listing.rate().per_hour_rounded_down()

  claim shown * minutes <= pay * 60 < (shown + 1) * minutes
}

pub proof fn a_wage_is_shown_as_it_was_given(wage: u32) {
  claim Rate.hourly(wage).per_hour_rounded_down() == wage
}

pub proof fn shown_pay_never_rises_as_pay_falls(a: Rate, b: Rate) {
  claim if a.compare(b) >= 0 { a.per_hour_rounded_down() >= b.per_hour_rounded_down() }
}

pub proof fn better_pay_ranks_first(a: Listing, b: Listing) {
  claim if pays_more(a, b) { rank_of(a).is_before(rank_of(b)) }
  claim if rank_of(a).is_before(rank_of(b)) { not pays_more(b, a) }
}

// A size is only proved where it's used. These are the least room that a queue can have and those
// below it, one that isn't a power of two, the default, the largest and two above it.
pub fn search_with_any_room(board: Board, occupations: [u32], least: Duration, most: Duration) {
  try_room<0>(board, occupations, least, most)
  try_room<1>(board, occupations, least, most)
  try_room<2>(board, occupations, least, most)
  try_room<100>(board, occupations, least, most)
  try_room<default_room>(board, occupations, least, most)
  try_room<131_072>(board, occupations, least, most)
  try_room<140_000>(board, occupations, least, most)
  try_room<10_000_000>(board, occupations, least, most)
}

pub fn try_room<room>(board: Board, occupations: [u32], least: Duration, most: Duration) {
  _ = search_to_the_end<room>(board, occupations, least, most)
  search_for_a_while<room>(board, occupations, least, most, board.listings.size)
}

pub fn search_for_a_while<room>(
  board: Board,
  occupations: [u32],
  least: Duration,
  most: Duration,
  calls: Size,
) {
  claim never panics except [Reader.count, select_nth_is_wrong]

  var search = board.search_with_room<room>(occupations, least, most)
  for _ in 0..calls { _ = search.next() }
}

pub fn search_to_the_end<room>(
  board: Board,
  occupations: [u32],
  least: Duration,
  most: Duration,
) -> List<Listing> {
  // I'm shown every job in my occupations that fits my hours, and no other.
  claim every shown in result {
    board.listings.has(shown) and occupations.has(shown.occupation) and fits(shown, least, most)
  }

  claim every listing in board.listings {
    if occupations.has(listing.occupation) and fits(listing, least, most) {
      any shown in result { shown.job == listing.job }
    }
  }

  // Pay never rises as my list goes on, and I never see a job twice.
  claim every later in 0..result.size {
    every earlier in 0..later { may_follow(result[later], result[earlier]) }
  }

  var search = board.search_with_room<room>(occupations, least, most)
  found = read_all(edit search)
  prove every later in 0..found.size {
    every earlier in 0..later { may_follow(found[later], found[earlier]) }
  } by {
    ranks_may_follow(found[later], found[earlier])
  }

  found
}

// The extra hours that I'm told of bring a job at my wage to the top of my search, and no fewer
// would. If I'm told of none, no rise in my most would.
pub fn follow_the_advice(
  board: Board,
  wage: Rate,
  occupations: [u32],
  least: Duration,
  most: Duration,
  rise: Duration,
) -> (MoreHours?, Listing?) {
  require rise >= 0s
  claim if result.0 is some(more) and rise == more.extra and rise < (1 << 60) * 1us {
    reaches(result.1, wage)
  }

  claim if reaches(result.1, wage) { result.0 is some(more) and more.extra <= rise }

  advice = board.more_hours_for(wage, occupations, least, most)
  var search = board.search(occupations, least, most + rise)
  best = search.next()
  proof if advice is some(more) and best is some(found) {
    rates_are_in_one_order(found.rate(), more.listing.rate(), wage)
  }

  (advice, best)
}

// Once a job is amended, I'm shown it exactly when its new hours fit mine, whichever of its
// occupations I ask for, and only with its new hours and rate.
pub fn search_after_amending(
  edit board: Board,
  corrected: Listing,
  occupations: [u32],
  least: Duration,
  most: Duration,
) -> List<Listing> fails NoSuchListing {
  claim if succeeds {
    (any shown in result { shown.job == corrected.job })
      == (is_filed_under_any(old board, corrected.job, occupations)
        and fits(corrected, least, most))
  }

  claim if succeeds {
    every shown in result {
      if shown.job == corrected.job { is_same_job(shown, corrected) }
    }
  }

  _ = board.amend(corrected)
  prove every x in board.listings {
    if x.job == corrected.job { fits(x, least, most) == fits(corrected, least, most) }
  }

  search_to_the_end<default_room>(board, occupations, least, most)
}

// The advice names an amended job only if its new hours and rate count toward my wage. If they do,
// there is advice, and it names no job that's longer.
pub fn advise_after_amending(
  edit board: Board,
  corrected: Listing,
  wage: Rate,
  occupations: [u32],
  least: Duration,
  most: Duration,
) -> MoreHours? fails NoSuchListing {
  spec counts = is_filed_under_any(old board, corrected.job, occupations)
    and corrected.most_hours() >= least
    and corrected.rate().compare(wage) >= 0

  claim if succeeds and result is some(more) and more.listing.job == corrected.job {
    counts and is_same_job(more.listing, corrected)
  }

  claim if succeeds and counts {
    result is some(more) and more.listing.fewest_hours() <= corrected.fewest_hours()
  }

  _ = board.amend(corrected)
  prove every x in board.listings {
    if x.job == corrected.job {
      (x.rate().compare(wage) >= 0) == (corrected.rate().compare(wage) >= 0)
    }
  } by {
    rates_are_in_one_order(x.rate(), corrected.rate(), wage)
  }

  board.more_hours_for(wage, occupations, least, most)
}

spec fn is_filed_under_any(board: Board, job: u32, occupations: [u32]) -> Bool {
  any x in board.listings { x.job == job and occupations.has(x.occupation) }
}

spec fn reaches(best: Listing?, wage: Rate) -> Bool {
  best is some(found) and found.rate().compare(wage) >= 0
}

// Of two jobs that pay alike, the one with fewer hours comes first, and then the lower number.
spec fn may_follow(later: Listing, earlier: Listing) -> Bool {
  opaque

  later.job != earlier.job
    and not pays_more(later, earlier)
    and (pays_more(earlier, later)
      or (earlier.fewest_minutes(), earlier.job) < (later.fewest_minutes(), later.job))
}

proof fn ranks_may_follow(later: Listing, earlier: Listing) {
  require rank_of(earlier).is_before(rank_of(later))
  require later.job != earlier.job or is_same_job(later, earlier)
  claim may_follow(later, earlier)

  rates_compare_exactly(earlier, later)
}

fn read_all<room>(edit search: Search<room>) -> List<Listing> {
  claim every found in result { (old search).is_to_come(found) }
  claim every x: Listing {
    if (old search).is_to_come(x) {
      any found in result { is_same_job(found, x) }
    }
  }

  claim every later in 0..result.size {
    every earlier in 0..later { rank_of(result[earlier]).is_before(rank_of(result[later])) }
  }

  var found = List<Listing>()
  loop {
    invariant every x: Listing {
      if search.is_to_come(x) {
        (old search).is_to_come(x) and every each in found { rank_of(each).is_before(rank_of(x)) }
      }
    }

    invariant every x: Listing {
      if (old search).is_to_come(x) {
        search.is_to_come(x) or any each in found { is_same_job(each, x) }
      }
    }

    found.push(search.next() else return found)
  }
}
