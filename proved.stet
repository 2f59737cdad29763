// Laws that span several calls. This file is only here for its proofs, and users can't import it.
import ./bestpay { Board }
import ./core/listing { Listing, rank_of }
import ./core/pay { Rate }

// A listing's pay for one minute, as a fraction: the pay for some stretch of time, over the minutes
// that are worked in it.
spec fn pay_per_minute(listing: Listing) -> (Int, Int) {
  pay = Int(listing.pay)
  weekly = Int(listing.minutes)
  match listing.per {
    :hour => (pay, 60)
    :day(days) => (pay * days, weekly)
    :week => (pay, weekly)
    :fortnight => (pay, 2 * weekly)
    :half_month => (24 * pay, 52 * weekly)
    :month => (12 * pay, 52 * weekly)
    :year => (pay, 52 * weekly)
  }
}

spec fn pays_more(a: Listing, b: Listing) -> Bool {
  pay_per_minute(a).0 * pay_per_minute(b).1 > pay_per_minute(b).0 * pay_per_minute(a).1
}

pub proof fn rates_compare_exactly(a: Listing, b: Listing) {
  claim (a.rate().compare(b.rate()) > 0) == pays_more(a, b)
  claim (a.rate().compare(b.rate()) < 0) == pays_more(b, a)
}

pub proof fn a_wage_compares_exactly(listing: Listing, wage: u32) {
  (pay, minutes) = (pay_per_minute(listing).0, pay_per_minute(listing).1)

  claim (listing.rate().compare(Rate.hourly(wage)) >= 0) == (pay * 60 >= wage * minutes)
}

// The figure that a seeker is shown is never above the pay for an hour, or a whole unit below it.
pub proof fn shown_pay_is_rounded_down(listing: Listing) {
  (pay, minutes) = (pay_per_minute(listing).0, pay_per_minute(listing).1)
  shown = listing.rate().per_hour_rounded_down()

  claim shown * minutes <= pay * 60 < (shown + 1) * minutes
}

pub proof fn a_wage_is_shown_as_it_was_given(wage: u32) {
  claim Rate.hourly(wage).per_hour_rounded_down() == wage
}

pub proof fn shown_pay_never_rises_as_pay_falls(a: Rate, b: Rate) {
  claim if a.compare(b) >= 0 { a.per_hour_rounded_down() >= b.per_hour_rounded_down() }
}

pub proof fn better_pay_ranks_first(a: Listing, b: Listing) {
  claim if pays_more(a, b) { rank_of(a).is_before(rank_of(b)) }
  claim if rank_of(a).is_before(rank_of(b)) { not pays_more(b, a) }
}

// Whatever the board, a search keeps to its hours, and each job ranks after the one before it.
pub fn search_to_the_end(
  board: Board,
  occupations: [u32],
  least: Duration,
  most: Duration,
) -> List<Listing> {
  claim every listing in result { least <= listing.hours() <= most }
  claim every at in 1..result.size { rank_of(result[at - 1]).is_before(rank_of(result[at])) }

  var search = board.search(occupations, least, most), found = List<Listing>()
  loop {
    invariant if found.last() is some(last) { search.has_just_passed(last) }

    found.push(search.next() else return found)
  }
}
