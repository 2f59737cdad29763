// Laws that span several calls. This file is only here for its proofs, and users can't import it.
import ./core/listing { Listing, Rank, rank_of }
import ./core/pay { Rate }

// A listing's pay for one minute, as a fraction: the pay for some stretch of time, over the minutes
// that are worked in it.
spec fn pay_per_minute(listing: Listing) -> (Int, Int) {
  pay = Int(listing.pay)
  weekly = Int(listing.minutes)
  match listing.per {
    :hour => (pay, 60)
    :day(days) => (pay * days, weekly)
    :week => (pay, weekly)
    :fortnight => (pay, 2 * weekly)
    :half_month => (24 * pay, 52 * weekly)
    :month => (12 * pay, 52 * weekly)
    :year => (pay, 52 * weekly)
  }
}

spec fn pays_more(a: Listing, b: Listing) -> Bool {
  pay_per_minute(a).0 * pay_per_minute(b).1 > pay_per_minute(b).0 * pay_per_minute(a).1
}

pub proof fn rates_compare_exactly(a: Listing, b: Listing) {
  claim (a.rate().compare(b.rate()) > 0) == pays_more(a, b)
  claim (a.rate().compare(b.rate()) < 0) == pays_more(b, a)
}

pub proof fn a_wage_compares_exactly(listing: Listing, wage: u32) {
  (pay, minutes) = (pay_per_minute(listing).0, pay_per_minute(listing).1)

  claim (listing.rate().compare(Rate.hourly(wage)) >= 0) == (pay * 60 >= wage * minutes)
}

pub proof fn better_pay_ranks_first(a: Listing, b: Listing) {
  claim if pays_more(a, b) { rank_of(a).is_before(rank_of(b)) }
  claim if rank_of(a).is_before(rank_of(b)) { not pays_more(b, a) }
}

// So a rule about neighbors in a list of results holds between any two of them.
pub proof fn ranks_are_in_one_order(a: Rank, b: Rank, c: Rank) {
  claim not (a.is_before(b) and b.is_before(a))
  claim if a.is_before(b) and b.is_before(c) { a.is_before(c) }

  rates_are_in_one_order(a.rate, b.rate, c.rate)
}

proof fn rates_are_in_one_order(a: Rate, b: Rate, c: Rate) {
  claim if a.compare(b) >= 0 and b.compare(c) >= 0 { a.compare(c) >= 0 }
  claim if a.compare(b) > 0 and b.compare(c) >= 0 { a.compare(c) > 0 }
  claim if a.compare(b) >= 0 and b.compare(c) > 0 { a.compare(c) > 0 }
}
