// A slow, plain version of the package, written from the spec, and listings to try it on.
import bestpay { Listing, Period }
import random

// The pay for some stretch of time, and the minutes that are worked in it.
fn pay_and_minutes(listing: Listing) -> (i128, i128) {
  pay = i128(listing.pay)
  weekly = i128(listing.minutes)
  match listing.per {
    :hour => (pay, 60)
    :day(days) => (pay * i128(days), weekly)
    :week => (pay, weekly)
    :fortnight => (pay, 2 * weekly)
    :half_month => (24 * pay, 52 * weekly)
    :month => (12 * pay, 52 * weekly)
    :year => (pay, 52 * weekly)
  }
}

pub fn pays_more(a: Listing, b: Listing) -> Bool {
  (a_pay, a_minutes) = pay_and_minutes(a)
  (b_pay, b_minutes) = pay_and_minutes(b)
  a_pay * b_minutes > b_pay * a_minutes
}

// The job numbers that a search should give.
pub fn search(
  listings: [Listing],
  occupations: [u32],
  least: Duration,
  most: Duration,
) -> List<u32> {
  var found = listings.filter(x => occupations.has(x.occupation) and least <= x.hours() <= most)
  found.sort_by(x => (x.minutes, x.job))
  found.sort_with(pays_more)

  var seen = Set<u32>()
  for x in found { seen.add(x.job) }
  seen.keys()
}

// The shortest job that pays as well as `wanted` does, for `least` hours or more.
pub fn shortest_paying(
  listings: [Listing],
  wanted: Listing,
  occupations: [u32],
  least: Duration,
) -> Listing? {
  var found = listings.filter(
    x => occupations.has(x.occupation) and x.hours() >= least and not pays_more(wanted, x)
  )
  found.sort_by(x => x.job)
  found.sort_with(pays_more)
  found.sort_by(x => x.minutes)
  found.first()
}

const periods: List<Period> = [:hour, :day(3), :week, :fortnight, :half_month, :month, :year]

// Each job is filed from one to three times, under occupations 0 to 3, and sometimes twice under
// one. It has one of `variety` hours and one of `variety` rates, so a small variety makes ties.
pub fn random_listings(seed: Int, jobs: Int, variety: Int) -> List<Listing> {
  var rng = random.new(seed), listings = List<Listing>()
  for job in 0..jobs {
    hours = 1 + rng.below(variety)
    weekly = 3 * hours * rng.below(variety)
    for _ in 0..1 + rng.below(3) {
      per = periods[rng.below(periods.size)]
      pay = match per {
        :hour => 6 * weekly / hours
        :day(days) => 6 * weekly / days
        :week => 6 * weekly
        :fortnight => 12 * weekly
        :half_month => 13 * weekly
        :month => 26 * weekly
        :year => 312 * weekly
      }

      listings.push(Listing(u32(job), u32(rng.below(4)), hours * 1h, u32(pay), per))
    }
  }

  rng.shuffle(edit listings)
  listings
}
