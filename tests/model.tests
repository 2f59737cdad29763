// A slow, plain version of the package, written from the spec.
import bestpay { Listing }

// The pay for some stretch of time, and the minutes that are worked in it at the job's most hours.
pub fn pay_and_minutes(listing: Listing) -> (i128, i128) {
  pay = i128(listing.pay)
  weekly = i128(listing.most_hours() / 1m)
  match listing.per() {
    :hour => (pay, 60)
    :day(days) => (pay * i128(days), weekly)
    :week => (pay, weekly)
    :fortnight => (pay, 2 * weekly)
    :half_month => (24 * pay, 52 * weekly)
    :month => (12 * pay, 52 * weekly)
    :year => (pay, 52 * weekly)
  }
}

pub fn pays_more(a: Listing, b: Listing) -> Bool {
  (a_pay, a_minutes) = pay_and_minutes(a)
  (b_pay, b_minutes) = pay_and_minutes(b)
  a_pay * b_minutes > b_pay * a_minutes
}

// If any whole minute suits both the job and the seeker, the first one that they both reach does.
pub fn fits(listing: Listing, least: Duration, most: Duration) -> Bool {
  var hours = max(listing.fewest_hours(), least)
  if hours % 1m != 0s { hours += 1m - hours % 1m }
  hours <= listing.most_hours() and hours <= most
}

// The job numbers that a search should give.
pub fn search(
  listings: [Listing],
  occupations: [u32],
  least: Duration,
  most: Duration,
) -> List<u32> {
  var found = listings.filter(x => occupations.has(x.occupation) and fits(x, least, most))
  found.sort_by(x => (x.fewest_minutes(), x.job))
  found.sort_with(pays_more)

  var seen = Set<u32>()
  for x in found { seen.add(x.job) }
  seen.keys()
}

// The shortest job that pays as well as `wanted` does, and allows `least` hours or more.
pub fn shortest_paying(
  listings: [Listing],
  wanted: Listing,
  occupations: [u32],
  least: Duration,
) -> Listing? {
  var found = listings.filter(
    x => occupations.has(x.occupation) and x.most_hours() >= least and not pays_more(wanted, x)
  )
  found.sort_by(x => x.job)
  found.sort_with(pays_more)
  found.sort_by(x => x.fewest_minutes())
  found.first()
}

// The listings after an amendment, or none if it should fail. Only the job's listings in other
// occupations that already have its new hours and rate are left as they were quoted.
pub fn amended(listings: [Listing], corrected: Listing) -> List<Listing>? {
  (job, fewest, most) = (corrected.job, corrected.fewest_hours(), corrected.most_hours())
  if not listings.any(x => (x.job, x.occupation) == (job, corrected.occupation)) { return none }
  listings.map(x => {
    agrees = (x.fewest_hours(), x.most_hours()) == (fewest, most)
      and not pays_more(x, corrected)
      and not pays_more(corrected, x)
    if x.job != job or (agrees and x.occupation != corrected.occupation) { return x }
    Listing.flexible(job, x.occupation, fewest, most, corrected.pay, corrected.per())
  })
}
