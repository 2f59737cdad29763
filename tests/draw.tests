// Draws listings for the tests to try the package on.
import bestpay { Listing, Period }
import random
import ./model { pay_and_minutes }

const periods: List<Period> = [:hour, :day(3), :week, :fortnight, :half_month, :month, :year]

// Each job is filed from one to three times, under occupations 0 to 3, and sometimes twice under
// one. It has one of `variety` hours and one of `variety` rates, so a small variety makes ties.
pub fn random_listings(seed: Int, jobs: Int, variety: Int) -> List<Listing> {
  var rng = random.new(seed), listings = List<Listing>()
  for job in 0..jobs {
    hours = 1 + rng.below(variety)
    weekly = 3 * hours * rng.below(variety)
    for _ in 0..1 + rng.below(3) {
      per = periods[rng.below(periods.size)]
      pay = match per {
        :hour => 6 * weekly / hours
        :day(days) => 6 * weekly / days
        :week => 6 * weekly
        :fortnight => 12 * weekly
        :half_month => 13 * weekly
        :month => 26 * weekly
        :year => 312 * weekly
      }

      listings.push(Listing(u32(job), u32(rng.below(4)), hours * 1h, u32(pay), per))
    }
  }

  rng.shuffle(edit listings)
  listings
}

// The same jobs at the same rates, with about `percent` of them made flexible. Such a job keeps its
// hours as its most, and its fewest are whole hours too.
pub fn with_flexible_jobs(listings: [Listing], percent: Int) -> List<Listing> {
  listings.map(x => {
    var rng = random.new(x.job)
    if rng.below(100) >= percent { return x }
    fewest = rng.between(0, x.hours() / 1h) * 1h
    Listing.flexible(x.job, x.occupation, fewest, x.hours(), x.pay, x.per())
  })
}

// Pairs of jobs whose rates differ by the least that their quotes allow. The better of a pair never
// has fewer hours or a lower number, so taking the two for a tie puts them in the wrong order.
pub fn closest_pairs(seed: Int, pairs: Int) -> List<Listing> {
  var rng = random.new(seed), listings = List<Listing>()
  while listings.size < 2 * pairs {
    // Long weeks give the closest rates, and weeks of a few minutes give the highest.
    (shortest, longest) = rng.choice([(10_000, 10_080), (1, 10_080), (1, 50)]) else never
    minutes = rng.between(shortest, longest)
    more_minutes = if rng.below(4) == 0 { minutes } else { rng.between(minutes, longest) }
    worse = Listing(0, 0, minutes * 1m, 1, any_period(edit rng))
    better = Listing(0, 0, more_minutes * 1m, 1, any_period(edit rng))
    most_pay = Int(u32.max_value()) >> (4 * rng.below(2) * rng.below(5))
    (worse_pay, better_pay) = closest_pay(worse, better, rng.between(most_pay / 2, most_pay))
    if not (0 <= worse_pay <= most_pay and 0 <= better_pay <= most_pay) { continue }
    for (like, pay) in [(worse, worse_pay), (better, better_pay)] {
      listings.push(Listing(u32(listings.size), 0, like.hours(), u32(pay), like.per()))
    }
  }

  rng.shuffle(edit listings)
  listings
}

fn any_period(edit rng: random.Rng) -> Period {
  match rng.below(4) {
    0 => :year
    1 => :day(u8(rng.between(1, 7)))
    else => periods[rng.below(periods.size)]
  }
}

// Given two listings that each pay 1, finds amounts near `about` that put the second just ahead.
fn closest_pay(worse: Listing, better: Listing, about: Int) -> (Int, Int) {
  (worse_pay, worse_minutes) = pay_and_minutes(worse)
  (better_pay, better_minutes) = pay_and_minutes(better)
  (a, b) = (Int(worse_pay * better_minutes), Int(better_pay * worse_minutes))
  (x, y) = bezout(a, b)
  (a_step, b_step) = (b / a.gcd(b), a / a.gcd(b))
  steps = about / max(a_step, b_step) - 1
  (steps * a_step - x, steps * b_step + y)
}

// The x and y for which a * x + b * y is the gcd of a and b.
fn bezout(a: Int, b: Int) -> (Int, Int) {
  if b == 0 { return (1, 0) }
  (x, y) = bezout(b, a % b)
  (y, x - a / b * y)
}
