// A made-up job market, for timing the package and trying it at size.
import bestpay { Listing, Period }
import random

// Jobs take from 1 to 60 hours, in multiples of `step`, and pay from $12 to $80 an hour. Every
// tenth job is filed under a second occupation.
pub fn listings(count: Size, occupations: Size, step: Duration) -> List<Listing> {
  var rng = random.new(1), all = List<Listing>(), job: u32 = 0
  all.reserve(count)
  while all.size < count {
    hours = rng.between(1h / step, 60h / step) * step
    hourly = rng.between(12_00, 80_00)
    weekly = hourly * (hours / 1m) / 60
    (pay, per): (Int, Period) = match rng.below(4) {
      0 => (weekly, :week)
      1 => (weekly * 52 / 12, :month)
      2 => (weekly * 52, :year)
      else => (hourly, :hour)
    }

    filings = if job % 10 == 0 { 2 } else { 1 }
    for _ in 0..min(filings, count - all.size) {
      all.push(Listing(job, u32(rng.below(occupations)), hours, u32(pay), per))
    }

    job += 1
  }

  rng.shuffle(edit all)
  all
}
