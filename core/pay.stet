// Pay as it's quoted, and as an exact hourly rate.

pub const minutes_in_week = 7 * 24 * 60
const weeks_in_year = 52
const most_periods_in_year = 7 * weeks_in_year

pub type WeeklyMinutes = u16 where it <= minutes_in_week
pub type DaysPerWeek = u8 where 1 <= it <= 7

// What one amount of pay buys. A day rate needs the number of days that are worked each week.
pub type Period = hour | day(DaysPerWeek) | week | fortnight | half_month | month | year

type YearlyPay = Int where 0 <= it < most_periods_in_year << 32

// An hourly rate, kept as a year's pay for working some minutes each week. Nothing is divided, so
// nothing is rounded.
pub type Rate { yearly: YearlyPay, minutes: WeeklyMinutes } where minutes > 0

// The amount is in the currency's smallest unit, such as cents.
pub fn Rate.hourly(amount: u32) -> Rate {
  Rate { yearly: Int(amount) * weeks_in_year, minutes: 60 }
}

// The rate of a job that pays this amount each period, for these minutes each week.
pub inline fn quoted_rate(amount: u32, per: Period, minutes: WeeklyMinutes) -> Rate {
  require per is :hour or minutes > 0

  // With only constants in its arms, the match is a lookup and not a branch.
  days: Int = if per is :day(count) { count } else { 1 }
  periods: Int = match per {
    :hour | :day(_) | :week => weeks_in_year
    :fortnight => 26
    :half_month => 24
    :month => 12
    :year => 1
  }

  Rate { yearly: Int(amount) * days * periods, minutes: if per is :hour { 60 } else { minutes } }
}

// Positive if this rate is the higher one, negative if it's the lower, and 0 if they're equal.
pub fn Rate.compare(self, other: Rate) -> Int {
  @yearly * Int(other.minutes) - other.yearly * Int(@minutes)
}

// A number that's higher for a higher rate, and the same for an equal one.
//
// The division rounds, but never enough to join two rates. If they differ, their cross products
// differ by a multiple of the gcd of their periods in a year, and the smaller of those periods is
// at most 12 times that gcd. So they're apart by one part in 12 * 2^32 * 10,080 or more, which is
// eight times what an F64 can tell apart.
pub inline fn order_of(rate: Rate) -> Int {
  Int.wrap((F64(rate.yearly) / F64(rate.minutes)).bits())
}

// The pay for an hour, rounded down to the currency's smallest unit. This is for showing a rate,
// and two rates that it shows alike may still differ.
pub fn Rate.per_hour_rounded_down(self) -> Int { @yearly * 60 / (weeks_in_year * Int(@minutes)) }

pub proof fn rates_are_in_one_order(a: Rate, b: Rate, c: Rate) {
  claim if a.compare(b) >= 0 and b.compare(c) >= 0 { a.compare(c) >= 0 }
  claim if a.compare(b) > 0 and b.compare(c) >= 0 { a.compare(c) > 0 }
  claim if a.compare(b) >= 0 and b.compare(c) > 0 { a.compare(c) > 0 }
}
