// Pay as it's quoted, and as an exact hourly rate.

pub const minutes_in_week = 7 * 24 * 60
const weeks_in_year = 52
const most_periods_in_year = 7 * weeks_in_year

pub type WeeklyMinutes = u16 where it <= minutes_in_week
pub type DaysPerWeek = u8 where 1 <= it <= 7

// What one amount of pay buys. A day rate needs the number of days that are worked each week.
pub type Period = hour | day(DaysPerWeek) | week | fortnight | half_month | month | year

// A period in four bits. The code of a day rate is its number of days.
pub type PeriodCode = u8 where it < period_count
pub const period_count = 13
pub const hour_code = 0

pub fn code_of(per: Period) -> PeriodCode {
  claim period_of(result) == per

  match per {
    :hour => hour_code
    :day(days) => days
    :week => 8
    :fortnight => 9
    :half_month => 10
    :month => 11
    :year => 12
  }
}

pub fn period_of(code: PeriodCode) -> Period {
  match code {
    0 => :hour
    1..=7 => :day(code)
    8 => :week
    9 => :fortnight
    10 => :half_month
    11 => :month
    else => :year
  }
}

// For each code, how many times a year the amount is paid. Hourly pay is for one hour a week.
const periods_in_year: [u16; period_count] = [
  52, 52, 104, 156, 208, 260, 312, 364, 52, 26, 24, 12, 1,
]

type YearlyPay = Int where 0 <= it < most_periods_in_year << 32

// An hourly rate, kept as a year's pay for working some minutes each week. Nothing is divided, so
// nothing is rounded.
pub type Rate { yearly: YearlyPay, minutes: WeeklyMinutes } where minutes > 0

// The amount is in the currency's smallest unit, such as cents.
pub fn Rate.hourly(amount: u32) -> Rate {
  Rate { yearly: Int(amount) * weeks_in_year, minutes: 60 }
}

// The rate of a job that pays this amount each period, for these minutes each week.
pub inline fn quoted_rate(amount: u32, code: PeriodCode, minutes: WeeklyMinutes) -> Rate {
  require code == hour_code or minutes > 0

  Rate {
    yearly: Int(amount) * periods_in_year[code],
    minutes: if code == hour_code { 60 } else { minutes },
  }
}

// Positive if this rate is the higher one, negative if it's the lower, and 0 if they're equal.
pub fn Rate.compare(self, other: Rate) -> Int {
  @yearly * Int(other.minutes) - other.yearly * Int(@minutes)
}

// A rate from this up pays so much for each weekly minute that it has to be for under 46 minutes.
const huge_rate = 1 << 35

// A number that's higher for a higher rate, and the same for an equal one.
//
// It's the rate in fixed point, with 27 bits after the point. The division rounds, but never enough
// to join two rates, which are at least one part in 10,080 * 10,080 apart. A huge rate has no room
// for so many bits, and doesn't need them.
pub inline fn order_of(rate: Rate) -> Int {
  claim result == fixed_point(rate)

  if rate.yearly >= huge_rate { return order_of_large_pay(rate) }
  Int((u64(rate.yearly) << 27) / u64(rate.minutes))
}

// This divides in two steps, since the pay would overflow if it were shifted first.
fn order_of_large_pay(rate: Rate) -> Int {
  claim result == fixed_point(rate)

  (whole, rest) = (rate.yearly / rate.minutes, rate.yearly % rate.minutes)
  if whole >= huge_rate {
    return (huge_rate << 27) + (rate.yearly << 14) / rate.minutes
  }

  (whole << 27) + (rest << 27) / rate.minutes
}

pub spec fn fixed_point(rate: Rate) -> Int {
  opaque

  claim 0 <= result < 3 << 61

  if rate.yearly < huge_rate * rate.minutes {
    (rate.yearly << 27) / rate.minutes
  } else {
    (huge_rate << 27) + (rate.yearly << 14) / rate.minutes
  }
}

pub proof fn fixed_point_is_exact(a: Rate, b: Rate) {
  claim (fixed_point(a) > fixed_point(b)) == (a.compare(b) > 0)
  claim (fixed_point(a) == fixed_point(b)) == (a.compare(b) == 0)

  fixed_point_keeps_order(a, b)
  fixed_point_keeps_order(b, a)
}

proof fn fixed_point_keeps_order(a: Rate, b: Rate) {
  claim if a.compare(b) >= 0 { fixed_point(a) >= fixed_point(b) }
  claim if a.compare(b) > 0 { fixed_point(a) > fixed_point(b) }

  if a.compare(b) < 0 { return }
  if b.yearly >= huge_rate * b.minutes {
    quotients_keep_order(a.yearly << 14, a.minutes, b.yearly << 14, b.minutes)
  } else if a.yearly < huge_rate * a.minutes {
    quotients_keep_order(a.yearly << 27, a.minutes, b.yearly << 27, b.minutes)
  } else {
    prove fixed_point(b) < huge_rate << 27 <= fixed_point(a)
  }
}

proof fn quotients_keep_order(a: Int, m: Int, b: Int, n: Int) {
  require a >= 0, b >= 0, m > 0, n > 0
  claim if a * n >= b * m { a / m >= b / n }
  claim if a * n >= b * m + m * n { a / m > b / n }

  prove b / n * n * m <= b * m
}

// The pay for an hour, rounded down to the currency's smallest unit. This is for showing a rate,
// and two rates that it shows alike may still differ.
pub fn Rate.per_hour_rounded_down(self) -> Int { @yearly * 60 / (weeks_in_year * Int(@minutes)) }

pub proof fn rates_are_in_one_order(a: Rate, b: Rate, c: Rate) {
  claim if a.compare(b) >= 0 and b.compare(c) >= 0 { a.compare(c) >= 0 }
  claim if a.compare(b) > 0 and b.compare(c) >= 0 { a.compare(c) > 0 }
  claim if a.compare(b) >= 0 and b.compare(c) > 0 { a.compare(c) > 0 }
}
