// The packed record, and the order in which a search returns records.
import ./pay {
  Period, PeriodCode, Rate, WeeklyMinutes, code_of, hour_code, minutes_in_week, period_count,
  period_of, quoted_rate, rates_are_in_one_order,
}

// One job, filed under one occupation, in 16 bytes. A job with two occupations has two listings.
pub type Listing {
  pub readonly job: u32,
  pub readonly occupation: u32,
  pub readonly pay: u32,

  // From the lowest bit up, this has the fewest weekly minutes in 14 bits, the period's code in 4,
  // and in the other 14 how many more minutes the job allows.
  terms: u32,
} where are_sound_terms(terms)

const period_unit = 1 << 14
const leeway_unit = 1 << 18

inline fn are_sound_terms(terms: u32) -> Bool {
  (most, code) = (terms % period_unit + terms / leeway_unit, terms % leeway_unit / period_unit)
  most <= minutes_in_week and code < period_count and (code == hour_code or most > 0)
}

Listing is Equal

pub type HoursError = outside_a_week | not_whole_minutes | salary_without_hours | fewest_above_most

HoursError is Shown {
  fn text(self) -> Text {
    match self {
      :outside_a_week => "weekly hours have to be from 0 to 168"
      :not_whole_minutes => "weekly hours have to be a whole number of minutes"
      :salary_without_hours => "a job with no weekly hours has to be paid by the hour"
      :fewest_above_most => "a job's fewest weekly hours can't be above its most"
    }
  }
}

// The hours are for each week. The pay is for each period, in the currency's smallest unit.
pub fn Listing.new(job: u32, occupation: u32, hours: Duration, pay: u32, per: Period) -> Listing
    fails HoursError {
  claim succeeds == (0s <= hours <= 168h and hours % 1m == 0s and (per is :hour or hours > 0s))
  claim if succeeds {
    (result.hours(), result.fewest_hours(), result.most_hours()) == (hours, hours, hours)
      and (result.job, result.occupation, result.pay, result.per()) == (job, occupation, pay, per)
  }

  Listing.flexible(job, occupation, hours, hours, pay, per)
}

// A job for any weekly hours from `fewest` to `most`. Pay that isn't by the hour is for the most.
pub fn Listing.flexible(
  job: u32,
  occupation: u32,
  fewest: Duration,
  most: Duration,
  pay: u32,
  per: Period,
) -> Listing fails HoursError {
  claim succeeds
    == (0s <= fewest <= most <= 168h
      and fewest % 1m == 0s
      and most % 1m == 0s
      and (per is :hour or most > 0s))
  claim if succeeds {
    (result.fewest_hours(), result.most_hours()) == (fewest, most)
      and (result.job, result.occupation, result.pay, result.per()) == (job, occupation, pay, per)
  }

  if min(fewest, most) < 0s or max(fewest, most) > minutes_in_week * 1m { fail :outside_a_week }
  if fewest % 1m != 0s or most % 1m != 0s { fail :not_whole_minutes }
  if fewest > most { fail :fewest_above_most }
  if most == 0s and per is not :hour { fail :salary_without_hours }
  (minutes, leeway) = (fewest / 1m, most / 1m - fewest / 1m)
  terms = u32(minutes + Int(code_of(per)) * period_unit + leeway * leeway_unit)
  Listing { job, occupation, pay, terms }
}

// The hours that jobs are ordered by, which for a flexible job are its fewest.
pub fn Listing.hours(self) -> Duration { @fewest_hours() }

pub fn Listing.fewest_hours(self) -> Duration { Int(@fewest_minutes()) * 1m }
pub fn Listing.most_hours(self) -> Duration { Int(@most_minutes()) * 1m }

pub inline fn Listing.fewest_minutes(self) -> WeeklyMinutes { u16(@terms % period_unit) }

pub inline fn Listing.most_minutes(self) -> WeeklyMinutes {
  u16(@terms % period_unit + @terms / leeway_unit)
}

pub inline fn Listing.is_flexible(self) -> Bool {
  claim result == (@fewest_minutes() != @most_minutes())

  @terms >= leeway_unit
}

// The period that `pay` was quoted for.
pub fn Listing.per(self) -> Period { period_of(@period_code()) }

inline fn Listing.period_code(self) -> PeriodCode { u8(@terms % leeway_unit / period_unit) }

pub inline fn Listing.rate(self) -> Rate { quoted_rate(@pay, @period_code(), @most_minutes()) }

// Whether there's a whole number of weekly minutes that both the job and the seeker allow.
pub spec fn fits(listing: Listing, least: Duration, most: Duration) -> Bool {
  opaque

  any minutes in 0..minutes_in_week + 1 {
    listing.fewest_hours() <= minutes * 1m <= listing.most_hours() and least <= minutes * 1m <= most
  }
}

pub proof fn a_minute_that_fits(listing: Listing, least: Duration, most: Duration, minutes: Int) {
  claim if listing.fewest_minutes() <= minutes <= listing.most_minutes()
      and least <= minutes * 1m <= most {
    fits(listing, least, most)
  }
}

// The listings that share a tree: an occupation's flexible ones, or else its fixed ones. They're
// kept apart because a flexible job that starts far below a search's hours may still reach them.
pub type Group = Int where 0 <= it < 1 << 33

// An occupation's flexible group comes just before its fixed one.
pub inline fn group_for(occupation: u32, is_flexible: Bool) -> Group {
  2 * Int(occupation) + Int(not is_flexible)
}

pub inline fn group_of(listing: Listing) -> Group {
  group_for(listing.occupation, listing.is_flexible())
}

// The same job, with the same hours and quote, under another occupation.
pub fn filed_under(listing: Listing, occupation: u32) -> Listing {
  claim result.occupation == occupation and is_same_job(result, listing)
  claim (result.pay, result.per()) == (listing.pay, listing.per())

  Listing { ..listing, occupation }
}

// Among listings that are known to share an occupation, its last bit can serve as a mark. Marking a
// listing twice restores it.
pub inline fn toggle_mark(edit listing: Listing) {
  claim listing == marked(old listing)

  listing.occupation ^= 1
}

pub spec fn marked(listing: Listing) -> Listing {
  opaque

  claim result.occupation != listing.occupation

  Listing { ..listing, occupation: listing.occupation ^ 1 }
}

pub proof fn marking_twice_restores(listing: Listing) { claim marked(marked(listing)) == listing }

// Whether two listings could be filings of one job: they agree on its number, its rate and both
// ends of its hours.
pub spec fn is_same_job(a: Listing, b: Listing) -> Bool {
  rank_alike(a, b) and a.most_minutes() == b.most_minutes()
}

pub spec fn rank_alike(a: Listing, b: Listing) -> Bool {
  a.job == b.job and a.fewest_minutes() == b.fewest_minutes() and a.rate().compare(b.rate()) == 0
}

// A listing's place in a list of results. All the filings of one job have the same rank.
pub data Rank { rate: Rate, minutes: WeeklyMinutes, job: u32 }

pub inline fn rank_of(listing: Listing) -> Rank {
  Rank { rate: listing.rate(), minutes: listing.fewest_minutes(), job: listing.job }
}

// Better pay comes first, then the lower of the fewest hours, and then the lower job number.
pub inline fn Rank.is_before(self, other: Rank) -> Bool {
  // `compare` gives a whole number, so adding 0 or 1 only decides a tie, and needs no branch.
  wins_tie = @tie_break() < other.tie_break()
  @rate.compare(other.rate) + Int(wins_tie) > 0
}

pub inline fn Rank.tie_break(self) -> Int { (Int(@minutes) << 32) + Int(@job) }

pub proof fn ranks_are_in_one_order(a: Rank, b: Rank, c: Rank) {
  claim not (a.is_before(b) and b.is_before(a))
  claim if a.is_before(b) and b.is_before(c) { a.is_before(c) }

  rates_are_in_one_order(a.rate, b.rate, c.rate)
}
