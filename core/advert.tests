// Tests draw these, since drawing a listing's packed bits would seldom give most of the periods.
import ./listing { Listing }
import ./pay { Period, WeeklyMinutes }

pub data Advert {
  job: u32,
  occupation: u32,
  minutes: WeeklyMinutes,

  // The other end of a flexible job's hours, which may be either the fewest or the most.
  other_end: WeeklyMinutes?,
  pay: u32,
  per: Period,
} where per is :hour or minutes > 0

pub fn Advert.listing(self) -> Listing {
  (a, b) = (Int(@minutes) * 1m, Int(@other_end else @minutes) * 1m)
  Listing.flexible(@job, @occupation, min(a, b), max(a, b), @pay, @per)
}
