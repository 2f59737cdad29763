// Tests draw these, since drawing a listing's packed bits would seldom give most of the periods.
import ./listing { Listing }
import ./pay { Period, WeeklyMinutes }

pub data Advert { job: u32, occupation: u32, minutes: WeeklyMinutes, pay: u32, per: Period }
  where per is :hour or minutes > 0

pub fn Advert.listing(self) -> Listing {
  Listing(@job, @occupation, Int(@minutes) * 1m, @pay, @per)
}
