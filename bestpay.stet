// Finds the best-paid jobs within a range of weekly hours.

pub module

import ./core/listing
import ./core/pay

pub type Listing = listing.Listing
pub type HoursError = listing.HoursError
pub type Period = pay.Period
pub type DaysPerWeek = pay.DaysPerWeek
pub type WeeklyMinutes = pay.WeeklyMinutes
pub type Rate = pay.Rate
