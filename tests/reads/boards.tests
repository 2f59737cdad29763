// Boards that are hard for a search, for the tests that count its reads.
import bestpay { Board, Listing }
import random

// How pay depends on hours. In `best_just_outside`, the jobs that a search from 18 to 26 hours has
// to pass over outrank all those that it wants, and crowd against its ends.
pub type Shape = scattered | rising | falling | flat | best_just_outside

pub const size = 8000
pub const levels = 13

// The occupations are numbered from 0, and get equal shares of the listings.
pub fn board_of(
  shape: Shape,
  step: Duration,
  occupations: Int = 2,
  listings: Size = 2 * size,
) -> Board {
  var rng = random.new(7)
  Board(List.filled_by(listings, job => {
    hours = rng.between(1, 44h / step) * step
    pay = match shape {
      :scattered => rng.below(10_000)
      :rising => hours / 1m
      :falling => 10_000 - hours / 1m
      :flat => 10_000
      :best_just_outside => if 18h <= hours <= 26h {
        rng.below(100)
      } else {
        10_000 - (hours - 22h).abs() / 1m
      }
    }

    Listing(u32(job), u32(job % occupations), hours, u32(pay), :hour)
  }))
}
