// It isn't proved that arranging ends, or that a search does. Their loops are likeliest to stall on
// numbers that bunch up at one end of their range, or span many scales.
import bestpay { Board, Listing, Period }
import random { Rng }
import ./answers { expect_the_models_advice, expect_the_models_jobs }

type Spread = even | lowest | highest | rare_outliers | every_scale | all_alike

fn draw(edit rng: Rng, spread: Spread, top: Int) -> Int {
  match spread {
    :even => rng.between(0, top)
    :lowest => rng.below(3)
    :highest => top - rng.below(3)
    :rare_outliers => if rng.below(50) == 0 { top >> rng.below(top.bit_width()) } else { 0 }
    :every_scale => top >> rng.between(0, top.bit_width())
    :all_alike => top / 2
  }
}

fn lopsided_listings(
  edit rng: Rng,
  hours: Spread,
  pay: Spread,
  codes: Spread,
  flexible_percent: Int,
) -> List<Listing> {
  (size, most_filings) = (rng.between(1, 300), rng.choice([1, 3, 100]) else never)
  per = rng.choice([Period.hour, Period.day(7), Period.year]) else never
  var listings = List<Listing>()
  while listings.size < size {
    job = u32(listings.size) *% 0x85eb_ca6b
    minutes = max(draw(edit rng, hours, 168h / 1m), Int(per is not :hour))
    fewest = if rng.below(100) < flexible_percent {
      min(draw(edit rng, hours, 168h / 1m), minutes)
    } else {
      minutes
    }

    amount = u32(draw(edit rng, pay, u32.max_value()))
    for _ in 0..rng.between(1, most_filings) {
      occupation = u32(draw(edit rng, codes, u32.max_value()))
      listings.push(Listing.flexible(job, occupation, fewest * 1m, minutes * 1m, amount, per))
    }
  }

  rng.shuffle(edit listings)
  listings
}

test "a lopsided board agrees with the model" (
  seed: u32,
  hours: Spread,
  pay: Spread,
  codes: Spread,
) {
  var rng = random.new(seed)
  listings = lopsided_listings(edit rng, hours, pay, codes, each(0, 60))
  board = Board(listings)
  occupations = listings.first_items(rng.between(1, 60)).map(x => x.occupation)
  (a, b) = (listings[0].hours(), listings[listings.size - 1].hours())
  (least, most) = (min(a, b), max(a, b))
  expect_the_models_jobs(board, listings, occupations, least, most)

  wanted = listings[listings.size / 2]
  _ = expect_the_models_advice(board, listings, wanted, occupations, least, most)
}
