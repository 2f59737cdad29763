// Puts a board's answers in a form that's easy to compare, or compares them with the model's.
import bestpay { Board, Listing, MoreHours, Rate }
import ./model

// Each job that's found in occupations 1 and 2, with its pay for an hour.
pub fn found(board: Board, least: Duration = 18h, most: Duration = 26h) -> List<(u32, Int)> {
  board.search([1, 2], least, most).map(x => (x.job, x.rate().per_hour_rounded_down()))
}

// The extra hours that an hourly wage needs in occupations 1 and 2, and the job that they reach.
pub fn advice(
  board: Board,
  wage: u32,
  least: Duration = 18h,
  most: Duration = 26h,
) -> (Duration, u32)? {
  more = try board.more_hours_for(Rate.hourly(wage), [1, 2], least, most)
  (more.extra, more.listing.job)
}

// The board should hold these listings. The small rooms make a search refill its queue.
pub fn expect_the_models_jobs(
  board: Board,
  listings: [Listing],
  occupations: [u32],
  least: Duration,
  most: Duration,
) {
  expected = model.search(listings, occupations, least, most)
  shown = board.search(occupations, least, most).list()
  expect shown.map(x => x.job) == expected
  expect shown.all(x => occupations.has(x.occupation) and listings.has(x))
  expect board.search_with_room<2>(occupations, least, most).map(x => x.job) == expected
  expect board.search_with_room<3>(occupations, least, most).map(x => x.job) == expected
  expect board.search_with_room<5>(occupations, least, most).map(x => x.job) == expected
  expect board.search_with_room<7>(occupations, least, most).map(x => x.job) == expected
}

// Asks for the rate of `wanted`, and returns the advice.
pub fn expect_the_models_advice(
  board: Board,
  listings: [Listing],
  wanted: Listing,
  occupations: [u32],
  least: Duration,
  most: Duration,
) -> MoreHours? {
  more = board.more_hours_for(wanted.rate(), occupations, least, most)
  expect more?.listing.job == model.shortest_paying(listings, wanted, occupations, least)?.job
  if more?.listing is some(named) {
    expect occupations.has(named.occupation) and listings.has(named)
  }

  more
}

// For comparing lists whose order isn't promised.
pub fn in_order(listings: [Listing]) -> List<Listing> {
  listings.sorted_by(
    x => (x.job, x.occupation, x.fewest_minutes(), x.most_minutes(), x.pay, "{x.per()}")
  )
}
