import bestpay { Board, Listing, NoSuchListing }
import random
import ../core/advert { Advert }
import ./answers { advice, expect_the_models_advice, expect_the_models_jobs, found, in_order }
import ./draw
import ./model

fn sample() -> Board {
  Board([
    Listing(1, 1, 20h, 30_00, :hour),
    Listing.flexible(2, 1, 16h, 24h, 768_00, :week),
    Listing(3, 1, 30h, 40_00, :hour),
    Listing(4, 2, 26h, 44_616_00, :year),
    Listing(5, 2, 18h, 28_00, :hour),
  ])
}

const at_first: List<(u32, Int)> = [(4, 33_00), (2, 32_00), (1, 30_00), (5, 28_00)]

test "a job's pay can rise and fall, and the old listing comes back as it was quoted" {
  var board = sample()
  expect found(board) == at_first

  expect board.amend(Listing(1, 1, 20h, 700_00, :week)) == Listing(1, 1, 20h, 30_00, :hour)
  expect found(board) == [(1, 35_00), (4, 33_00), (2, 32_00), (5, 28_00)]

  expect board.amend(Listing(1, 1, 20h, 27_00, :hour)) == Listing(1, 1, 20h, 700_00, :week)
  expect found(board) == [(4, 33_00), (2, 32_00), (5, 28_00), (1, 27_00)]
  expect board.listings.size == 5
}

test "a fixed job can become flexible, and the advice goes by its new hours" {
  var board = sample()
  expect advice(board, 36_00) == (4h, 3)

  _ = board.amend(Listing.flexible(3, 1, 27.5h, 35h, 1_400_00, :week))
  expect found(board) == at_first and advice(board, 36_00) == (90m, 3)

  _ = board.amend(Listing.flexible(3, 1, 24h, 35h, 1_400_00, :week))
  expect found(board) == [(3, 40_00), (4, 33_00), (2, 32_00), (1, 30_00), (5, 28_00)]
  expect advice(board, 36_00) == (0s, 3)
}

test "a flexible job can become fixed, and the listing that came back undoes that" {
  var board = sample()
  replaced = board.amend(Listing(2, 1, 16h, 768_00, :week))
  expect found(board) == [(4, 33_00), (1, 30_00), (5, 28_00)]
  expect found(board, 12h, 16h) == [(2, 48_00)]

  _ = board.amend(replaced)
  expect found(board) == at_first
}

test "an amended job takes its place in a tie, and repeating an amendment changes nothing" {
  var board = sample()
  _ = board.amend(Listing(5, 2, 18h, 33_00, :hour))
  expect found(board) == [(5, 33_00), (4, 33_00), (2, 32_00), (1, 30_00)]

  longer = Listing(5, 2, 26h, 858_00, :week)
  _ = board.amend(longer)
  expect found(board) == [(4, 33_00), (5, 33_00), (2, 32_00), (1, 30_00)]

  before = board.listings
  expect board.amend(longer) == longer and board.listings == before
}

test "an amendment with no listing to replace fails, and changes nothing" {
  var board = sample()
  expect board.amend(Listing(6, 1, 20h, 50_00, :hour)) fails NoSuchListing { job: 6, occupation: 1 }
  expect board.amend(Listing(1, 2, 20h, 50_00, :hour)) fails NoSuchListing { job: 1, occupation: 2 }
  expect board.listings == sample().listings and found(board) == at_first

  var empty = Board([])
  expect empty.amend(Listing(1, 1, 20h, 50_00, :hour)) fails NoSuchListing { job: 1, occupation: 1 }
  expect empty.listings.is_empty()
}

expect "{NoSuchListing { job: 6, occupation: 1 }}"
  == "the board has no listing of job 6 in occupation 1"

// Job 7 is also filed under the lowest and the highest occupations that there are.
fn with_a_job_filed_widely() -> Board {
  Board(
    sample().listings + [
      Listing(7, 0, 20h, 31_00, :hour),
      Listing(7, 1, 20h, 620_00, :week),
      Listing(7, 2, 20h, 1_240_00, :fortnight),
      Listing(7, u32.max_value(), 20h, 32_240_00, :year),
    ]
  )
}

fn listings_of(board: Board, job: u32) -> List<Listing> { board.listings.filter(x => x.job == job) }

test "a job's new hours and pay reach every occupation that it's filed under, so it comes once" {
  var board = with_a_job_filed_widely()
  before = listings_of(board, 7)
  named = before[each(0..4)]
  expect board.amend(Listing.flexible(7, named.occupation, 10h, 25h, 850_00, :week)) == named
  expect listings_of(board, 7)
    == before.map(x => Listing.flexible(7, x.occupation, 10h, 25h, 850_00, :week))
  expect found(board) == [(7, 34_00), (4, 33_00), (2, 32_00), (1, 30_00), (5, 28_00)]
}

test "a job's other listings change even if only its most hours do" {
  var board = with_a_job_filed_widely()
  _ = board.amend(Listing.flexible(7, 1, 20h, 21h, 31_00, :hour))
  expect board.search([0], 21h, 21h).map(x => x.job) == [7]
}

test "a job's other listings keep their own quotes while they still agree" {
  var board = with_a_job_filed_widely()
  var expected = listings_of(board, 7)
  expected[1] = Listing(7, 1, 20h, 124_00, :day(5))
  _ = board.amend(expected[1])
  expect listings_of(board, 7) == expected
}

test "undoing an amendment leaves each of the job's listings with the quote that came back" {
  var board = Board([Listing(1, 1, 20h, 30_00, :hour), Listing(1, 2, 20h, 31_200_00, :year)])
  replaced = board.amend(Listing(1, 1, 20h, 35_00, :hour))
  expect replaced == Listing(1, 1, 20h, 30_00, :hour)
  expect board.amend(replaced) == Listing(1, 1, 20h, 35_00, :hour)
  expect board.listings == [Listing(1, 1, 20h, 30_00, :hour), Listing(1, 2, 20h, 30_00, :hour)]
}

test "a job that's filed twice under one occupation has both listings replaced" {
  twice = [Listing(7, 1, 20h, 31_00, :hour), Listing(7, 1, 20h, 620_00, :week)]
  var board = Board(sample().listings + twice)
  corrected = Listing(7, 1, 20h, each(1_240_00, 1_500_00), :fortnight)
  expect twice.has(board.amend(corrected))
  expect listings_of(board, 7) == [corrected, corrected]
}

test "a run of amendments matches the model, on boards with many ties or few" (
  seed: u32,
  size: u8,
) {
  (jobs, variety) = (1 + Int(size), each(2, 40))
  var listings = draw.with_flexible_jobs(draw.random_listings(seed, jobs, variety), each(0, 50))
  var board = Board(listings), rng = random.new(seed)

  // These have the same job numbers and one more, but other occupations, hours and pay.
  corrections = draw.with_flexible_jobs(draw.random_listings(Int(seed) + 1, jobs + 1, variety), 30)
  for corrected in corrections.first_items(8) {
    amend_both(edit board, edit listings, corrected)
    least = rng.below(variety + 1) * 1h
    check_amended(board, listings, corrected, least, least + rng.below(variety) * 1h)
  }
}

test "a run of amendments with any hours and pay matches the model" (
  first: Advert,
  adverts: List<Advert>,
) {
  var listings = List.filled_by(9, at => {
    Advert { ..first, job: u32(at / 2), occupation: u32(at % 3) }.listing()
  })

  var board = Board(listings)
  for advert in adverts {
    corrected =
      Advert { ..advert, job: advert.job % 5, occupation: advert.occupation % 3 }.listing()
    amend_both(edit board, edit listings, corrected)
    check_amended(board, listings, corrected, corrected.most_hours(), 100h)
  }
}

fn amend_both(edit board: Board, edit listings: List<Listing>, corrected: Listing) {
  before = board.listings
  expected = model.amended(listings, corrected)
  replaced = board.amend(corrected) catch NoSuchListing { job, occupation } {
    expect expected is none and (job, occupation) == (corrected.job, corrected.occupation)
    expect board.listings == before
    return
  }

  expect before.has(replaced)
  expect (replaced.job, replaced.occupation) == (corrected.job, corrected.occupation)
  listings = expected else panic("the amendment should have failed")
  expect in_order(board.listings) == in_order(listings)
}

// Asks for the rate of the listing that was just corrected.
fn check_amended(
  board: Board,
  listings: [Listing],
  corrected: Listing,
  least: Duration,
  most: Duration,
) {
  occupations: List<u32> = [0, 1, 3]
  expect_the_models_jobs(board, listings, occupations, least, most)
  _ = expect_the_models_advice(board, listings, corrected, occupations, least, most)

  // Each job is where a new board would have it, so a search makes the same reads.
  expect board.listings.map(x => x.job) == Board(listings).listings.map(x => x.job)
}
