import bestpay { Board, ConflictingListings, Listing }
import ./answers { advice, found }

fn sample() -> List<Listing> {
  [
    Listing.flexible(1, 1, 16h, 24h, 30_00, :hour),
    Listing(2, 1, 20h, 30_00, :hour),
    Listing.flexible(3, 1, 26h, 37.5h, 62_400_00, :year),
    Listing.flexible(3, 2, 26h, 37.5h, 32_00, :hour),
    Listing.flexible(4, 1, 8h, 17h + 59m, 40_00, :hour),
    Listing.flexible(5, 1, 0h, 168h, 29_00, :hour),
    Listing.flexible(6, 1, 27.5h, 40h, 1_800_00, :week),
    Listing.flexible(7, 1, 16h, 20h, 600_00, :week),
  ]
}

test "a job is found if its hours meet the seeker's, and ties go by its fewest" {
  job_2_again: List<Listing> = [Listing.flexible(2, 1, 20h, 20h, 600_00, :week)]
  board = Board(each(sample(), sample() + job_2_again))
  expect found(board, 18h, 26h) == [(3, 32_00), (1, 30_00), (7, 30_00), (2, 30_00), (5, 29_00)]
  expect found(board, 21h, 21h) == [(1, 30_00), (5, 29_00)]
  expect found(board, 17h + 59m, 17h + 59m) == [(4, 40_00), (1, 30_00), (7, 30_00), (5, 29_00)]
}

test "a range with no whole minute finds nothing, even in a job that spans it" {
  board = Board(sample())
  expect found(board, 22h, 19h) == []
  expect found(board, 18h + 10s, 18h + 50s) == []
}

test "more hours reach a flexible job at its fewest, or at the seeker's least" {
  board = Board(sample())
  expect advice(board, 33_00, 18h, 26h) == (90m, 6)
  expect advice(board, 30_00, 18h, 26h) == (0s, 1)
  expect advice(board, 29_00, 18h, 26h) == (0s, 5)
  expect advice(board, 45_01, 18h, 26h) is none
  expect advice(board, 30_00, 22h, 19h) == (3h, 1)
  expect advice(board, 30_00, 18h + 10s, 18h + 50s) == (10s, 1)
  expect advice(board, 0, 168h, 0h) == (168h, 5)
  expect advice(board, 0, 168h + 1us, 200h) is none
}

test "a job that's filed again with other ends is refused, and every listing comes back" {
  given = sample()
    + [each(Listing.flexible(1, 1, 16h, 25h, 30_00, :hour), Listing(1, 1, 16h, 30_00, :hour))]

  _ = Board(given) catch ConflictingListings { job, listings } {
    expect job == 1 and listings.size == 9 and given.all(x => listings.has(x))
    return
  }

  panic("the listings should be refused")
}

test "a salary is for the most hours, and is compared exactly" {
  board = Board([
    Listing.flexible(8, 1, 10h, 30h, 50_000_00, :year),
    Listing.flexible(9, 1, 5h, 20h, 32_05, :hour),
    Listing.flexible(10, 1, 12h, 30h, 961_54, :week),
  ])

  expect found(board, 18h, 26h) == [(10, 32_05), (8, 32_05), (9, 32_05)]
}

test "jobs that are all shown at 26.66 an hour are still searched and advised on by exact pay" {
  board = Board([
    Listing.flexible(1, 1, 20h, 30h, 200_00, :day(4)),
    Listing(2, 1, 18h, 26_66, :hour),
    Listing.flexible(3, 1, 12h, 18h, 1_040_00, :half_month),
    Listing(4, 1, 27h, 26_67, :hour),
    Listing.flexible(5, 1, 24h, 36h, 4_160_00, :month),
  ])

  expect found(board, 18h, 26h) == [(3, 26_66), (1, 26_66), (5, 26_66), (2, 26_66)]
  expect advice(board, 26_67, 18h, 26h) == (1h, 4)
  expect advice(board, 26_66, 18h, -2h) == (20h, 3)
}
