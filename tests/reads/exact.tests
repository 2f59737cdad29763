// Counts the reads of whole searches exactly, so that a change to how trees are found, walked or
// queued again can't go unnoticed.
import bestpay { Board, Listing, Search }
import ../../support/reading { read }

test "repeats of an occupation with no fixed listing only cost finding it" {
  board =
    Board(List.filled_by(1000, j => Listing.flexible(u32(j), 1, 16h, 24h, u32(10_00 + j), :hour)))
  jobs = List.filled_by(1000, at => u32(999 - at))
  expect_reading(board.search([1], 18h, 26h), jobs, 2020)
  expect_reading(board.search([1, 1, 1], 18h, 26h), jobs, 2060)
}

// The even jobs fit, and the odd ones end too soon.
test "a search that goes down through the short jobs' pay takes these reads" {
  board = Board(List.filled_by(20_000, j => {
    n = j / 2
    (job, occupation) = (u32(j), u32(n % 80))
    if j % 2 == 0 {
      Listing(job, occupation, (1800 + n % 601) * 1m, u32(20_00 + n), :hour)
    } else {
      fewest = (240 + n % 481) * 1m
      Listing.flexible(job, occupation, fewest, fewest + 8h, u32(25_00 + n % 701), :hour)
    }
  }))

  occupations = List.filled_by(80, at => u32(at))
  jobs = List.filled_by(10_000, at => u32(19_998 - 2 * at))
  expect_reading(board.search_with_room<64>(occupations, 30h, 40h), jobs, 1_193_260)
  expect_reading(board.search(occupations, 30h, 40h), jobs, 35_350)
}

test "a room of 40,000 spots the repeats of 40,000 occupations" {
  occupations = List.filled_by(40_000, at => u32(at))
  board = Board(occupations.map(j => Listing(j, j, 20h, 10_00 + j, :hour)))
  jobs = occupations.reversed()
  expect_reading(board.search_with_room<40_000>(occupations, 18h, 26h), jobs, 799_991)
  expect_reading(
    board.search_with_room<40_000>(occupations + occupations, 18h, 26h),
    jobs,
    1_439_991,
  )
}

fn expect_reading<room>(take search: Search<room>, expected: [u32], reads: Size) {
  found = read(search)
  expect found.jobs() == expected and found.reads == reads
}
