// Counts the reads of whole searches exactly, so that a change to how trees are found, walked or
// queued again can't go unnoticed.
import bestpay { Board, Listing, Search }
import ../support/reading { read }

fn main() {
  an_occupation_with_no_fixed_listing()
  down_through_the_short_jobs_pay()
  an_occupation_for_each_job()
}

fn an_occupation_with_no_fixed_listing() {
  board =
    Board(List.filled_by(1000, j => Listing.flexible(u32(j), 1, 16h, 24h, u32(10_00 + j), :hour)))
  jobs = List.filled_by(1000, at => u32(999 - at))
  check(board.search([1], 18h, 26h), jobs, 2020)
  check(board.search([1, 1, 1], 18h, 26h), jobs, 2060)
}

// The even jobs fit, and the odd ones end too soon.
fn down_through_the_short_jobs_pay() {
  board = Board(List.filled_by(20_000, j => {
    n = j / 2
    (job, occupation) = (u32(j), u32(n % 80))
    if j % 2 == 0 {
      Listing(job, occupation, (1800 + n % 601) * 1m, u32(20_00 + n), :hour)
    } else {
      fewest = (240 + n % 481) * 1m
      Listing.flexible(job, occupation, fewest, fewest + 8h, u32(25_00 + n % 701), :hour)
    }
  }))

  occupations = List.filled_by(80, at => u32(at))
  jobs = List.filled_by(10_000, at => u32(19_998 - 2 * at))
  check(board.search_with_room<64>(occupations, 30h, 40h), jobs, 1_193_260)
  check(board.search(occupations, 30h, 40h), jobs, 35_350)
}

fn an_occupation_for_each_job() {
  occupations = List.filled_by(40_000, at => u32(at))
  board = Board(occupations.map(j => Listing(j, j, 20h, 10_00 + j, :hour)))
  jobs = occupations.reversed()
  check(board.search_with_room<40_000>(occupations, 18h, 26h), jobs, 799_991)
  check(board.search_with_room<40_000>(occupations + occupations, 18h, 26h), jobs, 1_439_991)
}

fn check<room>(take search: Search<room>, expected: [u32], reads: Size) {
  found = read(search)
  if found.jobs() != expected { panic("room for {room} gives other jobs, or another order") }
  if found.reads != reads {
    panic("{expected.size} jobs took {found.reads} reads, not {reads}")
  }
}
