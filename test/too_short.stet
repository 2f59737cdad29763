// Counts the reads of searches that outgrow their room, on two million listings of which half end
// too soon.
import bestpay { Board, Listing, Search }
import ../support/reading { Reading, read }

const occupation_count = 800

fn main() {
  occupations = List.filled_by(occupation_count, at => u32(at))
  fixed = board_of(short_jobs_pay: 12_00, leeway: 0h)
  poorly_paid = board_of(short_jobs_pay: 12_00, leeway: 8h)
  well_paid = board_of(short_jobs_pay: 92_00, leeway: 8h)

  cramped = read(fixed.search_with_room<512>(occupations, 30h, 40h), 2000)
  long = read(fixed.search(occupations, 30h, 40h), 100_000)
  page = read(fixed.search(occupations, 30h, 40h), 20)
  if [cramped, long, page].map(each => each.listings.size) != [2000, 100_000, 20] {
    panic("the fixed board should have enough jobs")
  }

  if (cramped.listings.last()?.pay, long.listings.last()?.pay) != (some(89_86), some(82_96)) {
    panic("the last jobs should pay 89.86 and 82.96")
  }

  check(poorly_paid.search_with_room<512>(occupations, 30h, 40h), cramped, 3 * cramped.reads)
  check(poorly_paid.search(occupations, 30h, 40h), long, 3 * long.reads)

  // These may take a quarter more than a search that reads every short job at each refill.
  check(well_paid.search_with_room<512>(occupations, 30h, 40h), cramped, 2_263_136 * 5 / 4)
  check(well_paid.search(occupations, 30h, 40h), page, 1_150_921 * 5 / 4)
  check(well_paid.search(occupations, 30h, 40h), long, 6_167_334 * 5 / 4)
}

// The even jobs are fixed at 30 to 40 hours. The odd ones start at 4 to 12, and pay up to 7.00 more
// than the amount that's given.
fn board_of(short_jobs_pay: Int, leeway: Duration) -> Board {
  Board(List.filled_by(2_000_000, j => {
    n = j / 2
    (job, occupation) = (u32(j), u32(n % occupation_count))
    if j % 2 == 0 {
      Listing(job, occupation, (1800 + n % 601) * 1m, u32(20_00 + n % 7001), :hour)
    } else {
      (fewest, pay) = ((240 + n % 481) * 1m, u32(short_jobs_pay + n % 701))
      Listing.flexible(job, occupation, fewest, fewest + leeway, pay, :hour)
    }
  }))
}

fn check<room>(take search: Search<room>, fixed: Reading, most_reads: Size) {
  Reading { listings, reads } = read(search, fixed.listings.size)
  Console.print("{listings.size} jobs with room for {room} took {reads} reads, of {most_reads}")
  if listings != fixed.listings { panic("the jobs differ from those of the fixed board") }
  if reads > most_reads { panic("that's too many reads") }
}
