// Reads long exports from two million listings, with the room that README.md's rule gives.
import bestpay { Board, Listing }
import random
import ../support/reading { read }

const largest_room = 131_072

fn main() {
  all_of_a_range()
  the_most_that_the_largest_room_covers(800, 638_976)
  the_most_that_the_largest_room_covers(30, 1_033_216)
}

const export_jobs = 350_000
const export_room = export_jobs / 8 + 64 * 800

fn all_of_a_range() {
  occupations = List.filled_by(800, at => u32(at))
  board = even_board(occupations.size)
  found = read(board.search_with_room<export_room>(occupations, 18h, 26h))
  jobs = found.jobs()
  if not (export_jobs * 99 / 100 <= jobs.size <= export_jobs) { panic("found {jobs.size} jobs") }
  if found.reads >= 4 * jobs.size { panic("{jobs.size} jobs took {found.reads} reads") }
  if jobs != board.search(occupations, 18h, 26h).map(x => x.job) {
    panic("the default room gives other jobs, or another order")
  }
}

fn the_most_that_the_largest_room_covers(count: Size, jobs: Size) {
  if jobs / 8 + 64 * count != largest_room { panic("the rule gives {jobs} jobs another room") }
  occupations = List.filled_by(count, at => u32(at))
  board = even_board(count)
  found = read(board.search_with_room<largest_room>(occupations, 5h, 49h), jobs)
  if found.listings.size != jobs { panic("there should be {jobs} jobs") }
  if found.reads >= 3 * jobs { panic("{jobs} jobs took {found.reads} reads") }
}

// Hours to the minute leave a refill few subtrees to skip, so too little room costs the most here.
fn even_board(occupations: Size) -> Board {
  var rng = random.new(1)
  Board(List.filled_by(2_000_000, job => {
    hours = rng.between(4h / 1m, 50h / 1m) * 1m
    Listing(u32(job), u32(rng.below(occupations)), hours, u32(rng.between(15_00, 90_00)), :hour)
  }))
}
