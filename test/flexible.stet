// Searches two million listings that include flexible jobs, and counts the reads.
import bestpay { Board, Listing, Rate }
import bytes
import random
import ../support/reading { read }

const jobs = 2_000_000
const occupation_count = 800

fn main() {
  occupations = List.filled_by(30, at => u32(at * 26))
  a_third_are_flexible(occupations)
  each_occupation_gains_a_wide_job(occupations)
}

// README.md's rule counts the jobs that fit, and the flexible ones that end too soon.
const counted_jobs = 18_200 + 3_000
const room = counted_jobs / 8 + 64 * 30

fn a_third_are_flexible(occupations: [u32]) {
  listings = even_listings(has_flexible_jobs: true)
  var ranked = listings.filter(x => occupations.has(x.occupation))
  ranked.sort_by(x => (-Int(x.pay), x.fewest_minutes(), x.job))
  board = Board(listings)
  if bytes.memory_size(board) != bytes.memory_size(List.filled(jobs, [u8(0); 16])) {
    panic("a listing should take 16 bytes")
  }

  expected = ranked.filter(x => x.fewest_hours() <= 26h and x.most_hours() >= 18h).map(x => x.job)
  counted = expected.size + ranked.count(x => x.is_flexible() and x.most_hours() < 18h)
  if not (counted_jobs * 95 / 100 <= counted <= counted_jobs) { panic("the rule counts {counted}") }

  found = read(board.search_with_room<room>(occupations, 18h, 26h))
  if found.jobs() != expected { panic("the search differs from the scan") }
  if found.reads >= 4 * expected.size { panic("{expected.size} jobs took {found.reads} reads") }
  if read(board.search(occupations, 18h, 26h)).jobs() != expected
      or read(board.search_with_room<100>(occupations, 18h, 26h)).jobs() != expected {
    panic("less room gives other jobs, or another order")
  }

  for cents in [u32(0), 60_00, 89_90, 90_00, 90_01] {
    for least in [18h, 45h, 65h] {
      shortest =
        ranked.filter(x => x.pay >= cents and x.most_hours() >= least).min_by(x => x.hours())
      if board.more_hours_for(Rate.hourly(cents), occupations, least, least)?.listing != shortest {
        panic("the job that reaches {cents} from {least} differs from the scan's")
      }
    }
  }
}

fn each_occupation_gains_a_wide_job(occupations: [u32]) {
  var board = Board(even_listings(has_flexible_jobs: false))
  fixed = read(board.search(occupations, 45h, 46h))
  fixed_jobs = fixed.jobs()
  if not (1550 <= fixed_jobs.size <= 1750) { panic("found {fixed_jobs.size} fixed jobs") }

  var listings = board.into_listings()
  for at in 0..occupation_count {
    listings.push(Listing.flexible(u32(jobs + at), u32(at), 0h, 168h, 95_00, :hour))
  }

  board = Board(listings)
  found = read(board.search(occupations, 45h, 46h))
  if found.jobs() != occupations.map(each => jobs + each) + fixed_jobs {
    panic("the wide jobs should come first, and then the same jobs as before")
  }

  if found.reads >= 2 * fixed.reads { panic("the reads rose from {fixed.reads} to {found.reads}") }
}

// If it has flexible jobs, every third allows from 2 to 16 hours more.
fn even_listings(has_flexible_jobs: Bool) -> List<Listing> {
  var rng = random.new(1)
  List.filled_by(jobs, job => {
    (occupation, pay) = (u32(rng.below(occupation_count)), u32(rng.between(15_00, 90_00)))
    (fewest, leeway) = (rng.between(4 * 60, 50 * 60) * 1m, rng.between(2 * 60, 16 * 60) * 1m)
    most = if has_flexible_jobs and job % 3 == 0 { fewest + leeway } else { fewest }
    Listing.flexible(u32(job), occupation, fewest, most, pay, :hour)
  })
}
