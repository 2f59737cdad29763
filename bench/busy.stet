// Times a busy job board's work: three feeds, 300,000 seekers and eleven exports. The checksums
// cover every answer, so two builds that print the same ones agree.
import bestpay { Board, Rate }
import random
import ./feed { Popularity, occupation_count }

fn main() {
  popularity = Popularity()
  for seed in 1..=2 { _ = arrange(popularity, seed) }
  board = arrange(popularity, 3)
  serve_seekers(board, popularity)
  export_jobs(board, popularity)
}

fn arrange(popularity: Popularity, seed: Int) -> Board {
  listings = feed.listings(2_000_000, popularity, seed)
  start = Clock.monotonic()
  board = Board(listings)
  report("arranging", start, board.listings.size)
  board
}

fn serve_seekers(board: Board, popularity: Popularity) {
  var rng = random.new(4), occupations = List<u32>(), checksum = 0
  start = Clock.monotonic()
  for _ in 0..300_000 {
    occupations.clear()
    match rng.below(100) {
      0 => occupations.extend(popularity.codes)
      1..=5 => popularity.choose(edit rng, 30, edit occupations)
      else => popularity.choose(edit rng, 1 + rng.below(5), edit occupations)
    }

    wanted = match rng.below(100) {
      0 => 2000
      1..=10 => 200
      else => 20
    }

    least = (4 + rng.below(33)) * 1h
    most = least + (4 + rng.below(17)) * 1h
    checksum = mix(checksum, serve(board, occupations, least, most, wanted))
  }

  report("seekers", start, checksum)
}

fn serve(board: Board, occupations: [u32], least: Duration, most: Duration, wanted: Int) -> Int {
  var checksum = 0, best = 0, count = 0
  for listing in board.search(occupations, least, most) {
    if count == 0 { best = listing.rate().per_hour_rounded_down() }
    checksum = mix(checksum, listing.job)
    count += 1
    if count == wanted { break }
  }

  wage = Rate.hourly(u32(best + best / 20 + 1))
  more = board.more_hours_for(wage, occupations, least, most) else return checksum
  mix(mix(checksum, more.listing.job), more.extra / 1m)
}

fn export_jobs(board: Board, popularity: Popularity) {
  for (title, exports, size) in [
    ("exports of 30", 10, 30),
    ("export of all", 1, occupation_count),
  ] {
    start = Clock.monotonic()
    var checksum = 0
    for first in 0..exports {
      for listing in board.search(popularity.codes[first..first + size], 18h, 26h) {
        checksum = mix(checksum, listing.job)
      }
    }

    report(title, start, checksum)
  }
}

fn mix(checksum: Int, number: Int) -> Int { checksum *% 1_000_003 +% number }

fn report(title: Str, start: MonotonicTime, checksum: Int) {
  Console.print("{title}: {(Clock.monotonic() - start).ms()} ms, checksum {checksum}")
}
