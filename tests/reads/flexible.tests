// What flexible jobs cost a search, in reads and in room.
import bestpay { Board, Listing }
import random
import ./boards { Shape, board_of, levels, size }

// The board's jobs at the same rates, where one in `one_in` allows up to four hours more.
fn with_leeway(board: Board, one_in: Int) -> Board {
  Board(board.listings.map(x => {
    leeway = if x.job / 7 % one_in == 0 { (1 + x.job % 240) * 1m } else { 0m }
    Listing.flexible(x.job, x.occupation, x.hours(), x.hours() + leeway, x.pay, x.per())
  }))
}

// README.md's rule also counts the flexible jobs that end below the range. A search that refilled
// its queue would differ in its reads from one that has a place for every node of the board.
fn expect_enough_room(board: Board, count: Size, least: Duration, most: Duration) {
  occupations = List.filled_by(count, at => u32(at))
  depth = (board.listings.size / count / 8).bit_width()
  too_short = board.listings.count(x => x.is_flexible() and x.most_hours() < least)
  jobs = (512 - 64 * count) * 8 - too_short
  expect jobs > 0

  var search = board.search_with_room<512>(occupations, least, most)
  var roomy = board.search_with_room<2 * size / 8 + 16>(occupations, least, most)
  for returned in 1..=jobs {
    expect search.next() == roomy.next() and search.reads() == roomy.reads()
    expect search.reads() <= 3 * (returned + too_short) + (28 + 33 * depth) * count
  }
}

test "with flexible jobs, the room that the README gives a search is enough" {
  (count, one_in) = each((1, 2), (3, 4), (7, 40))
  board = with_leeway(board_of(each(Shape.all), each(1m, 1h), count), one_in)
  for (least, most) in [(18h, 26h), (20h, 20h), (2h, 43h), (0h, 168h)] {
    expect_enough_room(board, count, least, most)
  }
}

test "the README's room is enough when jobs that end too soon pay best, and lie among the rest" {
  (count, too_short) = each((1, 1000), (1, 3500), (3, 2000))
  var rng = random.new(7)
  board = Board(List.filled_by(2 * size, job => {
    (most, base_pay) = if job < too_short { (17h, 10_000) } else { (30h, 0) }
    (fewest, pay) = (rng.below(17 * 60) * 1m, u32(base_pay + rng.below(10_000)))
    Listing.flexible(u32(job), u32(job % count), fewest, most, pay, :hour)
  }))

  expect_enough_room(board, count, 18h, 26h)
}

test "wide jobs don't make a search read the fixed jobs outside its hours" {
  fixed = board_of(each(Shape.all), each(1m, 1h))
  pay = each(u32(0), 20_000)
  wide =
    List.filled_by(2, at => Listing.flexible(u32(2 * size + at), u32(at), 0h, 168h, pay, :hour))
  mixed = Board(fixed.listings + wide)
  occupations: List<u32> = [0, 1]
  for (least, most) in [(18h, 26h), (43h, 43h), (50h, 60h)] {
    var before = fixed.search(occupations, least, most)
    var after = mixed.search(occupations, least, most)
    while before.next() is not none {}
    while after.next() is not none {}

    // Each wide job takes a second binary search, and a few reads of its own.
    expect after.reads() <= before.reads() + (levels + 1 + 4) * wide.size
  }
}

test "flexible jobs aren't read through if they start above the range, or if it's empty" {
  board = with_leeway(board_of(each(Shape.all), 1m), 1)
  (least, most) = each((0h, 0h), (26h, 18h), (30h + 10s, 30h + 50s))
  occupations: List<u32> = [0, 1]
  var search = board.search(occupations, least, most)
  expect search.next() is none and search.reads() <= 16 * levels * occupations.size
}

const fitting_jobs = size / 8

// One job in eight fits from 30 to 40 hours, and pays from 20.00 to 90.00. Those may be fixed, or
// flexible, or start as low as the rest. The rest start by 12 hours, allow the given leeway and pay
// from the given range. They may have occupations of their own, which are the odd ones.
fn mostly_too_short(seed: u32, count: Size, pay: (Int, Int), leeway: Duration) -> Board {
  var rng = random.new(seed)
  (width, shift) = (rng.choice([0h, 2h, 26h]) else never, rng.below(2))
  Board(List.filled_by(size, job => {
    occupation = 2 * rng.below(count)
    if job < fitting_jobs {
      (most, cents) = (rng.between(30 * 60, 40 * 60) * 1m, u32(rng.between(20_00, 90_00)))
      Listing.flexible(u32(job), u32(occupation), most - width, most, cents, :hour)
    } else {
      (fewest, cents) = (rng.between(4 * 60, 12 * 60) * 1m, u32(rng.between(pay.0, pay.1)))
      Listing.flexible(u32(job), u32(occupation + shift), fewest, fewest + leeway, cents, :hour)
    }
  }))
}

// The search refills its queue many times, and stops with its pay still above 60.00. Fixed short
// jobs can spare it some refills, by taking up the left of each tree, so it's also compared with a
// board that has none.
test "flexible jobs that end too soon and pay less than I take at most triple my reads" (
  seed: u32,
) {
  var rng = random.new(seed)
  count = rng.between(1, 40)
  pay = (0, rng.between(0, 60_00))
  var occupations = List.filled_by(2 * count, at => u32(at))
  rng.shuffle(edit occupations)
  flexible_board = mostly_too_short(seed, count, pay, leeway: 8h)
  fixed_board = mostly_too_short(seed, count, pay, leeway: 0h)
  var flexible = flexible_board.search_with_room<16>(occupations, 30h, 40h)
  var fixed = fixed_board.search_with_room<16>(occupations, 30h, 40h)
  bare_board = Board(fixed_board.listings.filter(x => x.job < fitting_jobs))
  var bare = bare_board.search_with_room<16>(occupations, 30h, 40h)
  for _ in 0..fitting_jobs / 3 { expect flexible.next() == fixed.next() == bare.next() }
  expect flexible.reads() <= 3 * max(fixed.reads(), bare.reads())
}

// A queue that filled up with such jobs would be refilled for every few that it passed.
test "at any pay, jobs that end too soon hide no job, and are read about once for each refill" (
  seed: u32,
) {
  var rng = random.new(seed)
  (count, least_pay) = (rng.between(1, 40), rng.between(0, 100_00))
  pay = (least_pay, least_pay + rng.below(1 << rng.below(14)))
  occupations = List.filled_by(2 * count, at => u32(at))
  flexible_board = mostly_too_short(seed, count, pay, leeway: 8h)
  fixed_board = mostly_too_short(seed, count, pay, leeway: 0h)
  var flexible = flexible_board.search_with_room<64>(occupations, 30h, 40h)
  var fixed = fixed_board.search_with_room<64>(occupations, 30h, 40h)
  for returned in 1..=fitting_jobs {
    expect flexible.next() == fixed.next()

    // A full queue keeps 48 of its entries.
    expect flexible.reads() <= 3 * fixed.reads() + (2 + returned / 48) * size
  }

  expect flexible.next() is none
}
