import bestpay { Board, Listing }
import random

// How pay depends on hours. In `best_just_outside`, the jobs that a search from 18 to 26 hours has
// to pass over outrank all those that it wants, and crowd against its ends.
type Shape = scattered | rising | falling | flat | best_just_outside

const size = 8000
const levels = 13

// The occupations are numbered from 0, and get equal shares of the listings.
fn board_of(
  shape: Shape,
  step: Duration,
  occupations: Int = 2,
  listings: Size = 2 * size,
) -> Board {
  var rng = random.new(7)
  Board(List.filled_by(listings, job => {
    hours = rng.between(1, 44h / step) * step
    pay = match shape {
      :scattered => rng.below(10_000)
      :rising => hours / 1m
      :falling => 10_000 - hours / 1m
      :flat => 10_000
      :best_just_outside => if 18h <= hours <= 26h {
        rng.below(100)
      } else {
        10_000 - (hours - 22h).abs() / 1m
      }
    }

    Listing(u32(job), u32(job % occupations), hours, u32(pay), :hour)
  }))
}

// The other tests set upper limits, which a count that missed some reads would meet.
test "a listing is counted when it's read to find its tree, to be queued and to be returned" {
  board = Board([Listing(1, 7, 20h, 10_00, :hour)])
  occupations: List<u32> = [7]
  var search = board.search(occupations, 18h, 26h)
  expect search.reads() == 2
  expect search.next()?.job == 1 and search.reads() == 3
}

// A listing in range is read for its key and again to be returned. The rest of the reads find the
// trees, and pass over the listings just outside the range.
test "until its room runs out, a search reads three listings for each job, and a few for each level" {
  board = board_of(each(Shape.all), each(1m, 1h))
  occupations: List<u32> = [0, 1]
  for (least, most) in [(18h, 26h), (20h, 20h), (0h, 168h), (50h, 60h), (26h, 18h)] {
    var search = board.search(occupations, least, most)
    for returned in 1..=400 {
      _ = search.next()
      expect search.reads() <= 3 * returned + 16 * levels * occupations.size
    }
  }
}

// README.md's rule, turned around to give the jobs that a room covers. A search that refilled its
// queue would differ in its reads from one that has a place for every node of the board.
test "with the room that the README gives it, a search never has to refill its queue" {
  (count, filings) = each((1, 1), (3, 1), (3, 3), (7, 1))
  var listings = List<Listing>()
  for x in board_of(each(Shape.all), each(1m, 1h), count, 2 * size / filings).listings {
    for other in 0..filings {
      listings.push(Listing(x.job, u32((x.occupation + other) % count), x.hours(), x.pay, x.per()))
    }
  }

  board = Board(listings)
  occupations = List.filled_by(count, at => u32(at))
  depth = (board.listings.size / count / 8).bit_width()
  jobs = (512 - 64 * count) * 8 / filings
  for (least, most) in [(18h, 26h), (20h, 20h), (2h, 43h), (0h, 168h), (26h, 18h)] {
    var search = board.search_with_room<512>(occupations, least, most)
    var roomy = board.search_with_room<2 * size / 8 + 8>(occupations, least, most)
    for returned in 1..=jobs {
      expect search.next() == roomy.next() and search.reads() == roomy.reads()
      expect search.reads() <= 3 * returned * filings + (14 + 22 * depth) * count
    }
  }
}

test "with whole hours, a search of the whole board reads under four listings for each job" {
  board = board_of(each(Shape.all), 1h)
  var search = board.search([0, 1], 0h, 168h), returned = 0
  while search.next() is not none { returned += 1 }
  expect returned == 2 * size and search.reads() < 4 * returned
}

// This runs out of room. It only passes if a refill skips the subtrees that are used up.
test "with a few usual contracts and little room, it still reads under three for each job" {
  board = board_of(each(Shape.all), 11h)
  var search = board.search_with_room<32>([0, 1], 0h, 168h), returned = 0
  while search.next() is not none { returned += 1 }
  expect returned == 2 * size and search.reads() < 3 * returned
}

test "each further occupation costs only the reads that find its tree and its ends" {
  count = each(10, 33, 400)
  board = board_of(each(Shape.all), 1m, count)
  occupations = List.filled_by(count, at => u32(at))
  depth = (2 * size / count / 8).bit_width()
  var search = board.search(occupations, 18h, 26h)
  for returned in 1..=400 {
    _ = search.next()
    expect search.reads() <= 3 * returned + (14 + 22 * depth) * count
  }
}

// There are more trees than the queue has places, so it overflows before the first job.
test "an ordinary search that outgrows its room refills it only a few times" {
  occupations = List.filled_by(5000, at => u32(at))
  board = board_of(each(Shape.all), 1m, occupations.size)
  var search = board.search(occupations, 0h, 168h), returned = 0
  while search.next() is not none { returned += 1 }
  expect returned == 2 * size and search.reads() < 19 * returned
}

test "an occupation that's requested twice is only read once" {
  board = board_of(:scattered, 1h)
  occupations: List<u32> = [0, 0]
  var search = board.search(occupations, 18h, 26h), returned = 0
  while search.next() is not none { returned += 1 }
  expect returned > 1000 and search.reads() <= 3 * returned + 16 * levels * occupations.size
}

// Some of the codes have no listings, and some requests are longer than the search's room.
test "however a request repeats its occupations, a repeat only costs the reads that find its tree" (
  seed: u32,
) {
  var rng = random.new(seed)
  codes = List.filled_by(rng.between(1, 300), _ => u32(rng.below(1 << 32) >> rng.below(32)))
  board = Board(List.filled_by(300, job => {
    occupation = codes[rng.below(min(codes.size, 40))]
    Listing(u32(job), occupation, rng.between(1, 44) * 1h, u32(rng.below(100)), :hour)
  }))

  request = List.filled_by(rng.between(2, 600), _ => codes[rng.below(codes.size)])
  once_each = Set.of(request).keys()
  allowance = (request.size - once_each.size) * (board.listings.size.bit_width() + 1)
  var repeating = board.search_with_room<100>(request, 10h, 40h)
  var plain = board.search_with_room<100>(once_each, 10h, 40h)
  while plain.next() is some(listing) { expect repeating.next() == listing }
  expect repeating.next() is none and repeating.reads() <= plain.reads() + allowance
}

test "a search that outgrows its room and finds nothing only looks for each tree twice" {
  occupations = List.filled_by(2 * size, at => u32(at))
  board = board_of(:scattered, 1h, occupations.size)
  var search = board.search(occupations, 50h, 60h)
  expect search.next() is none and search.reads() <= 2 * 20 * occupations.size
}

// The hours are whole, so a narrow range may have no jobs. Some ranges are backwards.
test "however few jobs are in range, a first page walks each tree at most twice" (seed: u32) {
  var rng = random.new(seed)
  occupations = List.filled_by(rng.between(20, 400), at => u32(at))
  board = board_of(rng.choice(Shape.all) else never, 1h, occupations.size, 2000)
  least = rng.below(50 * 60) * 1m
  var search = board.search_with_room<40>(occupations, least, least + rng.between(-60, 120) * 1m)
  for _ in 0..10 { _ = search.next() }

  // A walk finds the tree in 12 reads. On each level it reads a node at either end of the range,
  // and the best of its children and their neighbors.
  depth = board.listings.size.ceil_div(8 * occupations.size).bit_width()
  expect search.reads() <= 2 * (12 + 2 * (8 + 4) * depth) * occupations.size
}

// The board's jobs at the same rates, where one in `one_in` allows up to four hours more.
fn with_leeway(board: Board, one_in: Int) -> Board {
  Board(board.listings.map(x => {
    leeway = if x.job / 7 % one_in == 0 { (1 + x.job % 240) * 1m } else { 0m }
    Listing.flexible(x.job, x.occupation, x.hours(), x.hours() + leeway, x.pay, x.per())
  }))
}

// As above, where README.md's rule also counts the flexible jobs that end below the range.
fn expect_enough_room(board: Board, count: Size, least: Duration, most: Duration) {
  occupations = List.filled_by(count, at => u32(at))
  depth = (board.listings.size / count / 8).bit_width()
  too_short = board.listings.count(x => x.is_flexible() and x.most_hours() < least)
  jobs = (512 - 64 * count) * 8 - too_short
  expect jobs > 0

  var search = board.search_with_room<512>(occupations, least, most)
  var roomy = board.search_with_room<2 * size / 8 + 16>(occupations, least, most)
  for returned in 1..=jobs {
    expect search.next() == roomy.next() and search.reads() == roomy.reads()
    expect search.reads() <= 3 * (returned + too_short) + (28 + 33 * depth) * count
  }
}

test "with flexible jobs, the room that the README gives a search is still enough" {
  (count, one_in) = each((1, 2), (3, 4), (7, 40))
  board = with_leeway(board_of(each(Shape.all), each(1m, 1h), count), one_in)
  for (least, most) in [(18h, 26h), (20h, 20h), (2h, 43h), (0h, 168h)] {
    expect_enough_room(board, count, least, most)
  }
}

test "it's enough even if the jobs that end too soon pay best, and lie among those that fit" {
  (count, too_short) = each((1, 1000), (1, 3500), (3, 2000))
  var rng = random.new(7)
  board = Board(List.filled_by(2 * size, job => {
    (most, base_pay) = if job < too_short { (17h, 10_000) } else { (30h, 0) }
    (fewest, pay) = (rng.below(17 * 60) * 1m, u32(base_pay + rng.below(10_000)))
    Listing.flexible(u32(job), u32(job % count), fewest, most, pay, :hour)
  }))

  expect_enough_room(board, count, 18h, 26h)
}

test "wide jobs don't make a search read the fixed jobs outside its hours" {
  fixed = board_of(each(Shape.all), each(1m, 1h))
  pay = each(u32(0), 20_000)
  wide =
    List.filled_by(2, at => Listing.flexible(u32(2 * size + at), u32(at), 0h, 168h, pay, :hour))
  mixed = Board(fixed.listings + wide)
  occupations: List<u32> = [0, 1]
  for (least, most) in [(18h, 26h), (43h, 43h), (50h, 60h)] {
    var before = fixed.search(occupations, least, most)
    var after = mixed.search(occupations, least, most)
    while before.next() is not none {}
    while after.next() is not none {}

    // Each wide job takes a second binary search, and a few reads of its own.
    expect after.reads() <= before.reads() + (levels + 1 + 4) * wide.size
  }
}

test "flexible jobs aren't read through if they start above the range, or if it's empty" {
  board = with_leeway(board_of(each(Shape.all), 1m), 1)
  (least, most) = each((0h, 0h), (26h, 18h), (30h + 10s, 30h + 50s))
  occupations: List<u32> = [0, 1]
  var search = board.search(occupations, least, most)
  expect search.next() is none and search.reads() <= 16 * levels * occupations.size
}

const fitting_jobs = size / 8

// One job in eight fits from 30 to 40 hours, and pays from 20.00 to 90.00. Those may be fixed, or
// flexible, or start as low as the rest. The rest start by 12 hours, allow the given leeway and pay
// from the given range. They may have occupations of their own, which are the odd ones.
fn mostly_too_short(seed: u32, count: Size, pay: (Int, Int), leeway: Duration) -> Board {
  var rng = random.new(seed)
  (width, shift) = (rng.choice([0h, 2h, 26h]) else never, rng.below(2))
  Board(List.filled_by(size, job => {
    occupation = 2 * rng.below(count)
    if job < fitting_jobs {
      (most, cents) = (rng.between(30 * 60, 40 * 60) * 1m, u32(rng.between(20_00, 90_00)))
      Listing.flexible(u32(job), u32(occupation), most - width, most, cents, :hour)
    } else {
      (fewest, cents) = (rng.between(4 * 60, 12 * 60) * 1m, u32(rng.between(pay.0, pay.1)))
      Listing.flexible(u32(job), u32(occupation + shift), fewest, fewest + leeway, cents, :hour)
    }
  }))
}

// The search refills its queue many times, and stops with its pay still above 60.00. Fixed short
// jobs can spare it some refills, by taking up the left of each tree, so it's also compared with a
// board that has none.
test "flexible jobs that end too soon and pay less than I take at most triple my reads" (
  seed: u32,
) {
  var rng = random.new(seed)
  count = rng.between(1, 40)
  pay = (0, rng.between(0, 60_00))
  var occupations = List.filled_by(2 * count, at => u32(at))
  rng.shuffle(edit occupations)
  flexible_board = mostly_too_short(seed, count, pay, leeway: 8h)
  fixed_board = mostly_too_short(seed, count, pay, leeway: 0h)
  var flexible = flexible_board.search_with_room<16>(occupations, 30h, 40h)
  var fixed = fixed_board.search_with_room<16>(occupations, 30h, 40h)
  bare_board = Board(fixed_board.listings.filter(x => x.job < fitting_jobs))
  var bare = bare_board.search_with_room<16>(occupations, 30h, 40h)
  for _ in 0..fitting_jobs / 3 { expect flexible.next() == fixed.next() == bare.next() }
  expect flexible.reads() <= 3 * max(fixed.reads(), bare.reads())
}

// A queue that filled up with them would be refilled for every few that it passed.
test "whatever they pay, they hide no job, and are read about once for each queue of jobs" (
  seed: u32,
) {
  var rng = random.new(seed)
  (count, least_pay) = (rng.between(1, 40), rng.between(0, 100_00))
  pay = (least_pay, least_pay + rng.below(1 << rng.below(14)))
  occupations = List.filled_by(2 * count, at => u32(at))
  flexible_board = mostly_too_short(seed, count, pay, leeway: 8h)
  fixed_board = mostly_too_short(seed, count, pay, leeway: 0h)
  var flexible = flexible_board.search_with_room<64>(occupations, 30h, 40h)
  var fixed = fixed_board.search_with_room<64>(occupations, 30h, 40h)
  for returned in 1..=fitting_jobs {
    expect flexible.next() == fixed.next()

    // A full queue keeps 48 of its entries.
    expect flexible.reads() <= 3 * fixed.reads() + (2 + returned / 48) * size
  }

  expect flexible.next() is none
}
