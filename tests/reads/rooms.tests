// How much room a search needs, and what it reads when it has less.
import bestpay { Board, Listing }
import random
import ./boards { Shape, board_of, size }

// README.md's rule, turned around to give the jobs that a room covers. A search that refilled its
// queue would differ in its reads from one that has a place for every node of the board.
test "with the room that the README gives it, a search never has to refill its queue" {
  (count, filings) = each((1, 1), (3, 1), (3, 3), (7, 1))
  var listings = List<Listing>()
  for x in board_of(each(Shape.all), each(1m, 1h), count, 2 * size / filings).listings {
    for other in 0..filings {
      listings.push(Listing(x.job, u32((x.occupation + other) % count), x.hours(), x.pay, x.per()))
    }
  }

  board = Board(listings)
  occupations = List.filled_by(count, at => u32(at))
  depth = (board.listings.size / count / 8).bit_width()
  jobs = (512 - 64 * count) * 8 / filings
  for (least, most) in [(18h, 26h), (20h, 20h), (2h, 43h), (0h, 168h), (26h, 18h)] {
    var search = board.search_with_room<512>(occupations, least, most)
    var roomy = board.search_with_room<2 * size / 8 + 8>(occupations, least, most)
    for returned in 1..=jobs {
      expect search.next() == roomy.next() and search.reads() == roomy.reads()
      expect search.reads() <= 3 * returned * filings + (14 + 22 * depth) * count
    }
  }
}

// This runs out of room. It only passes if a refill skips the subtrees that are used up.
test "with a few usual contracts and little room, a search reads under three listings a job" {
  board = board_of(each(Shape.all), 11h)
  var search = board.search_with_room<32>([0, 1], 0h, 168h), returned = 0
  while search.next() is not none { returned += 1 }
  expect returned == 2 * size and search.reads() < 3 * returned
}

// There are more trees than the queue has places, so it overflows before the first job.
test "an ordinary search that outgrows its room refills it only a few times" {
  occupations = List.filled_by(5000, at => u32(at))
  board = board_of(each(Shape.all), 1m, occupations.size)
  var search = board.search(occupations, 0h, 168h), returned = 0
  while search.next() is not none { returned += 1 }
  expect returned == 2 * size and search.reads() < 19 * returned
}

test "a search that outgrows its room and finds nothing only looks for each tree twice" {
  occupations = List.filled_by(2 * size, at => u32(at))
  board = board_of(:scattered, 1h, occupations.size)
  var search = board.search(occupations, 50h, 60h)
  expect search.next() is none and search.reads() <= 2 * 20 * occupations.size
}

// The hours are whole, so a narrow range may have no jobs. Some ranges are backwards.
test "however few jobs are in range, a first page walks each tree at most twice" (seed: u32) {
  var rng = random.new(seed)
  occupations = List.filled_by(rng.between(20, 400), at => u32(at))
  board = board_of(rng.choice(Shape.all) else never, 1h, occupations.size, 2000)
  least = rng.below(50 * 60) * 1m
  var search = board.search_with_room<40>(occupations, least, least + rng.between(-60, 120) * 1m)
  for _ in 0..10 { _ = search.next() }

  // A walk finds the tree in 12 reads. On each level it reads a node at either end of the range,
  // and the best of its children and their neighbors.
  depth = board.listings.size.ceil_div(8 * occupations.size).bit_width()
  expect search.reads() <= 2 * (12 + 2 * (8 + 4) * depth) * occupations.size
}
