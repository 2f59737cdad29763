// What a search reads on a board of fixed jobs, with the default room.
import bestpay { Board, Listing }
import ./boards { Shape, board_of, levels, size }

// The other tests set upper limits, which a count that missed some reads would meet.
test "a listing is counted when it's read to find its tree, to be queued and to be returned" {
  board = Board([Listing(1, 7, 20h, 10_00, :hour)])
  occupations: List<u32> = [7]
  var search = board.search(occupations, 18h, 26h)
  expect search.reads() == 2
  expect search.next()?.job == 1 and search.reads() == 3
}

// A listing in range is read for its key and again to be returned. The rest of the reads find the
// trees, and pass over the listings just outside the range.
test "until its room runs out, a search reads three listings for each job, and a few for each level" {
  board = board_of(each(Shape.all), each(1m, 1h))
  occupations: List<u32> = [0, 1]
  for (least, most) in [(18h, 26h), (20h, 20h), (0h, 168h), (50h, 60h), (26h, 18h)] {
    var search = board.search(occupations, least, most)
    for returned in 1..=400 {
      _ = search.next()
      expect search.reads() <= 3 * returned + 16 * levels * occupations.size
    }
  }
}

test "with whole hours, a search of the whole board reads under four listings for each job" {
  board = board_of(each(Shape.all), 1h)
  var search = board.search([0, 1], 0h, 168h), returned = 0
  while search.next() is not none { returned += 1 }
  expect returned == 2 * size and search.reads() < 4 * returned
}

test "each further occupation costs only the reads that find its tree and its ends" {
  count = each(10, 33, 400)
  board = board_of(each(Shape.all), 1m, count)
  occupations = List.filled_by(count, at => u32(at))
  depth = (2 * size / count / 8).bit_width()
  var search = board.search(occupations, 18h, 26h)
  for returned in 1..=400 {
    _ = search.next()
    expect search.reads() <= 3 * returned + (14 + 22 * depth) * count
  }
}
