// What a repeated occupation costs a search.
import bestpay { Board, Listing }
import random
import ./boards { board_of, levels }

test "an occupation that's requested twice is only read once" {
  board = board_of(:scattered, 1h)
  occupations: List<u32> = [0, 0]
  var search = board.search(occupations, 18h, 26h), returned = 0
  while search.next() is not none { returned += 1 }
  expect returned > 1000 and search.reads() <= 3 * returned + 16 * levels * occupations.size
}

// Some of the codes have no listings, and some requests are longer than the search's room.
test "however a request repeats its occupations, a repeat only costs the reads that find its tree" (
  seed: u32,
) {
  var rng = random.new(seed)
  codes = List.filled_by(rng.between(1, 300), _ => u32(rng.below(1 << 32) >> rng.below(32)))
  board = Board(List.filled_by(300, job => {
    occupation = codes[rng.below(min(codes.size, 40))]
    Listing(u32(job), occupation, rng.between(1, 44) * 1h, u32(rng.below(100)), :hour)
  }))

  request = List.filled_by(rng.between(2, 600), _ => codes[rng.below(codes.size)])
  once_each = Set.of(request).keys()
  allowance = (request.size - once_each.size) * (board.listings.size.bit_width() + 1)
  var repeating = board.search_with_room<100>(request, 10h, 40h)
  var plain = board.search_with_room<100>(once_each, 10h, 40h)
  while plain.next() is some(listing) { expect repeating.next() == listing }
  expect repeating.next() is none and repeating.reads() <= plain.reads() + allowance
}
