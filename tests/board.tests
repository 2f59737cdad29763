import bestpay { Board, ConflictingListings, Listing }
import bytes
import ./draw

test "each occupation gets a stretch of its own, with its best pay first" {
  board = Board([
    Listing(1, 7, 10h, 15_00, :hour),
    Listing(2, 3, 20h, 12_00, :hour),
    Listing(3, 7, 30h, 900_00, :week),
    Listing(4, 3, 40h, 52_000_00, :year),
    Listing(5, 7, 5h, 11_00, :hour),
  ])

  expect board.listings.map(each => each.job) == [4, 2, 3, 1, 5]
}

test "a board can be empty, and gives its list back for a change" {
  var listings = Board([]).into_listings()
  listings.push(Listing(1, 7, 10h, 15_00, :hour))
  expect Board(listings).into_listings() == listings
}

test "a board takes as much memory as a list with 16 bytes for each listing" {
  listings = draw.with_flexible_jobs(draw.random_listings(1, each(0, 1, 500), 12), each(0, 50))
  packed = bytes.memory_size(List.filled(listings.size, [u8(0); 16])) else never
  expect bytes.memory_size(Board(listings)) == packed
}

test "a job's listings have to agree on its hours and its rate" {
  other = each(Listing(5, 2, 21h, 24_00, :hour), Listing(5, 2, 20h, 480_01, :week))
  listings: List<Listing> = [
    Listing(5, 1, 20h, 24_00, :hour),
    Listing(6, 1, 20h, 10_00, :hour),
    other,
  ]

  expect Board(listings) fails ConflictingListings { job: 5, .. }
}

test "a job's listings may quote one rate in different ways" {
  board = Board([Listing(5, 1, 20h, 24_00, :hour), Listing(5, 2, 20h, 480_00, :week)])
  expect board.listings.size == 2
}

test "arranging keeps every listing as it was given" (seed: u32, size: u8) {
  fixed = draw.random_listings(seed, 2 * Int(size), each(1, 12, 160))
  listings = draw.with_flexible_jobs(fixed, each(0, 50))
  var counts = Map<Text, Int>()
  for listing in listings { counts.increment(describe(listing)) }
  for listing in Board(listings).listings { counts.get_or_insert(describe(listing), 0) -= 1 }
  expect counts.all((_, count) => count == 0)
}

fn describe(x: Listing) -> Text {
  "{x.job} {x.occupation} {x.fewest_minutes()} {x.most_minutes()} {x.pay} {x.per()}"
}
