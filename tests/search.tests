import bestpay { Board, Listing }
import ../core/advert { Advert }
import ./answers { expect_the_models_jobs }
import ./draw

const nurse: u32 = 1
const aide: u32 = 2
const clerk: u32 = 3

fn sample() -> Board {
  Board([
    Listing(1, nurse, 20h, 31_00, :hour),
    Listing(2, nurse, 40h, 99_00, :hour),
    Listing(3, nurse, 26h, 44_616_00, :year),  // $33 an hour
    Listing(3, aide, 26h, 858_00, :week),
    Listing(4, aide, 18h, 2_496_00, :month),  // $32 an hour
    Listing(5, aide, 17h + 59m, 50_00, :hour),
    Listing(6, aide, 26h + 1m, 50_00, :hour),
    Listing(7, clerk, 22h, 60_00, :hour),
  ])
}

fn jobs(board: Board, occupations: [u32], least: Duration, most: Duration) -> List<u32> {
  board.search(occupations, least, most).map(listing => listing.job)
}

test "from 18 to 26 hours, the best pay comes first and each job comes once" {
  expect jobs(sample(), [nurse, aide], 18h, 26h) == [3, 4, 1]
  expect jobs(sample(), [aide, nurse, aide], 18h, 26h) == [3, 4, 1]
}

test "a range's ends count to the microsecond, and can lie outside a week" {
  expect jobs(sample(), [nurse, aide], 18h + 1us, 26h - 1us) == [1]
  expect jobs(
    sample(),
    [nurse],
    Duration.from_ms(Int.min_value()),
    Duration.from_ms(Int.max_value()),
  ) == [2, 3, 1]
}

test "a search may find nothing" {
  expect jobs(sample(), [], 0h, 168h) == []
  expect jobs(sample(), [0, 9, u32.max_value()], 0h, 168h) == []
  expect jobs(sample(), [nurse, aide], 26h, 18h) == []
  expect jobs(Board([]), [nurse], 0h, 168h) == []
}

test "searches of one board don't disturb each other, and a finished one stays finished" {
  board = sample()
  occupations = [nurse, aide]
  var short = board.search(occupations, 18h, 20h), long = board.search(occupations, 20h, 40h)
  expect short.next()?.job == 4 and long.next()?.job == 2
  expect short.next()?.job == 1 and long.next()?.job == 6
  expect short.next() is none and long.next()?.job == 3 and short.next() is none
}

test "a job that's filed more often than the search has room comes once, and hides no other" {
  var listings = List.filled_by(20, i => Listing(1, u32(i), 20h, 30_00, :hour))
  listings.append(List.filled_by(20, i => Listing(u32(2 + i), u32(i), 20h, 30_00, :hour)))
  occupations = List.filled_by(20, i => u32(i))
  found = Board(listings).search_with_room<2>(occupations, 0h, 40h).map(listing => listing.job)
  expect found == List.filled_by(21, i => u32(1 + i))
}

test "a search agrees with the model, whatever its room" (seed: u32, size: u8) {
  variety = each(1, 3, 12, 160)
  least = Int(seed) % (variety + 2)
  most = least + Int(seed) / 256 % (variety + 1)
  occupations: List<u32> = [seed % 5, seed / 5 % 5, seed / 25 % 5]
  listings = draw.with_flexible_jobs(draw.random_listings(seed, size, variety), each(0, 50))
  expect_the_models_jobs(Board(listings), listings, occupations, least * 1h, most * 1h)
}

test "every range of a small board agrees with the model" {
  listings = draw.with_flexible_jobs(draw.random_listings(1, 120, 8), each(0, 50, 100))
  expect_the_models_jobs(Board(listings), listings, [0, 2], each(0..10) * 1h, each(0..10) * 1h)
}

test "any pay and any hours agree with the model" (drawn: List<Advert>, least: u16, most: u16) {
  listings = List.filled_by(drawn.size, i => {
    Advert { ..drawn[i], job: u32(i), occupation: drawn[i].occupation % 2 }.listing()
  })

  expect_the_models_jobs(Board(listings), listings, [0, 1], Int(least) * 1m, Int(most) * 1m)
}

test "a range that ends between minutes agrees with the model" {
  listings = List.filled_by(16, i => {
    Listing.flexible(u32(i), 0, min(i / 4, i % 4) * 1m, max(i / 4, i % 4) * 1m, 10_00, :hour)
  })

  (least, most) = (each(-1..5) * 1m + each(0s, 1us), each(-1..5) * 1m - each(0s, 1us))
  expect_the_models_jobs(Board(listings), listings, [0], least, most)
}

test "a search finds its trees among many, in any order" {
  listings = List.filled_by(300, i => Listing(u32(i), u32(i * i % 199), 20h, u32(i % 7), :hour))
  occupations = List.filled_by(each(31, 32, 33, 150), i => u32(i * 37 % 211))
  expect_the_models_jobs(Board(listings), listings, occupations, 0h, 40h)
}

test "deep trees agree with the model, whatever the room" (seed: u32) {
  set_time_limit(120s)
  variety = each(2, 12, 160)
  least = Int(seed) % variety
  most = least + Int(seed) / 256 % variety
  fixed = draw.random_listings(seed, 700 + Int(seed) % 64, variety)
  listings = draw.with_flexible_jobs(fixed, each(0, 70))
  expect_the_models_jobs(Board(listings), listings, [seed % 4, seed / 4 % 4], least * 1h, most * 1h)
}
