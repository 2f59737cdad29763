import bestpay { Board, Listing, Rate }
import ../core/advert { Advert }
import ./answers { advice, expect_the_models_advice }
import ./draw
import ./model

// The extra hours and the job, for someone who can work from 18 to 26 hours in occupation 1 or 2.
fn advice_for(wage: u32) -> (Duration, u32)? {
  board = Board([
    Listing(1, 1, 10h, 90_00, :hour),
    Listing(2, 1, 20h, 25_00, :hour),
    Listing(3, 2, 27.5h, 825_00, :week),  // $30 an hour
    Listing(4, 1, 32h, 34_00, :hour),
    Listing(5, 2, 32h, 58_240_00, :year),  // $35 an hour
    Listing(6, 3, 27h, 90_00, :hour),
  ])

  advice(board, wage)
}

test advice_for {
  0     => (0s, 2)
  25_00 => (0s, 2)
  25_01 => (1.5h, 3)
  30_00 => (1.5h, 3)
  30_01 => (6h, 5)
  35_00 => (6h, 5)
  35_01 => none
}

test "repeated occupations don't change the advice" {
  board = Board([
    Listing(1, 1, 20h, 30_00, :hour),
    Listing.flexible(2, 1, 16h, 24h, 768_00, :week),
    Listing(3, 1, 30h, 40_00, :hour),
    Listing(4, 1, 26h, 33_00, :hour),
    Listing(4, 2, 26h, 44_616_00, :year),
    Listing(5, 2, 18h, 28_00, :hour),
  ])

  more = board.more_hours_for(Rate.hourly(36_00), [2, 1, 2, 9, 1, 1], 18h, 26h)
  expect more?.extra == 4h and more?.listing.job == 3
}

test "an empty board reaches no wage" {
  expect Board([]).more_hours_for(Rate.hourly(0), [1], 0h, 1h) is none
}

test "the advice agrees with the model, and with a search" (seed: u32, size: u8) {
  variety = each(1, 3, 12, 160)
  listings =
    draw.with_flexible_jobs(draw.random_listings(seed, 1 + Int(size), variety), each(0, 50))
  board = Board(listings)
  occupations: List<u32> = [seed % 5, seed / 5 % 5]
  least = Int(seed) % (variety + 2) * 1h
  most = Int(seed) / 256 % (variety + 1) * 1h
  for wanted in listings.first_items(8) {
    more = expect_the_models_advice(board, listings, wanted, occupations, least, most) else continue
    expect more.extra >= 0s and reaches(board, wanted, occupations, least, most + more.extra)
    if more.extra > 0s {
      expect not reaches(board, wanted, occupations, least, most + more.extra - 1us)
    }
  }
}

test "advice agrees with the model for any jobs, and a range that may end between minutes" (
  drawn: List<Advert>,
  least_seconds: u16,
  most_seconds: i16,
) {
  listings = List.filled_by(drawn.size, i => {
    Advert { ..drawn[i], job: u32(i), occupation: drawn[i].occupation % 2 }.listing()
  })

  board = Board(listings)
  (least, most) = (Int(least_seconds) * 10s, Int(most_seconds) * 10s)
  for wanted in listings.first_items(8) {
    found = expect_the_models_advice(board, listings, wanted, [0, 1], least, most)
    expect reaches(board, wanted, [0, 1], least, most + (found?.extra else 300h))
      == (found is not none)
    if found is some(more) and more.extra > 0s {
      expect not reaches(board, wanted, [0, 1], least, most + more.extra - 1us)
    }
  }
}

fn reaches(
  board: Board,
  wanted: Listing,
  occupations: [u32],
  least: Duration,
  most: Duration,
) -> Bool {
  board.search(occupations, least, most).first() is some(best) and not model.pays_more(wanted, best)
}
