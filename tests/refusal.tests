import bestpay { Board, ConflictingListings, Listing }
import ./answers { found, in_order }

fn refusal_of(take listings: List<Listing>) -> ConflictingListings {
  _ = Board(listings) catch refusal { return refusal }
  panic("the listings should be refused")
}

test "refused listings come back as they were quoted, and make a board without the bad one" {
  bad = Listing(11, 2, 26h, 34_00, :hour)
  given = [Listing(10, 1, 20h, 31_00, :hour), Listing(11, 1, 26h, 44_616_00, :year), bad]
  var refusal = refusal_of(given)
  expect refusal.job == 11 and in_order(refusal.listings) == given

  refusal.listings.retain(x => x != bad)
  expect found(Board(refusal.listings)) == [(11, 33_00), (10, 31_00)]
}

test "each refusal names the lowest job that's still in conflict" {
  var first = refusal_of([
    Listing(7, 1, 20h, 25_00, :hour),
    Listing(7, 1, 21h, 25_00, :hour),
    Listing(3, 1, 20h, 24_00, :hour),
    Listing(3, 1, 20h, 480_01, :week),
    Listing(9, 1, 20h, 26_00, :hour),
  ])

  expect first.job == 3 and first.listings.size == 5

  first.listings.retain(x => x.job != 3)
  var second = refusal_of(first.listings)
  expect second.job == 7 and second.listings.size == 3

  second.listings.retain(x => x.job != 7)
  expect Board(second.listings).listings == [Listing(9, 1, 20h, 26_00, :hour)]
}

test "a listing that's given twice comes back twice" {
  (twice, longer) = (Listing(10, 1, 20h, 31_00, :hour), Listing(10, 1, 21h, 31_00, :hour))
  refusal = refusal_of([twice, twice, longer])
  expect refusal.job == 10 and in_order(refusal.listings) == [twice, twice, longer]
}
