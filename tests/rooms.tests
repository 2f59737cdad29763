import bestpay { Board, Listing }

fn sample() -> Board {
  Board([
    Listing(1, 1, 20h, 30_00, :hour),
    Listing.flexible(2, 1, 16h, 24h, 768_00, :week),
    Listing(3, 1, 30h, 40_00, :hour),
    Listing(4, 1, 26h, 33_00, :hour),
    Listing(4, 2, 26h, 44_616_00, :year),
    Listing(5, 2, 18h, 28_00, :hour),
  ])
}

fn jobs<room>() -> List<u32> {
  sample().search_with_room<room>([1, 2], 18h, 26h).map(x => x.job)
}

test "the least and the largest rooms give the same jobs" {
  expect jobs<2>() == [4, 2, 1, 5]
  expect jobs<131_072>() == [4, 2, 1, 5]
}

test "a room above the largest gives the same jobs as any other" {
  expect jobs<131_073>() == [4, 2, 1, 5]
  expect jobs<926_200>() == [4, 2, 1, 5]
  expect jobs<1_100_000>() == [4, 2, 1, 5]
  expect jobs<10_000_000>() == [4, 2, 1, 5]
}

test "a room below the least gives the same jobs as any other" {
  expect jobs<0>() == [4, 2, 1, 5]
  expect jobs<1>() == [4, 2, 1, 5]
}
