import random

fn plain_lowest(listings: [Listing]) -> u32? {
  by_job = listings.sorted_by(x => x.job)
  for at in 1..by_job.size {
    (a, b) = (by_job[at - 1], by_job[at])
    if a.job == b.job
        and (a.fewest_minutes() != b.fewest_minutes() or a.rate().compare(b.rate()) != 0) {
      return a.job
    }
  }

  none
}

test "the lowest job in conflict is named, whether jobs are one, dense or far apart" {
  (size, step, conflicts) = (each(9, piece_size + 900), each(0, 1, 1 << 14, 104_729), each(0, 1, 3))
  var rng = random.new(size + conflicts)
  var listings = List.filled_by(size, _ => Listing(u32(rng.below(size) * step), 0, 20h, 10, :hour))
  for at in 0..conflicts {
    job = listings[rng.below(size)].job
    listings.push(
      if at == 1 { Listing(job, 1, 21h, 10, :hour) } else { Listing(job, 1, 20h, 201, :week) }
    )
  }

  rng.shuffle(edit listings)
  expected = plain_lowest(listings)
  var scratch = Scratch()
  expect lowest(edit listings, edit scratch) == expected and (expected is none) == (conflicts == 0)
}

test "listings that differ only in one end are in conflict, whether they're sorted or hashed" {
  size = each(9, 500)
  (fewest, most) = each((16h, 24h), (16h, 25h), (15h, 24h), (16h, 16h), (24h, 24h))
  var listings = List.filled_by(size, at => Listing.flexible(u32(at), 0, 16h, 24h, 10, :hour))
  listings.push(Listing.flexible(7, 1, fewest, most, 10, :hour))
  var scratch = Scratch()
  expect lowest(edit listings, edit scratch)
    == if (fewest, most) == (16h, 24h) { none } else { some(u32(7)) }
}

test "jobs that all hash alike are left to the sort, which still finds a conflict" {
  // Multiplying by this undoes the hash.
  var listings = List.filled_by(500, at => Listing(u32(at) *% 0xe8b_2f51, 0, 20h, 10, :hour))
  var scratch = Scratch()
  expect not is_cleared_by_hashing(listings) and lowest(edit listings, edit scratch) is none

  job = listings[7].job
  listings.push(Listing(job, 1, 20h, 11, :hour))
  expect lowest(edit listings, edit scratch) == job
}
