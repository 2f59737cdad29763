import random
import ./tree

test "finding the shortest job reads a few listings on each level" {
  var rng = random.new(3)
  (slope, mean_reads) = each((-1, 59), (0, 89), (1, 133))
  var listings = List.filled_by(4000, job => {
    minutes = rng.below(3000)
    Listing(u32(job), 0, minutes * 1m, u32(3000 + slope * minutes + rng.below(300)), :hour)
  })

  listings.sort_with(is_left_of)
  tree.arrange(edit listings)

  // Finding the tree costs 12, the root 8 and the next level 18. On each of the other 7 levels it
  // meets four nodes and a neighbor of each, and reads the rest of two. Some queries need all that.
  var reads = List<Int>()
  for wage in 0..6600 by 110 {
    for least in 0..3200 by 160 {
      var reader = Reader(listings)
      _ = shortest_paying(edit reader, Rate.hourly(u32(wage)), [0], least)
      reads.push(reader.reads)
    }
  }

  expect reads.all(count => count <= 12 + 8 + 18 + 7 * (8 + 2 * 7))
  expect reads.sum() <= mean_reads * reads.size
}

test "once a job is found, the longer flexible jobs that end too soon aren't read" {
  var listings = List.filled_by(4000, job => {
    Listing.flexible(
      u32(job),
      0,
      job / 8 * 1m,
      if job == 0 { 168h } else { 10h },
      u32(job % 97),
      :hour,
    )
  })

  listings.sort_with(is_left_of)
  tree.arrange(edit listings)
  var reader = Reader(listings)
  expect shortest_paying(edit reader, Rate.hourly(0), [0], 18h / 1m)?.job == 0
  expect reader.reads <= 2 * 12 + 9 * (8 + 2 * 7)
}
