import random
import ./occupations as by_occupation
import ./radix { Scratch }
import ./reader { batch_size }
import ./tree

test "finding the shortest job reads a few listings on each level" {
  var rng = random.new(3)
  (slope, mean_reads) = each((-1, 59), (0, 89), (1, 133))
  var listings = List.filled_by(4000, job => {
    minutes = rng.below(3000)
    Listing(u32(job), 0, minutes * 1m, u32(3000 + slope * minutes + rng.below(300)), :hour)
  })

  listings.sort_with(is_left_of)
  tree.arrange(edit listings)

  // Finding the tree costs 12, the root 8 and the next level 18. On each of the other 7 levels it
  // meets four nodes and a neighbor of each, and reads the rest of two. Some queries need all that.
  var reads = List<Int>()
  for wage in 0..6600 by 110 {
    for least in 0..3200 by 160 {
      reads.push(shortest_paying(listings, Rate.hourly(u32(wage)), [0], least).reads)
    }
  }

  expect reads.all(count => count <= 12 + 8 + 18 + 7 * (8 + 2 * 7))
  expect reads.sum() <= mean_reads * reads.size
}

test "once a job is found, the longer flexible jobs that end too soon aren't read" {
  var listings = List.filled_by(4000, job => {
    Listing.flexible(
      u32(job),
      0,
      job / 8 * 1m,
      if job == 0 { 168h } else { 10h },
      u32(job % 97),
      :hour,
    )
  })

  listings.sort_with(is_left_of)
  tree.arrange(edit listings)
  shortest = shortest_paying(listings, Rate.hourly(0), [0], 18h / 1m)
  expect shortest.listing?.job == 0
  expect shortest.reads <= 2 * 12 + 9 * (8 + 2 * 7)
}

// Each of the codes gets this many jobs, of which about half are flexible.
fn arranged_listings(edit rng: random.Rng, codes: [u32], jobs_each: Size) -> List<Listing> {
  var listings = List.filled_by(codes.size * jobs_each, job => {
    (fewest, leeway) = (rng.between(1, 30) * 1h, rng.below(2) * rng.between(1, 8) * 1h)
    occupation = codes[job % codes.size]
    Listing.flexible(u32(job), occupation, fewest, fewest + leeway, u32(rng.below(100)), :hour)
  })

  var scratch = Scratch()
  by_occupation.arrange(edit listings, edit scratch)
  listings
}

// The answer, and the reads that it took beyond those that find the request's trees. An occupation
// with no listings is only known to have none once its root has been looked for.
fn advice(listings: [Listing], request: [u32], wage: u32, least: Int) -> (Listing?, Int) {
  shortest = shortest_paying(listings, Rate.hourly(wage), request, least)
  var finder = Reader(listings)
  filed = Set.of(listings.map(x => x.occupation))
  for batch in request.chunks(batch_size) {
    starts = finder.starts_of(batch)
    for at, occupation in batch {
      if not filed.has(occupation) { _ = finder.at(starts.fixed_tree(at, occupation), 0) }
    }
  }

  (shortest.listing, shortest.reads - finder.reads)
}

test "however a request repeats its occupations, advice only spends reads on finding them" (
  seed: u32,
) {
  var rng = random.new(seed)
  codes = List.filled_by(rng.between(1, 100), _ => u32(rng.below(1 << 32) >> rng.below(32)))
  listings = arranged_listings(edit rng, codes.first_items(20), rng.between(1, 30))
  request = List.filled_by(rng.between(2, 300), _ => codes[rng.below(codes.size)])
  (wage, least) = (u32(rng.below(110)), rng.below(40 * 60))
  expect advice(listings, request, wage, least)
    == advice(listings, Set.of(request).keys(), wage, least)
}

test "advice spots repeats among 4,096 occupations with listings, after any number with none" {
  var rng = random.new(1)
  codes = List.filled_by(4096, at => u32(2 * at))
  listings = arranged_listings(edit rng, codes, 2)
  request = List.filled_by(5000, at => u32(2 * at + 1)) + codes
  expect advice(listings, request + request, 50, 18 * 60) == advice(listings, request, 50, 18 * 60)
}

test "with more occupations than advice remembers, a repeat changes no answer" {
  var rng = random.new(1)
  codes = List.filled_by(5000, at => u32(at))
  listings = arranged_listings(edit rng, codes, 1)
  for wage in [u32(0), 50, 90, 99] {
    expected = listings
      .filter(x => x.pay >= wage and x.most_hours() >= 18h)
      .min_by(x => (x.fewest_minutes(), -Int(x.pay), x.job))
    expect advice(listings, codes + codes, wage, 18 * 60).0 == expected
    expect advice(listings, codes.reversed() + codes, wage, 18 * 60).0 == expected
  }
}
