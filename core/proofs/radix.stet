part of radix

proof fn buckets_adjoin(buckets: [Int], bucket: Int) {
  claim bucket_start(buckets, bucket + 1)
    == bucket_start(buckets, bucket) + buckets.count_of(bucket)
  claim every other: Int {
    if other < bucket {
      bucket_start(buckets, other + 1) <= bucket_start(buckets, bucket)
    } else if other > bucket {
      bucket_start(buckets, bucket + 1) <= bucket_start(buckets, other)
    } else {
      true
    }
  }
}

proof fn buckets_are_in_order(listings: [Listing], buckets: [Int], digit: Digit) {
  require every at, x in listings { is_in_its_bucket(buckets, digit.bucket(x), at) }
  claim digit.has_spread(listings)
}

proof fn sending_one_home(
  listings: [Listing],
  given: [Listing],
  heads: [Int],
  digit: Digit,
  bucket: Int,
  at: Int,
) {
  buckets = given.map(x => digit.bucket(x))
  home = digit.bucket(listings[at])

  require is_sent_home(listings, given, heads, digit),
    every x in given { 0 <= digit.bucket(x) < heads.size }
  require 0 <= bucket < heads.size, heads[bucket] <= at < bucket_start(buckets, bucket + 1)

  claim 0 <= home < heads.size and 0 <= heads[home] < bucket_start(buckets, home + 1)
  claim is_sent_home(
    listings.swapped(at, heads[home]),
    given,
    heads.with_item_at(home, heads[home] + 1),
    digit,
  )

  buckets_adjoin(buckets, home)
  buckets_adjoin(buckets, bucket)
  now = listings.map(x => digit.bucket(x))
  permutation_count_of(now, buckets, home)
  one_more_than_a_run(now, bucket_start(buckets, home), heads[home], at)
  permutation_swapped(listings, at, heads[home])
}

proof fn one_more_than_a_run(numbers: [Int], from: Int, to: Int, at: Int) {
  require 0 <= from <= to <= numbers.size, 0 <= at < numbers.size, not (from <= at < to)
  require every i in from..to { numbers[i] == numbers[at] }
  claim numbers.count_of(numbers[at]) > to - from

  prove numbers[..from].has(numbers[at]) or numbers[to..].has(numbers[at])
}

proof fn all_are_home(listings: [Listing], given: [Listing], heads: [Int], digit: Digit) {
  buckets = given.map(x => digit.bucket(x))

  require is_sent_home(listings, given, heads, digit),
    every x in given { 0 <= digit.bucket(x) < heads.size }
  require every bucket, head in heads { head == bucket_start(buckets, bucket + 1) }

  claim digit.has_spread(listings)

  prove every end in 0..heads.size + 1 {
    every at in 0..bucket_start(buckets, end) {
      is_in_its_bucket(buckets, digit.bucket(listings[at]), at)
    }
  }

  prove bucket_start(buckets, heads.size) == listings.size
  buckets_are_in_order(listings, buckets, digit)
}

// The step of a loop that reorders one piece after another.
pub proof fn finishing_a_piece(
  listings: [Listing],
  before: [Listing],
  given: [Listing],
  start: Int,
  end: Int,
  field: Field,
) {
  require 0 <= start <= end <= before.size,
    listings.size == before.size,
    is_permutation(before, given)
  require listings[..start] == before[..start], listings[end..] == before[end..]
  require is_permutation(listings[start..end], before[start..end])
  require all_come_before(before[..start], before[start..], field)
  require all_come_before(before[start..end], before[end..], field)
  claim is_permutation(listings, given)
  claim all_come_before(listings[..start], listings[start..end], field)
  claim all_come_before(listings[..end], listings[end..], field)
}
