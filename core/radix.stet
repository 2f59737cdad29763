// Puts listings in order of a field, in place, by the leading digits of its range.
//
// A sort calls `spread` to order them by one digit, which cuts them into pieces that share no
// number. It finishes each piece in its own way, or else spreads that one again.
part proofs/radix

import ./listing { Listing, group_of }
import ./pay { fixed_point, order_of }
import ./reorder

const most_buckets = 4096
const spare_size = 4096

pub type Field = job | group | hours | pay

// Any two of these can be subtracted.
type Number = Int where -(3 << 61) < it < 1 << 33

// Better pay has a lower number.
pub spec fn number_of(listing: Listing, field: Field) -> Int {
  match field {
    :job => listing.job
    :group => group_of(listing)
    :hours => listing.fewest_minutes()
    :pay => -fixed_point(listing.rate())
  }
}

inline fn Field.of(self, listing: Listing) -> Number {
  claim result == number_of(listing, self)

  match self {
    :job => listing.job
    :group => group_of(listing)
    :hours => listing.fewest_minutes()
    :pay => -order_of(listing.rate())
  }
}

pub spec fn are_alike(listings: [Listing], field: Field) -> Bool {
  every a in listings {
    every b in listings { number_of(a, field) == number_of(b, field) }
  }
}

pub spec fn all_come_before(first: [Listing], second: [Listing], field: Field) -> Bool {
  every a in first {
    every b in second { number_of(a, field) < number_of(b, field) }
  }
}

// Working space of a fixed size, which one arrangement uses for all of its passes. A board that
// needs no pass doesn't clear it.
pub type Scratch { tables: Tables? = none }

pub inline fn Scratch.new() -> Scratch { Scratch {} }

type Tables { heads: [Int; most_buckets], ends: [Int; most_buckets], spare: [Listing; spare_size] }

fn Scratch.prepare(edit self, filler: Listing) {
  @tables = Tables {
    heads: [0; most_buckets],
    ends: [0; most_buckets],
    spare: [filler; spare_size],
  }
}

// Says which bucket a listing goes in.
type Digit { field: Field, lowest: Number, shift: Int where 0 <= it < 64, buckets: Size }

inline fn Digit.of(self, listing: Listing) -> Int {
  claim result == @bucket(listing)

  (@field.of(listing) - @lowest) >> @shift
}

spec fn Digit.bucket(self, listing: Listing) -> Int {
  opaque

  (number_of(listing, @field) - @lowest) >> @shift
}

spec fn Digit.has_spread(self, listings: [Listing]) -> Bool {
  every j in 0..listings.size {
    every i in 0..j { @bucket(listings[i]) <= @bucket(listings[j]) }
  }
}

// Puts the listings in order of a digit, and returns their pieces. Returns none, and leaves them
// alone, if they make one piece: they're no more than `few`, or they all have one number.
pub inline fn spread(
  edit listings: [Listing],
  edit scratch: Scratch,
  few: Size,
  field: Field,
) -> Pieces? {
  require few > 0
  claim is_permutation(listings, old listings)
  claim if result is some(pieces) {
    (pieces.field(), pieces.few, pieces.done) == (field, few, 0) and pieces.lie_in(listings)
  } else {
    listings.size <= few or are_alike(listings, field)
  }

  if listings.size <= few { return none }
  if scratch.tables is none { scratch.prepare(listings[0]) }
  edit tables = scratch.tables else panic("they were just prepared")
  is_short = listings.size <= spare_size
  var lowest = Int.max_value(), highest = Int.min_value()
  if is_short {
    for at, listing in listings {
      invariant every x in listings[..at] { lowest <= number_of(x, field) <= highest }

      each = field.of(listing)
      (tables.ends[at], tables.spare[at]) = (each, listing)
      (lowest, highest) = (min(lowest, each), max(highest, each))
    }
  } else {
    for at, listing in listings {
      invariant every x in listings[..at] { lowest <= number_of(x, field) <= highest }

      each = field.of(listing)
      (lowest, highest) = (min(lowest, each), max(highest, each))
    }
  }

  if lowest == highest { return none }
  digit = choose_digit(field, lowest, highest - lowest, listings.size, few)

  if is_short {
    copy_back(edit listings, edit tables, digit)
  } else {
    swap_into_buckets(edit listings, edit tables, digit)
  }

  Pieces { digit, few }
}

// Goes through spread listings a piece at a time. The caller may reorder each piece as it comes.
//
// Each caller keeps a short loop around `next`, because its proof needs an invariant of its own
// about the pieces that are done.
pub type Pieces { digit: Digit, pub readonly few: Size, pub readonly done: Size = 0 } where few > 0

// If a piece is longer than `few`, it's one bucket.
pub data Piece { start: Size, end: Size, needs_spreading: Bool }

pub spec fn Pieces.field(self) -> Field { @digit.field }

// The listings that are left are still spread, and come after those that are done.
pub spec fn Pieces.lie_in(self, listings: [Listing]) -> Bool {
  @done <= listings.size
    and @digit.has_spread(listings[@done..])
    and all_come_before(listings[..@done], listings[@done..], @field())
}

pub inline fn Pieces.next(edit self, listings: [Listing]) -> Piece? {
  proved require @lie_in(listings)
  claim (result is none) == (old @done == listings.size)
  claim if result is some(piece) {
    (piece.start, piece.end) == (old @done, @done)
      and piece.start < piece.end <= listings.size
      and @digit.has_spread(listings[piece.end..])
      and all_come_before(listings[piece.start..piece.end], listings[piece.end..], @field())
      and (piece.needs_spreading
        or piece.end - piece.start <= @few
        or are_alike(listings[piece.start..piece.end], @field()))
  }

  start = @done
  if start >= listings.size { return none }
  (size, needs_spreading) = @digit.first_piece(listings[start..], @few)
  @done += size
  Piece { start, end: @done, needs_spreading }
}

// The size of the piece that these listings start with, and whether it needs spreading.
inline fn Digit.first_piece(self, listings: [Listing], few: Size) -> (Size, Bool) {
  require few > 0 and listings.size > 0
  proved require @has_spread(listings)
  claim 0 < result.0 <= listings.size and @has_spread(listings[result.0..])
  claim all_come_before(listings[..result.0], listings[result.0..], @field)
  claim result.1 or result.0 <= few or are_alike(listings[..result.0], @field)

  if listings.size <= few { return (listings.size, false) }

  // Short buckets are finished together, so this looks for the first that doesn't fit.
  bucket = @of(listings[few])
  var size = few
  while size > 0 and @of(listings[size - 1]) == bucket {
    invariant 0 <= size <= few and @bucket(listings[size]) == bucket

    size -= 1
  }

  is_one_bucket = size == 0
  if is_one_bucket {
    size = end_of_run(listings, few, each => @of(each) == bucket)
  }

  (size, is_one_bucket and @shift > 0)
}

// Gives each number a bucket if that's cheap, and otherwise aims for a few buckets to a piece.
inline fn choose_digit(field: Field, lowest: Int, range: Int, size: Size, few: Size) -> Digit {
  wanted = if range / 8 < size and range < most_buckets { most_buckets } else { 4 * (size / few) }
  shift = max(range.bit_width() - min(wanted, most_buckets - 1).bit_width(), 0)
  Digit { field, lowest, shift, buckets: (range >> shift) + 1 }
}

// Where a bucket starts once these buckets are in order.
spec fn bucket_start(buckets: [Int], bucket: Int) -> Int { reorder.place_in(buckets, bucket) }

// The listings are in `spare`, and their numbers in `ends`.
fn copy_back(edit listings: [Listing], edit tables: Tables, digit: Digit) {
  require listings.size <= spare_size and digit.buckets <= most_buckets
  proved require every i, x in listings {
    tables.spare[i] == x
      and tables.ends[i] == number_of(x, digit.field)
      and 0 <= digit.bucket(x) < digit.buckets
  }

  claim is_permutation(listings, old listings) and digit.has_spread(listings)

  spec buckets = listings.map(x => digit.bucket(x))
  tables.heads[..digit.buckets].fill(0)
  for at in 0..listings.size {
    invariant every i in 0..listings.size {
      tables.ends[i] == if i < at { buckets[i] } else { number_of(listings[i], digit.field) }
    }

    invariant every b in 0..digit.buckets { tables.heads[b] == buckets[..at].count_of(b) }

    bucket = (tables.ends[at] - digit.lowest) >> digit.shift
    tables.ends[at] = bucket
    tables.heads[bucket] += 1
  }

  turn_counts_into_starts(edit tables.heads[..digit.buckets], proof_only(buckets))
  spec var places = List<Int>()
  for at in 0..listings.size {
    invariant every b in 0..digit.buckets {
      tables.heads[b] == bucket_start(buckets, b) + buckets[..at].count_of(b)
    }

    invariant places.size == at
    invariant every i, place in places {
      bucket_start(buckets, buckets[i]) <= place < tables.heads[buckets[i]]
        and place < bucket_start(buckets, buckets[i] + 1) <= listings.size
        and listings[place] == (old listings)[i]
    }

    proof buckets_adjoin(buckets, buckets[at])
    prove buckets == buckets[..at] + [buckets[at]] + buckets[at + 1..]
    edit head = tables.heads[tables.ends[at]]
    prove every i in 0..at { places[i] != head }
    spec places = places + [head]
    listings[head] = tables.spare[at]
    head += 1
  }

  proof reorder.moving_loses_nothing(old listings, listings, places)
  prove every at, x in listings { is_in_its_bucket(buckets, digit.bucket(x), at) } by {
    prove places.has(at)
  }

  proof buckets_are_in_order(listings, buckets, digit)
}

spec fn is_in_its_bucket(buckets: [Int], bucket: Int, at: Int) -> Bool {
  bucket_start(buckets, bucket) <= at < bucket_start(buckets, bucket + 1)
}

inline fn turn_counts_into_starts(edit heads: [Int], _buckets: ProofOnly<List<Int>>) {
  proved require _buckets.size <= 1 << 56 and every bucket in _buckets { bucket >= 0 }
  proved require every bucket, count in heads { count == _buckets.count_of(bucket) }
  claim every bucket, start in heads { start == bucket_start(_buckets, bucket) }

  var start = 0
  for bucket in 0..heads.size {
    invariant start == bucket_start(_buckets, bucket)

    (heads[bucket], start) = (start, start + heads[bucket])
  }
}

inline fn swap_into_buckets(edit listings: [Listing], edit tables: Tables, digit: Digit) {
  require digit.buckets <= most_buckets
  proved require every x in listings { 0 <= digit.bucket(x) < digit.buckets }
  claim is_permutation(listings, old listings) and digit.has_spread(listings)

  spec buckets = listings.map(x => digit.bucket(x))
  edit heads = tables.heads[..digit.buckets]
  edit ends = tables.ends[..digit.buckets]
  heads.fill(0)
  for at, listing in listings {
    invariant every b, count in heads { count == buckets[..at].count_of(b) }

    heads[digit.of(listing)] += 1
  }

  turn_counts_into_starts(edit heads, proof_only(buckets))
  for bucket in 0..ends.size { ends[bucket] = heads.get(bucket + 1) else listings.size }

  // Each swap sends one listing home. The one that comes back waits for the next sweep, so that no
  // swap has to wait for the one before it. A sweep places at least half of those that are left.
  prove is_sent_home(listings, old listings, heads, digit)
  var is_done = false
  while not is_done {
    invariant is_sent_home(listings, old listings, heads, digit)

    is_done = true
    for bucket in 0..heads.size {
      (from, to) = (heads[bucket], ends[bucket])
      for at in from..to {
        invariant if is_done {
          every b in 0..bucket { heads[b] == ends[b] }
        }

        home = digit.of(listings[at])
        proof sending_one_home(listings, old listings, heads, digit, bucket, at)
        listings.prefetch(heads[home] + 8)
        listings.swap(at, heads[home])
        heads[home] += 1
      }

      is_done = is_done and heads[bucket] == to
    }
  }

  proof all_are_home(listings, old listings, heads, digit)
}

// Each bucket has only its own listings, up to its head.
spec fn is_sent_home(listings: [Listing], given: [Listing], heads: [Int], digit: Digit) -> Bool {
  buckets = given.map(x => digit.bucket(x))
  is_permutation(listings, given) and listings.size == given.size and every bucket, head in heads {
    bucket_start(buckets, bucket) <= head <= bucket_start(buckets, bucket + 1)
      and every at in bucket_start(buckets, bucket)..head { digit.bucket(listings[at]) == bucket }
  }
}

// An insertion sort, for a piece that's short or has one number.
pub inline fn sort_piece(edit piece: [Listing], field: Field) {
  claim is_permutation(piece, old piece) and is_sorted_by(piece, field)

  for next in 0..piece.size {
    var at = next
    while at > 0 and field.of(piece[at - 1]) > field.of(piece[at]) {
      invariant every j in 0..next + 1 {
        every i in 0..j {
          j == at or number_of(piece[i], field) <= number_of(piece[j], field)
        }
      }

      piece.swap(at - 1, at)
      at -= 1
    }
  }
}

pub spec fn is_sorted_by(listings: [Listing], field: Field) -> Bool {
  every j in 0..listings.size {
    every i in 0..j {
      number_of(listings[i], field) <= number_of(listings[j], field)
    }
  }
}

// Returns where a run of listings ends, given one of them, in time that's the log of its length.
pub inline fn end_of_run(listings: [Listing], inside: Size, belongs: fn(Listing) -> Bool) -> Size {
  require inside < listings.size
  claim inside < result <= listings.size
  claim result - 1 == inside or belongs(listings[result - 1])
  claim result == listings.size or not belongs(listings[result])

  var last = inside, step = 1
  while last + step < listings.size and belongs(listings[last + step]) {
    last += step
    step *= 2
  }

  while step > 1 {
    invariant step.is_power_of_two()
      and (last + step >= listings.size or not belongs(listings[last + step]))

    step /= 2
    probe = min(last + step, listings.size - 1)
    last = if belongs(listings[probe]) { probe } else { last }
  }

  last + 1
}
