// Puts listings in order of a number, in place, by the leading digits of its range.
import ./listing { Listing }

const most_buckets = 4096
const spare_size = 4096

// Working space of a fixed size, which one arrangement uses for all of its passes. A board that
// needs no pass doesn't clear it.
pub type Scratch { tables: Tables? = none }

pub inline fn Scratch.new() -> Scratch { Scratch {} }

type Tables { heads: [Int; most_buckets], ends: [Int; most_buckets], spare: [Listing; spare_size] }

fn Scratch.prepare(edit self, filler: Listing) {
  @tables = Tables {
    heads: [0; most_buckets],
    ends: [0; most_buckets],
    spare: [filler; spare_size],
  }
}

// Says which bucket a number goes in.
data Digit { lowest: Int, shift: Int where 0 <= it < 64, buckets: Size }

inline fn Digit.of(self, number: Int) -> Int { (number - @lowest) >> @shift }

// Splits the listings into pieces that are in order of `number`, and passes each to `finish` in
// turn. A piece has all the listings of its numbers, and is only longer than `few` if it has just
// one number.
// allow(may-not-terminate): each call's numbers span at most half the range of its caller's.
pub fn split<E>(
  edit listings: [Listing],
  edit scratch: Scratch,
  few: Size,
  number: fn(Listing) -> Int,
  finish: fn(edit [Listing], edit Scratch) fails E,
) fails E {
  require few > 0

  if listings.size <= few { return finish(edit listings, edit scratch) }
  if scratch.tables is none { scratch.prepare(listings[0]) }
  edit tables = scratch.tables else panic("they were just prepared")
  digit =
    spread(edit listings, edit tables, few, number) else return finish(edit listings, edit scratch)

  var start = 0
  while listings.size - start > few {
    // Short buckets are finished together, so this looks for the first that doesn't fit.
    bucket = digit.of(number(listings[start + few]))
    var end = start + few
    while end > start and digit.of(number(listings[end - 1])) == bucket { end -= 1 }
    if end > start {
      finish(edit listings[start..end], edit scratch)
    } else {
      end = end_of_run(listings, start + few, each => digit.of(number(each)) == bucket)
      if digit.shift == 0 {
        finish(edit listings[start..end], edit scratch)
      } else {
        split(edit listings[start..end], edit scratch, few, number, finish)
      }
    }

    start = end
  }

  if start < listings.size { finish(edit listings[start..], edit scratch) }
}

// Puts the listings in order of a digit, and returns it. Returns none if they all have one number.
inline fn spread(
  edit listings: [Listing],
  edit tables: Tables,
  few: Size,
  number: fn(Listing) -> Int,
) -> Digit? {
  is_short = listings.size <= spare_size
  var lowest = Int.max_value(), highest = Int.min_value()
  if is_short {
    for at, listing in listings {
      each = number(listing)
      (tables.ends[at], tables.spare[at]) = (each, listing)
      (lowest, highest) = (min(lowest, each), max(highest, each))
    }
  } else {
    for listing in listings {
      each = number(listing)
      (lowest, highest) = (min(lowest, each), max(highest, each))
    }
  }

  if lowest == highest { return none }
  digit = choose_digit(lowest, highest - lowest, listings.size, few)
  tables.heads[..digit.buckets].fill(0)
  if is_short {
    copy_back(edit listings, edit tables, digit)
  } else {
    swap_into_buckets(edit listings, edit tables, digit.buckets, each => digit.of(number(each)))
  }

  digit
}

// Gives each number a bucket if that's cheap, and otherwise aims for a few buckets to a piece.
fn choose_digit(lowest: Int, range: Int, size: Size, few: Size) -> Digit {
  wanted = if range / 8 < size and range < most_buckets { most_buckets } else { 4 * (size / few) }
  shift = max(range.bit_width() - min(wanted, most_buckets - 1).bit_width(), 0)
  Digit { lowest, shift, buckets: (range >> shift) + 1 }
}

// The listings are in `spare`, and their numbers in `ends`.
fn copy_back(edit listings: [Listing], edit tables: Tables, digit: Digit) {
  require listings.size <= spare_size

  for at in 0..listings.size {
    bucket = digit.of(tables.ends[at])
    tables.ends[at] = bucket
    tables.heads[bucket] += 1
  }

  var start = 0
  for edit head in tables.heads[..digit.buckets] { (head, start) = (start, start + head) }
  for at in 0..listings.size {
    edit head = tables.heads[tables.ends[at]]
    listings[head] = tables.spare[at]
    head += 1
  }
}

inline fn swap_into_buckets(
  edit listings: [Listing],
  edit tables: Tables,
  buckets: Size,
  bucket_of: fn(Listing) -> Int,
) {
  for listing in listings { tables.heads[bucket_of(listing)] += 1 }
  var start = 0
  for bucket in 0..buckets {
    (tables.heads[bucket], start) = (start, start + tables.heads[bucket])
    tables.ends[bucket] = start
  }

  // Each swap sends one listing home. The one that comes back waits for the next sweep, so that no
  // swap has to wait for the one before it. A sweep places at least half of those that are left.
  var left = listings.size
  while left > 0 {
    for bucket in 0..buckets {
      (from, to) = (tables.heads[bucket], tables.ends[bucket])
      left -= to - from
      for at in from..to {
        edit head = tables.heads[bucket_of(listings[at])]
        listings.prefetch(head + 8)
        listings.swap(at, head)
        head += 1
      }
    }
  }
}

// Returns where a run of listings ends, given one of them, in time that's the log of its length.
pub inline fn end_of_run(listings: [Listing], inside: Size, belongs: fn(Listing) -> Bool) -> Size {
  var last = inside, step = 1
  while last + step < listings.size and belongs(listings[last + step]) {
    last += step
    step *= 2
  }

  while step > 1 {
    step /= 2
    probe = min(last + step, listings.size - 1)
    last = if belongs(listings[probe]) { probe } else { last }
  }

  last + 1
}
