// A rank as one number, for the loops that compare the same listing many times.
import ./listing { Listing, rank_alike, rank_of }
import ./pay { fixed_point, fixed_point_is_exact, order_of }

// A lower key ranks first. The upper half is the rate, and the lower has the minutes and the job.
pub type Key = i128

// Every key ends in this many zeros, where its user may put a number of its own.
pub const spare_bits = 17

// No rate is negative, so no key is this high.
pub const after_all: Key = i128(Int.max_value()) << 64

// And none is this low.
pub const before_all: Key = i128(Int.min_value()) << 64

// The least by which two ranks' keys differ.
pub const key_step = 1 << spare_bits

// A listing's key, as proofs know it.
pub spec fn standing(listing: Listing) -> Int {
  opaque

  claim before_all < result < 0 and result % key_step == 0

  ((-1 - fixed_point(listing.rate())) << 64) + (rank_of(listing).tie_break() << spare_bits)
}

pub proof fn keys_are_in_order_of_rank(a: Listing, b: Listing) {
  claim (standing(a) < standing(b)) == rank_of(a).is_before(rank_of(b))
  claim (standing(a) == standing(b)) == rank_alike(a, b)

  fixed_point_is_exact(a.rate(), b.rate())
}

pub inline fn key_of(listing: Listing) -> Key {
  claim result == standing(listing)

  rank = rank_of(listing)
  join_halves(~order_of(rank.rate), u64(rank.tie_break() << spare_bits))
}

inline fn join_halves(high: Int, low: u64) -> Key {
  claim result == (high << 64) + low

  (i128(high) << 64) | i128(low)
}

// The number that's been put in a key's spare bits.
pub inline fn spare_of(key: Key) -> Size {
  claim result == spare(key)

  Int(u64.wrap(key) % key_step)
}

pub spec fn spare(key: Int) -> Int { (key % key_step + key_step) % key_step }

// Whether this could be a key whose spare bits are unused.
pub spec fn is_key(key: Int) -> Bool { key <= after_all and spare(key) == 0 }
