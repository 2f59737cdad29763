// A rank as one number, for the loops that compare the same listing many times.
import ./listing { Listing, Rank, rank_of }
import ./pay { order_of }

// A lower key ranks first. The upper half is the rate, and the lower has the minutes and the job.
pub type Key = i128

// Every key ends in this many zeros, where its user may put a number of its own.
pub const spare_bits = 17

// No rate is negative, so no key is this high.
pub const after_all: Key = i128(Int.max_value()) << 64

pub inline fn key_of(listing: Listing) -> Key { key_of_rank(rank_of(listing)) }

pub inline fn key_of_rank(rank: Rank) -> Key {
  (i128(~order_of(rank.rate)) << 64) | i128(u64(rank.tie_break() << spare_bits))
}

// The number that's been put in a key's spare bits.
pub inline fn spare_of(key: Key) -> Size { Int(u64.wrap(key) % (1 << spare_bits)) }
