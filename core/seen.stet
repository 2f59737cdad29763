// A set of occupations in a fixed space. Once it has `room` of them, it ignores any more.
import ./buffer { Buffer }

// It's a hash table that's never more than half full.
pub type Seen<room> { table: Buffer<u32?, room, 2>, count: Size = 0 }

// Only clears enough of the table for the most occupations that will be added.
pub inline fn Seen.new<room>(most: Size) -> Seen<room> {
  claim every occupation: u32 { not result.holds(occupation) }

  var seen = Seen<room> { table: Buffer<u32?, room, 2>(none) }
  seen.table.grow_to(2 * min(most, room), none)
  seen
}

pub spec fn Seen.holds<room>(self, occupation: u32) -> Bool {
  any entry in @table.items() { entry == occupation }
}

pub inline fn Seen.has<room>(self, occupation: u32) -> Bool {
  claim if result { @holds(occupation) }

  place_for(@table.items(), occupation) is some(at) and @table.items()[at] == occupation
}

pub inline fn Seen.add<room>(edit self, occupation: u32) {
  claim every other: u32 {
    if @holds(other) { (old self).holds(other) or other == occupation }
  }

  if @count < @table.items().size / 2 and place_for(@table.items(), occupation) is some(at) {
    @table.items()[at] = occupation
    @count += 1
  }
}

// Where the occupation is, or else where it would go.
inline fn place_for(table: [u32?], occupation: u32) -> Size? {
  claim if result is some(at) { at < table.size }

  var at = Int((i128(occupation *% 0x9e37_79b1) * table.size) >> 32)
  for _ in 0..table.size {
    if (table[at] else occupation) == occupation { return at }
    at = if at + 1 < table.size { at + 1 } else { 0 }
  }

  none
}
