// An array that's cleared in stages, so that using a little of it doesn't cost as much as all of
// it.

// The cases share their memory.
pub type Buffer<T: Plain, size> =
  | small([T; size / 64])
  | medium([T; size / 16])
  | large([T; size / 4])
  | whole([T; size])

pub inline fn Buffer.new<T: Plain, size>(blank: T) -> Buffer<T, size> { :small([blank; size / 64]) }

// The part that has been cleared so far.
pub inline fn Buffer.items<T: Plain, size>(self) -> edit [T] {
  match edit self {
    :small(items) => items[..]
    :medium(items) => items[..]
    :large(items) => items[..]
    :whole(items) => items[..]
  }
}

// Keeps the items, and adds blanks until there are at least this many.
pub inline fn Buffer.grow_to<T: Plain, size>(edit self, count: Size, blank: T) {
  require count <= size
  claim @items().size >= count and @has_grown_from(old self, blank)

  while @items().size < count { @enlarge(blank) }
}

pub spec fn Buffer.has_grown_from<T: Plain, size>(self, before: Buffer<T, size>, blank: T) -> Bool {
  before.items().size <= @items().size and every at in 0..@items().size {
    identical(@items()[at], if at < before.items().size { before.items()[at] } else { blank })
  }
}

fn Buffer.enlarge<T: Plain, size>(edit self, blank: T) {
  claim @has_grown_from(old self, blank)

  match self {
    :small(_) => enlarge_from<T, size, size / 64>(edit self, blank)
    :medium(_) => enlarge_from<T, size, size / 16>(edit self, blank)
    :large(_) => enlarge_from<T, size, size / 4>(edit self, blank)
    :whole(_) => panic("a buffer isn't asked for more than its size")
  }
}

// Setting the items aside lets the next case be built in place, and not on the stack.
fn enlarge_from<T: Plain, size, count>(edit buffer: Buffer<T, size>, blank: T) {
  claim buffer.has_grown_from(old buffer, blank)

  var kept = [blank; count]
  kept.copy_from(buffer.items())
  match buffer {
    :small(_) => buffer = :medium([blank; size / 16])
    :medium(_) => buffer = :large([blank; size / 4])
    else => buffer = :whole([blank; size])
  }

  buffer.items()[..count].copy_from(kept)
}
