// An array that's cleared in stages, so that using a little of it doesn't cost as much as all of
// it.
import hint

// The cases share their memory.
pub type Buffer<T: Plain, size> =
  | small([T; size / 64])
  | medium([T; size / 16])
  | large([T; size / 4])
  | whole([T; size])

pub inline fn Buffer.new<T: Plain, size>(blank: T) -> Buffer<T, size> { :small([blank; size / 64]) }

// The part that has been cleared so far.
pub inline fn Buffer.items<T: Plain, size>(self) -> edit [T] {
  match edit self {
    :small(items) => items[..]
    :medium(items) => items[..]
    :large(items) => items[..]
    :whole(items) => items[..]
  }
}

// Keeps the items, and adds blanks until there are at least this many.
pub inline fn Buffer.grow_to<T: Plain, size>(edit self, count: Size, blank: T) {
  require count <= size

  while @items().size < count { @enlarge(blank) }
}

fn Buffer.enlarge<T: Plain, size>(edit self, blank: T) {
  hint.no_inline()  // This keeps its large temporaries out of its callers' frames.
  self = match self {
    :small(items) => :medium(padded<T, size / 16>(items, blank))
    :medium(items) => :large(padded<T, size / 4>(items, blank))
    :large(items) => :whole(padded<T, size>(items, blank))
    :whole(_) => panic("a buffer isn't asked for more than its size")
  }
}

inline fn padded<T: Plain, size>(items: [T], blank: T) -> [T; size] {
  var wider = [blank; size]
  wider[..items.size].copy_from(items)
  wider
}
