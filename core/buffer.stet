// An array that's cleared in stages, so that using a little of it doesn't cost as much as all of
// it.

// It has `per_place` items for each place in its room, and the cases share their memory. The stages
// are the same for every room, so a smaller one never touches more memory than a larger one.
pub type Buffer<T: Plain, room, per_place> =
  | tiny([T; min(room, tiny) * per_place])
  | small([T; min(room, small) * per_place])
  | medium([T; min(room, medium) * per_place])
  | large([T; min(room, large) * per_place])
  | huge([T; min(room, huge) * per_place])
  | whole([T; room * per_place])

const tiny = 64
const small = 256
const medium = 1024
const large = 8192
const huge = 32_768

pub inline fn Buffer.new<T: Plain, room, per_place>(blank: T) -> Buffer<T, room, per_place> {
  :tiny([blank; min(room, tiny) * per_place])
}

// The part that has been cleared so far.
pub inline fn Buffer.items<T: Plain, room, per_place>(self) -> edit [T] {
  match edit self {
    :tiny(items) => items[..]
    :small(items) => items[..]
    :medium(items) => items[..]
    :large(items) => items[..]
    :huge(items) => items[..]
    :whole(items) => items[..]
  }
}

// Keeps the items, and adds blanks until there are at least this many.
pub inline fn Buffer.grow_to<T: Plain, room, per_place>(edit self, count: Size, blank: T) {
  require count <= room * per_place
  claim @items().size >= count and @has_grown_from(old self, blank)

  while @items().size < count { @enlarge(blank) }
}

pub spec fn Buffer.has_grown_from<T: Plain, room, per_place>(
  self,
  before: Buffer<T, room, per_place>,
  blank: T,
) -> Bool {
  before.items().size <= @items().size and every at in 0..@items().size {
    identical(@items()[at], if at < before.items().size { before.items()[at] } else { blank })
  }
}

fn Buffer.enlarge<T: Plain, room, per_place>(edit self, blank: T) {
  claim @has_grown_from(old self, blank)

  match self {
    :tiny(_) => enlarge_from<T, room, per_place, tiny>(edit self, blank)
    :small(_) => enlarge_from<T, room, per_place, small>(edit self, blank)
    :medium(_) => enlarge_from<T, room, per_place, medium>(edit self, blank)
    :large(_) => enlarge_from<T, room, per_place, large>(edit self, blank)
    :huge(_) => enlarge_from<T, room, per_place, huge>(edit self, blank)
    :whole(_) => enlarge_from<T, room, per_place, room>(edit self, blank)
  }
}

// Setting the items aside lets the next case be built in place, and not on the stack.
fn enlarge_from<T: Plain, room, per_place, stage>(
  edit buffer: Buffer<T, room, per_place>,
  blank: T,
) {
  claim buffer.has_grown_from(old buffer, blank)

  // The sizes decide this, so a stage that fills the room sets no stack aside.
  if stage < room {
    var kept = [blank; stage * per_place]
    kept.copy_from(buffer.items())
    match buffer {
      :tiny(_) => buffer = :small([blank; min(room, small) * per_place])
      :small(_) => buffer = :medium([blank; min(room, medium) * per_place])
      :medium(_) => buffer = :large([blank; min(room, large) * per_place])
      :large(_) => buffer = :huge([blank; min(room, huge) * per_place])
      else => buffer = :whole([blank; room * per_place])
    }

    buffer.items()[..kept.size].copy_from(kept)
  } else {
    panic("a buffer isn't asked for more than its size")
  }
}
