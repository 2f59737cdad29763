import random

// Numbers can be dense, far apart, nearly all alike, or bunched at every scale.
type Shape = dense | wide | lopsided | bunched

fn draw(shape: Shape, edit rng: random.Rng) -> Int {
  match shape {
    :dense => rng.below(300)
    :wide => rng.below(1 << 32)
    :lopsided => if rng.below(50) == 0 { rng.below(1 << 32) } else { 77 }
    :bunched => rng.below(1 << rng.below(33))
  }
}

fn split(edit listings: [Listing], edit scratch: Scratch, few: Size, edit seen: List<Listing>) {
  var pieces =
    spread(edit listings, edit scratch, few, :job) else return finish(edit listings, few, edit seen)
  while pieces.next(listings) is some(piece) {
    edit part = listings[piece.start..piece.end]
    if piece.needs_spreading {
      split(edit part, edit scratch, few, edit seen)
    } else {
      finish(edit part, few, edit seen)
    }
  }
}

fn finish(edit piece: [Listing], few: Size, edit seen: List<Listing>) {
  piece.sort_by(x => x.job)
  expect piece.size <= few or piece[0].job == piece[piece.size - 1].job
  expect seen.is_empty() or seen[seen.size - 1].job < piece[0].job
  seen.extend(piece)
}

test "the pieces are in order, share no number, and keep every listing" {
  (shape, size, few) = (each(Shape.all), each(1, 17, 300, spare_size, spare_size + 1), each(1, 16))
  var rng = random.new(size)
  given = List.filled_by(size, at => Listing(u32(draw(shape, edit rng)), u32(at), 1h, 0, :hour))
  var listings = copy given, scratch = Scratch(), seen = List<Listing>()
  split(edit listings, edit scratch, few, edit seen)
  expect seen == listings and seen.sorted_by(x => x.occupation) == given
}

test "a run ends where it should, from anywhere inside it" {
  size = each(1..20)
  end = each(1..=size)
  listings = List.filled_by(size, at => Listing(u32(at), 0, 1h, 0, :hour))
  for inside in 0..end { expect end_of_run(listings, inside, x => x.job < end) == end }
}
