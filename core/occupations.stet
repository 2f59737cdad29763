// Gives each occupation a stretch of the listings, and makes a tree of each of its two groups.
import ./across
import ./listing { Group, Listing, group_of }
import ./radix { Piece, Scratch, all_come_before, are_alike }
import ./shape { is_arranged, is_in_group_order, is_tree, tree_of }
import ./tree

const few = 16

// allow(may-not-terminate): each call's groups span at most half the range of its caller's.
pub fn arrange(edit listings: [Listing], edit scratch: Scratch) {
  claim is_permutation(listings, old listings) and is_arranged(listings)

  var pieces = radix.spread(edit listings, edit scratch, few, :group)
    else return arrange_piece(edit listings, edit scratch)
  proof one_tree_is_arranged(listings[..0])
  while pieces.next(listings) is some(Piece { start, end, needs_spreading }) {
    invariant is_permutation(listings, old listings) and pieces.lie_in(listings)
    invariant is_arranged(listings[..pieces.done])

    spec before = listings
    if needs_spreading {
      arrange(edit listings[start..end], edit scratch)
    } else {
      arrange_piece(edit listings[start..end], edit scratch)
    }

    proof radix.finishing_a_piece(listings, before, old listings, start, end, :group)
    proof arranged_pieces_join(listings, start, end)
  }
}

fn arrange_piece(edit piece: [Listing], edit scratch: Scratch) {
  proved require piece.size <= few or are_alike(piece, :group)
  claim is_permutation(piece, old piece) and is_arranged(piece)

  if piece.size <= few { radix.sort_piece(edit piece, :group) }
  var start = 0
  while start < piece.size {
    invariant is_arranged(piece[..start]) and is_in_group_order(piece[start..])

    spec before = piece
    group = group_of(piece[start])
    end = radix.end_of_run(piece, start, each => group_of(each) == group)
    arrange_group(edit piece[start..end], edit scratch)
    proof radix.finishing_a_piece(piece, before, old piece, start, end, :group)
    proof arranged_pieces_join(piece, start, end)
    start = end
  }
}

inline fn arrange_group(edit listings: [Listing], edit scratch: Scratch) {
  proved require are_alike(listings, :group)
  claim is_permutation(listings, old listings) and is_arranged(listings)

  across.sort(edit listings, edit scratch)
  tree.arrange(edit listings)
  proof one_tree_is_arranged(listings)
}

proof fn one_tree_is_arranged(listings: [Listing]) {
  require listings.size == 0 or (is_tree(listings) and are_alike(listings, :group))
  claim is_arranged(listings)

  prove every group: Group { is_tree(tree_of(listings, group)) } by {
    prove tree_of(listings, group) == listings or tree_of(listings, group).size == 0
  }
}

pub proof fn arranged_pieces_join(listings: [Listing], start: Int, end: Int) {
  (first, second, both) = (listings[..start], listings[start..end], listings[..end])

  require 0 <= start <= end <= listings.size, is_arranged(first), is_arranged(second)
  require all_come_before(first, second, :group)

  claim is_arranged(both)

  prove is_in_group_order(both)
  prove every group: Group { is_tree(tree_of(both, group)) } by {
    shape.trees_are_filters(first, group)
    shape.trees_are_filters(second, group)
    prove tree_of(first, group).size == 0 or tree_of(second, group).size == 0
  }
}

pub proof fn arranged_pieces_split(listings: [Listing], at: Int) {
  (first, second) = (listings[..at], listings[at..])

  require 0 <= at <= listings.size, is_arranged(listings), all_come_before(first, second, :group)

  claim is_arranged(first) and is_arranged(second)

  prove every group: Group {
    is_tree(tree_of(first, group)) and is_tree(tree_of(second, group))
  } by {
    shape.trees_are_filters(listings, group)
    shape.trees_are_filters(first, group)
    shape.trees_are_filters(second, group)
    prove tree_of(first, group).size == 0 or tree_of(second, group).size == 0
  }
}
