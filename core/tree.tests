import random

fn listing(job: Int, hours: Int, pay: Int) -> Listing {
  Listing(u32(job), 1, hours * 1h, u32(pay), :hour)
}

fn tree_of(listings: [Listing]) -> List<Listing> {
  var tree = copy listings
  tree.sort_with(is_left_of)
  arrange(edit tree)
  tree
}

fn contents(tree: [Listing], node: Int) -> List<Listing> {
  copy tree[min((node - 1) * node_size, tree.size)..].first_items(node_size)
}

fn subtree(tree: [Listing], node: Int) -> List<Listing> {
  own = contents(tree, node)
  if own.is_empty() { return [] }
  subtree(tree, 2 * node) + own + subtree(tree, 2 * node + 1)
}

// These listings are all paid by the hour, so the two orders can be stated without the code's.
fn by_rank(x: Listing) -> (Int, u16, u32) { (-Int(x.pay), x.fewest_minutes(), x.job) }
fn by_hours(x: Listing) -> (u16, Int, u32) { (x.fewest_minutes(), -Int(x.pay), x.job) }

fn expect_a_tree_from(listings: [Listing]) {
  tree = tree_of(listings)
  expect tree.sorted_by(by_rank) == listings.sorted_by(by_rank)
  for node in 1..=tree.size.ceil_div(node_size) {
    parent = if node == 1 { List<Listing>() } else { contents(tree, node / 2) }
    expect (parent + contents(tree, node)).map(by_rank).is_sorted()
    if node.is_power_of_two() { continue }
    rightmost = subtree(tree, node - 1).map(by_hours).max() else panic("a subtree has a root")
    expect subtree(tree, node).all(x => rightmost <= by_hours(x))
  }
}

test "the best pay is at the root, and fewer hours go to the left" {
  tree = tree_of(List.filled_by(20, hours => listing(hours, hours, hours * 7 % 20)))
  expect contents(tree, 1).map(x => x.job) == [17, 14, 11, 8, 5, 2, 19, 16]
  expect contents(tree, 2).map(x => x.job) == [10, 7, 4, 1, 9, 6, 3, 0]
  expect contents(tree, 3).map(x => x.job) == [13, 18, 15, 12]
}

test "each size of tree keeps its listings and both orders, with few ties or many" {
  size = each(0..270)
  choices = each(1, 3, 100)
  var rng = random.new(size)
  expect_a_tree_from(
    List.filled_by(size, _ => listing(rng.below(choices), rng.below(choices), rng.below(choices)))
  )
}

test "pay that rises or falls with the hours makes a tree too" {
  slope = each(1, -1)
  expect_a_tree_from(List.filled_by(168, i => listing(i, i, 1000 + slope * i)))
}
