// Each stage of arranging and searching orders rates for itself, so each has to meet the closest.
import bestpay { Board }
import ./draw
import ./model

// These sizes reach the sorts of a few listings, of a short stretch and of a long one.
test "a search tells apart the closest rates, on a board of any size" (seed: u32) {
  listings = draw.closest_pairs(seed, each(1, 7, 30, 150))
  board = Board(listings)
  expected = model.search(listings, [0], 0h, 168h)
  expect board.search([0], 0h, 168h).map(x => x.job) == expected
  expect board.search_with_room<3>([0], 0h, 168h).map(x => x.job) == expected
}

test "a wage isn't reached by the closest rate below it" (seed: u32) {
  listings = draw.closest_pairs(seed, 40)
  board = Board(listings)
  for wanted in listings.first_items(20) {
    expected = model.shortest_paying(listings, wanted, [0], wanted.hours() - 80m)
    found = board.more_hours_for(wanted.rate(), [0], wanted.hours() - 80m, 0h)
    expect found?.listing == expected
  }
}
