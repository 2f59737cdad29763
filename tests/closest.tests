// Each stage of arranging and searching orders rates for itself, so each has to meet the closest.
import bestpay { Board }
import ./answers { expect_the_models_advice, expect_the_models_jobs }
import ./draw

// These sizes reach the sorts of a few listings, of a short stretch and of a long one.
test "a search tells apart the closest rates, on a board of any size" (seed: u32) {
  listings = draw.closest_pairs(seed, each(1, 7, 30, 150))
  expect_the_models_jobs(Board(listings), listings, [0], 0h, 168h)
}

test "a wage isn't reached by the closest rate below it" (seed: u32) {
  listings = draw.closest_pairs(seed, 40)
  board = Board(listings)
  for wanted in listings.first_items(20) {
    _ = expect_the_models_advice(board, listings, wanted, [0], wanted.hours() - 80m, 0h)
  }
}
