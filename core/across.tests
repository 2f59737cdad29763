import random
import ./advert { Advert }
import ./tree { is_left_of }

fn expect_a_plain_sorts_order(given: [Listing]) {
  var listings = copy given, expected = copy given, scratch = Scratch()
  sort(edit listings, edit scratch)
  expected.sort_with(is_left_of)
  expect listings.map(x => (x.fewest_minutes(), x.job))
    == expected.map(x => (x.fewest_minutes(), x.job))
  for at in 0..given.size { expect listings[at].rate().compare(expected[at].rate()) == 0 }
}

test "any listings are put in the order of a plain sort" (adverts: List<Advert>) {
  expect_a_plain_sorts_order(adverts.map(each => each.listing()))
}

test "listings that tie in their hours, pay or job are put in the order of a plain sort" {
  (hours, pays, jobs) = (each(1, 3, 168), each(1, 5, 1 << 32), each(1, 1 << 32))
  var rng = random.new(1)
  expect_a_plain_sorts_order(List.filled_by(each(few + 1, 2500), _ => {
    (job, pay) = (u32(rng.below(jobs)), u32(rng.below(pays)))
    Listing(job, 0, rng.between(1, hours) * 1h, pay, if job % 2 == 0 { :hour } else { :week })
  }))
}
