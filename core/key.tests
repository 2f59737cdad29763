import ./advert { Advert }
import ./pay { Period, minutes_in_week }

fn expect_keys_in_order_of_rank(a: Listing, b: Listing) {
  expect (key_of(a) < key_of(b)) == rank_of(a).is_before(rank_of(b))
  expect (key_of(b) < key_of(a)) == rank_of(b).is_before(rank_of(a))
  expect key_of(a) < after_all and key_of(a) % (1 << spare_bits) == 0
}

test "keys are in order of rank" (a: Advert, b: Advert) {
  expect_keys_in_order_of_rank(a.listing(), b.listing())
}

const periods: List<(Period, Int)> = [
  (:day(7), 364),
  (:day(6), 312),
  (:week, 52),
  (:fortnight, 26),
  (:half_month, 24),
  (:month, 12),
  (:year, 1),
]

// With the most pay and the most hours, two rates can differ in only their last few bits.
test "keys tell apart the closest rates that there are" {
  (a_per, a_periods) = each(periods)
  (b_per, b_periods) = each(periods)
  (a_minutes, b_minutes) = (minutes_in_week - 1, minutes_in_week - 7)

  // Two rates differ by a_pay * a_weight - b_pay * b_weight, which the search makes least.
  shared = (a_periods * b_minutes).gcd(b_periods * a_minutes)
  (a_weight, b_weight) = (a_periods * b_minutes / shared, b_periods * a_minutes / shared)
  if a_weight > b_weight { return }
  var a_pay = Int(u32.max_value()), b_pay = a_pay * a_weight / b_weight
  while (b_pay * b_weight + 1) % a_weight != 0 { b_pay -= 1 }
  a_pay = (b_pay * b_weight + 1) / a_weight

  a = Listing(2, 1, a_minutes * 1m, u32(a_pay), a_per)
  b = Listing(1, 1, b_minutes * 1m, u32(b_pay), b_per)
  expect key_of(a) < key_of(b)
  expect_keys_in_order_of_rank(a, b)
}

// Rates are worked out in three ways, which change where a year's pay or the rate reaches 2^35.
test "keys stay in order where their arithmetic changes" {
  (a_pay, b_pay) = (each(-1, 0, 1), each(-1, 0, 1))
  (a_minutes, b_minutes) = (each(1, 2, 45), each(1, 2, 45))
  expect_keys_in_order_of_rank(
    Listing(1, 1, a_minutes * 1m, u32((a_minutes << 35) / 364 + a_pay), :day(7)),
    Listing(2, 1, b_minutes * 1m, u32((each(1, b_minutes) << 35) / 364 + b_pay), :day(7)),
  )
}
