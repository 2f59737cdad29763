fn rate(hours: Duration, pay: u32, per: Period) -> Rate { Listing(1, 1, hours, pay, per).rate() }

test "every way to quote $24 an hour gives the same rate" {
  quote = each(
    rate(20h, 24_00, :hour),
    rate(0h, 24_00, :hour),
    rate(20h, 120_00, :day(4)),
    rate(20h, 480_00, :week),
    rate(20h, 960_00, :fortnight),
    rate(20h, 1_040_00, :half_month),
    rate(20h, 2_080_00, :month),
    rate(37.5h, 46_800_00, :year),
  )

  expect quote.compare(Rate.hourly(24_00)) == 0 and quote.per_hour_rounded_down() == 24_00
}

test "a cent a year decides between two rates" {
  expect rate(40h, 49_920_01, :year).compare(Rate.hourly(24_00)) > 0
  expect rate(40h, 49_919_99, :year).compare(Rate.hourly(24_00)) < 0
  expect rate(40h, 49_919_99, :year).per_hour_rounded_down() == 23_99
}

test "a rate that's just short of a whole unit is shown without it" {
  expect rate(1m, 6, :year).per_hour_rounded_down() == 6  // 6.92
}

test "the highest and lowest rates can be compared" {
  most = u32.max_value()
  expect rate(1m, most, :day(7)).compare(rate(168h, most, :day(7))) > 0
  expect rate(168h, 1, :year).compare(rate(1m, most, :day(7))) < 0
  expect rate(168h, 1, :year).compare(Rate.hourly(0)) > 0
}

test "a listing gives back its hours and its quote" (per: Period, pay: u32) {
  hours = each(1m, 37.5h, 168h)
  listing = Listing(1, 2, hours, pay, per)
  expect (listing.hours(), listing.pay, listing.per()) == (hours, pay, per)
}

test "hours that no job could have are refused" {
  expect Listing(1, 1, each(-1m, 168h + 1m, 100_000h), 100, :hour) fails :outside_a_week
  expect Listing(1, 1, 20h + 1s, 100, :hour) fails :not_whole_minutes
  expect Listing(1, 1, 0h, 100, :week) fails :salary_without_hours
}

test "a flexible listing gives back both ends and its quote" (per: Period, pay: u32) {
  (fewest, most) = each((0h, 1m), (16h, 24h), (0h, 168h), (168h - 1m, 168h))
  listing = Listing.flexible(1, 2, fewest, most, pay, per)
  expect (listing.fewest_hours(), listing.most_hours()) == (fewest, most)
  expect (listing.pay, listing.per()) == (pay, per)
  expect listing.is_flexible() and listing.hours() == fewest
  expect listing.rate().compare(rate(most, pay, per)) == 0
}

test "a flexible listing with equal ends is a fixed listing" {
  listing = Listing.flexible(1, 2, 20h, 20h, 600_00, :week)
  expect listing == Listing(1, 2, 20h, 600_00, :week) and not listing.is_flexible()
}

test "a range that no job could have is refused" {
  expect Listing.flexible(1, 1, 24h, 16h, 100, :hour) fails :fewest_above_most
  expect Listing.flexible(1, 1, 1m, 0h, 100, :week) fails :fewest_above_most
  expect Listing.flexible(1, 1, 16h, 168h + 1m, 100, :hour) fails :outside_a_week
  expect Listing.flexible(1, 1, -1m, 16h, 100, :hour) fails :outside_a_week
  expect Listing.flexible(1, 1, 16h, 24h + 30s, 100, :hour) fails :not_whole_minutes
  expect Listing.flexible(1, 1, 16h + 30s, 24h, 100, :hour) fails :not_whole_minutes
  expect Listing.flexible(1, 1, 0h, 0h, 600_00, :week) fails :salary_without_hours
  expect "{HoursError.fewest_above_most}" == "a job's fewest weekly hours can't be above its most"
}

test "a listing with several faults is refused for the first of them" {
  (fewest, most, message): (Duration, Duration, Text) = each(
    (169h + 30s, 16h, "weekly hours have to be from 0 to 168"),
    (24h + 30s, 16h, "weekly hours have to be a whole number of minutes"),
    (1h, 0h, "a job's fewest weekly hours can't be above its most"),
    (0h, 0h, "a job with no weekly hours has to be paid by the hour"),
  )

  _ = Listing.flexible(1, 1, fewest, most, 600_00, :week) catch fault {
    expect "{fault}" == message
    return
  }

  panic("the listing should be refused")
}

test "the fewest hours may be 0 for any pay, and the most for hourly pay" {
  listing = each(
    Listing.flexible(1, 1, 0h, 0h, 20_00, :hour),
    Listing.flexible(1, 1, 0h, 30h, 600_00, :week),
  )

  expect listing.rate().compare(Rate.hourly(20_00)) == 0
}

test "better pay ranks first, then fewer hours, then the lower job number" {
  ranks = [
    rank_of(Listing(9, 1, 30h, 25_00, :hour)),
    rank_of(Listing(8, 1, 10h, 240_00, :week)),
    rank_of(Listing(1, 1, 20h, 24_00, :hour)),
    rank_of(Listing(2, 1, 20h, 480_00, :week)),
  ]

  i = each(0..4)
  j = each(0..4)
  expect ranks[i].is_before(ranks[j]) == (i < j)
}
