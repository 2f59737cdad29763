import ./occupations as by_occupation
import ./radix { Scratch }

test "both trees of an occupation are found, and a flexible one only if it has listings" (
  filings: List<(u8, Bool)>,
) {
  codes: List<u32> = [0, 1, 2, 7, u32.max_value()]
  var listings = filings.map(((code, is_flexible)) => {
    Listing.flexible(1, codes[code % 5], if is_flexible { 0h } else { 20h }, 20h, 10_00, :hour)
  })

  var scratch = Scratch()
  by_occupation.arrange(edit listings, edit scratch)
  var reader = Reader(listings)
  for occupation in codes {
    starts = reader.starts_of([occupation])
    earlier = listings.count(x => x.occupation < occupation)
    flexible = listings.count(x => x.occupation == occupation and x.is_flexible())
    expect starts.fixed_tree(0, occupation).start == earlier + flexible
    expect starts.flexible_tree(0, occupation)?.start
      == if flexible > 0 { some(earlier) } else { none }
  }
}
