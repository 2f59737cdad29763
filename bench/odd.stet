// Times boards that are nothing like a real one, where tuning could have made things slower.
import bestpay { Board, Listing, Rate }
import random
import extra/timing

const size = 500_000

type Shape = all_alike | pay_rises | pay_falls | lone_occupations | scattered_ids | many_scales

fn main() {
  time_tiny_boards()
  for shape in Shape.all { time_board(shape) }
}

fn time_tiny_boards() {
  feeds = timing.inputs([listings_of(:scattered_ids, 5)])
  board = Board(listings_of(:pay_rises, 5))
  starts = timing.inputs([0h, 1m])
  report = timing.run((edit bench) => {
    bench.time(
      "arranging 5",
      feeds,
      feed => (Board(feed) catch _ { panic("no jobs conflict") }).listings.size,
    )
    bench.time("searching 5", starts, least => board.search([0], least, 40h).count())
    bench.time(
      "more hours in 5",
      starts,
      least => board.more_hours_for(Rate.hourly(3), [0], least, least),
    )
  })

  Console.print(report.text())
}

fn time_board(shape: Shape) {
  listings = listings_of(shape, size)
  occupations = Set.of(listings.first_items(20_000).map(each => each.occupation)).keys()
  start = Clock.monotonic()
  board = Board(listings)
  arranged = Clock.monotonic()
  var checksum = 0
  for listing in board.search(occupations, 0h, 168h) {
    checksum = checksum *% 31 +% Int(listing.job)
  }

  Console.print(
    "{shape.name}: arranged in {(arranged - start).ms()} ms, read in {(Clock.monotonic() - arranged).ms()} ms, checksum {checksum}"
  )
}

fn listings_of(shape: Shape, count: Size) -> List<Listing> {
  var rng = random.new(1)
  List.filled_by(count, at => {
    (job, minutes) = (u32(at), at % 10_000)
    match shape {
      :all_alike => Listing(job, 0, 20h, 10_00, :hour)
      :pay_rises => Listing(job, 0, minutes * 1m, u32(minutes), :hour)
      :pay_falls => Listing(job, 0, minutes * 1m, u32(10_000 - minutes), :hour)
      :lone_occupations => Listing(job, job, minutes * 1m, u32(rng.below(10_000)), :hour)
      :scattered_ids => {
        occupation = u32(rng.below(50)) *% 0x9e37_79b1
        Listing(
          job *% 0x85eb_ca6b,
          occupation,
          rng.between(1, 10_080) * 1m,
          u32(rng.below(1 << 32)),
          :year,
        )
      }
      :many_scales => {
        Listing(
          job,
          u32(1 << rng.below(32)),
          (1 << rng.below(14)) * 1m,
          u32(1 << rng.below(32)),
          :week,
        )
      }
    }
  })
}
