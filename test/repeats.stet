// Times advice on more hours for a request that repeats its occupations, on two million listings
// that it has to read through.
import bestpay { Board, Listing, Rate }
import ../support/usage { Usage }

fn main() {
  board = Board(List.filled_by(2_000_000, j => {
    if j % 100_000 == 0 {
      Listing(u32(j), 1, 20h, 12_00, :hour)
    } else {
      Listing.flexible(u32(j), 1, (4 + j % 8) * 1h, 12h, 12_00, :hour)
    }
  }))

  for request in [List.filled(100, u32(1)), List.filled_by(200, at => u32(1 + at % 2))] {
    // The two take turns, so that a busy machine slows both.
    var once = 0s, repeated = 0s
    for _ in 0..20 {
      once += time_advice(board, [1])
      repeated += time_advice(board, request)
    }

    Console.print("{request.size} occupations took {repeated / 20}, and one took {once / 20}")
    if repeated >= 2 * once { panic("the repeats should take under twice as long") }
  }
}

fn time_advice(board: Board, occupations: [u32]) -> Duration {
  start = Usage.now().time
  more = board.more_hours_for(Rate.hourly(12_00), occupations, 18h, 26h)
  if more?.extra != 0s or more?.listing.job != 0 { panic("job 0 should need no more hours") }
  Usage.now().time - start
}
