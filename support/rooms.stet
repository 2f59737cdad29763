// Makes one search for test/rooms.sh, on two million listings in 800 occupations. Its arguments are
// the room and the most jobs to take. It prints their count and checksum, the reads and the peak
// memory in KB.
import bestpay { Board, Listing }
import ./reading { read_each }
import ./usage { Usage }

fn main() {
  [room, jobs] = Env.args().filter_map(arg => arg.to_int())[..] else { panic("give two numbers") }
  board = Board(List.filled_by(2_000_000, j => {
    Listing(u32(j), u32(j % 800), (240 + j % 2761) * 1m, u32(1500 + j % 7507), :hour)
  }))

  match room {
    94_950 => report<94_950>(board, jobs)
    131_071 => report<131_071>(board, jobs)
    131_072 => report<131_072>(board, jobs)
    301_200 => report<301_200>(board, jobs)
    500_000 => report<500_000>(board, jobs)
    926_200 => report<926_200>(board, jobs)
    else => panic("this isn't built for a room of {room}")
  }
}

fn report<room>(board: Board, jobs: Int) {
  occupations = List.filled_by(800, at => u32(at))
  var search = board.search_with_room<room>(occupations, 0h, 168h), count = 0, checksum = 0
  reads = read_each(edit search, jobs, listing => {
    (count, checksum) = (count + 1, checksum *% 1_000_003 +% Int(listing.job))
  })

  Console.print("{count} {checksum} {reads} {Usage.now().peak_memory / 1000}")
}
