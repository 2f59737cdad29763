// A made-up feed for a busy job board, with uneven occupations, usual contracts and round sums.
import bestpay { Listing, Period }
import random { Rng }

pub const occupation_count = 800
const minimum_wage = 12_00

const contracts: List<Duration> = [
  40h,
  40h,
  40h,
  40h,
  37.5h,
  37.5h,
  37.5h,
  35h,
  32h,
  30h,
  30h,
  25h,
  24h,
  20h,
  20h,
  16h,
]

// The occupations' codes from the largest down, where the nth has 1/n as many jobs as the first.
pub type Popularity { pub readonly codes: List<u32>, tickets: List<u16> }

pub fn Popularity.new() -> Popularity {
  var rng = random.new(0), tickets = List<u16>()
  var codes = List.filled_by(occupation_count, code_at)
  rng.shuffle(edit codes)
  for place in 0..occupation_count { tickets.grow_by(16_000 / (place + 1), u16(place)) }
  Popularity { codes, tickets }
}

// Codes have gaps, as official ones do.
fn code_at(position: Int) -> u32 { u32(11_0000 + position / 40 * 2_0000 + position % 40 * 110) }

fn next_code(code: u32) -> u32 {
  code_at(
    (Int(code - 11_0000) / 2_0000 * 40 + Int(code - 11_0000) % 2_0000 / 110 + 1) % occupation_count
  )
}

fn Popularity.draw(self, edit rng: Rng) -> Int { @tickets[rng.below(@tickets.size)] }

// Adds different occupations until there are `count`, the large ones most often.
pub fn Popularity.choose(self, edit rng: Rng, count: Int, edit chosen: List<u32>) {
  while chosen.size < count { chosen.push_unique(@codes[@draw(edit rng)]) }
}

// One job in five is also filed under the next occupation or two.
pub fn listings(count: Size, popularity: Popularity, seed: Int) -> List<Listing> {
  var rng = random.new(seed), all = List<Listing>(), job: u32 = 0
  all.reserve(count)
  while all.size < count {
    var code = popularity.codes[popularity.draw(edit rng)]
    hours = draw_hours(edit rng)
    (pay, per) = quote(edit rng, draw_hourly(edit rng, code), hours)
    filings = if rng.below(5) == 0 { 2 + Int(rng.below(4) == 0) } else { 1 }
    for _ in 0..min(filings, count - all.size) {
      all.push(Listing(job, code, hours, u32(pay), per))
      code = next_code(code)
    }

    job += 1
  }

  rng.shuffle(edit all)
  all
}

fn draw_hours(edit rng: Rng) -> Duration {
  match rng.below(100) {
    0..=69 => contracts[rng.below(contracts.size)]
    70..=93 => 4h + rng.below(46 * 4 + 1) * 15m
    else => 4h + rng.below(46 * 60 + 1) * 1m
  }
}

// Each occupation has its own going rate, and a few jobs pay far above it.
fn draw_hourly(edit rng: Rng, code: u32) -> Int {
  usual = 11_00 + Int(code) * 7919 % 19_01
  spread = 60 + rng.below(60) + rng.below(100) * rng.below(100) * rng.below(100) / 5000
  max(usual * spread / 100, minimum_wage)
}

fn quote(edit rng: Rng, hourly: Int, hours: Duration) -> (Int, Period) {
  if hourly == minimum_wage { return (hourly, :hour) }
  weekly = hourly * (hours / 1m) / 60
  days = u8(1 + rng.below(5))
  match rng.below(12) {
    0 => ((weekly / days).round_up(5_00), :day(days))
    1 => (weekly.round_up(10_00), :week)
    2 => ((weekly * 2).round_up(10_00), :fortnight)
    3 => ((weekly * 52 / 24).round_up(25_00), :half_month)
    4 => ((weekly * 52 / 12).round_up(50_00), :month)
    5..=7 => ((weekly * 52).round_up(500_00), :year)
    else => (hourly.round_up(25), :hour)
  }
}
