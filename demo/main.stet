// A program that uses the package. A job seeker can work from 18 to 26 hours a week, as a nurse or
// a care aide.
import bestpay { Board, Listing, Rate }

const nurse: u32 = 29_1141
const care_aide: u32 = 31_1122

// A job's number is its position here.
const titles: List<Text> = [
  "Clinic nurse", "Home visits", "Weekend cover", "School nurse", "Ward lead",
]

fn main() {
  board = Board([
    Listing(job: 0, occupation: nurse, hours: 20h, pay: 31_00, per: :hour),
    Listing(job: 1, occupation: nurse, hours: 26h, pay: 44_616_00, per: :year),
    Listing(job: 1, occupation: care_aide, hours: 26h, pay: 44_616_00, per: :year),
    Listing(job: 2, occupation: care_aide, hours: 18h, pay: 290_00, per: :day(2)),
    Listing(job: 3, occupation: nurse, hours: 24h, pay: 2_900_00, per: :month),
    Listing(job: 4, occupation: nurse, hours: 30h, pay: 1_230_00, per: :week),
  ])

  occupations = [nurse, care_aide]
  for listing in board.search(occupations, 18h, 26h) { Console.print(describe(listing)) }

  match board.more_hours_for(Rate.hourly(40_00), occupations, 18h, 26h) {
    some(more) => Console.print(
      "For $40 an hour, work {hours_text(more.extra)} more:\n{describe(more.listing)}"
    )
    none => Console.print("More hours wouldn't reach $40 an hour.")
  }
}

fn describe(listing: Listing) -> Text {
  cents = listing.rate().per_hour_rounded_down()
  dollars = "${cents / 100}.{(cents % 100).zero_pad(2)}"
  "{dollars} an hour, {hours_text(listing.hours())} a week: {titles[listing.job]}"
}

fn hours_text(time: Duration) -> Text { "{F64(time / 1m) / 60.0} hours" }
