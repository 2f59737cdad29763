// Finds the best-paid jobs within a range of weekly hours.

pub module

import ./core/amendment { all_amended, are_filed_alike, is_filed_alike }
import ./core/conflicts
import ./core/listing { a_minute_that_fits, fits, is_same_job }
import ./core/occupations as by_occupation
import ./core/pay
import ./core/radix { Scratch }
import ./core/reach
import ./core/reader { Reader, Window, minutes_rounded_up }
import ./core/search
import ./core/shape
import ./core/slots { select_nth_is_wrong }
import ./core/tree

pub type Listing = listing.Listing
pub type HoursError = listing.HoursError
pub type Period = pay.Period
pub type DaysPerWeek = pay.DaysPerWeek
pub type WeeklyMinutes = pay.WeeklyMinutes
pub type Rate = pay.Rate
pub type Search<room> = search.Search<room>

// The room that `Board.search` has, which is how many listings it can keep waiting in its queue.
// A search that needs more gives the same jobs, but reads some listings again.
pub const default_room = 4096

// The listings, and nothing else. They're in order of occupation, and each occupation's stretch of
// them is a priority search tree of its flexible listings, and then another of its fixed ones.
pub type Board { pub readonly listings: List<Listing> }
  claim shape.is_arranged(@listings) and conflicts.are_none_in(@listings)

// Two listings of this job differ in either end of their hours, or in their hourly rate. `listings`
// is the list that was refused, with all that it held, in no promised order.
pub data ConflictingListings { job: u32, listings: List<Listing> }

ConflictingListings is Shown {
  fn text(self) -> Text {
    "the listings of job {@job} differ in their hours or hourly rate"
  }
}

// Arranges the listings where they are, in n log n time.
pub fn Board.new(take listings: List<Listing>) -> Board fails ConflictingListings {
  claim never allocates
  claim never panics except ["deep recursion"]
  claim if succeeds { is_permutation(result.listings, listings) }
  claim succeeds == conflicts.are_none_in(listings)
  claim if fails ConflictingListings { job, listings: returned } {
    conflicts.is_lowest(job, listings) and is_permutation(returned, listings)
  }

  var scratch = Scratch()

  // A search can drop a repeat without remembering what it has returned only because a job's
  // listings all rank alike, and so come up one after another.
  if conflicts.lowest(edit listings, edit scratch) is some(job) {
    fail ConflictingListings { job, listings }
  }

  by_occupation.arrange(edit listings, edit scratch)
  Board { listings }
}

// Streams the jobs of these occupations that allow some whole number of weekly minutes from `least`
// to `most`, including both. Better pay comes first, then fewer hours, and then the lower job
// number. A flexible job is ordered by its fewest hours.
pub fn Board.search(
  self,
  occupations: [u32],
  least: Duration,
  most: Duration,
) -> Search<default_room> {
  claim never allocates
  claim never panics except [Reader.count, select_nth_is_wrong]
  claim terminates
  claim every x: Listing { result.is_to_come(x) == @offers(x, occupations, least, most) }

  @search_with_room<default_room>(occupations, least, most)
}

// Gives the same jobs as `search`. With more room, a long search reads fewer listings twice.
// README.md says how much is enough. A room below 2 works as 2, and one above 131,072 as 131,072.
pub fn Board.search_with_room<room>(
  self,
  occupations: [u32],
  least: Duration,
  most: Duration,
) -> Search<room> {
  claim never allocates
  claim every x: Listing { result.is_to_come(x) == @offers(x, occupations, least, most) }

  search.start<room>(@listings, occupations, Window(least, most))
}

pub spec fn Board.offers(
  self,
  listing: Listing,
  occupations: [u32],
  least: Duration,
  most: Duration,
) -> Bool {
  @listings.has(listing) and occupations.has(listing.occupation) and fits(listing, least, most)
}

const longest_duration = (1 << 60) * 1us

// Working `extra` more each week brings this listing into range.
pub data MoreHours { extra: Duration, listing: Listing }

// Says how far `most` has to rise before a search finds a job that pays the wage or more, which is
// 0s if it already does. The listing is the best paid of the shortest such jobs, going by their
// fewest hours. Returns none if more hours wouldn't help.
pub fn Board.more_hours_for(
  self,
  wage: Rate,
  occupations: [u32],
  least: Duration,
  most: Duration,
) -> MoreHours? {
  claim never allocates
  claim never panics except [Reader.count]
  claim terminates

  // The job that's named is on the board, counts toward the wage, and is brought into range.
  // For a `most` that's far enough below zero, `extra` stops at the longest Duration.
  claim if result is some(more) {
    @listings.has(more.listing)
      and counts_toward(wage, occupations, least, more.listing)
      and more.extra >= 0s
      and (fits(more.listing, least, most + more.extra) or more.extra == longest_duration)
  }

  // If any job counts, there's an answer, and fewer extra hours wouldn't reach that job.
  claim every listing in @listings {
    if counts_toward(wage, occupations, least, listing) {
      result is some(more) and every less: Duration {
        if 0s <= less < more.extra { not fits(listing, least, most + less) }
      }
    }
  }

  // It's the best paid of the shortest.
  claim every listing in @listings {
    if counts_toward(wage, occupations, least, listing) and result is some(more) {
      not tree.is_left_of(listing, more.listing)
    }
  }

  least_minutes = minutes_rounded_up(least)
  listing = try reach.shortest_paying(@listings, wage, occupations, least_minutes).listing

  // A flexible job may start below `least`, and `most` still has to get that far.
  needed = max(Int(listing.fewest_minutes()), least_minutes) * 1m
  extra = max(needed - most, 0s)
  proof a_minute_that_fits(listing, least, most + extra, needed / 1m)
  MoreHours { extra, listing }
}

pub spec fn counts_toward(
  wage: Rate,
  occupations: [u32],
  least: Duration,
  listing: Listing,
) -> Bool {
  occupations.has(listing.occupation)
    and listing.most_hours() >= least
    and listing.rate().compare(wage) >= 0
}

// The board has no listing of this job in this occupation.
pub data NoSuchListing { job: u32, occupation: u32 }

NoSuchListing is Shown {
  fn text(self) -> Text {
    "the board has no listing of job {@job} in occupation {@occupation}"
  }
}

// Puts the corrected listing in place of the one with its job number and occupation, and returns
// that one. Any other listing of the job that would then disagree gets the new hours and pay too.
// It reads the whole board once, and arranges again each occupation that it changes.
pub fn Board.amend(edit self, corrected: Listing) -> Listing fails NoSuchListing {
  claim never allocates
  claim never panics except ["deep recursion"]
  claim succeeds == any x in old @listings { is_filed_alike(x, corrected) }
  claim if fails NoSuchListing { job, occupation } {
    (job, occupation) == (corrected.job, corrected.occupation) and @listings == old @listings
  }

  claim if succeeds {
    (old @listings).has(result)
      and is_filed_alike(result, corrected)
      and is_permutation(@listings, all_amended(old @listings, corrected))
  }

  // Nothing is left of the job's old hours and rate, and no job gains or loses an occupation.
  claim if succeeds {
    @listings.has(corrected) and every x in @listings {
      if x.job == corrected.job { is_same_job(x, corrected) }
    }
  }

  claim @listings.size == (old @listings).size and are_filed_alike(@listings, old @listings)

  // Every other job stays as it was.
  claim every x: Listing {
    if x.job != corrected.job { @listings.count_of(x) == (old @listings).count_of(x) }
  }

  replaced = amendment.find(@listings, corrected.job, corrected.occupation)
    else fail NoSuchListing { job: corrected.job, occupation: corrected.occupation }
  amendment.apply(edit @listings, corrected)
  proof amendment.only_the_job_changes(@listings, old @listings, corrected)
  replaced
}

// Gives the list back, to be changed and arranged again.
pub fn Board.into_listings(take self) -> List<Listing> {
  claim never allocates
  claim result == @listings

  take @listings
}
