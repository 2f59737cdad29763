// Decides what a search queues as it fills its queue, given the first listing of a subtree that it
// has yet to pass.
//
// The first filling queues that listing, whatever its hours. A refill walks every tree again, so it
// only queues listings in the window, and looks under a node that has none. Otherwise it could fill
// the queue with others, and be needed again before any job was returned.
//
// But a short job, which is a flexible one that ends too soon, may have any number more under it,
// and reading them is wasted if the search never gets down to their pay. So a refill never looks
// under one that's past the queue's horizon. And unless the search has just come to some short
// jobs, the refill puts them off, by bringing the horizon forward to the best that it passes over.
// If the search does get that far, the next refill looks under them.
import ./cursor { Cursor, points_into }
import ./key { Key, after_all }
import ./listing { Listing }
import ./queue { Queue }
import ./reader { Reader, Tree, Window }
import ./shape { is_below, is_under, node_at }
import ./slots { Entry }

type Kind = none_yet | first | puts_off_short_jobs | reads_short_jobs

pub type Filling {
  kind: Kind,

  // The best key of the short jobs that this filling has passed over, or the search has since.
  best_short_job: Key = after_all,
}

pub inline fn Filling.new() -> Filling { Filling { kind: :none_yet } }

// The filling that follows this one, once the search has come to the queue's horizon.
pub inline fn Filling.next(self, horizon: Key) -> Filling {
  if @kind is :none_yet { return Filling { kind: :first } }
  has_reached_short_jobs = @best_short_job <= horizon
  Filling { kind: if has_reached_short_jobs { :reads_short_jobs } else { :puts_off_short_jobs } }
}

// The search has taken this listing from its queue, and found it outside the window.
pub inline fn Filling.pass_over(edit self, window: Window, listing: Listing, key: Key) {
  if window.is_too_short(listing) { @best_short_job = min(@best_short_job, key) }
}

// Returns the entry to queue for a subtree, or none to look under its top node instead. `entry`
// points to `listing`, which is the first of that node that hasn't been passed.
pub inline fn Filling.choose<room>(
  edit self,
  edit queue: Queue<Cursor, room>,
  edit reader: Reader,
  window: Window,
  tree: Tree,
  entry: Entry<Cursor>,
  listing: Listing,
) -> Entry<Cursor>? {
  spec items = (old reader).items(tree)

  proved require queue.is_loaded() and points_into(entry, reader.listings, window, tree)
  proved require reader.items(tree).get(entry.value.offset) == listing
  claim queue.is_loaded() and queue.horizon <= old queue.horizon
  claim every held: Entry<Cursor> { queue.holds(held) == (old queue).holds(held) }
  claim if result is some(chosen) { points_into(chosen, reader.listings, window, tree) }
  claim every x: Listing {
    if is_below(items, entry.value.offset, x) and window.has(x) {
      if result is some(chosen) {
        is_below(items, chosen.value.offset, x)
      } else {
        is_under(items, node_at(entry.value.offset), x)
      }
    }
  }

  is_short = window.is_too_short(listing)
  if @kind is :first or window.has(listing) or (is_short and entry.key >= queue.horizon) {
    return entry
  }

  if cursor.next_in_window(edit reader, window, tree, entry.value.offset) is some(next) {
    return next
  }

  @pass_over(window, listing, entry.key)
  if is_short and @kind is :puts_off_short_jobs { queue.forget_from(entry.key) }
  none
}
