// Decides whether there's memory for the table, and for one more request.
//
// The library's check counts long-lived memory, such as the table, and fails once that's 70% of the
// limit. These estimates set aside what it doesn't count, or what's yet to be allocated.
import server/config
import ./state { Shared }

// For the task of a request that's in progress. The check itself counts up to 10 KB more for a
// ringing call, and README.md's 30 KB is the sum, rounded up. test/sizes.stet tests that figure.
const per_task = 16 << 10

// The most that the table takes for an INVITE that has its 487.
const per_overtaken_invite = 600

// The empty table has a bucket in each direction for each place.
const per_place = 48

// What the status port, the log and the first requests take once the table has been made.
const to_start_serving = 512 << 10

// Whether an empty table with this many places is likely to leave enough to start serving.
pub fn is_enough_for_table(places: Int) -> Bool {
  config.has_memory_for_growth(places * per_place + to_start_serving)
}

// Whether the table that has been made really left enough.
pub fn is_enough_to_serve() -> Bool { config.has_memory_for_growth(to_start_serving) }

// Memory is also kept for each CANCEL's INVITE, which has to be let in however short it is by then.
pub fn is_enough_for_request() -> Bool {
  config.has_memory_for_growth(
    Shared.in_progress() * per_task + Shared.lingering_cancels() * per_overtaken_invite
  )
}
