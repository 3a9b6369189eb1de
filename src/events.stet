// What operators can see of the layer's work. Events are counted and logged.
import logging
import rate_limit { Window, WindowLimit }
import ./message { Id }

// Any peer can cause events, so without a limit it could fill the disk. Each kind has an allowance
// of its own, so a flood of duplicates can't hide a timeout.
const log_limit = WindowLimit { n: 1000, per: 1s }

pub table Event      | count_name: Str       | level: logging.Level | message: Literal {
  duplicate_request  | "duplicate_requests"  | :info                | "duplicate request absorbed"
  duplicate_response | "duplicate_responses" | :info                | "duplicate response absorbed"
  retransmission     | "retransmissions"     | :info                | "request retransmitted"
  timeout            | "timeouts"            | :warn                | "request timed out"
  dropped_request    | "dropped_requests"    | :warn                | "request dropped for lack of room"
  hangup             | "hangups"             | :info                | "call hung up"
}

pub shared port Counts = Tally { add, total, may_log }

pub data Tally { totals: Map<Event, Int> = Map(), logged: Map<Event, Window> = Map() }

pub fn Tally.add(edit self, event: Event) { @totals.increment(event) }
pub fn Tally.total(self, event: Event) -> Int { @totals.get(event) else 0 }

pub fn Tally.may_log(edit self, event: Event, now: MonotonicTime) -> Bool {
  @logged.get_or_insert(event, Window()).try_take(log_limit, now) is :allowed
}

// Bodies are never logged.
pub fn log_fields(id: Id) -> List<(LogLine, LogLine)> {
  [("branch", "{id.branch}"), ("sender", "{id.sender}"), ("method", "{id.method}")]
}

pub fn report(event: Event, id: Id, now: MonotonicTime) {
  Counts.add(event)
  if Counts.may_log(event, now) { logging.log(event.level, "{event.message}", log_fields(id)) }
}
