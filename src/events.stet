// What operators can see of the layer's work. Each event is counted and logged.
import logging
import ./message { Id }

pub table Event      | count_name: Str       | level: logging.Level | message: Literal {
  duplicate_request  | "duplicate_requests"  | :info                | "duplicate request absorbed"
  duplicate_response | "duplicate_responses" | :info                | "duplicate response absorbed"
  retransmission     | "retransmissions"     | :info                | "request retransmitted"
  timeout            | "timeouts"            | :warn                | "request timed out"
}

pub shared port Counts = Tally { add, total }

pub data Tally { totals: Map<Event, Int> = Map() }

pub fn Tally.add(edit self, event: Event) { @totals.increment(event) }
pub fn Tally.total(self, event: Event) -> Int { @totals.get(event) else 0 }

// Bodies are never logged.
pub fn log_fields(id: Id) -> List<(LogLine, LogLine)> {
  [("branch", "{id.branch}"), ("sender", "{id.sender}"), ("method", "{id.method}")]
}

pub fn report(event: Event, id: Id) {
  Counts.add(event)
  logging.log(event.level, "{event.message}", log_fields(id))
}
