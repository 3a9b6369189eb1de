# Notes

## Open questions
- **Is there a wire format to match?** SPEC.md gives none, so README.md defines one. Only
  src/message.stet knows it.
- **Should "exactly once" outlast a restart?** The table is in memory, so a resend that reaches the
  next run is handled as new. The alternative is to save each request before it's handled.
- **Will the server face an open network?** SPEC.md has no sign-in, so senders and their addresses
  are taken on trust. A peer that forges addresses can fill the table, or aim replays and
  retransmissions at someone else, where a replay can be 70 times the size of what it sent. One that
  guesses an id can read its response. Anyone can register another's name in the sample, and anyone
  who can reach the status port can read the counts. The alternative is to sign each datagram.
- **How much may one address use?** SPEC.md sets no limits. By default, ten addresses can fill the
  table, and with a memory limit of 256 MB or less, one address's ringing calls can use up the
  memory. Other phones' new requests are then dropped. A lower `--max-per-address` prevents that,
  but holds back a gateway that has many phones behind it.

## Rules that must always hold
1. **No request is acted on twice.** A duplicate of a request that's still in the table never
   reaches the call logic, and a new request reaches it once.
2. **A phone that resends gets the same answer,** byte for byte, as was last sent for that request.
3. **A resent request always finds its entry.** Its slot depends only on its branch id, sender and
   method, through a hash whose key no phone knows.
4. **A request isn't forgotten early.** It stays until it's finished and its grace period is over,
   and then it expires.
5. **The server backs off.** Each retransmit interval is double the previous one or the ceiling,
   whichever is smaller, and never exceeds the ceiling.
6. **The server gives up on time.** Nothing is retransmitted after its deadline, and the caller is
   then told that the request timed out.

## Other rules
- A duplicate's body is ignored, and the replay goes to the address that the duplicate came from.
  Responses that aren't replays go to the address that the first copy came from.
- A duplicate that arrives before any response has been sent gets no reply.
- The grace period starts at the final response, and duplicates don't extend it.
- If the call logic panics or its task is stopped, the request's final response is 500, which is
  sent and replayed like any other.
- A shutdown cancels the call logic's waits, and sends each response that it then returns, once.
- If the socket's buffer is full, a new response waits up to 4 s for room, and a replay doesn't wait
  at all. Either then counts as sent and lost, and the phone's next resend gets it.
- A datagram that breaks the format is dropped with no reply.
- The server resends its own request until a final response comes. A provisional one doesn't slow
  the retransmissions or move the deadline, and the first final one stands.
- A response is matched by its id alone, from any address. The server's branch ids are random.
- An interval counts from when a send ends, so a copy that waits on a full socket buffer puts off
  the later ones. One that's still waiting at the deadline is abandoned. The count of
  retransmissions includes those that couldn't be sent.
- At the very moment of the deadline, a request times out and isn't retransmitted.
- When the table is full, its address has used its share, or memory is short, a new request is
  dropped with no reply, so that its phone resends it. An IPv6 /48 counts as one address.
- At most 1,000 events of each kind are logged in a second. The counts include them all.
