# Notes

## Open questions
1. **Which gives way when a flood and slow call logic follow a stall?** Rule 11 has the server read
   all that was waiting, and rule 12 gives it a second. Both can't hold if each request computes for
   more than about 0.1 ms. For a deadline or an expiry that passed during a stall, rule 11 is kept.

## Rules that must always hold
1. **No request is acted on twice.** A duplicate of a request that's still in the table never
   reaches the call logic, and a new request reaches it once.
2. **A phone that resends gets the same answer,** byte for byte, as was last sent for that request.
3. **A resent request always finds its entry.** Its slot depends only on its branch id, sender and
   method, through a hash whose key no phone knows.
4. **A request isn't forgotten early.** It stays until it's finished and its grace period is over,
   and then it expires.
5. **The server backs off.** Each retransmit interval is double the previous one or the ceiling,
   whichever is smaller, and never exceeds the ceiling.
6. **The server gives up on time.** Nothing is retransmitted after its deadline, and the caller is
   then told that the request timed out. Only a RING's deadline moves, and only once.
7. **A call that's hung up never connects.** Once a CANCEL is answered 200, and while the table
   holds either request, the INVITE's only final response is 487, and no further RING is begun. An
   INVITE that arrives while that CANCEL is in the table gets its 487 however full the server is.
8. **No phone is left ringing.** A callee who was rung either has their final response passed to the
   caller or is sent CANCEL, and never both, however the two phones' datagrams cross.
9. **A caller can always hang up a call that's still waiting,** however full the server is. A new
   CANCEL whose INVITE is in the table with no final response is never dropped for lack of room,
   and counts toward neither limit.
10. **Hang-ups are no way round the limits.** No other request is let in beyond them or gains any
    room, and no flood of CANCELs and their INVITEs stops the server or makes its memory grow
    without bound.
11. **A stall makes nothing late.** The server never times out a request whose answer waited through
    a stall to be read, or acts twice on one that was resent in time.
12. **A flood doesn't keep anything waiting.** It puts off no timeout or expiry by more than a
    second.

## Other rules
- A duplicate's body is ignored, and the replay goes to the address that the duplicate came from.
  Responses that aren't replays go to the address that the first copy came from.
- A duplicate that arrives before any response has been sent gets no reply.
- The grace period starts at the final response, and duplicates don't extend it. If an INVITE is
  hung up while its call logic is busy, it starts when that returns.
- If the call logic panics or its task is stopped, the request's final response is 500, which is
  sent and replayed like any other.
- A shutdown cancels the call logic's waits, and sends each response that it then returns, once.
  The callees' CANCELs go when all of the logic has returned, and share 4 s to find room.
- If the socket's buffer is full, a new response waits up to 4 s for room, and a replay doesn't wait
  at all. Either then counts as sent and lost, and the phone's next resend gets it. An INVITE's
  provisional response also stops waiting once a newer one is stored.
- A datagram that breaks the format is dropped with no reply.
- The server resends its own request until a final response comes. A provisional one doesn't slow
  the retransmissions, and the first final one stands. Any response after that counts as a
  duplicate, but one to a request that timed out or was hung up isn't counted.
- A response is matched by its id alone, from any address. The server's branch ids are random.
- An interval counts from when a send ends, so a copy that waits on a full socket buffer puts off
  the later ones. One that's still waiting at the deadline is abandoned. The count of
  retransmissions includes those that couldn't be sent.
- A copy of a RING that's waiting on a full buffer at a hang-up may still go out, and the callee's
  CANCEL follows it. A copy of that CANCEL waits up to 4 s for room, even at a shutdown.
- A RING that's passing a callee's progress on through a full buffer may time out up to 4 s late.
- An INVITE that arrives while the call logic is deciding on its CANCEL waits for that decision. If
  there's no room for it, it's dropped, and its next resend gets the 487.
- An INVITE that gets 487 with no room counts toward neither limit, and its CANCEL expires as usual.
  Like a replay, that 487 doesn't wait for room in the socket's buffer.
- Only a CANCEL that was answered 200 hangs up a later INVITE, and one that got 409 doesn't.
- At the very moment of the deadline, a request isn't retransmitted. A datagram that's waiting at
  the very moment of a deadline or an expiry counts as having come before it.
- A new request that waited through a stall doesn't get the room of one that expired during it.
- A time limit that the call logic sets for itself goes by the clock alone, even after a stall.
- When the table is full, its address has used its share, or memory is short, a new request that
  rules 7 and 9 don't cover is dropped with no reply, so that its phone resends it. An IPv6 /48
  counts as one address.
- Whether a CANCEL counts toward the limits is settled as it arrives. One for a waiting call never
  counts, even if it's then refused, gets 409 or outlasts its INVITE. The memory check does count
  it.
- A CANCEL with the id of one that's in the table is a duplicate, and so hangs up nothing, even if
  the first was refused or was for an earlier INVITE with that branch.
- At most 1,000 events of each kind are logged in a second. The counts include them all.
