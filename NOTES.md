# Notes

## Rules that must always hold
1. **No request is acted on twice.** A duplicate of a request that's still in the table never
   reaches the call logic, and a new request reaches it once.
2. **A phone that resends gets the same answer,** byte for byte, as was last sent for that request.
3. **A resent request always finds its entry.** Its slot depends only on its branch id, sender and
   method, through a hash whose key no phone knows.
4. **A request isn't forgotten early.** It stays until it's finished and its grace period is over,
   and then it expires.
5. **The server backs off.** Each retransmit interval is double the previous one or the ceiling,
   whichever is smaller, and never exceeds the ceiling.
6. **The server gives up on time.** Nothing is retransmitted after its deadline, and the caller is
   then told that the request timed out. Only a RING's deadline moves, and only once.
7. **A call that's hung up never connects.** Once a CANCEL is answered 200, and while the table
   holds either request, the INVITE's only final response is 487, and no further RING is begun.
8. **No phone is left ringing.** A callee who was rung either has their final response passed to the
   caller or is sent CANCEL, and never both, however the two phones' datagrams cross.
9. **There's always room to hang up, and that's no way round the limits.** However full the server
   is, it takes a new CANCEL whose INVITE is in the table with no final response, and it gives 487
   to an INVITE whose CANCEL is in the table with 200. That CANCEL never counts toward either limit,
   and that INVITE only counts if there was room for it. No other request is let in beyond the
   limits or gains any room, and no flood of CANCELs and their INVITEs stops the server or makes its
   memory grow without bound.
10. **A stall makes nothing late, and a flood keeps nothing waiting.** The server never times out a
    request whose answer waited through a stall to be read, or acts twice on one that was resent in
    time. A flood puts off no timeout or expiry by more than a second. Where both can't hold, as
    when a flood and slow call logic follow a stall, reading what waited through the stall comes
    first, and the limit of one second gives way.

## Other rules
- **Bad datagrams.** One that breaks the format is dropped with no reply.
- **Duplicates.** A duplicate's body is ignored, and it gets no reply if no response has been sent
  yet. A replay goes to the address that the duplicate came from, and any other response goes to the
  address that the first copy came from.
- **No room.** A new request that finds no room is dropped with no reply, so that its phone resends
  it. An IPv6 /48 counts as one address. Whether a request counts toward the limits is settled as it
  arrives, so a CANCEL for a waiting call doesn't count even if it's then refused, gets 409 or
  outlasts its INVITE.
- **An INVITE behind its CANCEL.** Only a CANCEL that got 200 hangs up a later INVITE. One that
  arrives while the call logic is deciding on its CANCEL waits for that decision. If there's no room
  for it then, it's dropped, and its next resend gets the 487.
- **Busy call logic.** If an INVITE is hung up while its call logic is busy, its grace period starts
  when that returns.
- **Failed call logic.** If the call logic panics or its task is stopped, the request's final
  response is 500, which is sent and replayed like any other.
- **Responses to the server.** A provisional response doesn't slow the retransmissions. Any response
  after the first final one counts as a duplicate, but one to a request that timed out or was hung
  up isn't counted.
- **Ties.** At the very moment of its deadline, a request isn't retransmitted. A datagram that's
  waiting at the very moment of a deadline or an expiry counts as having come before it.
- **Stalls.** A new request that waited through a stall doesn't get the room of one that expired
  during it. A time limit that the call logic sets for itself goes by the clock alone.
- **Shutdown.** A shutdown cancels the call logic's waits, and sends each response that it then
  returns, once. The callees' CANCELs go when all of the logic has returned.
- **A full socket buffer.** A datagram waits for room for as long as this table says, and then
  counts as sent and lost. So a phone's next resend gets a response that was lost this way, and the
  count of retransmissions includes copies that couldn't be sent. A copy that waits puts off the
  later ones, and a RING whose progress is waiting may time out up to 4 s late.

  | Datagram | How long it waits |
  |-|-|
  | A replay, or the 487 of an INVITE that found no room | Not at all |
  | Any other response | Up to 4 s. An INVITE's provisional response also stops once a newer one is stored |
  | A copy of a request of the server's | No later than its deadline. A RING that's waiting at a hang-up may still go out, and the callee's CANCEL follows it |
  | A copy of a callee's CANCEL | No later than its deadline, and up to 4 s, even at a shutdown. Those that a shutdown leaves to the end share 4 s |

- **The log.** At most 1,000 events of each kind are logged in a second. The counts include them
  all.
