# Reviews

## 2027-01-07: after "Let a hang-up through when the server is full"

**No bug was found.** These were tried on the built program:
- The ticket's seven cases, malformed and oversized datagrams, the edges of each size and status,
  and IPv4 and IPv6 phones on one socket.
- 6,000 calls whose hang-ups, resends, progress and answers crossed in random orders.
- Hanging up every call in a burst with memory used up, at limits from 16M to 3000M (79,258 calls).
  Every phone was told. The room came back when calls were hung up and expired, four times over.
- SIGTERM with 60,000 calls ringing, and a kill and restart.
- Floods of junk, duplicates, PINGs, CANCELs and INVITEs. Timers ran at most 6 ms late.
- In a scratch copy, call logic that rings two phones, or that refuses a CANCEL, panics or is slow.

### For the owner to decide
Each of these follows from TICKET.md, README.md or NOTES.md, but could hurt a user. The first two
use the ticket's timers, with `--grace 2s`. bob is registered, and times are in milliseconds.

1. **On a full server, a call can connect after its CANCEL got 200.** With `--max-per-address 1`,
   ann's PING at 0 takes her place. She sends `REQUEST c1 ann INVITE\nbob` at 1700 and every 400
   after that, and it's dropped. She hangs up at 2050, and gets 200. That CANCEL now has her place,
   so the INVITE is still dropped, and never gets its 487. The CANCEL expires, her resend at 4100
   rings bob, he picks up, and she gets 200 for the call that she gave up. A full table does the
   same. It takes a phone that resends for longer than `--grace`, and no room in all that time.
   Should an INVITE that's already hung up get its 487 without needing room? The ticket says that
   no other request is let in.
2. **An old CANCEL can make a waiting call impossible to hang up.** ann's INVITE `c1` gets 404 at 0,
   and her CANCEL gets 409 at 1500. At 2100 she calls bob with `c1` again, and he's rung. Her
   hang-up at 2200 gets the old 409, he picks up, and she gets 200. Likewise, if the call logic
   refuses a CANCEL or panics, trying again only replays that. So the ticket's "can always hang up"
   gives way to the rule on duplicates. Should the protocol say that a branch is never used for a
   second call?
3. **A team's CANCEL logic can use up the memory.** With `STET_MEMORY=64M`, 1,869 ringing calls and
   logic that holds 64 KB for 3 s, 30 hang-ups got 500 and their calls went on, and `hangups` was
   one short of the 200s. With logic that never returns, 32M and `--max-transactions 100`, 1,034
   CANCELs outlasted their calls, and new requests were then dropped. The sample does neither.
4. **The sample's directory can shut out every new request until a restart.** Its names never
   expire. With `STET_MEMORY=40M` and `--grace 10ms`, one address registered 82,945 names of 64
   characters. After that even a PING was dropped, with the table empty. At 48M it kept serving.
5. **A few addresses can shut out the rest.** With the defaults, ten addresses sent 10,000 PINGs
   each, and another's PING was dropped. At 256M, one address's 6,500 to 7,800 calls were enough.
6. **Anyone can act as any phone.** A stranger who knew the ids read ann's response and hung up her
   call. By registering as bob, they also got his next call.
7. **A restart forgets everything.** After a kill, neither phone of a ringing call was told. The
   next run handled a resent PING again, and rang bob for an INVITE whose CANCEL had got 200.

## 2027-01-07: a second look, where the first didn't go

**One bug was found.** These were tried on the built program:
- The edges of each option, a second copy on the same port, SIGINT, and two minutes of ringing on
  the default timers.
- Status clients that send data, half-close or stay open. Ids that look like JSON in the log, and a
  log that nobody reads.
- A wildcard `--listen` on a host with several addresses, and the quota for IPv4 phones on `[::]`.
- A callee whose port is closed, one at port 0, one that is the server itself, and one that changed
  its progress 676,805 times in a call. A caller whose port changes, and a paused server.
- Hanging up calls after PINGs or REGISTERs had filled the memory or the table, in 354 runs from 16M
  to 128M, many with the largest ids and bodies. Both phones were told every time.
- In a scratch copy, call logic that puts a time limit on a ring, panics beside two rings, sends
  50,000 requests at once, spins, or takes all the memory.

### Bugs
1. **On a wildcard address, a registered phone stops being rung once many others have been heard.**
   - Input: `--listen 0.0.0.0:5060`, with the other options at their defaults. bob's socket is
     connected to 127.0.0.9:5060, which stands for a host's second or floating address. He sends
     `REQUEST r bob REGISTER\n`, and a first call reaches him. Then 40,000 other phones register,
     each from its own address, and ann sends `REQUEST c1 ann INVITE\nbob`.
   - Right answer: bob is rung from the address that he registered with, as he was the first time.
     README.md says that he "can now be called", the directory holds 100,000 phones, and nothing
     says to avoid a wildcard address.
   - What it did: bob heard nothing, and ann got 100 and then 408. The counts show an ordinary
     timeout. With an unconnected socket, he could see that the RING now came from 127.0.0.1, which
     a NAT or a firewall would also be likely to drop. It was right after 30,000 others, and `[::]`
     does the same. Registering again mends it, and `--listen 127.0.0.9:5060` is unaffected.

### For the owner to decide
These go on from the seven above. 9 and 10 use the ticket's timers.

8. **A server that's sized by README.md drops calls.** By its figures, 10,000 ringing calls, the
   table and the directory take at most 185 MB, which is under 70% of 300M. With
   `STET_MEMORY=300M`, INVITEs were dropped after 9,212 calls, with 111 MB resident. At 256M, they
   were dropped after 8,738 calls that were hung up and whose callee was silent, with 65 MB
   resident. In effect a ringing call counts as about 22 KB, not 11 to 15, and an unanswered CANCEL
   as about 20 KB, not 5. The ticket's case 3 expects this much, so should README.md's figures
   change?
9. **After a stall, answers and resends that came in time are treated as late.** With the server
   paused for 1.3 s, bob picked up 200 calls well before their deadline. When it went on, 167 of the
   callers got 408, and bob was sent CANCEL for those. With a pause of 2.5 s, a PING that was resent
   within its grace period was handled a second time. It takes a stall that outlasts a deadline or
   a grace period. Call logic that spins caused one of 10 s, with the same 408. README.md doesn't
   say that logic which computes holds up every call.
10. **A late hang-up of a connected call is told that it worked.** bob picks up, and ann sends CANCEL
    2.2 s later, when the INVITE has expired. She gets 200 and `hangups` is 1, but bob is told
    nothing. Within `--grace` she'd get 409. So a 200 alone doesn't tell a phone that a call ended.
11. **A table that's too large for the memory limit isn't refused.** With `STET_MEMORY=256M` and
    `--max-transactions 4000000`, the server says that it's listening and drops every request. With
    10000000, the status port doesn't answer either. README.md's 48 bytes for each place predict it.
