# Reviews

## 2027-01-07: after "Let a hang-up through when the server is full"

**No bug was found.** These were tried on the built program:
- The ticket's seven cases, malformed and oversized datagrams, the edges of each size and status,
  and IPv4 and IPv6 phones on one socket.
- 6,000 calls whose hang-ups, resends, progress and answers crossed in random orders.
- Hanging up every call in a burst with memory used up, at limits from 16M to 3000M (79,258 calls).
  Every phone was told. The room came back when calls were hung up and expired, four times over.
- SIGTERM with 60,000 calls ringing, and a kill and restart.
- Floods of junk, duplicates, PINGs, CANCELs and INVITEs. Timers ran at most 6 ms late.
- In a scratch copy, call logic that rings two phones, or that refuses a CANCEL, panics or is slow.

### For the owner to decide
Each of these follows from TICKET.md, README.md or NOTES.md, but could hurt a user. The first two
use the ticket's timers, with `--grace 2s`. bob is registered, and times are in milliseconds.

1. **On a full server, a call can connect after its CANCEL got 200.** With `--max-per-address 1`,
   ann's PING at 0 takes her place. She sends `REQUEST c1 ann INVITE\nbob` at 1700 and every 400
   after that, and it's dropped. She hangs up at 2050, and gets 200. That CANCEL now has her place,
   so the INVITE is still dropped, and never gets its 487. The CANCEL expires, her resend at 4100
   rings bob, he picks up, and she gets 200 for the call that she gave up. A full table does the
   same. It takes a phone that resends for longer than `--grace`, and no room in all that time.
   Should an INVITE that's already hung up get its 487 without needing room? The ticket says that
   no other request is let in.
2. **An old CANCEL can make a waiting call impossible to hang up.** ann's INVITE `c1` gets 404 at 0,
   and her CANCEL gets 409 at 1500. At 2100 she calls bob with `c1` again, and he's rung. Her
   hang-up at 2200 gets the old 409, he picks up, and she gets 200. Likewise, if the call logic
   refuses a CANCEL or panics, trying again only replays that. So the ticket's "can always hang up"
   gives way to the rule on duplicates. Should the protocol say that a branch is never used for a
   second call?
3. **A team's CANCEL logic can use up the memory.** With `STET_MEMORY=64M`, 1,869 ringing calls and
   logic that holds 64 KB for 3 s, 30 hang-ups got 500 and their calls went on, and `hangups` was
   one short of the 200s. With logic that never returns, 32M and `--max-transactions 100`, 1,034
   CANCELs outlasted their calls, and new requests were then dropped. The sample does neither.
4. **The sample's directory can shut out every new request until a restart.** Its names never
   expire. With `STET_MEMORY=40M` and `--grace 10ms`, one address registered 82,945 names of 64
   characters. After that even a PING was dropped, with the table empty. At 48M it kept serving.
5. **A few addresses can shut out the rest.** With the defaults, ten addresses sent 10,000 PINGs
   each, and another's PING was dropped. At 256M, one address's 6,500 to 7,800 calls were enough.
6. **Anyone can act as any phone.** A stranger who knew the ids read ann's response and hung up her
   call. By registering as bob, they also got his next call.
7. **A restart forgets everything.** After a kill, neither phone of a ringing call was told. The
   next run handled a resent PING again, and rang bob for an INVITE whose CANCEL had got 200.
