# Signaling transaction layer

A UDP server that makes lossy datagrams dependable for a switchboard's call logic. It hands each new
request to the call logic once, and answers a resend by replaying the stored response. It resends
its own requests on a doubling timer, until they're answered or their deadline passes. It lets a
call ring, and its caller hang up.

## Running it

    stet build
    tmp/main --listen 127.0.0.1:5060 --status 127.0.0.1:5061

From another terminal, send one request twice. The second is a duplicate, so both print `first`:

    python3 - <<'END'
    import socket
    phone = socket.socket(type=socket.SOCK_DGRAM)
    for body in [b"first", b"second"]:
        phone.sendto(b"REQUEST b1 ann PING\n" + body, ("127.0.0.1", 5060))
        print(phone.recv(2000).decode())
    END

Then read the counts, which the status port sends to any TCP client:

    $ cat < /dev/tcp/127.0.0.1/5061
    duplicate_requests 1
    duplicate_responses 0
    retransmissions 0
    timeouts 0
    dropped_requests 0
    hangups 0

With port 0 in `--listen` or `--status`, the system picks a port, and the server prints it.

`hangups` counts the CANCELs that were answered 200. The same events are logged to standard error as
JSON. `LOG_LEVEL=warn` leaves out duplicates, retransmissions and hang-ups.

| Option | Default | What it sets |
|-|-|-|
| `--first-interval` | 500ms | The time before a request is first retransmitted |
| `--ceiling` | 4s | The longest interval between retransmissions |
| `--deadline` | 32s | The time before a request is abandoned |
| `--ring-time` | 120s | The same for a RING whose callee says that it's ringing, if that's longer |
| `--grace` | 32s | How long a finished transaction absorbs duplicates |
| `--max-transactions` | 100000 | The most requests from phones that the table holds |
| `--max-per-address` | 10000 | The most of those from one address |

A request keeps its place through its grace period, so the defaults allow about 3,000 new requests
a second, and 300 from one address.

## Choosing a memory limit

New requests are dropped once 70% of the memory limit (`STET_MEMORY`, or the container's) is in use
or set aside. So add up what the server will hold at its busiest, and **multiply by 1.5.** These
figures are for the largest ids and bodies. Resident memory is lower, so don't go by that.

| What it holds | Counts as |
|-|-|
| The empty table | 48 bytes for each of `--max-transactions` |
| The program, and the sample's directory when that's full | 35 MB |
| A ringing call | 30 KB |
| A call that was hung up or timed out, until its callee answers the CANCEL or `--deadline` passes | 25 KB |
| Any other finished request, for `--grace` | 2 KB, or 4 KB if it rang a phone |

With the default table, the first two come to 40 MB. So `STET_MEMORY=510M` is enough for 10,000
ringing calls, and `STET_MEMORY=435M` for 10,000 that were hung up and whose callee is silent. For
call logic of your own, count each request that it's working on as a ringing call, and add whatever
it stores or holds while it waits.

If the empty table would leave no memory for requests, the server exits with 2 as it starts.

Two requests are never dropped for lack of room, and need no place under either limit:

- **A hang-up for a call that's still waiting.** It takes memory like any other request, about 10 KB
  while its call logic waits, and when memory is short that comes out of the other 30%.
- **An INVITE whose CANCEL has already got 200.** Its memory was set aside with that CANCEL.

## Limits

- **"Exactly once" doesn't outlast a restart.** The table is in memory, so a resend that reaches the
  next run is handled as new, and a hang-up that came early is forgotten. Stop the server with
  SIGTERM, which tells both phones of each ringing call, and wait `--grace` before you start it
  again, by when phones have stopped resending. Call logic whose work mustn't be repeated can also
  save the ids that it has handled.
- **The network has to be a trusted one.** Senders and their addresses are taken on trust. A peer
  that guesses an id can read its response or hang up its call, and one that forges addresses can
  fill the table or aim datagrams at someone else. Anyone can register any name in the sample, or
  read the counts. Listen on a private network, a VPN or behind a firewall, and keep `--status` on
  the loopback address.
- **A few addresses can use up the server.** By default, ten can fill the table, and with a memory
  limit of 300 MB or less, one address's ringing calls can use up the memory. Other phones' new
  requests are then dropped, though a waiting call can still be hung up. Watch `dropped_requests`,
  and raise `--max-transactions` and the memory limit together, or lower `--max-per-address`, which
  also holds back a gateway that has many phones behind it.
- **On a host with several addresses, `--listen` has to be the exact one that phones send to.** On a
  wildcard (`0.0.0.0`, `[::]` or no host), the server is only sure to remember which address its
  latest 16,384 senders used. An earlier phone may be rung from another address, and so hear
  nothing, while its caller gets 408. A wildcard works on a host with one address, and the server
  logs a warning as it starts on any.
- **Call logic that computes holds up every call,** as a paused server does, since all of it runs on
  one core. After such a stall, whatever is waiting counts as having come before any deadline or
  expiry that passed during it, though nothing is retransmitted after its deadline. What overflows
  the socket's buffer meanwhile is lost. On Linux that holds about 2,500 small datagrams, or about
  500 if `net.core.rmem_max` is 208 KB, as it often is. On port 0 it's the system's default size.
- **A hang-up that waited through a stall beats the deadline only if the CANCEL's logic doesn't
  wait.** If that logic waits, the call may time out first, and the CANCEL then gets 409.
- **A flood can put off a timeout or an expiry,** by less than a second. After a stall the server
  first reads up to 4,096 datagrams, which takes longer than that if the call logic is slow.
- **Catching up in a flood assumes that the socket holds at most 4,096 datagrams.** If it holds
  more, as it could on port 0 where the system's default size is over 2 MB, an answer or a resend
  that waited behind that many may be treated as late.

## The protocol

    REQUEST <branch> <sender> <method>\n<body>
    RESPONSE <branch> <sender> <method> <status>\n<body>

The branch, sender and method are each 1 to 64 printable ASCII characters, with no spaces, and a
response repeats its request's. A body is up to 1,200 bytes. A status from 100 to 199 is
provisional, and one from 200 to 699 is final.

A phone resends its request until it gets a final response. A copy that arrives more than `--grace`
after that response was first sent counts as a new request, so a phone has to give up before then.
A phone never uses a branch for a second call.

**Ringing.** For an INVITE, the server sends the callee `REQUEST <new branch> <caller> RING`, and
resends it until there's a final response. A response of 101 to 199 goes to the caller, unless it's
what they were last told, and if several come at once, earlier ones may be skipped. The first moves
the RING's deadline to `--ring-time` after its first copy, if that's later. A 100 is ignored.

**Hanging up.** `REQUEST <branch> <sender> CANCEL` hangs up the INVITE with that branch and sender,
from any address. A CANCEL never ends a call that has connected, even if it gets 200, as it does
once the INVITE has expired. Its body is ignored, and these responses have none:

| If the INVITE | The CANCEL gets | The INVITE gets |
|-|-|-|
| Has no final response | 200 | 487, at once |
| Has a final response | 409 | Nothing new |
| Isn't in the table | 200 | 487 and rings nobody, if it arrives while that CANCEL is in the table |

In the first case the CANCEL gets through however full the server is. In the other two it counts
toward both limits, and is dropped with no reply if there's no room. An INVITE that arrives while
its CANCEL is in the table with 200 gets its 487 however full the server is, and its resends get
that for `--grace` from then.

**Telling the callee.** A callee whose final response doesn't go to the caller is sent
`REQUEST <the RING's branch> <caller> CANCEL`. It's resent like any request, until its own
`--deadline`, and at a shutdown it may be sent only once. A later response to the RING changes
nothing.

## The call logic

Call logic is a function from an `Exchange` to a final response, which you pass to `Layer.serve`.
It runs in a task of its own, so it may wait. `exchange.report_progress` sends a provisional
response, and `exchange.layer.request` sends a request to a phone and returns `:answered`,
`:timed_out` or `:canceled`. src/switchboard.stet is a sample to replace:

| Method | Response |
|-|-|
| `PING` | 200, with the request's body |
| `REGISTER` | 200. The sender can now be called at this address |
| `INVITE`, with a name as its body | 100, and then that phone's progress, while it's rung. Then its final response, 408 if that timed out, 487 at a hang-up, or 503 at a shutdown. It's 404 for an unknown name, and 400 if the body isn't a name |
| `CANCEL` | 200, or 409 if it's too late |
| Any other | 501 |

Your own logic gets the rules for calls by doing two things. It rings a phone with `exchange.ring`,
and it returns 200 for a CANCEL. This one tries a second phone if the first doesn't pick up:

    fn handle(exchange: Exchange, desk: net.Peer, mobile: net.Peer) -> Final {
      if exchange.request.id.method == "CANCEL" { return Response { status: 200 } }
      if exchange.request.id.method != "INVITE" { return Response { status: 501 } }

      exchange.report_progress(Response { status: 100 })
      for phone in [desk, mobile] {
        match exchange.ring(phone) {
          :answered(response) if response.status == 200 => return response
          :answered(_) | :timed_out => {}
          :canceled => return Response { status: 503 }
        }
      }

      Response { status: 480 }
    }

- **`exchange.ring(phone)`** is for an INVITE's logic. It passes the callee's progress on, applies
  `--ring-time`, and returns as `layer.request` does. You may ring several phones, in turn or at
  once. A RING that you send with `layer.request` gets none of these rules.
- **To connect a callee, return their response unchanged.** Every other phone that you rang is sent
  CANCEL, even if your logic panics. One that hasn't answered is sent it as soon as its `ring` ends.
- **Returning 200 for a CANCEL hangs up its INVITE.** The layer sends the 487, or sends 409 instead
  of your 200 if it's too late. Any other response refuses the hang-up, and the call goes on. Keep
  this logic quick and small: every waiting call may be hung up at once, and if hang-ups outlast
  their calls, only the memory check stops the new calls that would add to them.
- **After a hang-up,** `exchange.ring` returns `:canceled` at once, and whatever the INVITE's logic
  reports or returns is dropped. Its other waits go on. An INVITE that was hung up before it arrived
  is handed to your logic in that state, or not at all if there's no room for it.

src/layer.stet drives the socket and the clock. Its rules are in state.stet, transactions.stet,
calls.stet, table.stet, schedule.stet, backlog.stet and quota.stet, and the format is in
message.stet.

## What's proved

The proofs cover what the server decides, from the point where a message reaches the table. For all
of the rules below, these parts are only tested:

- Reading a datagram, working out which address it counts toward, and passing it on to the table.
- The memory check. The proofs take its answer as given, and don't show that memory never runs out.
- That a send which is begun goes out, correctly encoded, even from a task that's been canceled.
- That the 487s and CANCELs that are queued are then sent, even at a shutdown.
- That a wait ends on time, or as soon as its answer or hang-up comes.

Each rule ends with any other gap that it has.

- **The options are the ones in force.** `--grace`, the two limits and the four timers each reach
  the part that they're named for. Their defaults are only tested.
- **The server backs off.** The first interval is `--first-interval`, and each later one is double
  the previous one or `--ceiling`, whichever is smaller. An interval counts from the end of a send,
  and no copy is sent before it's over.
- **The server gives up on time.** It begins no retransmission once it has seen the deadline pass or
  the answer come, and never reports a timeout early. The deadline is `--deadline` after the first
  copy. For a RING it becomes `--ring-time`, if that's longer, once the server has noticed a
  response of 101 to 199. Noticing each of those and passing it on is only tested, and so is cutting
  off a send that's still waiting on a full buffer at the deadline.
- **No request is acted on twice.** A request that's in the table is never taken as new. One that
  isn't is taken as new whenever the limits and the memory check allow. The call logic is started
  only for a request that was taken as new. That it then runs exactly once is only tested.
- **A phone that resends gets the same answer.** A response is stored before it's sent, and each one
  that's stored is sent, or queued if it's a hang-up's 487. A duplicate is sent the stored response,
  and a final response never changes. The server sends no datagrams but these and its own requests.
  That the stored response is the one that the call logic returned is only tested.
- **A call that's hung up doesn't connect while its CANCEL is in the table.** If that CANCEL was
  answered 200, its INVITE either has 487, which it keeps, or isn't in the table. The layer refuses
  the call logic's 200 only if the INVITE has already ended. Before each copy of a RING, it checks
  that the INVITE is still waiting. That a refused 200 becomes 409, and that an INVITE waits while
  its CANCEL is being decided, are only tested. An INVITE that arrives while that CANCEL is in the
  table is never dropped for lack of room: it's stored with 487, and makes no room for any other.
- **A waiting call's hang-up is never dropped for lack of room.** A new CANCEL whose INVITE is in
  the table and still waiting is always taken, and counts toward neither limit. It does take memory.
  A CANCEL isn't new, and hangs up nothing, if the table still holds one with its branch and sender,
  such as one that was refused or was for an earlier call.
- **No phone is left ringing.** When `exchange.ring` returns, either a CANCEL is queued for its
  callee, or their answer is kept. When the INVITE ends, a CANCEL is queued for each callee whose
  answer was kept, except the first whose answer goes to the caller. No other CANCEL is queued, and
  each has its RING's address, branch and sender. What happens if the logic is stopped in the middle
  of a ring is only tested.
- **A resent request finds its entry.** An id's slot is the SipHash of its text under the table's
  key, whatever is added or removed, and an entry is found again until it's removed. That different
  ids have different texts is only tested.
- **The key and the server's branch ids are each 16 random bytes.** The key never changes, and has
  no effect on whether a request is taken, replayed or dropped. That it's never sent or logged is
  only tested. Nothing checks whether the time that a reply takes gives the key away.
- **A request isn't forgotten early.** A phone's request leaves the table only once `--grace` has
  passed since it was marked as finished. That it's marked when its task ends, and no sooner, is
  only tested.
- **It then expires.** Before each request is looked up, whatever was due by the time that the
  server has caught up to is removed. This assumes that requests finish in the order of their clock
  readings, as they do if the clock never goes backward. That it catches up promptly is only tested.
- **Nothing times out or expires until the server has caught up with that time.** That catching up
  reads everything that waited through a stall, and that it ends in a flood, are only tested.
- **The table keeps to its limits.** Apart from CANCELs that arrived for a waiting call, and
  INVITEs that got 487 with no room, it never holds more of the phones' requests than
  `--max-transactions`, or more than `--max-per-address` for one address. Each one that leaves gives
  back its place, if it had one. That those two kinds can't pile up without bound rests on the
  memory check, and so is only tested.
- **An answer is the request's own.** A request of the server's is answered by the first final
  response that has its id and comes while it's waiting, from any address. No other request or
  response can answer it or disturb it. That a RING stops early only at its own hang-up, or when its
  task is canceled, is only tested.
- **No datagram can make the parser panic.**

## What else is only tested

- A simulation checks at every step that the call logic never runs twice, while several phones lose
  answers and resend over a network that drops, repeats and reorders datagrams.
- Whole calls under nine kinds of call logic, while pick-ups, hang-ups and shutdowns cross.
- That retransmissions and timeouts really come when they're due, and that the server's own requests
  linger for `--grace`.
- Stalls at any time, around each kind of answer and resend, and timers in a flood.
- That a full socket buffer doesn't keep the server from hearing an answer.
- That ids crafted for one key are spread out under another.
- The counts, the log and the sample switchboard.
- On the built program: filling the table, running short of memory, hanging up every call in both of
  those cases, floods of CANCELs and their INVITEs, pausing it, and that expired transactions give
  their memory back. Also the two memory limits above, and that a server which starts can serve.

## What's checked at run time

The call logic's last response has to be final, and its earlier ones provisional. If they aren't,
the phone gets 500. So it does if `exchange.ring` is called for anything but an INVITE.
