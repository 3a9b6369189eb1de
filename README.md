# Signaling transaction layer

This is a UDP server for teams that are building a voice-call switchboard. UDP loses and repeats
datagrams, and this layer hides that from your call logic. It hands each new request to the call
logic once, and answers a resend by replaying the stored response. It resends its own requests on a
doubling timer, until they're answered or their deadline passes. It lets a call ring, and lets its
caller hang up. It comes with a small sample switchboard, which you replace with your own logic.

What the server decides is proved, such as when to replay, resend or give up. Its reading, sending
and use of memory are only tested. [The last section](#whats-proved-and-whats-only-tested) says
exactly where that line falls.

## Making a call

Build the server and start it:

    $ stet build
    $ tmp/main --listen 127.0.0.1:5060 --status 127.0.0.1:5061
    listening on 127.0.0.1:5060
    status on 127.0.0.1:5061

In another terminal, run this script, which plays two phones. bob registers, ann calls him, and he
picks up. Then ann resends her INVITE, as she would if the answer had been lost.

```sh
python3 - <<'END'
import socket

ann, bob = socket.socket(type=socket.SOCK_DGRAM), socket.socket(type=socket.SOCK_DGRAM)

def send(phone, text):
    phone.sendto(text.encode(), ("127.0.0.1", 5060))

def hear(phone, name):
    text = phone.recv(2000).decode()
    print(name, "hears", repr(text))
    return text

send(bob, "REQUEST r1 bob REGISTER\n")
hear(bob, "bob")

send(ann, "REQUEST c1 ann INVITE\nbob")
hear(ann, "ann")
branch = hear(bob, "bob").split()[1]

send(bob, f"RESPONSE {branch} ann RING 200\nhello")
hear(ann, "ann")

send(ann, "REQUEST c1 ann INVITE\nbob")
hear(ann, "ann")
END
```

It prints these lines, except that the RING's branch is random:

    bob hears 'RESPONSE r1 bob REGISTER 200\n'
    ann hears 'RESPONSE c1 ann INVITE 100\n'
    bob hears 'REQUEST 5f0c2e9ab1d84c7e93a6407bd218fe35 ann RING\n'
    ann hears 'RESPONSE c1 ann INVITE 200\nhello'
    ann hears 'RESPONSE c1 ann INVITE 200\nhello'

The last line is a replay, and bob isn't rung again. The status port sends the counts to any TCP
client, and they show that one duplicate:

    $ cat < /dev/tcp/127.0.0.1/5061
    duplicate_requests 1
    duplicate_responses 0
    retransmissions 0
    timeouts 0
    dropped_requests 0
    hangups 0

`hangups` counts the CANCELs that were answered 200. The same events are logged to standard error as
JSON. `LOG_LEVEL=warn` leaves out duplicates, retransmissions and hang-ups.

## The files

| File | What's in it |
|-|-|
| src/main.stet | The options, and the claims about the whole program |
| src/switchboard.stet | The sample call logic |
| src/layer.stet | All that call logic uses: `Layer`, `Exchange` and `Outcome` |
| src/layer/ | The layer's work: receiving, responding, resending, ringing and sending notices |
| src/backlog.stet | Reading the socket, and catching up after a stall |
| src/state.stet | What each request and response does to the table |
| src/transactions.stet, table.stet | One direction's transactions, and the keyed hash table under them |
| src/calls.stet | What each phone is owed when a call ends |
| src/schedule.stet | The doubling timer |
| src/quota.stet, memory.stet | The two limits, and the memory check |
| src/message.stet | The format of a datagram |
| src/events.stet, status.stet | The counts, the log and the status port |
| src/tests/ | Simulated tests, in a file for each rule. A module's own tests are beside it |
| test/ | Scripts that test the built program |

NOTES.md has the rules that must always hold, and the finer ones that this page leaves out.

## Options

`--listen` is the address that phones send to, and `--status` is an optional one for the counts.
With port 0 in either, the system picks a port, and the server prints it. The server exits with 2
for a bad option, and with 1 for any other failure.

| Option | Default | What it sets |
|-|-|-|
| `--first-interval` | 500ms | The time before a request is first retransmitted |
| `--ceiling` | 4s | The longest interval between retransmissions |
| `--deadline` | 32s | The time before a request is abandoned |
| `--ring-time` | 120s | The same for a RING whose callee says that it's ringing, if that's longer |
| `--grace` | 32s | How long a finished transaction absorbs duplicates |
| `--max-transactions` | 100000 | The most requests from phones that the table holds |
| `--max-per-address` | 10000 | The most of those from one address |

A request keeps its place through its grace period, so the defaults allow about 3,000 new requests
a second, and 300 from one address.

## Choosing a memory limit

New requests are dropped once 70% of the memory limit (`STET_MEMORY`, or the container's) is in use
or set aside. So add up what the server will hold at its busiest, and **multiply by 1.5.** These
figures are for the largest ids and bodies. Resident memory is lower, so don't go by that.

| What it holds | Counts as |
|-|-|
| The empty table | 48 bytes for each of `--max-transactions` |
| The program, and the sample's directory when that's full | 35 MB |
| A ringing call | 30 KB |
| A call that was hung up or timed out, until its callee answers the CANCEL or `--deadline` passes | 25 KB |
| Any other finished request, for `--grace` | 2 KB, or 4 KB if it rang a phone |

With the default table, the first two come to 40 MB. So `STET_MEMORY=510M` is enough for 10,000
ringing calls, and `STET_MEMORY=435M` for 10,000 that were hung up and whose callee is silent. For
call logic of your own, count each request that it's working on as a ringing call, and add whatever
it stores or holds while it waits.

If the empty table would leave no memory for requests, the server exits with 2 as it starts.

Two requests are never dropped for lack of room, and need no place under either limit:

- **A hang-up for a call that's still waiting.** It takes memory like any other request, about 10 KB
  while its call logic waits, and when memory is short that comes out of the other 30%.
- **An INVITE whose CANCEL has already got 200.** Its memory was set aside with that CANCEL.

## Limits

- **"Exactly once" doesn't outlast a restart.** The table is in memory, so a resend that reaches the
  next run is handled as new, and a hang-up that came early is forgotten. Stop the server with
  SIGTERM, which tells both phones of each ringing call, and wait `--grace` before you start it
  again, by when phones have stopped resending. Call logic whose work mustn't be repeated can also
  save the ids that it has handled.
- **The network has to be a trusted one.** Senders and their addresses are taken on trust. A peer
  that guesses an id can read its response or hang up its call, and one that forges addresses can
  fill the table or aim datagrams at someone else. Anyone can register any name in the sample, or
  read the counts. Listen on a private network, a VPN or behind a firewall, and keep `--status` on
  the loopback address.
- **A few addresses can use up the server.** By default, ten can fill the table, and with a memory
  limit of 300 MB or less, one address's ringing calls can use up the memory. Other phones' new
  requests are then dropped, though a waiting call can still be hung up. Watch `dropped_requests`,
  and raise `--max-transactions` and the memory limit together, or lower `--max-per-address`, which
  also holds back a gateway that has many phones behind it.
- **On a host with several addresses, `--listen` has to be the exact one that phones send to.** On a
  wildcard (`0.0.0.0`, `[::]` or no host), the server is only sure to remember which address its
  latest 16,384 senders used. An earlier phone may be rung from another address, and so hear
  nothing, while its caller gets 408. A wildcard works on a host with one address, and the server
  logs a warning as it starts on any.
- **Call logic that computes holds up every call,** as a paused server does, since all of it runs on
  one core. After such a stall, whatever is waiting counts as having come before any deadline or
  expiry that passed during it, though nothing is retransmitted after its deadline. What overflows
  the socket's buffer meanwhile is lost. On Linux that holds about 2,500 small datagrams, or about
  500 if `net.core.rmem_max` is 208 KB, as it often is. On port 0 it's the system's default size.
- **A hang-up that waited through a stall beats the deadline only if the CANCEL's logic doesn't
  wait.** If that logic waits, the call may time out first, and the CANCEL then gets 409.
- **A flood can put off a timeout or an expiry,** by less than a second. After a stall the server
  first reads up to 4,096 datagrams, which takes longer than that if the call logic is slow. A
  request keeps its place under both limits until it really expires.
- **Catching up in a flood assumes that the socket holds at most 4,096 datagrams.** If it holds
  more, as it could on port 0 where the system's default size is over 2 MB, an answer or a resend
  that waited behind that many may be treated as late.

## The protocol

    REQUEST <branch> <sender> <method>\n<body>
    RESPONSE <branch> <sender> <method> <status>\n<body>

The branch, sender and method are each 1 to 64 printable ASCII characters, with no spaces, and a
response repeats its request's. Those three words are the request's *id,* and case matters in them.
A body is up to 1,200 bytes. A status from 100 to 199 is provisional, and one from 200 to 699 is
final.

A phone resends its request until it gets a final response. A copy that arrives more than `--grace`
after that response was first sent counts as a new request, so a phone has to give up before then.
A phone never uses a branch for a second call.

**Ringing.** For an INVITE, the server sends the callee `REQUEST <new branch> <caller> RING`, and
resends it until there's a final response. A response of 101 to 199 goes to the caller, unless it's
what they were last told, and if several come at once, earlier ones may be skipped. The first moves
the RING's deadline to `--ring-time` after its first copy, if that's later. A 100 is ignored.

**Hanging up.** `REQUEST <branch> <sender> CANCEL` hangs up the INVITE with that branch and sender,
from any address. A CANCEL never ends a call that has connected, even if it gets 200, as it does
once the INVITE has expired. Its body is ignored, and these responses have none:

| If the INVITE | The CANCEL gets | The INVITE gets |
|-|-|-|
| Has no final response | 200 | 487, at once |
| Has a final response | 409 | Nothing new |
| Isn't in the table | 200 | 487 and rings nobody, if it arrives while that CANCEL is in the table |

In the first case the CANCEL gets through however full the server is. In the other two it counts
toward both limits, and is dropped with no reply if there's no room. An INVITE that arrives while
its CANCEL is in the table with 200 gets its 487 however full the server is, and its resends get
that for `--grace` from then. A CANCEL with the id of one that's still in the table is a duplicate,
and hangs up nothing, even if the first was refused or was for an earlier call.

**Telling the callee.** A callee whose final response doesn't go to the caller is sent
`REQUEST <the RING's branch> <caller> CANCEL`. It's resent like any request, until its own
`--deadline`, and at a shutdown it may be sent only once. A later response to the RING changes
nothing.

## The call logic

Call logic is a function from an `Exchange` to a final response, which you pass to `Layer.serve`.
It runs in a task of its own, so it may wait. `exchange.report_progress` sends a provisional
response, and `exchange.layer.request` sends a request to a phone and returns `:answered`,
`:timed_out` or `:canceled`. src/switchboard.stet is a sample to replace:

| Method | Response |
|-|-|
| `PING` | 200, with the request's body |
| `REGISTER` | 200. The sender can now be called at this address |
| `INVITE`, with a name as its body | 100, and then that phone's progress, while it's rung. Then its final response, 408 if that timed out, 487 at a hang-up, or 503 at a shutdown. It's 404 for an unknown name, and 400 if the body isn't a name. Whitespace around the name is ignored |
| `CANCEL` | 200, or 409 if it's too late |
| Any other | 501 |

Your own logic gets the rules for calls by doing two things. It rings a phone with `exchange.ring`,
and it returns 200 for a CANCEL. This one tries a second phone if the first doesn't pick up:

    fn handle(exchange: Exchange, desk: net.Peer, mobile: net.Peer) -> Final {
      if exchange.request.id.method == "CANCEL" { return Response { status: 200 } }
      if exchange.request.id.method != "INVITE" { return Response { status: 501 } }

      exchange.report_progress(Response { status: 100 })
      for phone in [desk, mobile] {
        match exchange.ring(phone) {
          :answered(response) if response.status == 200 => return response
          :answered(_) | :timed_out => {}
          :canceled => return Response { status: 503 }
        }
      }

      Response { status: 480 }
    }

- **`exchange.ring(phone)`** is for an INVITE's logic. It passes the callee's progress on, applies
  `--ring-time`, and returns as `layer.request` does. You may ring several phones, in turn or at
  once. A RING that you send with `layer.request` gets none of these rules.
- **To connect a callee, return their response unchanged.** Every other phone that you rang is sent
  CANCEL, even if your logic panics. One that hasn't answered is sent it as soon as its `ring` ends.
- **Returning 200 for a CANCEL hangs up its INVITE.** The layer sends the 487, or sends 409 instead
  of your 200 if it's too late. Any other response refuses the hang-up, and the call goes on. Keep
  this logic quick and small: every waiting call may be hung up at once, and if hang-ups outlast
  their calls, only the memory check stops the new calls that would add to them.
- **After a hang-up,** `exchange.ring` returns `:canceled` at once, and whatever the INVITE's logic
  reports or returns is dropped. Its other waits go on. An INVITE that was hung up before it arrived
  is handed to your logic in that state, or not at all if there's no room for it.

The call logic's last response has to be final, and its earlier ones provisional. That's checked on
every call, and if they aren't, the phone gets 500. So it does if `exchange.ring` is called for
anything but an INVITE.

## What's proved and what's only tested

`stet prove` checks the proofs, and `stet test --scripts` runs the tests.

The proofs cover what the server *decides,* from the point where a message reaches the table. They
also show that no datagram can make the parser panic. The work around those decisions is only
tested, for every rule below:

- It reads each datagram, works out which address that counts toward, and passes it to the table.
- Its memory check keeps memory from running out. The proofs take that check's answer as given.
- A send that it begins goes out, correctly encoded, even from a task that's been canceled.
- The 487s and CANCELs that it queues are sent, even at a shutdown.
- A wait ends on time, or as soon as its answer or hang-up comes.

### Duplicates

These are proved:

- **A duplicate isn't taken as new.** A request that's in the table is never taken as new, and one
  that isn't is taken whenever the limits and the memory check allow. The call logic is started only
  for a request that was taken as new.
- **A phone that resends gets the same answer.** A response is stored before it's sent, and each one
  that's stored is sent or queued. A duplicate is sent the stored response, and a final response
  never changes. The server sends no datagrams but these and its own requests.
- **A resent request finds its entry.** An id's slot is the SipHash of its text under the table's
  key, and an entry is found again until it's removed.
- **A request isn't forgotten early.** A phone's request leaves the table only once `--grace` has
  passed since it was marked as finished.
- **It then expires.** Before each request is looked up, whatever was due by the time that the
  server has caught up to is removed. This assumes that the clock never goes backward.

It's only tested that the call logic then runs exactly once, that the stored response is the one
that it returned, and that a request is marked as finished when its task ends and no sooner. So is
the rule that different ids have different texts.

### The server's own requests

These are proved:

- **The server backs off.** The first interval is `--first-interval`, and each later one is double
  the previous one or `--ceiling`, whichever is smaller. An interval counts from the end of a send,
  and no copy is sent before it's over.
- **The server gives up on time.** It begins no retransmission once it has seen the deadline pass or
  the answer come, and never reports a timeout early. The deadline is `--deadline` after the first
  copy. For a RING it becomes `--ring-time`, if that's longer, once the server has noticed a
  response of 101 to 199.
- **An answer is the request's own.** A request is answered by the first final response that has its
  id and comes while it's waiting, from any address. Nothing else can answer it or disturb it.

It's only tested that retransmissions and timeouts really come when they're due, that a callee's
progress is noticed and passed on, and that these requests linger for `--grace`. The same goes for a
full socket buffer: a send that's still waiting at the deadline is cut off, and answers are still
heard.

### Calls

These are proved:

- **A call that's hung up doesn't connect while its CANCEL is in the table.** If that CANCEL was
  answered 200, its INVITE either has 487, which it keeps, or isn't in the table. The layer refuses
  the call logic's 200 only if the INVITE has already ended. Before each copy of a RING, it checks
  that the INVITE is still waiting.
- **No phone is left ringing.** When `exchange.ring` returns, either a CANCEL is queued for its
  callee, or their answer is kept. When the INVITE ends, a CANCEL is queued for each callee whose
  answer was kept, except the first whose answer goes to the caller. No other CANCEL is queued, and
  each has its RING's address, branch and sender.

It's only tested that a refused 200 becomes 409, that an INVITE waits while its CANCEL is being
decided, and that a RING stops early only at its own hang-up or when its task is canceled. So is
what happens if the call logic is stopped in the middle of a ring.

### Limits and room

These are proved:

- **There's always room to hang up.** A new CANCEL whose INVITE is in the table and still waiting is
  always taken, and counts toward neither limit. An INVITE that arrives while its CANCEL is in the
  table with 200 is always stored with 487, and makes no room for any other request.
- **The table keeps to its limits.** Apart from those CANCELs, and those INVITEs that found no room,
  it never holds more of the phones' requests than `--max-transactions`, or more than
  `--max-per-address` for one address. Each one that leaves gives back its place, if it had one.

Those two kinds of request still take memory, and it's only tested that they can't pile up without
bound.

### Stalls

It's proved that **nothing times out or expires until the server has caught up with that time,** for
as long as it's reading its socket. It's only tested that catching up is prompt, reads everything
that waited through a stall, and ends in a flood.

### Secrets and options

These are proved:

- **The key and the server's branch ids are each 16 random bytes.** The key never changes, and has
  no effect on whether a request is taken, replayed or dropped.
- **The options are the ones in force.** `--grace`, the two limits and the four timers each reach
  the part that they're named for.

It's only tested that the key is never sent or logged, and that ids crafted for one key are spread
out under another. So are the options' defaults, the counts, the log and the sample switchboard.
Nothing checks whether the time that a reply takes gives the key away.

### What the tests try

- A simulation checks at every step that the call logic never runs twice, while several phones lose
  answers and resend over a network that drops, repeats and reorders datagrams.
- Others play whole calls under nine kinds of call logic, while pick-ups, hang-ups and shutdowns
  cross. They stall the server at any time, around each kind of answer and resend, and flood it.
- The scripts fill the built program's table and its memory, and hang up every call in both cases.
  They pause it, and flood it with CANCELs and their INVITEs. They also check that expired
  transactions give their memory back, that the two memory limits above are enough, and that a
  server which starts can serve.
