# Signaling transaction layer

A UDP server that makes lossy datagrams dependable for a switchboard's call logic. It hands each new
request to the call logic once, and answers a resend by replaying the stored response. It resends
its own requests on a doubling timer, until they're answered or their deadline passes.

## Running it

    stet build
    tmp/main --listen 127.0.0.1:5060 --status 127.0.0.1:5061

From another terminal, send one request twice. The second is a duplicate, so both print `first`:

    python3 - <<'END'
    import socket
    phone = socket.socket(type=socket.SOCK_DGRAM)
    for body in [b"first", b"second"]:
        phone.sendto(b"REQUEST b1 ann PING\n" + body, ("127.0.0.1", 5060))
        print(phone.recv(2000).decode())
    END

Then read the counts, which the status port sends to any TCP client:

    $ cat < /dev/tcp/127.0.0.1/5061
    duplicate_requests 1
    duplicate_responses 0
    retransmissions 0
    timeouts 0
    dropped_requests 0

The same events are logged to standard error as JSON. `LOG_LEVEL=warn` leaves out duplicates and
retransmissions.

| Option | Default | What it sets |
|-|-|-|
| `--first-interval` | 500ms | The time before a request is first retransmitted |
| `--ceiling` | 4s | The longest interval between retransmissions |
| `--deadline` | 32s | The time before a request is abandoned |
| `--grace` | 32s | How long a finished transaction absorbs duplicates |
| `--max-transactions` | 100000 | The most requests from phones that the table holds |
| `--max-per-address` | 10000 | The most of those from one address |

A request keeps its place through its grace period, so the defaults allow about 3,000 new requests
a second, and 300 from one address. A finished one takes up to 2 KB, or 4 KB if it rang a phone, and
a ringing call about 9 KB. Besides those, the empty table takes 48 bytes for each of
`--max-transactions`, and the sample's directory up to 30 MB. New requests are dropped once 70% of
the memory limit (`STET_MEMORY`, or the container's) is in use, so leave room for all of these.

## The protocol

    REQUEST <branch> <sender> <method>\n<body>
    RESPONSE <branch> <sender> <method> <status>\n<body>

The branch, sender and method are each 1 to 64 printable ASCII characters, with no spaces, and a
response repeats its request's. A body is up to 1,200 bytes. A status from 100 to 199 is provisional,
and one from 200 to 699 is final.

A phone resends its request until it gets a final response. A copy that arrives more than `--grace`
after that response was first sent counts as a new request, so a phone has to give up before then.

## The call logic

Call logic is a function from an `Exchange` to a final response, which you pass to `Layer.serve`.
It runs in a task of its own, so it may wait. `exchange.report_progress` sends a provisional
response, and `exchange.layer.request` sends a request to a phone and returns `:answered`,
`:timed_out` or `:canceled`. src/switchboard.stet is a sample to replace:

| Method | Response |
|-|-|
| `PING` | 200, with the request's body |
| `REGISTER` | 200. The sender can now be called at this address |
| `INVITE`, with a name as its body | 100, while that phone is sent `RING`. Then its final response, 408 if that timed out, or 503 at a shutdown. It's 404 for an unknown name, and 400 if the body isn't a name |
| Any other | 501 |

src/layer.stet drives the socket and the clock. Its rules are in state.stet, transactions.stet,
table.stet, schedule.stet and quota.stet, and the format is in message.stet.

## What's proved

Each rule is followed by where its proof stops. What lies beyond that is only tested.

- **The options are the ones in force.** `--grace`, the two limits and the three timers each reach
  the part that they're named for. Their defaults are only tested.
- **The server backs off.** The first interval is `--first-interval`, and each later one is double
  the previous one or `--ceiling`, whichever is smaller. An interval counts from the end of a send,
  and no copy is sent before it's over. The time to wait is worked out to end by the next copy and
  the deadline. That the wait is then given that time, and ends on time, is only tested.
- **The server gives up on time.** A retransmission is begun only if the clock, read just before, is
  short of `--deadline` after the first copy, and no answer is known. A timeout is never reported
  before that deadline. Cutting off a send that's still waiting on a full buffer is only tested.
- **No request is acted on twice.** A request that's in the table is never taken as new. One that
  isn't is taken as new whenever the limits and memory allow. Each one that's taken as new is handed
  to the pool of tasks, which starts the call logic for no other. That the pool and its task then
  run the logic exactly once is only tested.
- **A phone that resends gets the same answer.** A response is stored before it's sent, and a send
  is begun for each one that's stored. A duplicate is sent the stored response, encoded the same
  way, and a final response never changes. The server sends no datagrams but these and its own
  requests. The encoding, that a send goes through even after a cancel, and that the response is the
  one that the call logic returned, are only tested.
- **A resent request finds its entry.** An id's slot is the SipHash of its text under the table's
  key, whatever is added or removed, and an entry is found again until it's removed. That different
  ids have different texts is only tested.
- **The key and the server's branch ids are each 16 random bytes.** The key never changes, and has
  no effect on whether a request is taken, replayed or dropped. That it's never sent or logged is
  only tested. Nothing checks how long a reply takes.
- **A request isn't forgotten early.** A phone's request leaves the table only once the clock has
  moved on by `--grace` since it was marked as finished. That it's marked only when its task ends is
  only tested.
- **It then expires.** If transactions finished in the order of their times, an expiry leaves none
  that's overdue, and one runs before each request is looked up. That order follows from a clock
  that never goes backward, which isn't part of the proof.
- **The table keeps to its limits.** It never holds more of the phones' requests than
  `--max-transactions`, or more than `--max-per-address` for one address, and each one that leaves
  gives its place back. Working out a datagram's address is only tested.
- **An answer is the request's own.** The first final response that has the id of a waiting request
  of the server's is its answer, and nothing else is. The id that's waited for is the one that was
  sent, and no other request or response can stop it waiting. Waking the caller is only tested.
- **No datagram can make the parser panic.** That each one is read correctly, and passed on to the
  table, is only tested. So the rules above start where a message reaches the table.

## What else is only tested

- A simulation checks at every step that the call logic never runs twice, while several phones lose
  answers and resend over a network that drops, repeats and reorders datagrams.
- That retransmissions and timeouts really come when they're due, and that the server's own requests
  linger for `--grace`.
- That a full socket buffer doesn't keep the server from hearing an answer.
- That ids crafted for one key are spread out under another.
- The counts, the log and the sample switchboard.
- A full table, running short of memory, and that expired transactions give their memory back, on
  the built program.

## What's checked at run time

The call logic's last response has to be final, and its earlier ones provisional. If they aren't,
the phone gets 500.
