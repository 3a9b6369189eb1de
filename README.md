# Signaling transaction layer

A UDP server that makes lossy datagrams dependable for a switchboard's call logic. It hands each new
request to the call logic once, and answers a resend by replaying the stored response. It resends
its own requests on a doubling timer, until they're answered or their deadline passes.

## Running it

    stet build
    tmp/main --listen 127.0.0.1:5060 --status 127.0.0.1:5061

From another terminal, send one request twice. The second is a duplicate, so both print `first`:

    python3 - <<'END'
    import socket
    phone = socket.socket(type=socket.SOCK_DGRAM)
    for body in [b"first", b"second"]:
        phone.sendto(b"REQUEST b1 ann PING\n" + body, ("127.0.0.1", 5060))
        print(phone.recv(2000).decode())
    END

Then read the counts, which the status port sends to any TCP client:

    $ cat < /dev/tcp/127.0.0.1/5061
    duplicate_requests 1
    duplicate_responses 0
    retransmissions 0
    timeouts 0
    dropped_requests 0

The same events are logged to standard error as JSON. `LOG_LEVEL=warn` leaves out duplicates and
retransmissions.

| Option | Default | What it sets |
|-|-|-|
| `--first-interval` | 500ms | The time before a request is first retransmitted |
| `--ceiling` | 4s | The longest interval between retransmissions |
| `--deadline` | 32s | The time before a request is abandoned |
| `--grace` | 32s | How long a finished transaction absorbs duplicates |
| `--max-transactions` | 100000 | The most requests from phones that the table holds |
| `--max-per-address` | 10000 | The most of those from one address |

A request keeps its place through its grace period, so the defaults allow about 3,000 new requests
a second, and 300 from one address. A finished one takes up to 2 KB, and a ringing call about 9 KB.

## The protocol

    REQUEST <branch> <sender> <method>\n<body>
    RESPONSE <branch> <sender> <method> <status>\n<body>

The branch, sender and method are each 1 to 64 printable ASCII characters, with no spaces, and a
response repeats its request's. A body is up to 1,200 bytes. A status from 100 to 199 is provisional,
and one from 200 to 699 is final.

A phone resends its request until it gets a final response. A copy that arrives more than `--grace`
after that response was first sent counts as a new request, so a phone has to give up before then.

## The call logic

Call logic is a function from an `Exchange` to a final response, which you pass to `Layer.serve`.
It runs in a task of its own, so it may wait. `exchange.report_progress` sends a provisional
response, and `exchange.layer.request` sends a request to a phone and returns `:answered`,
`:timed_out` or `:canceled`. src/switchboard.stet is a sample to replace:

| Method | Response |
|-|-|
| `PING` | 200, with the request's body |
| `REGISTER` | 200. The sender can now be called at this address |
| `INVITE`, with a name as its body | 100, while that phone is sent `RING`. Then its final response, or 408 if that timed out. It's 404 for an unknown name, and 400 if the body isn't a name |
| Any other | 501 |

src/layer.stet drives the socket and the clock. Its rules are in state.stet, transactions.stet,
table.stet, schedule.stet and quota.stet, and the format is in message.stet.

## What's proved

- Each retransmit interval is double the previous one or the ceiling, whichever is smaller, and
  never exceeds the ceiling.
- A request is retransmitted only if the clock, read just before, is short of its deadline. A timeout
  is never reported before that deadline.
- An id's slot stays the same whatever is added or removed, and an entry is found again until it's
  removed.
- A request that's in the table is never taken as new, and only one that's taken as new is passed on
  for the call logic.
- A response is stored before it's sent. A duplicate is sent the stored response, encoded the same
  way, and a final response never changes.
- A phone's request leaves the table only after it's finished and its grace period is over.
- The places that are handed out never exceed `--max-transactions`, or `--max-per-address` for one
  address.
- No datagram can make the parser panic.

## What's only tested

- That the call logic then runs exactly once for each new request. A simulation checks at every step
  that it never runs twice, while several phones lose answers and resend over a network that drops,
  repeats and reorders datagrams.
- That the options reach the timers, that retransmissions and timeouts really come when they're
  due, and that every finished transaction does expire and give its place back.
- That each start has a new hash key, and that ids crafted for one key are spread out under another.
- Reading and writing datagrams, the counts, the log and the sample switchboard.
- A full table, and running short of memory, on the built program.

It's checked at run time that the call logic's last response is final, and that its earlier ones
are provisional. If they aren't, the phone gets 500.
