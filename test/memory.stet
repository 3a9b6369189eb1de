// Checks that the built server gives back the memory of whatever has expired.
import net
import tasks
import ./harness { Phone, cancel_of, check, no_resends, response_to, table_size, with_server }

// A stream that never lets the socket empty is a flood, which may put off an expiry by two sweeps
// of 4,097 datagrams (src/backlog.stet). With those that are in their grace period, that can pass
// the default of 10,000. This is still few enough that each place has to be used five times.
const stream_limit: List<Text> = ["--max-per-address", "20000"]

// The table is never near full, but most of its buckets get used.
fn serve_a_steady_stream(port: net.Port) {
  _ = tasks.map_index(20, first => {
    phone = Phone(port)
    for n in first..table_size by 20 {
      reply = phone.ask("REQUEST b{n} ann PING\n")
      check(reply == "RESPONSE b{n} ann PING 200\n", "expired requests leave room for new ones")
    }
  })
}

type Traffic = junk | answered_call | unanswered_call | hung_up_call

// Every id that this sends is new to the server, and so is its address.
fn make_traffic(port: net.Port, traffic: Traffic, name: Str, n: Int) {
  address = "127.{1 + (n >> 16)}.{(n >> 8) & 255}.{n & 255}"
  phone = Phone(port, address)
  registered = phone.ask("REQUEST r{n} {name} REGISTER\n")
  check(registered == "RESPONSE r{n} {name} REGISTER 200\n", "the server still has room")

  id = "c{n} {name} INVITE"
  match traffic {
    :junk => {
      phone.send("nonsense {n}")
      phone.send("RESPONSE {id} 200\n")
      check(
        phone.ask("REQUEST {id}\nnobody{n}") == "RESPONSE {id} 404\n",
        "the server still has room",
      )
    }
    :answered_call => {
      check(phone.ask("REQUEST {id}\n{name}") == "RESPONSE {id} 100\n", "the server still has room")
      answer = response_to(phone.receive(10s), "200\n")
      check(phone.ask(answer) == "RESPONSE {id} 200\n", "the call is answered")
    }
    :unanswered_call => {
      check(phone.ask("REQUEST {id}\nbob") == "RESPONSE {id} 100\n", "the server still has room")
      check(phone.receive(10s) == "RESPONSE {id} 408\n", "the call times out")
    }
    :hung_up_call => {
      (caller, call) = (Phone(port, address), "c{n} {name}")
      check(
        caller.ask("REQUEST {id}\n{name}") == "RESPONSE {id} 100\n",
        "the server still has room",
      )
      ring = phone.start_ringing(caller, call, "")
      caller.hang_up(call)
      phone.expect_cancel(ring)
      phone.send(response_to(cancel_of(ring), "200\n"))
    }
  }
}

// Whatever has expired takes no memory, however it ended and wherever it came from. The server has
// only a few MB to spare, so keeping 100 bytes from each round would fill it.
fn keep_nothing_of(traffic: Traffic) {
  deadline = if traffic is :unanswered_call { "1ms" } else { "1h" }
  flags = no_resends + ["--grace", "10ms", "--deadline", deadline]
  with_server(flags, memory: "20M", port => {
    bob = Phone(port)
    bob.register("bob")
    _ = tasks.map_index(20, first => {
      for n in first..table_size by 20 { make_traffic(port, traffic, "phone{first}", n) }
    })
  })
}

fn main() {
  with_server(stream_limit + ["--grace", "10ms"], memory: "20M", serve_a_steady_stream)
  for traffic in Traffic.all { keep_nothing_of(traffic) }
}
