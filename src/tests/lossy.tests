// Several phones use the layer at once, over a network that loses, repeats and reorders datagrams.
import fake_net
import sim
import tasks
import ../events { Counts }
import ../layer { Exchange, Handled, Journal, new_layer, table_of }
import ../message { Final, Id, Request, Response }
import ../schedule { Timers }
import ../state { Shared }
import ./phones { server_port }

const timers = Timers { first_interval: 500ms, ceiling: 2s, deadline: 6s, ring_time: 1m }

// The grace period outlasts a phone's resends, as it has to.
const resend_interval = 400ms
const max_sends = 60
const grace = 1h

const lossy = fake_net.Faults {
  losses_per_1000: 250,
  duplicates_per_1000: 250,
  max_datagram_delay_ms: 600,
}

with fake_net.Network = fake_net.new_fake_network(lossy),
  Udp = fake_net.FakeUdp {},
  Handled = Journal {},
  Counts = events.Tally {}

// Asks the phone something before it answers. No two runs give the same response.
fn logic(exchange: Exchange) -> Final {
  Handled.add(exchange.request.id)
  serial = Handled.size()
  exchange.report_progress(Response { status: 100 })
  status = match exchange.layer.request(exchange.phone, "server", "QUESTION") {
    :answered(response) => response.status
    :timed_out => 408
    :canceled => 503
  }

  Response { status, body: copy "run {serial}".bytes }
}

// A phone misses its first `answers_missed` final responses, besides those that the network loses.
data Script { sender: Text, answers_missed: Int, is_deaf: Bool = false }

fn Script.id(self) -> Id { Id { branch: "b1", sender: @sender, method: "INVITE" } }

// The last two are one phone at two addresses, so copies of its request race each other.
const scripts: List<Script> = [
  Script { sender: "ann", answers_missed: 0 },
  Script { sender: "bob", answers_missed: 3, is_deaf: true },
  Script { sender: "cy", answers_missed: 1 },
  Script { sender: "cy", answers_missed: 2 },
]

// Resends a request until it notices a final response. Returns all the final ones that arrived.
fn Script.play(self) -> List<Response> {
  :ok(socket) = Udp.connect("127.0.0.1", server_port) else return []
  var finals = List<Response>()
  for _ in 0..max_sends {
    _ = Udp.write(socket, Request { id: @id() }.encode())
    tasks.limit_waits(resend_interval, () => {
      loop {
        var datagram = List<u8>()
        :ok(_, _) = Udp.receive(socket, edit datagram, 2000) else return
        match message.parse(datagram) else panic("the server's datagrams are well formed") {
          :request(question) => {
            if not @is_deaf {
              _ = Udp.write(socket, Response { status: 200 }.encode(question.id))
            }
          }
          :response(id, response) => {
            expect id == @id()
            if response.is_final() { finals.push(response) }
          }
        }
      }
    })

    if finals.size > @answers_missed { break }
  }

  finals
}

// Plays every script at once, and checks at each step that no request has been handled twice.
fn play_all(faults: [sim.FaultKind]) -> List<List<Response>> {
  server = new_layer(timers)
  with Shared = table_of(3, grace) {
    always(
      () => Handled.has_no_repeats(),
      () => simulate(
        only: faults,
        () => tasks.cancel_when(
          () => tasks.map(scripts, script => script.play()),
          () => server.serve(logic),
        ),
      ),
    )
  }
}

fn expect_one_answer_for_each_request(heard: [List<Response>]) {
  var answers = Map<Id, Response>()
  for at, finals in heard {
    for response in finals {
      expect answers.get_or_insert(scripts[at].id(), response) == response
    }
  }
}

test "on a lossy network, each request is handled once, and its phone gets that one answer" {
  heard = play_all([])
  expect_one_answer_for_each_request(heard)
  for at, script in scripts {
    expect Handled.times(script.id()) == 1 and heard[at].size > script.answers_missed
    if script.is_deaf { expect heard[at][0].status == 408 }
  }

  expect Counts.total(:duplicate_request) >= scripts.sum(script => script.answers_missed)
  expect Counts.total(:timeout) >= 1 and Counts.total(:retransmission) >= 3
}

// An outage can outlast a phone's resends, so here a phone may get no answer at all.
test "whatever else fails, no request is handled twice or gets two different answers" {
  expect_one_answer_for_each_request(play_all(sim.FaultKind.all))
}
