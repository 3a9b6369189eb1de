import addr
import fake_net

with fake_net.Network = fake_net.new_fake_network(fake_net.no_faults), Udp = fake_net.FakeUdp {}

// Only a datagram can make a Peer.
fn some_peer() -> net.Peer {
  :ok(server) = Udp.listen(net.any_host("127.0.0.1"), 5060) else panic("the port is free")
  :ok(phone) = Udp.connect("127.0.0.1", 5060) else panic("a test has sockets to spare")
  _ = Udp.write(phone, "hello")
  var datagram = List<u8>()
  :ok(_, peer) = Udp.receive(server, edit datagram, 100) else panic("nothing is lost here")
  peer
}

type Branch = a | b | c | d
type Address = home | office
type Seconds = Int where 0 <= it <= 12
type Step = ask(Branch, Address) | ask_without_memory(Branch) | finish(Branch) | wait(Seconds)

fn Branch.id(self) -> Id { Id { branch: @name, sender: "ann", method: "GO" } }

fn Address.source(self) -> Source { quota.source_of(addr.Addr.v4(u32(Int(self)))) }

// The model keeps no counts. It looks through its rows each time.
type Row { branch: Branch, address: Address, finished_at: Int? = none }

fn admit_row(
  edit rows: List<Row>,
  branch: Branch,
  address: Address,
  has_memory: Bool,
) -> Admission {
  if rows.first_where(row => row.branch == branch) is some(row) {
    return :duplicate(row.finished_at.map(_ => Response { status: 200 }))
  }

  if not has_memory or rows.size == 3 or rows.count(row => row.address == address) == 2 {
    return :no_room
  }

  rows.push(Row { branch, address })
  :new
}

test "requests are admitted as a plain list would, whatever the key" (
  key: HashKey,
  steps: List<Step>,
) {
  (phone, start) = (some_peer(), Clock.monotonic())
  var state = State(key, 10s, Limits { total: 3, per_source: 2 }), rows = List<Row>(), second = 0
  for step in steps {
    match step {
      :ask(branch, address) => {
        expected = admit_row(edit rows, branch, address, true)
        expect state.admit(branch.id(), address.source(), true, phone) == expected
      }
      :ask_without_memory(branch) => {
        expected = admit_row(edit rows, branch, :home, false)
        expect state.admit(branch.id(), Address.home.source(), false, phone) == expected
      }
      :finish(branch) => {
        _ = state.record_sent(branch.id(), Response { status: 200 })
        state.finish_incoming(branch.id(), start + second * 1s)
        for edit row in rows {
          if row.branch == branch and row.finished_at is none { row.finished_at = second }
        }
      }
      :wait(seconds) => {
        second += seconds
        state.expire(start + second * 1s)
        rows.retain(row => not (row.finished_at is some(at) and second >= at + 10))
      }
    }

    expect state.in_progress() == rows.count(row => row.finished_at is none)
  }
}
