// What a test gets by saying `with layer`: a simulated network that loses nothing, a log, the
// counts, and a journal for its call logic to write in.
import fake_net
import system { FakeLog }
import ./events { Counts }

// The requests that have reached the call logic, in order.
pub shared port Handled = Journal { add, size, times, has_no_repeats }
pub data Journal { ids: List<Id> = [] }

pub fn Journal.add(edit self, id: Id) { @ids.push(id) }
pub fn Journal.size(self) -> Int { @ids.size }
pub fn Journal.times(self, id: Id) -> Int { @ids.count(each => each == id) }
pub fn Journal.has_no_repeats(self) -> Bool { Set.of(@ids).size == @ids.size }

with fake_net.Network = fake_net.new_fake_network(fake_net.no_faults),
  Udp = fake_net.FakeUdp {},
  Handled = Journal {},
  Log = FakeLog.new(),
  Counts = events.Tally {}
