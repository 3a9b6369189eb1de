// A small piece of call logic, which shows how to use the layer. Replace it with your own.
//
// - PING is answered with its own body.
// - REGISTER remembers the sender's address. Anyone may register any name.
// - INVITE, whose body is a name, sends RING to that phone and passes its answer back.
// - CANCEL hangs up the INVITE that has the same branch and sender.
import lru
import net
import ./layer { Exchange }
import ./message { Final, Response, Word }

const max_phones = 100_000

pub shared port Phones = Directory { register, find }

// When it's full, it forgets the phone that has gone longest without registering or being called.
pub type Directory { addresses: lru.Lru<Text, net.Peer> }

pub fn Directory.new() -> Directory {
  Directory { addresses: lru.Lru.new(max_entries: max_phones, max_weight: max_phones) }
}

pub fn Directory.register(edit self, name: Word, phone: net.Peer) {
  _ = @addresses.put(name, phone, weight: 1)
}

pub fn Directory.find(edit self, name: Word) -> net.Peer? { @addresses.get(name) }

pub fn handle(exchange: Exchange) -> Final {
  request = exchange.request
  match request.id.method {
    "PING" => Response { status: 200, body: request.body }
    "REGISTER" => {
      Phones.register(request.id.sender, exchange.phone)
      Response { status: 200 }
    }
    "INVITE" => invite(exchange)
    "CANCEL" => Response { status: 200 }  // This lets the layer hang up, or say that it's too late.
    else => Response { status: 501 }
  }
}

fn invite(exchange: Exchange) -> Final {
  name = message.parse_word(exchange.request.body.trim()) else return Response { status: 400 }
  callee = Phones.find(name) else return Response { status: 404 }
  exchange.report_progress(Response { status: 100 })
  match exchange.ring(callee) {
    :answered(response) => response
    :timed_out => Response { status: 408 }
    :canceled => Response { status: 503 }  // A caller who has hung up already has 487.
  }
}
