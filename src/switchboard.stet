// A small piece of call logic, which shows how to use the layer. Replace it with your own.
import ./layer { Exchange }
import ./message { Final, Response }

pub fn handle(exchange: Exchange) -> Final {
  match exchange.request.id.method {
    "PING" => Response { status: 200, body: exchange.request.body }
    else => Response { status: 501 }
  }
}
