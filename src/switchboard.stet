// A small piece of call logic, which shows how to use the layer. Replace it with your own.
import ./message { Request, Response }

pub fn handle(request: Request) -> Response {
  match request.id.method {
    "PING" => Response { status: 200, body: request.body }
    else => Response { status: 501 }
  }
}
