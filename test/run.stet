// Checks the built server on real sockets. It's run with the program's path in PROGRAM, and a free
// port in PORT.
import exec
import net
import settings
import tasks

// Sends a datagram, and returns the next one that arrives.
fn ask(phone: net.Socket, datagram: Str) -> Text {
  _ = Udp.write(phone, datagram)
  var bytes = List<u8>()
  if tasks.limit_waits(10s, () => Udp.receive(phone, edit bytes, 2000)) is not :ok(_, _) {
    panic("no datagram came")
  }

  bytes.utf8_lossy()
}

fn main() {
  program = Env.get("PROGRAM") else panic("PROGRAM isn't set")
  port = settings.port("PORT") else panic("PORT isn't set")
  command = exec.any_program(program, ["--listen", "127.0.0.1:{port}"])
  :started(server) = exec.start(command, exec.Start { output: :pipe, error: :inherit })
    else panic("the server didn't start")
  if Exec.stream(server, :output)?.next() is none { panic("the server didn't start") }

  :ok(phone) = Udp.connect("127.0.0.1", port) else panic("there's no socket to spare")
  if ask(phone, "REQUEST b1 ann PING\nhi") != "RESPONSE b1 ann PING 200\nhi" {
    panic("wrong reply")
  }

  if exec.stop(server, :term, 10s) is not :exited(0) { panic("the server didn't stop cleanly") }
}
