// A phone gets a final response whatever becomes of the call logic, even at a shutdown.
import addr
import sim
import tasks
import server/scenarios { checkpoint, send_sigterm }
import ../layer { Exchange, Handled, new_layer, table_of, with_layer }
import ../main { with_server }
import ../message { Final, Id, Provisional, Response }
import ../quota
import ../state { Shared }
import ./phones { Phone }
import ./scenes { ring_bob }

// A piece of call logic, which works for a while and then reports its progress. With a time limit,
// it may do that long after its waits were canceled.
type Seconds = Int where 0 <= it <= 8
type Stage { work: Seconds, time_limit: Seconds?, response: Provisional }

fn run_stages(exchange: Exchange, stages: [Stage], panics: Bool) -> Final {
  for stage in stages {
    tasks.limit_waits(stage.time_limit.map(seconds => seconds * 1s) else forever, () => {
      _ = tasks.uncanceled(forever, () => tasks.sleep(stage.work * 1s))
      exchange.report_progress(stage.response)
    })
  }

  if panics { panic("a bug in the call logic") }
  Response { status: 200 }
}

test "a panic in the call logic is answered with 500, and isn't run again" with layer {
  sim.allow_panics(1)
  with_layer(() => {
    phone = Phone()
    for _ in 0..2 {
      expect phone.ask("REQUEST b1 ann CRASH\n") == "RESPONSE b1 ann CRASH 500\n"
    }

    expect phone.ask("REQUEST b2 ann GO\n") == "RESPONSE b2 ann GO 200\nrun 1"
  })

  expect Handled.size() == 2
}

test "call logic that mixes up provisional and final responses is answered with 500" with layer {
  sim.allow_panics(1)
  with_layer(() => {
    id = "b1 ann {each("UNFINISHED", "HASTY")}"
    expect Phone().ask("REQUEST {id}\n") == "RESPONSE {id} 500\n"
  })
}

test "call logic that rings a phone for anything but an INVITE is answered with 500" with layer {
  sim.allow_panics(1)
  with_layer(() => {
    phone = Phone()
    expect phone.ask("REQUEST b1 ann DIAL\n") == "RESPONSE b1 ann DIAL 500\n"
    expect phone.listen().is_empty()
  })
}

test "a phone hears each response that's stored, whatever cancels the call logic" (
  stages: List<Stage>,
  panics: Bool,
  shutdown_after: Seconds,
) with layer {
  sim.allow_panics(1)
  server = new_layer()
  phone = Phone()
  peer = phone.as_seen_by(server.socket)
  phone.send("REQUEST b1 ann GO\n")
  with Shared = table_of(1) {
    tasks.limit_waits(
      shutdown_after * 1s + 10ms,
      () => server.serve(exchange => run_stages(exchange, stages, panics)),
    )

    id = Id { branch: "b1", sender: "ann", method: "GO" }
    ending = Response { status: if panics { 500 } else { 200 } }
    expect Shared.admit(id, quota.source_of(addr.Addr.v4(0)), true, peer) == :duplicate(ending)
    for stage in stages {
      expect phone.receive() == stage.response.encode(id).utf8_lossy()
    }

    expect phone.listen().map(event => event.text) == [ending.encode(id).utf8_lossy()]
  }
}

test "SIGTERM stops the server cleanly, even while a phone is ringing" with scenarios {
  with_server((ann, bob, _) => {
    _ = ring_bob(ann, bob)
    since = checkpoint()
    send_sigterm()
    expect since.exit_codes() == [0] and checkpoint().at - since.at < 1000
  })
}

test "both phones of a call that's ringing are told when the server stops" with scenarios {
  with_server((ann, bob, _) => {
    branch = ring_bob(ann, bob)
    send_sigterm()
    expect ann.listen_for(100ms) == ["RESPONSE c1 ann INVITE 503\n"]
    expect bob.listen_for(1m) == ["REQUEST {branch} ann CANCEL\n"]
  })
}
