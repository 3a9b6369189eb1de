// The transaction layer, which sits between a UDP socket and the call logic. This file has all that
// the call logic can use, and its parts in layer/ do the work.
part layer/receiving, layer/responding, layer/notices, layer/resending, layer/ringing, layer/timing

import codec
import logging
import net
import tasks
import ./backlog { Reading, Received }
import ./calls { Notice, Ring }
import ./events
import ./memory
import ./message { Body, Final, Id, Provisional, Request, Response, Word }
import ./quota
import ./schedule { Schedule, Timers }
import ./state { Shared }

// Build one around a listening socket, provide `Shared` and `Counts` as main does, and call
// `serve`.
pub data Layer { socket: net.Socket, timers: Timers }

// What the call logic is given for each new request.
pub type Exchange {
  pub readonly request: Request,
  pub readonly phone: net.Peer,
  pub readonly layer: read Layer,
}

// How a request of the server's ended. It's `:canceled` if its task was, as at a shutdown, or if
// it's a RING whose caller has hung up.
pub type Outcome = answered(Response) | timed_out | canceled

// Runs `logic` once for each new request, in a task of its own, and sends the response that it
// returns. Returns once it's canceled, or if the socket fails.
//
// If `logic` returns 200 for a CANCEL, its INVITE is hung up, or if that has already ended, the
// CANCEL gets 409 instead. An INVITE that's hung up gets 487 at once, whatever its logic returns.
pub fn Layer.serve(self, logic: concurrent fn(Exchange) -> Final) {
  // The call logic is only started for a request that the table took as new.
  claim before run_logic(exchange, _) {
    Shared.admit(id: exchange.request.id) returned :new
  } except [logic]

  // No 487 or CANCEL is sent that the table didn't call for.
  claim before send_notice(_, notice) { Shared.take_notice returned some(notice) }
  claim before Layer.cancel_ring(_, ring) { Shared.take_notice returned some(:cancel(ring)) }

  backlog.while_reading(() => {
    tasks.cancel_when(() => @handle_requests(logic), () => @deliver_notices())
  })

  // What's left is for the calls that the shutdown ended, and is only sent once.
  tasks.uncanceled(max_response_wait, () => {
    while Shared.take_notice() is some(notice) { send_notice(@socket, notice) }
  })
}

// Tells the phone that its request is being worked on, unless it has hung up.
pub fn Exchange.report_progress(self, response: Provisional) { _ = @respond(response) }

// Sends RING to a phone for this INVITE, as `Layer.request` would, and passes the phone's progress
// on to the caller. The phone is sent CANCEL unless its answer becomes the INVITE's final response.
pub fn Exchange.ring(self, callee: net.Peer) -> Outcome {
  require @request.id.method == "INVITE"

  // It rings this phone for the caller, with a branch of 16 random bytes, and waits for that id.
  claim before Exchange.ring_until_answered(invite, ring) {
    ring.phone == callee
      and ring.datagram == Request { id: ring.id }.encode()
      and any Random.bytes(size) returned drawn {
        size == 16
          and ring.id == Id { branch: codec.hex(drawn), sender: @request.id.sender, method: "RING" }
      }
      and not ring.outlasts_shutdown
      and invite.request.id == @request.id
      and Shared.begin_outgoing(ring.id) returned true
      and Shared.finish_outgoing never called
  }

  // Nobody is rung for an INVITE that has ended.
  claim before Exchange.ring_until_answered { last Shared.is_waiting(@request.id) returned true }
  claim Exchange.ring_until_answered.calls.size <= 1
  claim result is :canceled or Exchange.ring_until_answered returned result

  // Whoever is rung is dealt with once, after the last RING.
  claim if succeeds { Shared.end_ring.calls.size <= 1 }
  claim after Exchange.ring_until_answered(_, ring) returned _ {
    Shared.end_ring(@request.id, Ring { id: ring.id, callee }) called
  }

  if tasks.is_canceled() or not Shared.is_waiting(@request.id) { return :canceled }
  id = new_id(@request.id.sender, "RING")
  _outgoing = begin_outgoing(id)
  _ringing = Ringing { invite: @request.id, ring: Ring { id, callee } }
  @ring_until_answered(Outbound { phone: callee, id, datagram: Request { id }.encode() })
}

// Sends a request to a phone, and resends it until its final response comes or its deadline passes.
pub fn Layer.request(
  self,
  phone: net.Peer,
  sender: Word,
  method: Word,
  body: Body = [],
) -> Outcome {
  // Every copy goes to this phone, and is this request with a branch of 16 random bytes. So only
  // someone who saw it can answer it.
  claim before Udp.reply(_, to, bytes) {
    to == phone
      and any Random.bytes(size) returned drawn {
        size == 16
          and bytes
            == Request { id: Id { branch: codec.hex(drawn), sender, method }, body }.encode()
      }
  }

  // It waits for an answer to the id that it sends, which stays in the table as waiting meanwhile.
  claim before Layer.transmit_until_answered(_, outbound) {
    outbound.datagram == Request { id: outbound.id, body }.encode()
      and Shared.begin_outgoing(outbound.id) returned true
      and Shared.finish_outgoing never called
  }

  claim Layer.transmit_until_answered.calls.size == 1
  claim Layer.transmit_until_answered(self) returned result

  id = new_id(sender, method)
  _outgoing = begin_outgoing(id)
  @transmit_until_answered(Outbound { phone, id, datagram: Request { id, body }.encode() })
}
