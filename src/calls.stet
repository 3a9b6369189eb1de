// What's owed to the phones of a call once its INVITE has ended.
must not panic

import net
import ./message { Id, Response }

// The only final response of an INVITE that's been hung up.
pub const request_terminated = Response { status: 487 }

// Answering a phone's CANCEL with 200 is what hangs up its INVITE.
pub fn is_hang_up(id: Id, response: Response) -> Bool {
  claim result == (id.method == "CANCEL" and response.status == 200)

  response.status == 200 and id.method == "CANCEL"
}

// A RING that the server has sent.
pub data Ring { id: Id, callee: net.Peer }

// A callee's final response, which the call logic may or may not pass on to the caller.
pub data Answer { ring: Ring, response: Response }

// A datagram that a change to the table calls for. A task of its own sends it.
pub type Notice = cancel(Ring) | hung_up(invite: Id, caller: net.Peer)

// Returns a CANCEL for each callee, except the one whose answer the caller gets. If several gave
// that same answer, it's the first of them.
pub fn cancels_for(answers: [Answer], final: Response) -> List<Notice> {
  claim result == match answers.find_where(answer => answer.response == final) {
    some(at) => (answers[..at] + answers[at + 1..]).map(answer => Notice.cancel(answer.ring))
    none => answers.map(answer => Notice.cancel(answer.ring))
  }

  // No callee whose answer the caller doesn't get is left out, and one is spared if any can be.
  claim every answer in answers { answer.response == final or result.has(:cancel(answer.ring)) }
  claim result.size == answers.size - Int(answers.any(answer => answer.response == final))

  var cancels = answers.map(answer => Notice.cancel(answer.ring))
  if answers.find_where(answer => answer.response == final) is some(at) { _ = cancels.remove(at) }
  cancels
}
