// Handles the callers' datagrams.
import net
import shared_state
import tasks
import ./state { Shared, State }
import ./wire

const max_datagram_size = 65_535

data Datagram { sender: net.Peer, bytes: List<u8> }

// Runs until it's canceled, and ends the process if the socket fails.
pub fn serve(socket: net.Socket) {
  // With one task, packets leave in the order that they came, and a panic loses just one of them.
  tasks.workers<Datagram>(
    max_tasks: 1,
    limits: tasks.request_limits,
    () => next_datagram(socket),
    datagram => handle_datagram(socket, datagram),
  )
  if not tasks.is_canceled() {
    Log.line("the callers' socket failed")
    tasks.quit(1)
  }
}

fn next_datagram(socket: net.Socket) -> tasks.Next<Datagram> {
  var bytes = List<u8>()
  match Udp.receive(socket, edit bytes, max_datagram_size) {
    :ok(_, sender) => :ok(Datagram { sender, bytes })
    :refused | :timed_out => :not_yet
    :closed | :canceled | :malformed => :done
  }
}

fn handle_datagram(socket: net.Socket, datagram: Datagram) {
  // Each request is put to the state as it came, in one change.
  claim shared_state.change.calls.size == if wire.parse(datagram.bytes) is none { 0 } else { 1 }
  claim before State.answer(_, sender, request) {
    sender == datagram.sender and request == wire.parse(datagram.bytes)
  }

  // Its answer is sent, once, and nothing else is. A change may run again on a new draft, and then
  // it's the last answer that counts.
  claim before Udp.reply(_, to, bytes) {
    last State.answer(_, _, _) returned answer
      and answer is some(outgoing)
      and to == outgoing.to
      and bytes == wire.encode(outgoing.message)
  }

  claim Udp.reply.calls.size <= 1
  claim Udp.reply called or not (last State.answer returned some(_))

  request = wire.parse(datagram.bytes) else return
  outgoing =
    shared_state.change(Shared, (state, _) => state.answer(datagram.sender, request)) else return

  // The report counts this packet as delivered, so the operator should hear that it wasn't sent.
  if Udp.reply(socket, outgoing.to, wire.encode(outgoing.message)) is not :sent | :canceled {
    Log.line("a datagram couldn't be sent")
  }
}
