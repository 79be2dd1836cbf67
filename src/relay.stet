// Handles the callers' datagrams.
import net
import shared_state
import tasks
import ./backlog { Backlog, Datagram }
import ./state { Shared, State, TrialId }
import ./wire

const max_datagram_size = 65_535

// The socket isn't read during a trial's turn, so a flood mustn't have time to fill its buffer.
const turn_time = 250us

// Linux gives that buffer up to 2 MiB, and a datagram takes more of it than its own bytes.
const socket_buffer_size = 2 << 20
const socket_overhead = 512

// Runs until it's canceled, and ends the process if the socket fails.
pub fn serve(socket: net.Socket) {
  relay_datagrams(socket) catch NoAnswer(_) {}
  if not tasks.is_canceled() {
    Log.line("the callers' socket failed")
    tasks.quit(1)
  }
}

// The trials take turns. One task handles them all, so each trial's packets stay in order.
fn relay_datagrams(socket: net.Socket) {
  var backlog = Backlog.new(), buffer = List<u8>()
  buffer.reserve(max_datagram_size + 1)  // This makes large reads twice as fast.
  loop {
    if backlog.is_empty() { wait_for_datagram(socket, edit buffer, edit backlog) }
    for trial in backlog.trials() {
      take_turn(socket, edit backlog, trial)
      if not tasks.yield_now() { return }
      read_arrivals(socket, edit buffer, edit backlog)
    }
  }
}

fn wait_for_datagram(socket: net.Socket, edit buffer: List<u8>, edit backlog: Backlog) {
  buffer.clear()
  match Udp.receive(socket, edit buffer, max_datagram_size) {
    :ok(_, sender) => line_up(edit backlog, sender, buffer)
    :refused | :timed_out => {}
    :closed | :canceled | :malformed => fail NoAnswer {}
  }
}

// Reads up to two buffers' worth, so that a flood can't keep the relay reading for ever. If the
// socket has failed, the next wait for a datagram will say so.
fn read_arrivals(socket: net.Socket, edit buffer: List<u8>, edit backlog: Backlog) {
  var bytes_left = 2 * socket_buffer_size
  while bytes_left > 0 {
    buffer.clear()
    :ok(_, sender) = Udp.receive_now(socket, edit buffer, max_datagram_size) else return
    line_up(edit backlog, sender, buffer)
    bytes_left -= buffer.size + socket_overhead
  }
}

fn line_up(edit backlog: Backlog, sender: net.Peer, bytes: [u8]) {
  request = wire.parse(bytes) else return
  trial = shared_state.read(Shared, state => state.trial_of(request.key))
  backlog.add(trial, sender, bytes)
}

fn take_turn(socket: net.Socket, edit backlog: Backlog, trial: TrialId?) {
  ends = Clock.monotonic() + turn_time
  while backlog.pop(trial) is some(datagram) {
    tasks.isolated(
      limits: tasks.request_limits,
      () => handle_datagram(socket, datagram),
    ) catch stop {
      Log.line("a datagram was lost: {stop}")
    }

    if Clock.monotonic() >= ends { return }
  }
}

fn handle_datagram(socket: net.Socket, datagram: Datagram) {
  // Each request is put to the state as it came, in one change.
  claim shared_state.change.calls.size == if wire.parse(datagram.bytes) is none { 0 } else { 1 }
  claim before State.answer(_, sender, request) {
    sender == datagram.sender and request == wire.parse(datagram.bytes)
  }

  // Its answer is sent, once, and nothing else is. A change may run again on a new draft, and then
  // it's the last answer that counts.
  claim before Udp.reply(_, to, bytes) {
    last State.answer(_, _, _) returned answer
      and answer is some(outgoing)
      and to == outgoing.to
      and bytes == wire.encode(outgoing.message)
  }

  claim Udp.reply.calls.size <= 1
  claim Udp.reply called or not (last State.answer returned some(_))

  request = wire.parse(datagram.bytes) else return
  outgoing =
    shared_state.change(Shared, (state, _) => state.answer(datagram.sender, request)) else return

  // The report counts this packet as delivered, so the operator should hear that it wasn't sent.
  if Udp.reply(socket, outgoing.to, wire.encode(outgoing.message)) is not :sent | :canceled {
    Log.line("a datagram couldn't be sent")
  }
}
