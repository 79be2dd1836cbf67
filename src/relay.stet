// Handles the callers' datagrams, in two tasks. The relay reads them into the backlog and handles
// the light ones, and the carrier handles costly packets. turns.stet says how they share the
// queues.
import cores
import net
import shared_state
import tasks
import ./backlog { Backlog, Datagram, Owner }
import ./costly { CostlyPacket }
import ./state { Shared, State }
import ./turns { NextHolder }
import ./wire

const max_datagram_size = 65_535

// The socket isn't read during a trial's turn, so a flood mustn't have time to fill its buffer.
const turn_time = 250us

// Linux gives that buffer up to 2 MiB, and a datagram takes more of it than its own bytes.
const socket_buffer_size = 2 << 20
const socket_overhead = 512

// Runs until it's canceled, and ends the process if the socket fails.
pub fn serve(socket: net.Socket) {
  tasks.cancel_when(
    () => relay_datagrams(socket),
    () => carry_costly_packets(socket),
  ) catch NoAnswer(_) {}
  if not tasks.is_canceled() {
    Log.line("the callers' socket failed")
    tasks.quit(1)
  }
}

fn relay_datagrams(socket: net.Socket) {
  var buffer = List<u8>()
  buffer.reserve(max_datagram_size + 1)  // This makes large reads twice as fast.
  while tasks.yield_now() {
    if Backlog.is_idle() { wait_for_work(socket, edit buffer) }

    // Whatever came before these commands is in its queue by the time that they join it.
    commands = Backlog.take_announced()
    read_arrivals(socket, edit buffer)
    for trial in commands { Backlog.add_command(trial) }
    turns.take_next_turn(owner => work_through(socket, owner))
  }
}

fn wait_for_work(socket: net.Socket, edit buffer: List<u8>) {
  buffer.clear()
  match tasks.cancel_on_wake(
    turns.work_came,
    () => Udp.receive(socket, edit buffer, max_datagram_size),
  ) {
    :ok(_, sender) => enqueue(sender, buffer)
    :refused | :timed_out | :canceled => {}
    :closed | :malformed => fail NoAnswer {}
  }
}

// Reads all that's in the socket. It stops after two buffers' worth, so that a flood can't keep the
// relay reading for ever. If the socket has failed, the next wait for a datagram will say so.
fn read_arrivals(socket: net.Socket, edit buffer: List<u8>) {
  var bytes_left = 2 * socket_buffer_size
  while bytes_left > 0 {
    buffer.clear()
    :ok(_, sender) = Udp.receive_now(socket, edit buffer, max_datagram_size) else return
    enqueue(sender, buffer)
    bytes_left -= buffer.size + socket_overhead
  }
}

fn enqueue(sender: net.Peer, bytes: [u8]) {
  // Each request waits as it came, once.
  claim Backlog.add.calls.size == if wire.parse(bytes) is none { 0 } else { 1 }
  claim before Backlog.add(_, from, request, packet, size) {
    from == sender and wire.parse(bytes) == (request, packet) and size == bytes.size
  }

  (request, packet) = wire.parse(bytes) else return
  trial = shared_state.read(Shared, state => state.trial_of(request.key))
  owner: Owner = if trial is some(id) { :trial(id) } else { :strangers }
  size = u16.of(bytes.size) else panic("a datagram has at most 65,535 bytes")
  Backlog.add(owner, sender, request, packet, size)
}

// Handles a queue's datagrams for one turn, or until it comes to a command or a costly packet.
fn work_through(socket: net.Socket, owner: Owner) -> NextHolder {
  ends = Clock.monotonic() + turn_time
  while Clock.monotonic() < ends and Backlog.pop(owner) is some(entry) {
    :datagram(datagram) = entry else return turns.pass_to_tester(owner)
    if costly_packet_in(owner, datagram) is some(packet) { return turns.pass_to_carrier(packet) }
    handle_datagram(socket, datagram)
  }

  :nobody
}

fn costly_packet_in(owner: Owner, datagram: Datagram) -> CostlyPacket? {
  :trial(trial) = owner else return none
  journey = try shared_state.read(Shared, state => state.journey(datagram.request))
  costly.if_costly(trial, datagram, journey)
}

// Carrying a packet can take megabytes, so there's only one of these tasks. It gives way after each
// turn's worth of time, and the light packets then have up to a millisecond.
fn carry_costly_packets(socket: net.Socket) {
  var ends = Clock.monotonic() + turn_time
  while turns.take_costly_turn(packet => carry_and_go_on(socket, packet)) {
    if Clock.monotonic() >= ends {
      if tasks.sleep(0s) is not :woke { return }
      ends = Clock.monotonic() + turn_time
    }
  }
}

// The turn goes on here, so that the trial's next costly packet is in time for the next choice.
fn carry_and_go_on(socket: net.Socket, packet: CostlyPacket) -> NextHolder {
  carry_costly_packet(socket, packet)
  work_through(socket, :trial(packet.trial))
}

// Long work moves off the relay's core, or is paused every so often if there's no other.
fn carry_costly_packet(socket: net.Socket, costly: CostlyPacket) {
  // It's handled just as it came.
  claim before handle_datagram(_, handled) {
    handled == Datagram { ..costly.datagram, packet: handled.packet }
      and handled.packet.bytes == costly.datagram.packet.bytes
  }

  packet = cores.compute(() => costly.datagram.packet.carried_ahead(costly.journey)) else return
  handle_datagram(socket, Datagram { ..costly.datagram, packet })
}

fn handle_datagram(socket: net.Socket, datagram: Datagram) {
  // Each request is put to the state as it came, in one change.
  claim shared_state.change.calls.size == 1
  claim before State.answer(_, sender, request, packet) {
    sender == datagram.sender and request == datagram.request and packet == datagram.packet
  }

  // Its answer is sent, once, and nothing else is. A change may run again on a new draft, and then
  // it's the last answer that counts.
  claim before Udp.reply(_, to, bytes) {
    last State.answer(_, _, _, _) returned answer
      and answer is some(outgoing)
      and to == outgoing.to
      and bytes == wire.encode(outgoing.message)
  }

  claim Udp.reply.calls.size <= 1
  claim Udp.reply called or not (last State.answer returned some(_))

  outgoing = shared_state.change(
    Shared,
    (state, _) => state.answer(datagram.sender, datagram.request, datagram.packet),
  ) else return

  // The report counts this packet as delivered, so the operator should hear that it wasn't sent.
  if Udp.reply(socket, outgoing.to, wire.encode(outgoing.message)) is not :sent | :canceled {
    Log.line("a datagram couldn't be sent")
  }
}
