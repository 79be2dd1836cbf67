import fake_net
import ./notation
import ./state { CallerKeys }
import ./trial { Trial }

with fake_net, Shared = state.new()

// A socket that's slow to send one packet, as when its buffer is full.
data SlowUdp { slow_packet: Text }

SlowUdp is Udp {
  forward listen,
    connect,
    connect_public,
    write,
    write_all,
    send,
    send_public,
    receive,
    receive_now,
    reply_all,
    close

  fn reply(self, socket: net.Socket, to: net.Peer, bytes: [u8]) -> Udp.reply {
    if bytes == @slow_packet { _ = tasks.sleep(1s) }
    Udp.reply(socket, to, bytes)
  }
}

fn receive(socket: net.Socket) -> Text {
  var bytes = List<u8>()
  expect tasks.limit_waits(5s, () => Udp.receive(socket, edit bytes, 100)) is :ok(..)
  bytes.utf8_lossy()
}

fn join(key: Str) -> net.Socket {
  :ok(socket) = Udp.connect("127.0.0.1", 8090) else panic("no socket")
  expect Udp.write(socket, "join {key}") is :sent
  expect receive(socket) == "joined\n"
  socket
}

test "no packet overtakes one that's slow to leave" {
  keys = CallerKeys { a: "a".repeat(32), b: "b".repeat(32) }
  trial = Trial.new(notation.parse_path(["20:drop"]))
  _ = shared_state.change(Shared, (state, _) => state.open(trial, keys))
  socket = net.listen_udp("127.0.0.1", 8090)
  with Udp = SlowUdp { slow_packet: "packet {each(0..3)} 1\n" } {
    tasks.cancel_when(
      () => {
        (a, b) = (join(keys.a), join(keys.b))
        for id in 0..4 { expect Udp.write(a, "send {keys.a} {id}\n") is :sent }
        for id in 0..4 { expect receive(b) == "packet {id} 1\n" }
      },
      () => serve(socket),
    )
  }
}
