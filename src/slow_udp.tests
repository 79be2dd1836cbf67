// A way for tests to make the relay fall behind.
import net
import tasks

// Sending a datagram that begins with `slow_start` takes this long. In a test, work takes no time,
// so this stands for a packet that's costly to carry, as well as for a full buffer.
pub data SlowUdp { slow_start: Text, delay: Duration, then_panics: Bool = false }

pub SlowUdp is Udp {
  forward listen,
    connect,
    connect_public,
    write,
    write_all,
    send,
    send_public,
    receive,
    receive_now,
    reply_all,
    close

  fn reply(self, socket: net.Socket, to: net.Peer, bytes: [u8]) -> Udp.reply {
    if bytes.starts_with(@slow_start) {
      _ = tasks.sleep(@delay)
      if @then_panics { panic("a bug") }
    }

    Udp.reply(socket, to, bytes)
  }
}
