// Only a socket can make a Peer.
import net

pub fn some_peer() -> net.Peer {
  socket = net.listen_udp("127.0.0.1", 8090)
  :ok(client) = Udp.connect("127.0.0.1", 8090) else panic("no socket")
  expect Udp.write(client, "hello") is :sent
  var bytes = List<u8>()
  :ok(_, peer) = Udp.receive(socket, edit bytes, 100) else panic("nothing came")
  peer
}
