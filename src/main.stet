// hops --listen HOST:PORT
//
// A relay that passes packets through imaginary hops. README.md describes the protocol.

// A panic loses a packet that every hop let through, so each one has to say what it assumes.
must only panic explicitly

import cli
import net
import semaphore
import tasks
import server/listener
import ./backlog { Backlog, BacklogState }
import ./costly { CostlyPackets, CostlyPacketsState }
import ./relay
import ./state { Shared }
import ./tester { Turnstile }

data Options is cli.Cli {
  listen: net.Address,  // where testers connect by TCP, and callers send by UDP
}

// The exit code is 2 for a bad option, and 1 for any other failure.
fn main() {
  Options { listen: address } = cli.read<Options>("hops")
  socket = net.listen_udp(address.host, address.port)
  udp_port = LocalPort.of_socket(socket) else panic("a UDP socket has a port")
  options = tester.options()
  with Shared = state.new(),
      Backlog = BacklogState.new(options.effective_max_connections()),
      CostlyPackets = CostlyPacketsState.new(),
      Turnstile = semaphore.Semaphore.new(1) {
    has_listened = listener.serve(
      address.host,
      address.port,
      options,
      tcp_port => {
        Console.line("testers on tcp {address.line_with_port(tcp_port)}")
        Console.line("callers on udp {address.line_with_port(udp_port)}")
      },
      connection => tester.handle_connection(edit connection),
      tester.send_goodbye,
      background: () => relay.serve(socket),
    )
    if not has_listened { tasks.quit(1) }
  }
}
