// hops --listen HOST:PORT
//
// A relay that passes packets through imaginary hops. README.md describes the protocol.

import cli
import net
import tasks
import server/listener
import ./state { Shared }
import ./tester

data Options is cli.Cli {
  listen: net.Address,  // where testers connect
}

// The exit code is 2 for a bad option, and 1 for any other failure.
fn main() {
  Options { listen: address } = cli.read<Options>("hops")
  with Shared = state.new() {
    has_listened = listener.serve(
      address.host,
      address.port,
      tester.options,
      port => Console.line("testers on tcp {address.line_with_port(port)}"),
      connection => tester.handle_connection(edit connection),
      tester.send_goodbye,
    )
    if not has_listened { tasks.quit(1) }
  }
}
