// Tries callers that wait for each packet, beside trials that would take all of the relay's time.
// If each packet had to wait for one piece of every other trial's work, they would take half a
// minute. They take a second or two, which leaves room for a slow or busy machine.
import net
import ./client { hops, open_long_trial, with_relay }
import ./load { Senders, Stream, beside_reports, beside_senders, costly_path }

fn check_neighbors(port: net.Port) {
  light = Stream { path: "65000:drop", size: 65_000, per_second: 100, time: 1s, may_lag: 14s }
  streams = [light, Stream { ..light, path: hops("576:split") }]
  beside_senders(port, Senders { trials: 40, path: costly_path(), size: 65_000, gap: 8ms }, streams)
  beside_reports(port, List.filled_by(40, _ => open_long_trial(port, 1000).tester), 1, streams)
}

fn main() { with_relay("8G", check_neighbors) }
