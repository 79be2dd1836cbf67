// Tries modest streams at full speed, beside trials that would take all of the relay's time. It
// needs a quiet machine, so the gate runs test/neighbors.stet instead.
//
//     stet build && PROGRAM=$PWD/tmp/main PORT=9000 stet run slow/streams.stet
import net
import /test/client { Tester, hops, open_long_trial, open_trial, with_relay }
import /test/load { Senders, Stream, beside_reports, beside_senders, costly_path }

fn tester_with_probes(port: net.Port) -> Tester {
  (tester, a, b) = open_trial(port, "1500:drop")
  a.probe_many(10_000, hears: b)
  tester
}

fn check_ticket_cases(port: net.Port) {
  fast = Stream { path: "1500:drop", size: 1400, per_second: 10_000, time: 3s }
  one = Senders { trials: 1, path: costly_path(), size: 65_000, gap: 10ms }
  beside_senders(port, one, [fast])
  beside_senders(port, Senders { ..one, trials: 20 }, [Stream { ..fast, per_second: 1000 }])
  beside_reports(port, List.filled_by(20, _ => tester_with_probes(port)), 1, [fast])
  beside_reports(port, List.filled_by(4, _ => open_long_trial(port, 1000).0), 1, [fast])
}

// Each kind of modest trial runs beside each kind of load, from one heavy trial to many light ones.
fn check_every_kind(port: net.Port) {
  streams = [
    Stream { path: "1500:drop", size: 1400, per_second: 5000, time: 2s },
    Stream { path: "65000:drop", size: 65_000, per_second: 100, time: 2s },
    Stream { path: hops("576+20:split,align=8", 16), size: 9000, per_second: 500, time: 2s },
    Stream { path: hops("1:split"), size: 1400, per_second: 50, time: 2s },
    Stream { path: hops("1:split"), size: 65_000, per_second: 1, time: 2s },
  ]

  for trials in [1, 30] {
    for (size, gap) in [(65_000, 8ms), (10_000, 1ms), (2000, 333us)] {
      beside_senders(port, Senders { trials, path: costly_path(), size, gap }, streams)
    }
  }

  beside_reports(port, List.filled_by(30, _ => open_long_trial(port, 200).0), 1, streams)
  beside_reports(port, List.filled_by(200, _ => open_trial(port, "1500:drop").0), 100, streams)
}

fn main() {
  with_relay("8G", check_ticket_cases)
  with_relay("8G", check_every_kind)
}
