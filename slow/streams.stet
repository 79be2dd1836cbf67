// Tries modest streams at full speed, beside trials that would take all of the relay's time. It
// needs a quiet machine, so the gate runs test/neighbors.stet instead.
//
//     stet build && PROGRAM=$PWD/tmp/main PORT=9000 stet run slow/streams.stet
import net
import tasks
import /test/client { Tester, Trial, check, hops, open_long_trial, open_trial, with_relay }
import /test/load { Senders, Stream, beside_reports, beside_senders, costly_path, while_sending }

fn tester_with_probes(port: net.Port) -> Tester {
  Trial { tester, a, b } = open_trial(port, "1500:drop")
  a.probe_many(10_000, hears: b)
  tester
}

// README.md's example, whose callers take a fifth of a second's silence for a lost packet.
fn check_example(port: net.Port) {
  _ = tasks.sleep(1s)
  var Trial { tester, a, b } = open_trial(port, "1500+28x2:split 1400+32:drop 1420:reject")
  for size in [1500, 1400, 1300, 1340] {
    a.send("probe", 1, List.filled(size, u8(0)))
    if b.receive_within(200ms) is not none { a.send("final", size) }
  }

  b.send("probe", 1, [0; 1500])
  check(b.receive_within(200ms) == "too_big 1 1420 3\n", "a rejection comes in time")
  b.send("send", 2, [0; 1420])
  b.send("final", 1420)
  shown = """
    path 1500+28x2:split 1400+32:drop 1420:reject
    best 1340
    caller a final=1340 verdict=exact probes=4 wasted=2900 packets=4 unsplit=2 split=0 rejected=1 dropped=1
    caller b final=1420 verdict=too_large by=80 probes=1 wasted=2920 packets=2 unsplit=0 split=0 rejected=1 dropped=1
    probe a 1500 rejected hop=1
    probe a 1400 dropped hop=2
    probe a 1300 delivered
    probe a 1340 delivered
    probe b 1500 rejected hop=3
    end
    """
  check(tester.report().join("\n") == shown, "the example prints what it shows")
}

fn check_example_beside_senders(port: net.Port) {
  senders = Senders { trials: 20, path: costly_path(), size: 65_000, gap: 10ms }
  while_sending(port, senders, () => check_example(port))
}

// Each of these bursts is ahead of a command, and the second is more than can wait.
fn check_bursts(port: net.Port) {
  for (count, gap) in [(20, 0ms), (200, 1ms)] {
    var Trial { tester, a, .. } = open_trial(port, hops("1:split"))
    for id in 0..count {
      a.send("send", id, [0; 65_000])
      _ = tasks.sleep(gap)
    }

    tester.change_path("1000:drop")
    report = tester.report()
    discarded = report[8].strip_prefix("discarded ")?.to_int() else 0
    check(count > 20 or report.size == 9, "a short burst isn't discarded")
    check(report[2].contains(" packets={count - discarded} "), "a burst is accounted for")
    check(report[6].contains(" packets=0 "), "none of it takes the new path")
  }
}

// A fast stream runs beside costly packets and beside reports.
fn check_fast_streams(port: net.Port) {
  fast = Stream { path: "1500:drop", size: 1400, per_second: 10_000, time: 3s }
  one = Senders { trials: 1, path: costly_path(), size: 65_000, gap: 10ms }
  beside_senders(port, one, [fast])
  beside_senders(port, Senders { ..one, trials: 20 }, [Stream { ..fast, per_second: 1000 }])
  beside_reports(port, List.filled_by(20, _ => tester_with_probes(port)), 1, [fast])
  beside_reports(port, List.filled_by(4, _ => open_long_trial(port, 1000).tester), 1, [fast])
}

// Each kind of modest trial runs beside each kind of load, from one heavy trial to many light ones.
fn check_every_kind(port: net.Port) {
  streams = [
    Stream { path: "1500:drop", size: 1400, per_second: 5000, time: 2s },
    Stream { path: "65000:drop", size: 65_000, per_second: 100, time: 2s },
    Stream { path: hops("576+20:split,align=8", 16), size: 9000, per_second: 500, time: 2s },
    Stream { path: hops("1:split"), size: 1400, per_second: 50, time: 2s },
    Stream { path: hops("1:split"), size: 65_000, per_second: 1, time: 2s },
  ]

  for trials in [1, 30] {
    for (size, gap) in [(65_000, 8ms), (10_000, 1ms), (2000, 333us)] {
      beside_senders(port, Senders { trials, path: costly_path(), size, gap }, streams)
    }
  }

  beside_reports(port, List.filled_by(30, _ => open_long_trial(port, 200).tester), 1, streams)
  beside_reports(port, List.filled_by(200, _ => open_trial(port, "1500:drop").tester), 100, streams)
}

fn main() {
  with_relay("8G", port => {
    check_bursts(port)
    check_fast_streams(port)
    check_example_beside_senders(port)
  })

  with_relay("8G", check_every_kind)
}
