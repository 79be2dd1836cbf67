// Tries a modest trial on the built relay, beside trials that would take all of its time.
import net
import tasks
import ./client { Tester, check, hops, open_long_trial, open_trial, with_relay }

// A caller sends `per_second` packets a second, evenly, for `time`.
data Stream { path: Text, size: Size, per_second: Int, time: Duration }

// On a busy machine this script is itself held up, so it never has more on their way than a socket
// can hold. A relay that's too slow then makes it late, and doesn't make it lose any.
const max_bytes_on_their_way = 80_000

fn check_stream(port: net.Port, stream: Stream, what: Str) {
  var (tester, a, b) = open_trial(port, stream.path)
  count = stream.time.ms() * stream.per_second / 1000
  window = max(max_bytes_on_their_way / (stream.size + 600), 1)
  packet = List.filled(stream.size, u8(0))
  start = Clock.monotonic()
  var sent = 0
  for id in 0..count {
    if sent == id {
      _ = tasks.sleep(start + 1s * id / stream.per_second - Clock.monotonic())
    }

    due = max((Clock.monotonic() - start).ms() * stream.per_second / 1000, id + 1)
    while sent < min(min(due, count), id + window) {
      a.send("send", sent, packet)
      sent += 1
    }

    check(b.receive().starts_with("packet {id} "), "packets arrive in order {what}")
    check(Clock.monotonic() - start < 2 * stream.time, "a stream keeps up {what}")
  }

  report = tester.report()
  check(report.size == 5 and report[2].contains(" packets={count} "), "all are counted {what}")
}

fn check_streams(port: net.Port, streams: [Stream], what: Str) {
  _ = tasks.sleep(300ms)  // The others' work piles up first.
  _ = tasks.map(streams, stream => check_stream(port, stream, what))
}

// The trials take it in turns to send a packet, one every `gap` in all.
data Senders { trials: Size, path: Text, size: Size, gap: Duration }

fn beside_senders(port: net.Port, senders: Senders, streams: [Stream]) {
  trials = List.filled_by(senders.trials, _ => open_trial(port, senders.path))
  packet = List.filled(senders.size, u8(0))
  tasks.cancel_when(
    () => check_streams(port, streams, "beside {senders.trials} that send {senders.size} bytes"),
    () => {
      // A sleep takes a millisecond or more, so shorter gaps come in bursts.
      burst = max(1000 / senders.gap.micros(), 1)
      var sent = 0
      while tasks.sleep(senders.gap * burst) is :woke {
        for _ in 0..burst {
          trials[sent % trials.size].1.send("send", sent, packet)
          sent += 1
        }
      }
    },
  )
}

fn beside_reports(port: net.Port, take testers: List<Tester>, ahead: Size, streams: [Stream]) {
  what = "beside {testers.size} that ask for reports"
  tasks.cancel_when_with(
    edit testers,
    () => check_streams(port, streams, what),
    (edit all) => tasks.each(edit all, (_, edit tester) => tester.keep_reporting(ahead) catch e {
      check(tasks.is_canceled(), "a tester gets its reports: {e}")
    }),
  )
}

fn tester_with_probes(port: net.Port) -> Tester {
  (tester, a, b) = open_trial(port, "1500:drop")
  a.probe_many(10_000, hears: b)
  tester
}

fn costly_path() -> Text { hops("1:split,loss=1/1000000") }

fn check_ticket_cases(port: net.Port) {
  fast = Stream { path: "1500:drop", size: 1400, per_second: 10_000, time: 3s }
  one = Senders { trials: 1, path: costly_path(), size: 65_000, gap: 10ms }
  beside_senders(port, one, [fast])
  beside_senders(port, Senders { ..one, trials: 20 }, [Stream { ..fast, per_second: 1000 }])
  beside_reports(port, List.filled_by(20, _ => tester_with_probes(port)), 1, [fast])
  beside_reports(port, List.filled_by(4, _ => open_long_trial(port, 1000).0), 1, [fast])
}

// Each kind of modest trial runs beside each kind of load, from one heavy trial to many light ones.
fn check_every_kind(port: net.Port) {
  streams = [
    Stream { path: "1500:drop", size: 1400, per_second: 5000, time: 2s },
    Stream { path: "65000:drop", size: 65_000, per_second: 100, time: 2s },
    Stream { path: hops("576+20:split,align=8", 16), size: 9000, per_second: 500, time: 2s },
    Stream { path: hops("1:split"), size: 1400, per_second: 50, time: 2s },
    Stream { path: hops("1:split"), size: 65_000, per_second: 1, time: 2s },
  ]

  for trials in [1, 30] {
    for (size, gap) in [(65_000, 8ms), (10_000, 1ms), (2000, 333us)] {
      beside_senders(port, Senders { trials, path: costly_path(), size, gap }, streams)
    }
  }

  beside_reports(port, List.filled_by(30, _ => open_long_trial(port, 200).0), 1, streams)
  beside_reports(port, List.filled_by(200, _ => open_trial(port, "1500:drop").0), 100, streams)
}

fn main() {
  with_relay("8G", check_ticket_cases)
  with_relay("8G", check_every_kind)
}
