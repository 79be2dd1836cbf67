// Runs modest trials on the built relay, beside trials that would take all of its time.
import error
import net
import tasks
import ./client { Tester, Trial, check, hops, open_trial }

// A caller sends `per_second` packets a second, evenly, for `time`.
pub data Stream { path: Text, size: Size, per_second: Int, time: Duration, may_lag: Duration = 2s }

// On a busy machine this script is itself held up, so it never has more on their way than a socket
// can hold. A relay that's too slow then makes it late, and doesn't make it lose any.
const max_bytes_on_their_way = 80_000

fn check_stream(port: net.Port, stream: Stream, what: Str) {
  var Trial { tester, a, b } = open_trial(port, stream.path)
  count = stream.time.ms() * stream.per_second / 1000
  window = max(max_bytes_on_their_way / (stream.size + 600), 1)
  packet = List.filled(stream.size, u8(0))
  start = Clock.monotonic()
  var sent = 0
  for id in 0..count {
    if sent == id {
      _ = tasks.sleep(start + 1s * id / stream.per_second - Clock.monotonic())
    }

    due = max((Clock.monotonic() - start).ms() * stream.per_second / 1000, id + 1)
    while sent < min(min(due, count), id + window) {
      a.send("send", sent, packet)
      sent += 1
    }

    check(b.receive().starts_with("packet {id} "), "packets arrive in order {what}")
    check(Clock.monotonic() - start < stream.time + stream.may_lag, "a stream keeps up {what}")
  }

  report = tester.report()
  check(report.size == 5 and report[2].contains(" packets={count} "), "all are counted {what}")
}

fn check_streams(port: net.Port, streams: [Stream], what: Str) {
  _ = tasks.sleep(300ms)  // The others' work piles up first.
  _ = tasks.map(streams, stream => check_stream(port, stream, what))
}

// The trials take it in turns to send a packet, one every `gap` in all.
pub data Senders { trials: Size, path: Text, size: Size, gap: Duration }

pub fn beside_senders(port: net.Port, senders: Senders, streams: [Stream]) {
  what = "beside {senders.trials} that send {senders.size} bytes"
  while_sending(port, senders, () => check_streams(port, streams, what))
}

pub fn while_sending(port: net.Port, senders: Senders, work: fn() fails error.Error) {
  trials = List.filled_by(senders.trials, _ => open_trial(port, senders.path))
  packet = List.filled(senders.size, u8(0))
  tasks.cancel_when(work, () => {
    // A sleep takes a millisecond or more, so shorter gaps come in bursts.
    burst = max(1000 / senders.gap.micros(), 1)
    var sent = 0
    while tasks.sleep(senders.gap * burst) is :woke {
      for _ in 0..burst {
        trials[sent % trials.size].a.send("send", sent, packet)
        sent += 1
      }
    }
  })
}

pub fn beside_reports(port: net.Port, take testers: List<Tester>, ahead: Size, streams: [Stream]) {
  what = "beside {testers.size} that ask for reports"
  tasks.cancel_when_with(
    edit testers,
    () => check_streams(port, streams, what),
    (edit all) => tasks.each(edit all, (_, edit tester) => tester.keep_reporting(ahead) catch e {
      check(tasks.is_canceled(), "a tester gets its reports: {e}")
    }),
  )
}

pub fn costly_path() -> Text { hops("1:split,loss=1/1000000") }
