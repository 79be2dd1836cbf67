// Tries the built relay with as little memory as its testers are promised.
import net
import sockets
import tasks
import ./client { Caller, Trial, check, hops, open_long_trial, with_relay }

fn check_one_report(port: net.Port) {
  var Trial { tester, a, b } = open_long_trial(port, 999)
  tester.change_path("1500:drop")
  a.probe_many(10_000, hears: b)
  check(tester.report().size == 14_001, "the report is whole")
  a.send("send", 1)
  check(b.receive() == "packet 1 1\n", "the trial carries on")
}

fn check_two_reports(port: net.Port) {
  var trials = List.filled_by(2, _ => open_long_trial(port, 999))
  for edit trial in trials {
    trial.tester.change_path(hops("1:split"))
    trial.a.probe_many(10_000, hears: trial.a)
  }

  trials[0].tester.say("report")
  for id in 0..100 {
    trials[0].a.send("send", id, [0; 65_000])
    _ = tasks.sleep(500us)
  }

  check(trials[1].tester.report().size == 14_001, "a report is whole beside a busy trial")
  check(trials[0].tester.read_report().size == 14_001, "a report that's read late is whole")
}

// Sends each caller's datagrams in turn, a few at a time, without looking for replies.
fn flood(callers: [Caller], count: Int, size: Size) {
  packet = List.filled(size, u8(0))
  for id in 0..count {
    for caller in callers { caller.send("send", id, packet) }
    if size > 0 or id % 100 == 0 { _ = tasks.sleep(200us) }
  }
}

// The listener would otherwise keep a spare place for a tester from a new address.
fn check_no_room(port: net.Port) {
  :ok(connection) = Sockets.open(:ipv4) else panic("no socket")
  check(Sockets.bind(connection, "127.0.0.2", 0) is :done, "a tester has an address of its own")
  check(Sockets.connect(connection, "127.0.0.1", port) is :connected, "it connects")
  connection.add("open 1500:drop\n")
  check(connection.next() == "error the relay is full\n", "a full relay admits nobody")
}

// Everything that holds memory is at its limit at once, in every trial that there's room for.
fn check_every_limit(port: net.Port, testers: Size) {
  most_pieces = "2:split {hops("1:split,loss=1/1000000", 63)}"
  var trials = List.filled_by(testers, _ => open_long_trial(port, 998))
  for edit trial in trials {
    trial.tester.change_path(most_pieces)
    trial.a.probe_many(9999, hears: trial.a)
    check(trial.tester.command("after 2 {most_pieces}") == "ok", "the last path is planned")
    check(trial.tester.command("report").starts_with("path "), "a report begins")
  }

  // The last probe and the last path come while those reports are still being written.
  for trial in trials { trial.a.probe_many(1, hears: trial.a) }

  // Each queue fills with the smallest datagrams, behind some slow ones, and then with the largest.
  var senders = trials.map(trial => client.join(port, trial.a.key))
  senders.push(client.stranger(port))
  flood(senders, 18, 65_000)
  flood(senders, 20_000, 0)
  for _ in 0..10 {
    flood(senders, 30, 65_000)
    _ = tasks.sleep(50ms)
  }

  for edit trial in trials {
    check(trial.tester.read_report().size == 4 * 999 + 9999, "a report is as it was when it began")
    report = trial.tester.report()
    check(report.size == 14_002 and report[14_000].starts_with("discarded "), "the next is whole")
  }

  check_no_room(port)
}

fn main() {
  with_relay("16M", check_one_report)
  with_relay("32M", check_two_reports)
  with_relay("16M", port => check_every_limit(port, 1))
  with_relay("32M", port => check_every_limit(port, 2))
  with_relay("48M", port => check_every_limit(port, 3))
  with_relay("64M", port => check_every_limit(port, 4))
}
