// Tries the built relay with as little memory as its testers are promised.
import net
import tasks
import ./client { check, hops, open_long_trial, with_relay }

fn check_one_report(port: net.Port) {
  var (tester, a, b) = open_long_trial(port, 999)
  check(tester.command("path 1500:drop") == "ok", "the path changes")
  a.probe_many(10_000, hears: b)
  check(tester.report().size == 14_001, "the report is whole")
  a.send("send", 1)
  check(b.receive() == "packet 1 1\n", "the trial carries on")
}

fn check_two_reports(port: net.Port) {
  var trials = List.filled_by(2, _ => open_long_trial(port, 999))
  for edit trial in trials {
    check(trial.0.command("path {hops("1:split")}") == "ok", "the path changes")
    trial.1.probe_many(10_000, hears: trial.1)
  }

  trials[0].0.say("report")
  for id in 0..100 {
    trials[0].1.send("send", id, [0; 65_000])
    _ = tasks.sleep(500us)
  }

  check(trials[1].0.report().size == 14_001, "a report is whole beside a busy trial")
  check(trials[0].0.read_report().size == 14_001, "a report that's read late is whole")
}

fn main() {
  with_relay("16M", check_one_report)
  with_relay("32M", check_two_reports)
}
