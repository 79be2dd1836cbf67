// Tries how a tester's connection and the built relay end, which only real sockets and processes
// show.
import exec
import net
import ./client { Trial, check, open_trial, relay_command, with_relay }

fn check_half_close(port: net.Port) {
  var Trial { tester, a, .. } = open_trial(port, "1500:drop")
  tester.say("path 576:reject\nreport")
  tester.stop_sending()
  check(tester.next_line() == "ok", "the path changes")
  report = tester.read_report()
  check(report.size == 9, "the report has two sections")
  check(report[0] == "path 1500:drop" and report[4] == "path 576:reject", "it has both paths")
  check(tester.is_disconnected(), "the connection then closes")
  check(Udp.write(a.socket, "join {a.key}") is :sent, "a caller asks to join")
  check(a.receive() == "error unknown_key\n", "the trial has ended")
}

fn exit_code(arguments: [Text]) -> Int { exec.run(relay_command(arguments), timeout: 30s).code() }

fn check_bad_starts(port: net.Port) {
  var Trial { tester, a, b } = open_trial(port, "1500:drop")
  check(exit_code([]) == 2, "it exits with 2 without --listen")
  check(exit_code(["--listen", "127.0.0.1:{port}"]) == 1, "it exits with 1 if its port is taken")
  a.send("send", 1)
  check(b.receive() == "packet 1 1\n", "the first relay still carries packets")
  check(tester.report()[2].contains(" packets=1 "), "it still reports")
}

fn main() {
  with_relay("1G", port => {
    check_half_close(port)
    check_bad_starts(port)
  })
}
