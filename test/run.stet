// Tries the built relay on real sockets: callers that search for the best size, and the largest
// packets, paths and reports.
import net
import tasks
import ./client {
  Caller, Trial, check, hops, max_datagram_size, open_long_trial, open_trial, with_relay,
}

// The largest packet fills a datagram, after a line with a key of 32 characters.
const largest_size = max_datagram_size - "send  1\n".size - 32

// Packets stay in order and an empty one always fits, so if one that follows the probe arrives
// first, the probe was lost. That way nothing depends on a timer.
fn does_probe_arrive(from: Caller, to: Caller, size: Size) -> Bool {
  packet = Random.bytes(size)
  from.send("probe", 1, packet)
  from.send("send", 2)
  first = to.receive()
  if first == "packet 2 1\n" { return false }
  check(first == concat(["packet 1 1\n", packet]), "a probe arrives unchanged")
  check(to.receive() == "packet 2 1\n", "packets stay in order")
  true
}

fn search(from: Caller, to: Caller) -> Int {
  var fits = 0, too_large = 65_001
  while too_large - fits > 1 {
    size = (fits + too_large) / 2
    if does_probe_arrive(from, to, size) { fits = size } else { too_large = size }
  }

  from.send("final", fits)
  while from.receive().starts_with("too_big ") {}
  fits
}

fn check_searches(port: net.Port, limit: Int) {
  var Trial { tester, a, b } =
    open_trial(port, "{limit + 100}+28x2:split {limit}+60:drop 9000:reject")
  check(search(a, b) == limit - 88 and search(b, a) == limit - 88, "both callers find the best")
  tester.change_path("65000:drop")
  check(search(a, b) == 65_000, "a caller finds the largest size")
  report = tester.report()
  check(report.count(line => line.contains("verdict=exact")) == 3, "three searches are exact")
  check(report.count(line => line.contains("verdict=too_small")) == 1, "one caller is out of date")
}

// Sends the largest packet from a, and returns it.
fn send_largest(trial: Trial) -> List<u8> {
  packet = Random.bytes(largest_size)
  trial.a.send("send", 1, packet)
  packet
}

fn check_largest_arrives(trial: Trial, pieces: Int, what: Str) {
  packet = send_largest(trial)
  check(trial.b.receive() == concat(["packet 1 {pieces}\n", packet]), what)
}

fn line_of_a(edit trial: Trial) -> Text { trial.tester.report()[2] }

// Every byte of the largest packet crosses each of 64 hops as a piece of its own.
fn check_most_pieces(port: net.Port) {
  var trial = open_trial(port, hops("65000+64999:split"))
  check_largest_arrives(trial, pieces: largest_size, "the largest packet arrives")
  wasted = (largest_size - 1) * 64 * 64_999
  check(line_of_a(edit trial).contains(" wasted={wasted} "), "its wrapping is counted")
}

// Each of 64 hops counts every byte of the largest packet as a piece, until the millionth is lost.
fn check_most_counted_pieces(port: net.Port) {
  var trial = open_trial(port, hops("1:split,loss=1/1000000"))
  for _ in 0..999_999 / largest_size {
    check_largest_arrives(trial, pieces: largest_size, "a packet is spared")
  }

  _ = send_largest(trial)
  trial.a.send("send", 2)
  check(trial.b.receive() == "packet 2 1\n", "nothing of the unlucky packet arrives")
  line = line_of_a(edit trial)
  check(line.contains(" wasted={largest_size} ") and line.ends_with(" unlucky=1"), "it's counted")
}

// Each hop has a byte less room than the last, so it cuts every part that the last one cut off.
fn check_most_aligned_cuts(port: net.Port) {
  path = List.filled_by(64, at => "{64 - at}:split,align={64 - at}").join(" ")
  var trial = open_trial(port, path)
  check_largest_arrives(trial, pieces: largest_size, "it arrives in single bytes")
  check(line_of_a(edit trial).contains(" split=1 "), "it's counted")
}

// Each hop's room is a byte short of two blocks, and the last part nearly fills it.
fn check_largest_blocks(port: net.Port) {
  var trial = open_trial(port, hops("65000+62953:split,align=1024"))
  check_largest_arrives(trial, pieces: 63, "the largest packet arrives in blocks")
  check(line_of_a(edit trial).contains(" wasted={62 * 64 * 62_953} "), "their wrapping is counted")
}

fn check_largest_report(port: net.Port, habit: Str) {
  path = "65000+10000x2:{habit} ".repeat(63) + "65000+10000:{habit}"
  var trial = open_long_trial(port, 1000, path)
  for _ in 0..10_001 {
    check(does_probe_arrive(trial.a, trial.b, 100), "a small probe arrives")
  }

  report = trial.tester.report()
  check(report.size == 4 * 1000 + 10_000 + 2, "the report has every path and 10,000 probes")
}

fn main() {
  with_relay("1G", port => {
    // More at once could overflow the relay's socket with large probes, and lose some for real.
    _ = tasks.map_index(50, max_tasks: 2, i => check_searches(port, 1400 + i))
    check_most_pieces(port)
    check_most_counted_pieces(port)
    check_most_aligned_cuts(port)
    check_largest_blocks(port)
    check_largest_report(port, "reject")
    check_largest_report(port, "reject,loss=100000/1000000,says=65535,firewall")
    check_largest_report(port, "split,loss=100000/1000000,says=65535,firewall,align=1024")
  })
}
