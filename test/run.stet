// Tries the built relay on real sockets: callers that search for the best size, and the largest
// packets, paths and reports.
import net
import tasks
import ./client { Caller, check, max_datagram_size, open_trial, with_relay }

// Packets stay in order and an empty one always fits, so if one that follows the probe arrives
// first, the probe was lost. That way nothing depends on a timer.
fn does_probe_arrive(from: Caller, to: Caller, size: Size) -> Bool {
  packet = Random.bytes(size)
  from.send("probe", 1, packet)
  from.send("send", 2)
  first = to.receive()
  if first == "packet 2 1\n" { return false }
  check(first == concat(["packet 1 1\n", packet]), "a probe arrives unchanged")
  check(to.receive() == "packet 2 1\n", "packets stay in order")
  true
}

fn search(from: Caller, to: Caller) -> Int {
  var fits = 0, too_large = 65_001
  while too_large - fits > 1 {
    size = (fits + too_large) / 2
    if does_probe_arrive(from, to, size) { fits = size } else { too_large = size }
  }

  from.send("final", fits)
  while from.receive().starts_with("too_big ") {}
  fits
}

fn check_searches(port: net.Port, limit: Int) {
  var (tester, a, b) = open_trial(port, "{limit + 100}+28x2:split {limit}+60:drop 9000:reject")
  check(search(a, b) == limit - 88 and search(b, a) == limit - 88, "both callers find the best")
  check(tester.command("path 65000:drop") == "ok", "the path changes")
  check(search(a, b) == 65_000, "a caller finds the largest size")
  report = tester.report()
  check(report.count(line => line.contains("verdict=exact")) == 3, "three searches are exact")
  check(report.count(line => line.contains("verdict=too_small")) == 1, "one caller is out of date")
}

// Every byte of the largest packet crosses each of 64 hops as a piece of its own.
fn check_most_pieces(port: net.Port) {
  var (tester, a, b) = open_trial(port, "65000+64999:split ".repeat(64))
  packet = Random.bytes(max_datagram_size - "send {a.key} 1\n".size)
  a.send("send", 1, packet)
  check(b.receive() == concat(["packet 1 {packet.size}\n", packet]), "the largest packet arrives")
  wasted = (packet.size - 1) * 64 * 64_999
  check(tester.report()[2].contains(" wasted={wasted} "), "its wrapping is counted")
}

// Each of 64 hops counts every byte of the largest packet as a piece, until the millionth is lost.
fn check_most_counted_pieces(port: net.Port) {
  var (tester, a, b) = open_trial(port, "1:split,loss=1/1000000 ".repeat(64))
  packet = Random.bytes(max_datagram_size - "send {a.key} 1\n".size)
  for _ in 0..999_999 / packet.size {
    a.send("send", 1, packet)
    check(b.receive() == concat(["packet 1 {packet.size}\n", packet]), "a packet is spared")
  }

  a.send("send", 1, packet)
  a.send("send", 2)
  check(b.receive() == "packet 2 1\n", "nothing of the unlucky packet arrives")
  line = tester.report()[2]
  check(line.contains(" wasted={packet.size} ") and line.ends_with(" unlucky=1"), "it's counted")
}

// Each hop has a byte less room than the last, so it cuts every part that the last one cut off.
fn check_most_aligned_cuts(port: net.Port) {
  path = List.filled_by(64, at => "{64 - at}:split,align={64 - at}").join(" ")
  var (tester, a, b) = open_trial(port, path)
  packet = Random.bytes(max_datagram_size - "send {a.key} 1\n".size)
  a.send("send", 1, packet)
  check(b.receive() == concat(["packet 1 {packet.size}\n", packet]), "it arrives in single bytes")
  check(tester.report()[2].contains(" split=1 "), "it's counted")
}

// Each hop's room is a byte short of two blocks, and the last part nearly fills it.
fn check_largest_blocks(port: net.Port) {
  var (tester, a, b) = open_trial(port, "65000+62953:split,align=1024 ".repeat(64))
  packet = Random.bytes(max_datagram_size - "send {a.key} 1\n".size)
  a.send("send", 1, packet)
  check(b.receive() == concat(["packet 1 63\n", packet]), "the largest packet arrives in blocks")
  check(tester.report()[2].contains(" wasted={62 * 64 * 62_953} "), "their wrapping is counted")
}

fn check_largest_report(port: net.Port, habit: Str) {
  path = "65000+10000x2:{habit} ".repeat(63) + "65000+10000:{habit}"
  var (tester, a, b) = open_trial(port, path)
  for _ in 1..1000 {
    check(tester.command("path {path}") == "ok", "the path changes")
  }

  for _ in 0..10_001 { check(does_probe_arrive(a, b, 100), "a small probe arrives") }
  report = tester.report()
  check(report.size == 4 * 1000 + 10_000 + 2, "the report has every path and 10,000 probes")
}

fn main() {
  with_relay("1G", port => {
    // More at once could overflow the relay's socket with large probes, and lose some for real.
    _ = tasks.map_index(50, max_tasks: 2, i => check_searches(port, 1400 + i))
    check_most_pieces(port)
    check_most_counted_pieces(port)
    check_most_aligned_cuts(port)
    check_largest_blocks(port)
    check_largest_report(port, "reject")
    check_largest_report(port, "reject,loss=100000/1000000,says=65535,firewall")
    check_largest_report(port, "split,loss=100000/1000000,says=65535,firewall,align=1024")
  })
}
