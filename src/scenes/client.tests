// What scenes use to play testers and callers. A tester is known by its connection's name.
import server/scenarios { udp_connect_to, write_bytes, write_bytes_until }

// Sends a line on a tester's connection, and returns the reply.
pub fn command(tester: Str, line: Str) -> Text {
  write_bytes(tester, "{line}\n", 1s).bytes().utf8_lossy()
}

// Sends lines on a tester's connection, and waits for the last line of a report.
pub fn commands_and_report(tester: Str, lines: Str = "") -> Text {
  write_bytes_until(tester, "{lines}report\n", 1h, reply => reply.bytes().ends_with("end\n"))
    .bytes()
    .utf8_lossy()
}

pub fn report_lines(start: Str, tester: Str = "tester") -> List<Text> {
  command(tester, "report").lines().filter(line => line.starts_with(start)).map(line => "{line}")
}

pub fn counts_of_a(report: Str) -> List<Text> {
  report.lines()
    .filter(line => line.starts_with("caller a"))
    .map(line => "{line.cut_text(" probes=0 ").1 else line}")
}

// The N of a report's `discarded N`, which has to be just before `end`, and can't be 0.
pub fn discarded_in(report: Str) -> Int {
  lines = report.lines()
  count = lines[lines.size - 2].strip_prefix("discarded ")?.to_int() else 0
  expect report.count("discarded") == if count > 0 { 1 } else { 0 }
  count
}

pub fn open_trial(tester: Str, path: Str) -> (Caller, Caller) { open_with(tester, "open {path}") }

pub fn open_with(tester: Str, line: Str) -> (Caller, Caller) {
  reply = command(tester, line)
  ["opened", a, b] = reply.words().list()[..] else panic("the trial didn't open")
  (Caller { name: "{tester}-a", key: a }, Caller { name: "{tester}-b", key: b })
}

pub fn open_and_join(tester: Str, path: Str) -> (Caller, Caller) {
  (a, b) = open_trial(tester, path)
  a.join()
  b.join()
  (a, b)
}

// `name` is the caller's socket.
pub data Caller { name: Text, key: Text }

// Sends a datagram, unless it's empty, and returns the next one that arrives, or "".
pub fn Caller.exchange(self, datagram: Str) -> Text {
  write_bytes(@name, datagram, 100ms).bytes().utf8_lossy()
}

pub fn Caller.receive(self) -> Text { @exchange("") }

pub fn Caller.join(self) {
  udp_connect_to(@name, 8090)
  expect @exchange("join {@key}\n") == "joined\n"
}

pub fn Caller.has_trial(self) -> Bool {
  reply = @exchange("join {@key}\n")
  expect reply == "joined\n" or reply == "error unknown_key\n"
  reply == "joined\n"
}

pub fn Caller.send(self, id: Int, packet: Str) -> Text { @exchange("send {@key} {id}\n{packet}") }

pub fn Caller.probe(self, id: Int, size: Size) -> Text {
  @exchange("probe {@key} {id}\n{"x".repeat(size)}")
}

// Sends a packet that isn't rejected, and returns how many pieces it arrived in, if it did.
pub fn Caller.pass(self, to: Caller, size: Size) -> Int? {
  packet = "x".repeat(size)
  expect @send(1, packet) == ""
  datagram = to.receive()
  if datagram == "" { return none }
  (line, bytes) = datagram.cut('\n')
  expect bytes == packet
  line.strip_prefix("packet 1 ")?.to_int() else panic("not a packet")
}

// Sends packets without waiting for anything.
pub fn Caller.burst(self, count: Int, size: Size) {
  for id in 0..count {
    _ = write_bytes(@name, "send {@key} {id}\n{"x".repeat(size)}", 0s)
  }
}

pub fn Caller.settle(self, size: Size) {
  expect @exchange("final {@key} {size}\n") == "noted {size}\n"
}
