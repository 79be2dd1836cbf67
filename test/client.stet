// What the scripts use to play testers and callers, on real sockets.
import exec
import net
import settings
import streams
import tasks

pub const max_datagram_size = 65_507

pub type Tester { connection: net.Conn, lines: streams.LineReader }
pub data Caller { socket: net.Socket, key: Text }
pub data Trial { tester: Tester, a: Caller, b: Caller }

pub fn check(is_true: Bool, what: Str) {
  if not is_true { panic("failed: {what}") }
}

pub fn Tester.next_line(edit self) -> Text {
  check(tasks.limit_waits(2m, () => @connection.next_line(edit @lines)), "the tester gets a reply")
  @lines.line().utf8_lossy()
}

pub fn Tester.say(edit self, line: Str) { @connection.add("{line}\n") }

// Closes the connection's sending side.
pub fn Tester.stop_sending(self) { Net.shutdown(@connection) }

// Waits for the relay to close the connection, and returns false if it sends a line instead.
pub fn Tester.is_disconnected(edit self) -> Bool {
  not tasks.limit_waits(2m, () => @connection.next_line(edit @lines))
}

pub fn Tester.command(edit self, line: Str) -> Text {
  @say(line)
  @next_line()
}

pub fn Tester.change_path(edit self, path: Str) {
  check(@command("path {path}") == "ok", "the path changes")
}

// Returns its lines, with `end`.
pub fn Tester.read_report(edit self) -> List<Text> {
  var lines = List<Text>()
  while lines.last() != "end" { lines.push(@next_line()) }
  lines
}

pub fn Tester.report(edit self) -> List<Text> {
  @say("report")
  @read_report()
}

// Asks for a report again and again until it's canceled, with `ahead` requests on their way. It
// doesn't split them into lines, so that it can keep up with the relay.
pub fn Tester.keep_reporting(edit self, ahead: Size) {
  whole = (@report().join("\n") + "\n").into_bytes()
  requests = "report\n".repeat(ahead)
  replies = List.filled(ahead, whole).join([])
  loop {
    @connection.add(requests)
    var at = 0
    while at < replies.size {
      bytes = @connection.next() else panic("a tester was disconnected")
      check(replies[at..].starts_with(bytes), "every report is whole")
      at += bytes.size
    }
  }
}

pub fn Caller.send(self, verb: Str, number: Int, packet: [u8] = []) {
  datagram = concat(["{verb} {@key} {number}\n", packet])
  check(Udp.write(@socket, datagram) is :sent, "a datagram is sent")
}

pub fn Caller.receive_within(self, patience: Duration) -> List<u8>? {
  var bytes = List<u8>()
  received = tasks.limit_waits(patience, () => Udp.receive(@socket, edit bytes, max_datagram_size))
  if received is :ok(..) { bytes } else { none }
}

pub fn Caller.receive(self) -> List<u8> { @receive_within(30s) else panic("no datagram arrived") }

// A sender whose key is no trial's.
pub fn stranger(port: net.Port) -> Caller {
  :ok(socket) = Udp.connect("127.0.0.1", port) else panic("no socket")
  Caller { socket, key: "0".repeat(32) }
}

pub fn join(port: net.Port, key: Str) -> Caller {
  :ok(socket) = Udp.connect("127.0.0.1", port) else panic("no socket")
  check(Udp.write(socket, "join {key}") is :sent, "a caller asks to join")
  caller = Caller { socket, key }
  check(caller.receive() == "joined\n", "a caller joins")
  caller
}

pub fn open_trial(port: net.Port, path: Str) -> Trial {
  var tester = Tester {
    connection: net.connect("127.0.0.1", port),
    lines: streams.LineReader.new(8192),
  }

  reply = tester.command("open {path}")
  ["opened", a, b] = reply.words().list()[..] else panic("the trial didn't open")
  Trial { tester, a: join(port, a), b: join(port, b) }
}

pub fn hops(hop: Str, count: Size = 64) -> Text { List.filled(count, "{hop}").join(" ") }

// 64 hops with every quirk, which take over 4 KB of a report.
pub fn path_with_every_quirk() -> Text {
  hops("65000+1000:split,loss=1000000/1000000,says=65535,firewall,align=1024")
}

// Sends probes of 100 bytes, never more than a socket can hold. `hears` gets a datagram for each.
pub fn Caller.probe_many(self, count: Int, hears: Caller) {
  for start in 0..count by 50 {
    end = min(start + 50, count)
    for id in start..end { @send("probe", id, [0; 100]) }
    for _ in start..end { _ = hears.receive() }
  }
}

// Opens a trial that has had this path so many times.
pub fn open_long_trial(port: net.Port, paths: Int, path: Text = path_with_every_quirk()) -> Trial {
  var trial = open_trial(port, path)
  for _ in 1..paths { trial.tester.change_path(path) }
  trial
}

pub fn relay_command(arguments: [Text]) -> exec.Command {
  exec.any_program(Env.get("PROGRAM") else panic("PROGRAM isn't set"), arguments)
}

// Starts the built relay, and gives `work` its port. No task of the relay's may be stopped
// meanwhile.
pub fn with_relay<E>(memory: Setting, work: fn(net.Port) fails E) {
  port = settings.port("PORT") else panic("PORT isn't set")
  command = relay_command(["--listen", "127.0.0.1:{port}"])
  limit = exec.EnvVar { name: "STET_MEMORY", value: memory }
  :started(server) = exec.start(command, exec.Start {
    output: :pipe,
    error: :pipe,
    settings: [limit],
  }) else panic("the server didn't start")

  if Exec.stream(server, :output)?.next() is none { panic("the server didn't start") }
  log = Exec.stream(server, :error) else panic("the server has no log")
  _ = tasks.all(
    () => {
      work(port)
      check(exec.stop(server, :term, 10s) is :exited(0), "the server stops cleanly")
    },
    () => {
      while log.next() is some(bytes) {
        check(not bytes.contains("stopped") and not bytes.contains("lost"), bytes.utf8_lossy())
      }
    },
  )
}
