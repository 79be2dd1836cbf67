// These tests run the real main on a simulated network and clock.
import tasks
import server/scenarios { checkpoint, close, send_sigterm, udp_connect_to, wait, write_bytes }

with scenarios

fn with_server(scenario: fn()) {
  scenarios.run(main, settings: ["--listen", "127.0.0.1:8090"], scenario)
}

// Sends a line on a tester's connection, and returns the reply.
fn command(tester: Str, line: Str) -> Text {
  write_bytes(tester, "{line}\n", 1s).bytes().utf8_lossy()
}

// `name` is the caller's socket.
data Caller { name: Text, key: Text }

// Sends a datagram, unless it's empty, and returns the next one that arrives, or "".
fn Caller.exchange(self, datagram: Str) -> Text {
  write_bytes(@name, datagram, 100ms).bytes().utf8_lossy()
}

fn Caller.receive(self) -> Text { @exchange("") }

fn Caller.join(self) {
  udp_connect_to(@name, 8090)
  expect @exchange("join {@key}\n") == "joined\n"
}

fn Caller.send(self, id: Int, packet: Str) -> Text { @exchange("send {@key} {id}\n{packet}") }

fn Caller.probe(self, id: Int, size: Size) -> Text {
  @exchange("probe {@key} {id}\n{"x".repeat(size)}")
}

fn Caller.settle(self, size: Size) {
  expect @exchange("final {@key} {size}\n") == "noted {size}\n"
}

fn open_trial(tester: Str, path: Str) -> (Caller, Caller) {
  reply = command(tester, "open {path}")
  ["opened", a, b] = reply.words().list()[..] else panic("the trial didn't open")
  (Caller { name: "{tester}-a", key: a }, Caller { name: "{tester}-b", key: b })
}

fn open_and_join(tester: Str, path: Str) -> (Caller, Caller) {
  (a, b) = open_trial(tester, path)
  a.join()
  b.join()
  (a, b)
}

test "callers exchange packets, which arrive whole however they were split" {
  with_server(() => {
    (a, b) = open_and_join("tester", "14+4:split 6:split")
    expect a.send(1, "small packets\nwork") == ""
    expect b.receive() == "packet 1 4\nsmall packets\nwork"
    expect b.send(2, "small packets\nwork") == ""
    expect a.receive() == "packet 2 3\nsmall packets\nwork"
    expect b.send(3, "") == ""
    expect a.receive() == "packet 3 1\n"
  })
}

test "a rejecting hop tells the sender its room, and a dropping hop tells nobody" {
  with_server(() => {
    (a, b) = open_and_join("tester", "1500+28:split 1400+60:drop 1400:reject")
    expect a.probe(1, 1473) == "too_big 1 1472 1\n"
    expect a.probe(2, 1472) == ""
    expect b.probe(3, 1472) == "too_big 3 1400 3\n"
    expect b.probe(4, 1341) == ""
    expect a.receive() == "" and b.receive() == ""
    expect a.probe(5, 1340) == ""
    expect b.receive() == "packet 5 1\n{"x".repeat(1340)}"
  })
}

test "a caller is told why its request can't be carried out" {
  with_server(() => {
    (a, _) = open_trial("tester", "20:drop")
    a.join()
    expect a.send(1, "anyone?") == "error no_partner\n"
    expect a.exchange("send {a.key} one\n") == "error bad_request\n"
    expect a.exchange("join {"0".repeat(32)}\n") == "error unknown_key\n"
    expect a.exchange("error unknown_key\n") == ""
    expect not command("tester", "report").contains("packets=1")
  })
}

test "packets follow a caller to its new address" {
  with_server(() => {
    (a, b) = open_and_join("tester", "20:drop")
    moved = Caller { ..b, name: "moved" }
    moved.join()
    expect a.send(1, "hello") == ""
    expect moved.receive() == "packet 1 1\nhello" and b.receive() == ""
  })
}

test "a trial's keys stop working when its tester leaves, and other trials go on" {
  with_server(() => {
    (a, b) = open_and_join("leaver", "20:drop")
    (c, d) = open_and_join("stayer", "20:drop")
    close("leaver")
    wait(1s)
    expect a.send(1, "hello") == "error unknown_key\n"
    expect b.send(1, "hello") == "error unknown_key\n"
    expect c.send(1, "hello") == "" and d.receive() == "packet 1 1\nhello"
  })
}

test "trials that run at once keep their own paths and packets" {
  with_server(() => {
    simulate(only: [], () => {
      _ = tasks.map_index(3, i => {
        (a, b) = open_and_join("tester-{i}", "{i + 1}:split")
        expect a.send(i, "from {i}") == ""
        expect b.receive() == "packet {i} {6 / (i + 1)}\nfrom {i}"
        expect a.receive() == "" and b.receive() == ""
      })
    })
  })
}

test "callers that send at once each have every packet counted" {
  with_server(() => {
    (a, b) = open_and_join("tester", "10:drop")
    callers = [a, b]
    simulate(only: [], () => {
      _ = tasks.map_index(2, i => {
        for id in 0..3 { expect callers[i].probe(id, 11 + i) == "" }
        callers[i].settle(10 + i)
      })
    })

    report = command("tester", "report")
    expect report.contains("caller a final=10 verdict=exact probes=3 wasted=33 packets=3 ")
    expect report.contains("caller b final=11 verdict=too_large by=1 probes=3 wasted=36 packets=3 ")
  })
}

test "a new path applies from the next packet, and a bad one changes nothing" {
  with_server(() => {
    (a, b) = open_and_join("tester", "5:reject")
    expect command("tester", "path 4:reject 0:drop").starts_with("error hop 2 isn't ")
    expect a.send(1, "hello") == "" and b.receive() == "packet 1 1\nhello"
    expect command("tester", "path 4:reject") == "ok\n"
    expect a.send(2, "hello") == "too_big 2 4 1\n"
    expect command("tester", "report").count("path ") == 2
  })
}

test "a packet that races a change is counted against the path that it took" {
  with_server(() => {
    (a, _) = open_and_join("tester", "3:reject")
    replies = simulate(only: [], () => tasks.map_index(2, i => {
      if i == 0 { a.probe(1, 5) } else { command("tester", "path 4:reject") }
    }))

    report = command("tester", "report")
    counted = report.lines()
      .filter(line => line.starts_with("caller a"))
      .map(line => line.contains("packets=1"))
    expect counted == [replies[0] == "too_big 1 3 1\n", replies[0] == "too_big 1 4 1\n"]
    expect counted.has(true)
  })
}

test "a planned path takes over after that many packets from either caller" {
  with_server(() => {
    (a, b) = open_and_join("tester", "9:split 3:reject")
    expect command("tester", "after 0 4:reject").starts_with("error the number of packets")
    expect command("tester", "after 2 4:reject") == "ok\n"
    expect a.probe(1, 5) == "too_big 1 3 2\n"
    b.settle(3)
    expect b.probe(2, 5) == "too_big 2 3 2\n"
    for id in 3..6 { expect a.probe(id, 5) == "too_big {id} 4 1\n" }
    expect command("tester", "report").count("path ") == 2
  })
}

test "a plan gives way to a later plan or change" {
  with_server(() => {
    (a, _) = open_and_join("tester", "1:reject")
    expect command("tester", "after 1 2:reject\nafter 2 3:reject") == "ok\nok\n"
    for id in 0..2 { expect a.probe(id, 9) == "too_big {id} 1 1\n" }
    expect a.probe(2, 9) == "too_big 2 3 1\n"
    expect command("tester", "after 1 4:reject\npath 5:reject") == "ok\nok\n"
    for id in 3..5 { expect a.probe(id, 9) == "too_big {id} 5 1\n" }
  })
}

test "a trial has at most 1000 paths" {
  with_server(() => {
    _ = open_trial("tester", "5:drop")
    replies = command("tester", "path 4:drop\n".repeat(1000).trim())
    expect replies == "ok\n".repeat(999) + "error a trial has at most 1000 paths\n"
    expect command("tester", "after 1 4:drop") == "error a trial has at most 1000 paths\n"
  })
}

test "each tester's report has its own path and best size" {
  zeros = "probes=0 wasted=0 packets=0 unsplit=0 split=0 rejected=0 dropped=0"
  idle = ["a", "b"].map(side => "caller {side} final=none verdict=undecided {zeros}\n").join("")
  with_server(() => {
    expect command("one", "open 1500+28:split 1400+60:drop").starts_with("opened ")
    expect command("two", "open 576:reject").starts_with("opened ")
    expect command("one", "report") == "path 1500+28:split 1400+60:drop\nbest 1340\n{idle}end\n"
    expect command("two", "report") == "path 576:reject\nbest 576\n{idle}end\n"
  })
}

test "a tester's mistake doesn't end its trial, and nor does a long silence" {
  with_server(() => {
    expect command("tester", "open 20+20:drop") == "error hop 1 has no room inside its wrapping\n"
    expect command("tester", "open 20:drop").starts_with("opened")
    expect command("tester", "reprot").starts_with("error expected: ")
    wait(1h)
    expect command("tester", "report").starts_with("path 20:drop\n")
  })
}

test "a client that isn't a tester is disconnected" {
  with_server(() => {
    reply = write_bytes("stranger", "hello\nopen 20:drop\n", 1s)
    expect reply.bytes() == "error begin with: open HOP...\n" and reply.is_closed()
    expect command("chatty", "open {"9".repeat(5000)}") == "error the line is too long\n"
  })
}

test "a shutdown doesn't wait for an open trial" {
  with_server(() => {
    expect command("tester", "open 20:drop").starts_with("opened")
    since = checkpoint()
    send_sigterm()
    expect since.exit_codes() == [0] and checkpoint().at - since.at < 1000
  })
}
