// What callers send and get back, and that trials keep to themselves.
import tasks
import server/scenarios { write_bytes }
import ../main { with_server }
import ./client { Caller, command, open_and_join, open_trial }

with scenarios

test "callers exchange packets, which arrive whole however they were split" {
  with_server(() => {
    (a, b) = open_and_join("tester", "14+4:split 6:split")
    expect a.send(1, "small packets\nwork") == ""
    expect b.receive() == "packet 1 4\nsmall packets\nwork"
    expect b.send(2, "small packets\nwork") == ""
    expect a.receive() == "packet 2 3\nsmall packets\nwork"
    expect b.send(3, "") == ""
    expect a.receive() == "packet 3 1\n"
  })
}

test "a rejecting hop tells the sender its room, and a dropping hop tells nobody" {
  with_server(() => {
    (a, b) = open_and_join("tester", "1500+28:split 1400+60:drop 1400:reject")
    expect a.probe(1, 1473) == "too_big 1 1472 1\n"
    expect a.probe(2, 1472) == ""
    expect b.probe(3, 1472) == "too_big 3 1400 3\n"
    expect b.probe(4, 1341) == ""
    expect a.receive() == "" and b.receive() == ""
    expect a.probe(5, 1340) == ""
    expect b.receive() == "packet 5 1\n{"x".repeat(1340)}"
  })
}

test "packets follow a caller to its new address" {
  with_server(() => {
    (a, b) = open_and_join("tester", "20:drop")
    moved = Caller { ..b, name: "moved" }
    moved.join()
    expect a.send(1, "hello") == ""
    expect moved.receive() == "packet 1 1\nhello" and b.receive() == ""
  })
}

test "a caller is told why its request can't be carried out" {
  with_server(() => {
    (a, _) = open_trial("tester", "20:drop")
    a.join()
    expect a.send(1, "anyone?") == "error no_partner\n"
    expect a.exchange("send {a.key} one\n") == "error bad_request\n"
    expect a.exchange("join {"0".repeat(32)}\n") == "error unknown_key\n"
    expect a.exchange("error unknown_key\n") == ""
    expect not command("tester", "report").contains("packets=1")
  })
}

test "a caller that leaves out the newline before its packet is told, whatever the bytes" {
  with_server(() => {
    (a, _) = open_and_join("tester", "20:drop")
    byte: u8 = each('x', 0xff)
    datagram = concat(["probe {a.key} 1", [byte, byte]])
    expect write_bytes(a.name, datagram, 100ms).bytes() == "error bad_request\n"
  })
}

test "trials that run at once keep their own paths and packets" {
  with_server(() => {
    simulate(only: [], () => {
      _ = tasks.map_index(3, i => {
        (a, b) = open_and_join("tester-{i}", "{i + 1}:split")
        expect a.send(i, "from {i}") == ""
        expect b.receive() == "packet {i} {6 / (i + 1)}\nfrom {i}"
        expect a.receive() == "" and b.receive() == ""
      })
    })
  })
}

test "callers that send at once each have every packet counted" {
  with_server(() => {
    (a, b) = open_and_join("tester", "10:drop")
    callers = [a, b]
    simulate(only: [], () => {
      _ = tasks.map_index(2, i => {
        for id in 0..3 { expect callers[i].probe(id, 11 + i) == "" }
        callers[i].settle(10 + i)
      })
    })

    report = command("tester", "report")
    expect report.contains("caller a final=10 verdict=exact probes=3 wasted=33 packets=3 ")
    expect report.contains("caller b final=11 verdict=too_large by=1 probes=3 wasted=36 packets=3 ")
  })
}

test "each tester's report has its own path and best size" {
  zeros = "probes=0 wasted=0 packets=0 unsplit=0 split=0 rejected=0 dropped=0"
  idle = ["a", "b"].map(side => "caller {side} final=none verdict=undecided {zeros}\n").join("")
  with_server(() => {
    expect command("one", "open 1500+28:split 1400+60:drop").starts_with("opened ")
    expect command("two", "open 576:reject").starts_with("opened ")
    expect command("one", "report") == "path 1500+28:split 1400+60:drop\nbest 1340\n{idle}end\n"
    expect command("two", "report") == "path 576:reject\nbest 576\n{idle}end\n"
  })
}
