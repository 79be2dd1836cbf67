// Light packets, costly packets and commands keep their order, however far behind the relay is.
import random
import tasks
import server/scenarios { close, wait, write_bytes }
import ../main { with_server, with_slow_server }
import ./client {
  command, commands_and_report, counts_of_a, discarded_in, open_and_join, open_trial, report_lines,
}

with scenarios

test "neither a change of path nor a report overtakes the packets that were sent before it" {
  with_slow_server("packet ", () => {
    (a, _) = open_and_join("tester", "1:split ".repeat(64))
    a.burst(20, each(50, 2000))  // The larger ones count as costly.
    change = each("", "path 1000:drop\n")
    report = commands_and_report("tester", change)
    counts = counts_of_a(report)
    expect counts[0] == "wasted=0 packets=20 unsplit=0 split=20 rejected=0 dropped=0"
    expect counts.size == 1 + change.count("path")
    expect counts[1..].all(later => later.contains(" packets=0 "))
    expect not report.contains("discarded")
  })
}

test "a plan doesn't count the packets that were sent before it" {
  with_slow_server("packet ", () => {
    (a, _) = open_and_join("tester", "1500:drop")
    a.burst(200, 1400)
    expect write_bytes("tester", "after 1 1000:drop\n", 1h).bytes() == "ok\n"
    a.burst(2, 1400)
    expect counts_of_a(commands_and_report("tester")) == [
      "wasted=0 packets=201 unsplit=201 split=0 rejected=0 dropped=0",
      "wasted=1400 packets=1 unsplit=0 split=0 rejected=0 dropped=1",
    ]
  })
}

test "light and costly packets of several trials keep their order, and their turns to be lost" {
  with_slow_server("packet ", () => {
    testers = ["one", "two", "three"]
    sizes = [300, 1, 200, 250, 2, 0, 248, 400]
    pairs =
      testers.map(tester => open_and_join(tester, "{"1:split ".repeat(63)}1:split,loss=1/1002"))
    simulate(only: [], () => {
      _ = tasks.map_index(testers.size, i => {
        (a, b) = pairs[i]
        for id, size in sizes {
          _ = write_bytes(a.name, "send {a.key} {id}\n{"x".repeat(size)}", 0s)
        }

        counts = counts_of_a(commands_and_report(testers[i]))
        expect counts[0].starts_with("wasted=248 packets=8 unsplit=2 split=5 ")
        for id, size in sizes {
          if size != 248 {
            expect b.receive() == "packet {id} {max(size, 1)}\n{"x".repeat(size)}"
          }
        }
      })
    })
  })
}

test "a packet that's just costly stays in order between light ones" {
  with_server(() => {
    (a, b) = open_and_join("tester", "{"1:split ".repeat(63)}2+1:split")
    packets = [64, 65, 1].map(size => random.new(size).bytes(size))
    for id, packet in packets {
      _ = write_bytes(b.name, concat(["send {b.key} {id}\n", packet]), 0s)
    }

    for id, packet in packets {
      expect write_bytes(a.name, "", 1s).bytes() == concat(["packet {id} {packet.size}\n", packet])
    }

    expect report_lines("caller b")[0]
      .ends_with(" wasted=127 packets=3 unsplit=1 split=2 rejected=0 dropped=0")
  })
}

test "a costly packet with nobody to go to is refused, and counts for nothing" {
  with_server(() => {
    (a, _) = open_trial("tester", "1:split ".repeat(64))
    a.join()
    expect command("tester", "after 1 1000:drop") == "ok\n"
    expect a.send(1, "x".repeat(65_000)) == "error no_partner\n"
    report = command("tester", "report")
    expect counts_of_a(report) == ["wasted=0 packets=0 unsplit=0 split=0 rejected=0 dropped=0"]
    expect discarded_in(report) == 0
  })
}

test "a costly packet that's waiting when its tester leaves is refused once, and others' arrive" {
  with_slow_server("packet ", () => {
    path = "1:split ".repeat(64)
    others = ["one", "two"].map(tester => open_and_join(tester, path))
    (a, b) = open_and_join("leaver", path)
    for (sender, _) in others { sender.burst(1, 2000) }
    a.burst(1, 2000)
    wait(100ms)
    close("leaver")
    expect a.receive() == "error unknown_key\n"
    wait(5s)
    expect a.receive() == "" and b.receive() == ""
    for (_, receiver) in others {
      expect receiver.receive() == "packet 0 2000\n{"x".repeat(2000)}"
    }
  })
}
