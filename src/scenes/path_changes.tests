// Changing a trial's path, at once by `path` or later by `after`.
import tasks
import server/scenarios
import ../main { with_server }
import ./client { command, open_and_join, open_trial }

with scenarios

test "a new path applies from the next packet, and a bad one changes nothing" {
  with_server(() => {
    (a, b) = open_and_join("tester", "5:reject")
    expect command("tester", "path 4:reject 0:drop").starts_with("error hop 2 isn't ")
    expect a.send(1, "hello") == "" and b.receive() == "packet 1 1\nhello"
    expect command("tester", "path 4:reject") == "ok\n"
    expect a.send(2, "hello") == "too_big 2 4 1\n"
    expect command("tester", "report").count("path ") == 2
  })
}

test "a packet that races a change is counted against the path that it took" {
  with_server(() => {
    (a, _) = open_and_join("tester", "3:reject")
    replies = simulate(only: [], () => tasks.map_index(2, i => {
      if i == 0 { a.probe(1, 5) } else { command("tester", "path 4:reject") }
    }))

    report = command("tester", "report")
    counted = report.lines()
      .filter(line => line.starts_with("caller a"))
      .map(line => line.contains("packets=1"))
    expect counted == [replies[0] == "too_big 1 3 1\n", replies[0] == "too_big 1 4 1\n"]
    expect counted.has(true)
  })
}

test "a planned path takes over after that many packets from either caller" {
  with_server(() => {
    (a, b) = open_and_join("tester", "9:split 3:reject")
    expect command("tester", "after 0 4:reject").starts_with("error the number of packets")
    expect command("tester", "after 2 4:reject") == "ok\n"
    expect a.probe(1, 5) == "too_big 1 3 2\n"
    b.settle(3)
    expect b.probe(2, 5) == "too_big 2 3 2\n"
    for id in 3..6 { expect a.probe(id, 5) == "too_big {id} 4 1\n" }
    expect command("tester", "report").count("path ") == 2
  })
}

test "a plan waits for all of its packets, however many" {
  with_server(() => {
    (a, _) = open_and_join("tester", "1:reject")
    packets = each(300, (1 << 16) + 1, (1 << 32) + 1, Int.max_value())
    expect command("tester", "after {packets} 2:reject") == "ok\n"
    for id in 0..300 { expect a.probe(id, 9) == "too_big {id} 1 1\n" }
    expect a.probe(300, 9) == "too_big 300 {if packets == 300 { 2 } else { 1 }} 1\n"
  })
}

test "a plan gives way to a later plan or change" {
  with_server(() => {
    (a, _) = open_and_join("tester", "1:reject")
    expect command("tester", "after 1 2:reject\nafter 2 3:reject") == "ok\nok\n"
    for id in 0..2 { expect a.probe(id, 9) == "too_big {id} 1 1\n" }
    expect a.probe(2, 9) == "too_big 2 3 1\n"
    expect command("tester", "after 1 4:reject\npath 5:reject") == "ok\nok\n"
    for id in 3..5 { expect a.probe(id, 9) == "too_big {id} 5 1\n" }
  })
}

const bad_count = "error the number of packets has to be from 1 to 9223372036854775807\n"

test "a bad count is refused with the range that's allowed, and changes nothing" {
  with_server(() => {
    (a, _) = open_and_join("tester", "1500:reject")
    expect command("tester", "after 1 1400:reject") == "ok\n"
    for count in ["0", "x", "9223372036854775808", "99999999999999999999"] {
      expect command("tester", "after {count} 1000:drop") == bad_count
    }

    expect a.probe(1, 1501) == "too_big 1 1500 1\n" and a.probe(2, 1501) == "too_big 2 1400 1\n"
    expect command("tester", "after 9223372036854775807 1000:drop") == "ok\n"
  })
}

// This takes the range from the refusal's own words, so they can't drift from what's accepted.
test "a count is refused just when it's outside the range that a refusal gives" (offset: i8) {
  with_server(() => {
    _ = open_trial("tester", "9:drop")
    refusal = command("tester", "after x 9:drop")
    bounds = refusal.words().filter_map(word => word.to_int())
    for edge in [0, i128(1) << 31, i128(1) << 32, i128(1) << 63, i128(1) << 64, i128(1) << 100] {
      count = edge + offset
      is_in_range = bounds[0] <= count and bounds[1..].all(most => count <= most)
      expect command("tester", "after {count} 9:drop") == if is_in_range { "ok\n" } else { refusal }
    }
  })
}

test "a trial has at most 1000 paths" {
  with_server(() => {
    _ = open_trial("tester", "5:drop")
    replies = command("tester", "path 4:drop\n".repeat(1000).trim())
    expect replies == "ok\n".repeat(999) + "error a trial has at most 1000 paths\n"
    expect command("tester", "after 1 4:drop") == "error a trial has at most 1000 paths\n"
  })
}

test "a plan can bring in the last path" {
  with_server(() => {
    (a, _) = open_and_join("tester", "5:drop")
    expect command("tester", "path 4:reject\n".repeat(998).trim()) == "ok\n".repeat(998)
    expect command("tester", "after 1 3:reject") == "ok\n"
    expect a.probe(1, 9) == "too_big 1 4 1\n" and a.probe(2, 9) == "too_big 2 3 1\n"
    expect command("tester", "path 2:drop") == "error a trial has at most 1000 paths\n"
  })
}
