// A tester's lines and mistakes, and how long its trial lasts.
import server/scenarios { checkpoint, close, send_sigterm, udp_connect_to, wait, write_bytes }
import ../main { with_server }
import ./client { command, open_and_join, open_trial, open_with, report_lines }

with scenarios

test "tabs, extra spaces, leading zeros and CR LF are read, and a path is written back plainly" {
  with_server(() => {
    (a, _) = open_with("tester", "open\t01500+0x1:drop  1400+020:reject,says=007\r")
    udp_connect_to(a.name, 8090)
    expect a.exchange("final\t{a.key}  01380\r\n") == "noted 1380\n"
    expect command("tester", "report")
      .starts_with("path 1500:drop 1400+20:reject,says=7\nbest 1380\n")
  })
}

test "each of a tester's mistakes is refused in its own words, and changes nothing" {
  usage = "expected: path HOP... | after PACKETS HOP... | report"
  mistakes: List<(Text, Text)> = [
    ("", usage),
    ("open 576:drop", usage),
    ("report now", usage),
    ("after", usage),
    ("path", "a path needs a hop"),
    ("after 5", "a path needs a hop"),
    ("path{" 9:drop".repeat(65)}", "a path has at most 64 hops"),
    ("path 9:drop 1500+20x2:drop", "hop 2's wrapping goes past the end of the path"),
    ("path 1500:drop,says=9", "hop 1 drops silently, so it can't have says"),
    ("path 1500:reject,align=8", "hop 1 doesn't split, so it can't have align"),
    ("path 27+20:split,align=8", "hop 1 has no room for one block of its align"),
  ]

  with_server(() => {
    _ = open_and_join("tester", "1500:drop")
    before = command("tester", "report")
    for (line, reason) in mistakes { expect command("tester", line) == "error {reason}\n" }
    expect command("tester", "report") == before
  })
}

test "a tester's mistake doesn't end its trial, and nor does a long silence" {
  with_server(() => {
    expect command("tester", "open 20+20:drop") == "error hop 1 has no room inside its wrapping\n"
    expect command("tester", "open 20:drop").starts_with("opened")
    expect command("tester", "reprot").starts_with("error expected: ")
    wait(1h)
    expect command("tester", "report").starts_with("path 20:drop\n")
  })
}

test "a line may have 8192 bytes, and one more ends the trial" {
  with_server(() => {
    (a, _) = open_and_join("tester", "20:drop")
    expect command("tester", "path 10:drop".pad_end(8192)) == "ok\n"
    expect command("tester", "path 10:drop".pad_end(8193)) == "error the line is too long\n"
    expect not a.has_trial()
  })
}

test "a line has room for the longest path, with every quirk" {
  quirks = "loss=1000000/1000000,says=65535,firewall"
  hop = each("reject,{quirks}", "split,{quirks},align=1024")
  path = "65000+10000x2:{hop} ".repeat(63) + "65000+10000:{hop}"
  with_server(() => {
    _ = open_trial("tester", path)
    expect command("tester", "after {Int.max_value()} {path}") == "ok\n"
    expect report_lines("path") == ["path {path}"]
  })
}

test "a trial opens with 64 hops that have every quirk, and a line can still be too long" {
  hop = "65000+1000:split,loss=1000000/1000000,says=65535,firewall,align=1024"
  with_server(() => {
    _ = open_trial("tester", List.filled(64, hop).join(" "))
    expect report_lines("best") == ["best 64000"]
    expect command("tester", "x".repeat(8193)) == "error the line is too long\n"
  })
}

test "a client that isn't a tester is disconnected" {
  with_server(() => {
    reply = write_bytes("stranger", "hello\nopen 20:drop\n", 1s)
    expect reply.bytes() == "error begin with: open HOP...\n" and reply.is_closed()
    expect command("chatty", "open {"9".repeat(9000)}") == "error the line is too long\n"
  })
}

test "a trial's keys stop working when its tester leaves, and other trials go on" {
  with_server(() => {
    (a, b) = open_and_join("leaver", "20:drop")
    (c, d) = open_and_join("stayer", "20:drop")
    close("leaver")
    wait(1s)
    expect a.send(1, "hello") == "error unknown_key\n"
    expect b.send(1, "hello") == "error unknown_key\n"
    expect c.send(1, "hello") == "" and d.receive() == "packet 1 1\nhello"
  })
}

test "a trial ends after 24 hours of its tester's silence, even if its callers are busy" {
  with_server(() => {
    (a, _) = open_and_join("tester", "20:drop")
    wait(23h)
    expect command("tester", "path 10:drop") == "ok\n"
    wait(24h - 1m)
    expect a.has_trial()
    wait(2m)
    expect not a.has_trial()
    expect write_bytes("tester", "", 1s).is_closed()
  })
}

test "a trial ends if its tester stops for a minute in the middle of a line" {
  with_server(() => {
    (a, _) = open_and_join("tester", "20:drop")
    _ = write_bytes("tester", "rep", 1s)
    wait(55s)
    expect a.has_trial()
    wait(10s)
    expect not a.has_trial()
  })
}

test "a shutdown doesn't wait for an open trial" {
  with_server(() => {
    expect command("tester", "open 20:drop").starts_with("opened")
    since = checkpoint()
    send_sigterm()
    expect since.exit_codes() == [0] and checkpoint().at - since.at < 1000
  })
}
