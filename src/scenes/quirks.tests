// How quirks are written, and what `says` and `firewall` do. `loss` and `align` have their own
// files.
import server/scenarios
import ../main { with_server }
import ./client { command, open_and_join, report_lines }

with scenarios

test "quirks are reported in one order" {
  with_server(() => {
    _ = open_and_join("tester", "1500:split,firewall,says=0,loss=1/1")
    expect command("tester", "report")
      .starts_with("path 1500:split,loss=1/1,says=0,firewall\nbest 1500\n")
  })
}

test "a bad quirk is refused with its hop's number, and changes nothing" {
  path = each("1500:split", "1500:split,firewall,says=0,loss=1/1")
  with_server(() => {
    _ = open_and_join("tester", path)
    before = command("tester", "report")
    for hop in [
      "1500:drop,says=1400",
      "1500:split,loss=0/5",
      "1500:split,loss=6/5",
      "1500:split,loss=1/1000001",
      "1500:split,says=65536",
      "1500:split,firewall,firewall",
      "1500:split,slow",
      "1500:split,",
      "1500:drop,align=8",
      "1500:reject,align=8",
      "1500:split,align=0",
      "1500:split,align=1025",
      "1500:split,align",
      "1500:split,align=8,align=8",
      "27+20:split,align=8",
    ] {
      expect command("tester", "path 1500:split {hop}").starts_with("error hop 2 ")
      expect command("tester", "after 1 1500:split {hop}").starts_with("error hop 2 ")
      expect command("other", "open 1500:split {hop}").starts_with("error hop 2 ")
    }

    expect command("tester", "report") == before
  })
}

test "a caller that believes a lying hop settles on too large a size" {
  with_server(() => {
    (a, b) = open_and_join("tester", "1500:split 1400+32:reject,says=1500")
    expect a.probe(1, 1400) == "too_big 1 1500 2\n"
    expect a.probe(2, 1368) == "" and b.receive() == "packet 2 1\n{"x".repeat(1368)}"
    a.settle(1500)
    expect report_lines("best") == ["best 1368"]
    expect report_lines("caller a") == [
      "caller a final=1500 verdict=too_large by=132 probes=2 wasted=1400 packets=2 unsplit=1 split=0 rejected=1 dropped=0 unheard=0 unlucky=0",
    ]
  })
}

test "a rejection from beyond a firewall reaches nobody" {
  with_server(() => {
    (a, b) = open_and_join("tester", "1500:split,firewall 1500:split,firewall 1400:reject")
    expect a.probe(1, 1450) == "" and b.receive() == ""
    expect a.probe(2, 1501) == "too_big 2 1500 1\n"
    expect b.probe(3, 1450) == "too_big 3 1400 3\n"
    expect report_lines("probe") == [
      "probe a 1450 unheard hop=3 firewall=2",
      "probe a 1501 rejected hop=1",
      "probe b 1450 rejected hop=3",
    ]
    expect report_lines("caller a")[0].ends_with(
      " wasted=2951 packets=2 unsplit=0 split=0 rejected=1 dropped=0 unheard=1 unlucky=0"
    )
  })
}
