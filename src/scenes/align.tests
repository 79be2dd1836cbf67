// Where a hop with `align` cuts, and what follows from that.
import server/scenarios
import ../main { with_server }
import ./client { open_and_join, report_lines }

with scenarios

test "an aligned hop's last part may fill its room, and the pieces that it makes are counted" {
  with_server(() => {
    (a, b) = open_and_join("tester", "576+20:split,align=8")
    expect a.pass(b, 556) == 1 and a.pass(b, 1108) == 2 and a.pass(b, 1109) == 3
    expect report_lines("caller a")[0]
      .ends_with(" wasted=60 packets=3 unsplit=1 split=2 rejected=0 dropped=0 unheard=0 unlucky=0")
  })
}

test "after an aligned hop, a packet can be dropped though a larger one arrives" {
  with_server(() => {
    (a, b) = open_and_join("tester", "576+20:split,align=8 572+20:drop")
    expect a.pass(b, 1104) == 2 and a.pass(b, 1105) is none and a.pass(b, 1109) == 3
    expect report_lines("best") == ["best 552"]
    expect report_lines("caller a")[0].ends_with(
      " wasted=1225 packets=3 unsplit=0 split=2 rejected=0 dropped=1 unheard=0 unlucky=0"
    )
  })
}

test "align rounds neither a rejection's room nor the best size" {
  with_server(() => {
    (a, b) = open_and_join("tester", "576+20:split,align=8")
    expect a.probe(1, 557) == "too_big 1 556 1\n"
    expect a.probe(2, 556) == "" and b.receive() == "packet 2 1\n{"x".repeat(556)}"
    a.settle(556)
    expect report_lines("best") == ["best 556"]
    expect report_lines("caller a")[0].starts_with("caller a final=556 verdict=exact ")
  })
}

test "an aligned hop cuts each piece from its own front, in both directions" {
  with_server(() => {
    (a, b) = open_and_join("tester", "1001:split 500:split,align=8")
    expect a.pass(b, 1990) == 5 and b.pass(a, 1990) == 5
  })
}

test "a loss counts the pieces that an aligned hop really makes" {
  with_server(() => {
    (a, b) = open_and_join("tester", "576+20:split,align=8,loss=1/3")
    expect a.pass(b, 1109) is none and a.pass(b, 1108) == 2
    expect report_lines("path") == ["path 576+20:split,loss=1/3,align=8"]
    expect report_lines("caller a")[0].ends_with(
      " wasted=1129 packets=2 unsplit=0 split=1 rejected=0 dropped=0 unheard=0 unlucky=1"
    )
  })
}

test "align=1 cuts at any byte, but is a quirk in the report" {
  with_server(() => {
    (a, b) = open_and_join("tester", "576+20:split,align=1")
    expect a.pass(b, 1112) == 2 and a.pass(b, 1113) == 3
    expect report_lines("path") == ["path 576+20:split,align=1"]
    expect report_lines("caller b")[0].ends_with(" dropped=0 unheard=0 unlucky=0")
  })
}
