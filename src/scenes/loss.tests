// Which pieces a hop's `loss` counts and takes.
import tasks
import server/scenarios
import ../main { with_server }
import ../transit { Side }
import ./client { command, open_and_join, open_trial, report_lines }

with scenarios

test "a loss counts each direction on its own, with empty packets and without dropped ones" {
  with_server(() => {
    (a, b) = open_and_join("tester", "1500:drop,loss=2/4")
    expect a.pass(b, 100) == 1 and a.pass(b, 1501) is none
    expect b.pass(a, 100) == 1 and a.pass(b, 0) == 1
    expect a.probe(1, 100) == "" and b.receive() == ""
    expect a.pass(b, 100) is none and a.pass(b, 100) == 1
    expect report_lines("probe") == ["probe a 100 unlucky hop=1"]
    expect report_lines("caller a")[0].ends_with(
      " probes=1 wasted=1501 packets=6 unsplit=3 split=0 rejected=0 dropped=1 unheard=0 unlucky=2"
    )
  })
}

test "nothing of a split packet arrives if a loss takes one of its pieces" {
  with_server(() => {
    (a, b) = open_and_join("tester", "520+20:split,loss=1/4")
    expect a.pass(b, 1200) == 3 and a.pass(b, 1200) is none
    expect a.pass(b, 500) == 1 and a.pass(b, 500) is none
    expect report_lines("caller a")[0].ends_with(
      " wasted=1240 packets=4 unsplit=1 split=1 rejected=0 dropped=0 unheard=0 unlucky=2"
    )
  })
}

test "a piece that a loss spares can be rejected, and one that it takes can't" {
  with_server(() => {
    (a, b) = open_and_join("tester", "1000:split,loss=1/2 900:reject")
    expect a.send(1, "x".repeat(1800)) == "too_big 1 900 2\n"
    expect a.probe(2, 950) == "too_big 2 900 2\n"
    expect a.probe(3, 950) == "" and b.receive() == ""
    expect report_lines("probe") == ["probe a 950 rejected hop=2", "probe a 950 unlucky hop=1"]
    expect report_lines("caller a")[0].ends_with(
      " wasted=3700 packets=3 unsplit=0 split=0 rejected=2 dropped=0 unheard=0 unlucky=1"
    )
  })
}

test "a loss counts the tail of a packet that's already dropped" {
  with_server(() => {
    (a, b) = open_and_join("tester", "1000:split 900:drop 1500:split,loss=1/2")
    expect a.pass(b, 1100) is none
    expect a.probe(1, 10) == "" and b.receive() == ""
    expect report_lines("probe") == ["probe a 10 unlucky hop=3"]
    expect report_lines("caller a")[0].ends_with(
      " wasted=1100 packets=2 unsplit=0 split=0 rejected=0 dropped=1 unheard=0 unlucky=1"
    )
  })
}

test "a change of path starts a loss from zero, and only a section with quirks counts them" {
  with_server(() => {
    (a, b) = open_and_join("tester", "1500:drop,loss=1/2")
    expect command("tester", "after 1 1500:drop,loss=1/2") == "ok\n"
    expect a.pass(b, 10) == 1 and a.pass(b, 10) == 1 and a.pass(b, 10) is none
    expect command("tester", "path 1500:drop") == "ok\n"
    lines = report_lines("caller a")
    expect lines.size == 3
    expect lines[0].ends_with(" unheard=0 unlucky=0")
    expect lines[1].ends_with(" unheard=0 unlucky=1")
    expect lines[2].ends_with(" rejected=0 dropped=0")
  })
}

test "a loss's count isn't moved by a refusal, a final size, a report or a plan that's waiting" {
  with_server(() => {
    (a, b) = open_trial("tester", "9:drop,loss=1/2")
    a.join()
    expect a.send(1, "early") == "error no_partner\n"
    b.join()
    expect a.pass(b, 5) == 1
    a.settle(9)
    expect command("tester", "path 9:drop,slow").starts_with("error ")
    expect command("tester", "after 1 9:drop") == "ok\n"
    expect report_lines("path").size == 1
    expect a.pass(b, 5) is none
    expect report_lines("path").size == 2
  })
}

test "callers and trials that send at once each lose just their own share" {
  with_server(() => {
    testers = ["one", "two"]
    pairs = testers.map(tester => open_and_join(tester, "9:drop,loss=1/3"))
    simulate(only: [], () => {
      _ = tasks.map_index(4, i => {
        caller = if i < 2 { pairs[i].0 } else { pairs[i - 2].1 }
        for id in 0..4 { _ = caller.probe(id, id) }
      })
    })

    for tester in testers {
      for side in Side.all {
        start = "probe {side.name}"
        expect report_lines(start, tester) == [
          "{start} 0 delivered",
          "{start} 1 delivered",
          "{start} 2 unlucky hop=1",
          "{start} 3 delivered",
        ]
      }
    }
  })
}
