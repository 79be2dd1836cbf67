import ./network
import ./notation { parse }
import ./packet { Packet }
import ./transit { Kind }

fn packet_of(size: Size) -> Packet { Packet(List.filled(size, u8(0))) }

fn text_of(trial: Trial) -> Text {
  var report = Report(trial, discarded: 0), text = ""
  while report.has_more() { text.add(report.next_part()) }
  text
}

fn lines_that_begin(trial: Trial, start: Str) -> List<Text> {
  text_of(trial).lines().filter(line => line.starts_with(start)).map(line => "{line}")
}

test "a final size is judged against the best, and the latest one counts" {
  var trial = Trial.new(parse("100+20:split"))
  expect text_of(trial).contains("caller a final=none verdict=undecided probes")
  trial.settle(:a, 79)
  expect text_of(trial).contains("caller a final=79 verdict=too_small by=1 probes")
  trial.settle(:a, 81)
  expect text_of(trial).contains("caller a final=81 verdict=too_large by=1 probes")
  trial.settle(:a, 80)
  expect text_of(trial).contains("caller a final=80 verdict=exact probes")
  expect text_of(trial).contains("caller b final=none verdict=undecided probes")
}

test "a lost packet wastes all its bytes, and a split one its extra wrapping" {
  var trial = Trial.new(parse("100+20:split 200+5:drop"))
  _ = trial.send(:a, :probe, packet_of(80))
  _ = trial.send(:a, :probe, packet_of(81))
  _ = trial.send(:a, :ordinary, packet_of(161))
  _ = trial.send(:b, :ordinary, packet_of(196))
  expect lines_that_begin(trial, "caller") == [
    "caller a final=none verdict=undecided probes=2 wasted={81 + 2 * 25} packets=3 unsplit=1 split=1 rejected=1 dropped=0",
    "caller b final=none verdict=undecided probes=0 wasted=196 packets=1 unsplit=0 split=0 rejected=0 dropped=1",
  ]
}

test "an unlucky packet wastes nothing, unless it's larger than the best size" {
  var trial = Trial.new(parse("100:split,loss=1/1 90+10:drop"))
  _ = trial.send(:a, each(Kind.all), packet_of(80))
  expect text_of(trial).count(" wasted=0 ") == 2
  _ = trial.send(:a, each(Kind.all), packet_of(81))
  expect text_of(trial)
    .contains(" wasted=81 packets=2 unsplit=0 split=0 rejected=0 dropped=0 unheard=0 unlucky=2\n")
}

test "each path is scored on its own, and a final size stands until the caller gives another" {
  var trial = Trial.new(parse("100:drop"))
  for side in Side.all { trial.settle(side, 100) }
  _ = trial.send(:a, :ordinary, packet_of(100))
  trial.change_path(parse("60:drop"))
  _ = trial.send(:a, :ordinary, packet_of(100))
  trial.settle(:b, 60)
  expect text_of(trial) == """
    path 100:drop
    best 100
    caller a final=100 verdict=exact probes=0 wasted=0 packets=1 unsplit=1 split=0 rejected=0 dropped=0
    caller b final=100 verdict=exact probes=0 wasted=0 packets=0 unsplit=0 split=0 rejected=0 dropped=0
    path 60:drop
    best 60
    caller a final=100 verdict=too_large by=40 probes=0 wasted=100 packets=1 unsplit=0 split=0 rejected=0 dropped=1
    caller b final=60 verdict=exact probes=0 wasted=0 packets=0 unsplit=0 split=0 rejected=0 dropped=0
    end

    """
}

test "probes are listed in order under the path that they took" {
  var trial = Trial.new(parse("100:reject 80:drop"))
  trial.plan_path(3, parse("70:split"))
  _ = trial.send(:a, :probe, packet_of(101))
  _ = trial.send(:a, :ordinary, packet_of(101))
  _ = trial.send(:b, :probe, packet_of(101))
  _ = trial.send(:a, :probe, packet_of(70))
  expect lines_that_begin(trial, "p") == [
    "path 100:reject 80:drop",
    "probe a 101 rejected hop=1",
    "probe b 101 dropped hop=2",
    "path 70:split",
    "probe a 70 delivered",
  ]
}

test "probes past the first 10,000 are scored but not listed" {
  var trial = Trial.new(parse("1:drop"))
  for _ in 0..10_002 { _ = trial.send(:a, :probe, packet_of(2)) }
  trial.change_path(parse("2:drop"))
  _ = trial.send(:b, :probe, packet_of(2))
  expect lines_that_begin(trial, "probe ").size == 10_000
  expect lines_that_begin(trial, "unlisted") == ["unlisted_probes 2", "unlisted_probes 1"]
  expect text_of(trial).contains(" probes=10002 wasted=20004 ")
}

// The model's paths are all narrow.
test "sizes are reported in full, however large" (limit: network.Limit, settled: u16, extra: u8) {
  size = limit + 1 + extra
  var trial = Trial.new(parse("65000:split {limit}:drop"))
  trial.settle(:b, settled)
  _ = trial.send(:b, :probe, packet_of(size))
  verdict = match (Int(settled) - limit).sign() {
    0 => "exact"
    1 => "too_large by={settled - limit}"
    else => "too_small by={limit - settled}"
  }

  expect lines_that_begin(trial, "best") == ["best {limit}"]
  expect text_of(trial).contains("b final={settled} verdict={verdict} probes=1 wasted={size} ")
  expect lines_that_begin(trial, "probe") == ["probe b {size} dropped hop=2"]
}
