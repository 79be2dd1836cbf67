// These tests run the real main on a simulated network and clock.
import random
import runtime
import sim
import tasks
import server/scenarios { close, udp_connect_to, wait, write_bytes }
import ./network { Habit }
import ./path_model { DrawnPath, Route, SmallHop, SmallLoss, SmallQuirks, SmallSize }
import ./transit { Kind, Side }
import ./trial_model { ModelTrial }
import ./slow_udp { SlowUdp }
import ./scenes/client {
  command, commands_and_report, counts_of_a, discarded_in, open_and_join, open_trial, report_lines,
}

with scenarios

pub fn with_server(scenario: fn()) {
  scenarios.run(main, settings: ["--listen", "127.0.0.1:8090"], scenario)
}

// This relay takes a second over each datagram that it sends, if that begins with `slow_start`.
pub fn with_slow_server(slow_start: Str, scenario: fn()) {
  scenarios.run(
    () => {
      with Udp = SlowUdp { slow_start, delay: 1s } { main() }
    },
    settings: ["--listen", "127.0.0.1:8090"],
    scenario,
  )
}

test "neither a change of path nor a report overtakes the packets that were sent before it" {
  with_slow_server("packet ", () => {
    (a, _) = open_and_join("tester", "1:split ".repeat(64))
    a.burst(20, each(50, 2000))  // The larger ones count as costly.
    change = each("", "path 1000:drop\n")
    report = commands_and_report("tester", change)
    counts = counts_of_a(report)
    expect counts[0] == "wasted=0 packets=20 unsplit=0 split=20 rejected=0 dropped=0"
    expect counts.size == 1 + change.count("path")
    expect counts[1..].all(later => later.contains(" packets=0 "))
    expect not report.contains("discarded")
  })
}

test "a plan doesn't count the packets that were sent before it" {
  with_slow_server("packet ", () => {
    (a, _) = open_and_join("tester", "1500:drop")
    a.burst(200, 1400)
    expect write_bytes("tester", "after 1 1000:drop\n", 1h).bytes() == "ok\n"
    a.burst(2, 1400)
    expect counts_of_a(commands_and_report("tester")) == [
      "wasted=0 packets=201 unsplit=201 split=0 rejected=0 dropped=0",
      "wasted=1400 packets=1 unsplit=0 split=0 rejected=0 dropped=1",
    ]
  })
}

test "light and costly packets of several trials keep their order, and their turns to be lost" {
  with_slow_server("packet ", () => {
    testers = ["one", "two", "three"]
    sizes = [300, 1, 200, 250, 2, 0, 248, 400]
    pairs =
      testers.map(tester => open_and_join(tester, "{"1:split ".repeat(63)}1:split,loss=1/1002"))
    simulate(only: [], () => {
      _ = tasks.map_index(testers.size, i => {
        (a, b) = pairs[i]
        for id, size in sizes {
          _ = write_bytes(a.name, "send {a.key} {id}\n{"x".repeat(size)}", 0s)
        }

        counts = counts_of_a(commands_and_report(testers[i]))
        expect counts[0].starts_with("wasted=248 packets=8 unsplit=2 split=5 ")
        for id, size in sizes {
          if size != 248 {
            expect b.receive() == "packet {id} {max(size, 1)}\n{"x".repeat(size)}"
          }
        }
      })
    })
  })
}

test "a packet that's just costly stays in order between light ones" {
  with_server(() => {
    (a, b) = open_and_join("tester", "{"1:split ".repeat(63)}2+1:split")
    packets = [64, 65, 1].map(size => random.new(size).bytes(size))
    for id, packet in packets {
      _ = write_bytes(b.name, concat(["send {b.key} {id}\n", packet]), 0s)
    }

    for id, packet in packets {
      expect write_bytes(a.name, "", 1s).bytes() == concat(["packet {id} {packet.size}\n", packet])
    }

    expect report_lines("caller b")[0]
      .ends_with(" wasted=127 packets=3 unsplit=1 split=2 rejected=0 dropped=0")
  })
}

test "a costly packet with nobody to go to is refused, and counts for nothing" {
  with_server(() => {
    (a, _) = open_trial("tester", "1:split ".repeat(64))
    a.join()
    expect command("tester", "after 1 1000:drop") == "ok\n"
    expect a.send(1, "x".repeat(65_000)) == "error no_partner\n"
    report = command("tester", "report")
    expect counts_of_a(report) == ["wasted=0 packets=0 unsplit=0 split=0 rejected=0 dropped=0"]
    expect discarded_in(report) == 0
  })
}

test "a costly packet that's waiting when its tester leaves is refused once, and others' arrive" {
  with_slow_server("packet ", () => {
    path = "1:split ".repeat(64)
    others = ["one", "two"].map(tester => open_and_join(tester, path))
    (a, b) = open_and_join("leaver", path)
    for (sender, _) in others { sender.burst(1, 2000) }
    a.burst(1, 2000)
    wait(100ms)
    close("leaver")
    expect a.receive() == "error unknown_key\n"
    wait(5s)
    expect a.receive() == "" and b.receive() == ""
    for (_, receiver) in others {
      expect receiver.receive() == "packet 0 2000\n{"x".repeat(2000)}"
    }
  })
}

test "a burst that the relay can't keep up with is in the report, for the rest of the trial" {
  with_slow_server("packet ", () => {
    (a, _) = open_and_join("tester", "32500:split")
    _ = open_and_join("quiet", "32500:split")
    a.burst(200, 65_000)
    report = commands_and_report("tester")
    discarded = discarded_in(report)
    carried = 200 - discarded
    expect discarded > 0
    expect counts_of_a(report)
      == ["wasted=0 packets={carried} unsplit=0 split={carried} rejected=0 dropped=0"]
    expect discarded_in(commands_and_report("tester", "path 1500:drop\n")) == discarded
    expect discarded_in(commands_and_report("quiet")) == 0
  })
}

type Verb = join | send | probe | final | garble
type VolleySize = Int where 1 <= it <= 40

// Requests that are sent without waiting. Two or three large volleys are more than can wait, and
// when memory is short, listing a probe panics.
data Volley { from: Side, verb: Verb, count: VolleySize, is_small: Bool, is_memory_short: Bool }

// A request, and what its sender gets back on a path of `1:reject`.
fn request_and_reply(key: Str, verb: Verb, number: Int, size: Size) -> (Text, Text) {
  padding = " ".repeat(size)
  match verb {
    :join => ("join {key}{padding}", "joined\n")
    :send | :probe => ("{verb.name} {key} {number}\n{padding}", "too_big {number} 1 1\n")
    :final => ("final {key} {number}{padding}", "noted {number}\n")
    :garble => ("send {key}\n{padding}", "error bad_request\n")
  }
}

fn packets_by_section(report: Str) -> List<Int> {
  counts = report.words().filter_map(word => word.strip_prefix("packets=")?.to_int())
  counts.chunks(2).map(both => both.sum())
}

test "every request is either carried out once and in order, or counted as discarded" (
  volleys: [Volley; 4],
) {
  sim.allow_panics(1000)
  with_slow_server("", () => {
    (a, b) = open_trial("tester", "1:reject")
    callers = [a, b]
    for caller in callers {
      udp_connect_to(caller.name, 8090)
      expect write_bytes(caller.name, "join {caller.key}", 5s).bytes() == "joined\n"
    }

    expect write_bytes("tester", "after 50 1:reject\n", 5s).bytes() == "ok\n"
    var owed = [List<Text>(), List<Text>()], heard = [List<Text>(), List<Text>()], sent = 0
    for volley in volleys {
      runtime.simulate_memory_shortage(volley.is_memory_short)
      side = Int(volley.from)
      for _ in 0..volley.count {
        sent += 1
        size = if volley.is_small { 2 } else { 65_000 }
        (request, reply) = request_and_reply(callers[side].key, volley.verb, sent, size)
        owed[side].push(reply)
        heard[side].push(write_bytes(callers[side].name, request, 0s).bytes().utf8_lossy())
      }
    }

    report = commands_and_report("tester")
    for side, caller in callers {
      heard[side].push(caller.receive())
      while heard[side].last() != "" { heard[side].push(caller.receive()) }
      heard[side].retain(reply => reply != "")
      expect is_subsequence(heard[side], owed[side])
    }

    replies = heard[0] + heard[1]
    expect replies.size + discarded_in(report) == sent
    packets = replies.count(reply => reply.starts_with("too_big "))
    sections: List<Int> = if packets < 50 { [packets] } else { [50, packets - 50] }
    expect packets_by_section(report) == sections
  })
}

fn is_subsequence(some_of: [Text], all: [Text]) -> Bool {
  var found = 0
  for item in all {
    if some_of.get(found) == item { found += 1 }
  }

  found == some_of.size
}

// The rest of this file plays two trials side by side, on the relay and on a plain model.

type Tester = ann | bo

// Any key may be used from any socket, so callers move about, and sometimes share one.
type Socket = north | east | south | west

type Wait = Int where 1 <= it <= 8

type CallerStep = join | garble | send(Kind, id: u32, size: SmallSize) | settle(size: SmallSize)

type Step =
  | call(Side, Socket, CallerStep)
  | change_path(DrawnPath)
  | plan_path(Wait, DrawnPath)
  | report
  | start_again(DrawnPath)

// A trial that's open on the relay, and what the model says of it. The lists are by side.
type Played {
  tester: Tester,
  keys: List<Text>,
  sockets: List<Socket?> = [none, none],
  model: ModelTrial,
}

fn Played.open(tester: Tester, route: Route) -> Played {
  (a, b) = open_trial(tester.name, route.text)
  Played { tester, keys: [a.key, b.key], model: ModelTrial(route) }
}

// Sends a datagram, and expects just this one to arrive, on any of the sockets.
fn expect_answer(from: Socket, datagram: [u8], to: Socket?, answer: [u8]) {
  var heard = List<(Socket, List<u8>)>()
  for socket in [from] + Socket.all.filter(other => other != from) {
    bytes = write_bytes(socket.name, if socket == from { datagram } else { [] }, 100ms).bytes()
    if not bytes.is_empty() { heard.push((socket, bytes)) }
  }

  expect heard == if to is some(socket) { [(socket, copy answer)] } else { [] }
}

fn Played.send(edit self, from: Side, socket: Socket, kind: Kind, id: u32, size: Size) {
  packet = random.new(id).bytes(size)
  verb = if kind is :probe { "probe" } else { "send" }
  datagram = concat(["{verb} {@keys[Int(from)]} {id}\n", packet])
  partner = @sockets[1 - Int(from)]
  if partner is none {
    return expect_answer(socket, datagram, socket, "error no_partner\n")
  }

  match @model.send(from, kind, size) {
    :delivered(pieces, _) => {
      expect_answer(socket, datagram, partner, concat(["packet {id} {pieces}\n", packet]))
    }
    :lost(:rejected(at, room)) => {
      expect_answer(socket, datagram, socket, "too_big {id} {room} {at + 1}\n")
    }
    :lost(:dropped(_) | :unheard(..) | :unlucky(_)) => expect_answer(socket, datagram, none, "")
  }
}

fn Played.call(edit self, from: Side, socket: Socket, step: CallerStep) {
  @sockets[Int(from)] = socket
  key = @keys[Int(from)]
  match step {
    :join => expect_answer(socket, "join {key}\n", socket, "joined\n")
    :garble => expect_answer(socket, "send {key}\n", socket, "error bad_request\n")
    :send(kind, id, size) => @send(from, socket, kind, id, size)
    :settle(size) => {
      @model.settle(from, size)
      expect_answer(socket, "final {key} {size}\n", socket, "noted {size}\n")
    }
  }
}

fn Played.step(edit self, step: Step) {
  match step {
    :call(from, socket, request) => @call(from, socket, request)
    :change_path(path) => {
      expect command(@tester.name, "path {Route(path).text}") == "ok\n"
      @model.change_path(Route(path))
    }
    :plan_path(packets, path) => {
      expect command(@tester.name, "after {packets} {Route(path).text}") == "ok\n"
      @model.plan_path(packets, Route(path))
    }
    :report => expect command(@tester.name, "report") == @model.report()
    :start_again(path) => {
      @step(:report)
      close(@tester.name)
      old_keys = @keys
      self = Played.open(@tester, Route(path))
      for key in old_keys {
        expect_answer(:north, "join {key}", :north, "error unknown_key\n")
      }
    }
  }
}

fn play(first_path: DrawnPath, steps: [(Tester, Step)]) {
  with_server(() => {
    for socket in Socket.all { udp_connect_to(socket.name, 8090) }
    var trials = Tester.all.map(tester => Played.open(tester, Route(first_path)))
    for (tester, step) in steps { trials[Int(tester)].step(step) }
    for edit trial in trials { trial.step(:report) }
  })
}

test "two trials go as they do in a plain model" (path: DrawnPath, steps: List<(Tester, Step)>) {
  play(path, steps)
}

fn pick<T: Copy>(edit rng: random.Rng, items: [T]) -> T { items[rng.below(items.size)] }

fn random_quirks(edit rng: random.Rng) -> SmallQuirks {
  var quirks = SmallQuirks { is_firewall: rng.below(3) == 0 }
  if rng.below(2) == 0 {
    quirks.loss = SmallLoss { spared: rng.below(6), lost: 1 + rng.below(2) }
  }

  if rng.below(3) == 0 { quirks.says = rng.below(61) }
  if rng.below(2) == 0 { quirks.align = 1 + rng.below(12) }
  quirks
}

fn random_hop(edit rng: random.Rng, has_quirks: Bool) -> SmallHop {
  habit = pick(edit rng, [Habit.split, :split, :reject, :drop])
  quirks = if has_quirks { random_quirks(edit rng) } else { SmallQuirks {} }
  SmallHop { room: rng.below(13), wrapping: rng.below(4), span: rng.below(3), habit, quirks }
}

fn random_path(edit rng: random.Rng, has_quirks: Bool) -> DrawnPath {
  rest = List.filled_by(rng.below(4), _ => random_hop(edit rng, has_quirks))
  DrawnPath { first: random_hop(edit rng, has_quirks), rest }
}

fn random_step(edit rng: random.Rng, has_quirks: Bool) -> Step {
  (from, socket) = (pick(edit rng, Side.all), pick(edit rng, Socket.all))
  size = rng.below(41)
  match rng.below(40) {
    0 => :start_again(random_path(edit rng, has_quirks))
    1 => :report
    2 | 3 => :change_path(random_path(edit rng, has_quirks))
    4..=7 => :plan_path(1 + rng.below(8), random_path(edit rng, has_quirks))
    8 => :call(from, socket, :join)
    9 => :call(from, socket, :garble)
    10..=13 => :call(from, socket, :settle(size))
    else => :call(from, socket, :send(pick(edit rng, Kind.all), u32.wrap(rng.next()), size))
  }
}

// Generated lists are short, and change the path so often that a plan seldom comes due.
fn play_long_trials(seed: u32, has_quirks: Bool) {
  var rng = random.new(seed)
  steps = List.filled_by(120, _ => (pick(edit rng, Tester.all), random_step(edit rng, has_quirks)))
  play(random_path(edit rng, has_quirks), steps)
}

test "two long trials that are mostly packets go as they do in a plain model" (seed: u32) {
  play_long_trials(seed, has_quirks: false)
}

test "two long trials on paths with quirks go as they do in a plain model" (seed: u32) {
  play_long_trials(seed, has_quirks: true)
}

type BurstSize = Int where 1 <= it <= 6

// Some requests that a caller sends without waiting, or a command that follows them at once.
type HastyStep =
  | send(Side, Kind, count: BurstSize, size: SmallSize)
  | settle(Side, size: SmallSize)
  | change_path(DrawnPath)
  | plan_path(Wait, DrawnPath)
  | report

fn Played.send_now(self, from: Side, verb: Str, rest: Str) {
  _ = write_bytes("{@tester.name}-{from.name}", "{verb} {@keys[Int(from)]} {rest}", 0s)
}

fn Played.hurry(edit self, step: HastyStep) {
  match step {
    :send(from, kind, count, size) => for id in 0..count {
      @send_now(from, if kind is :probe { "probe" } else { "send" }, "{id}\n{"x".repeat(size)}")
      _ = @model.send(from, kind, size)
    }
    :settle(from, size) => {
      @send_now(from, "final", "{size}")
      @model.settle(from, size)
    }
    :change_path(path) => {
      expect write_bytes(@tester.name, "path {Route(path).text}\n", 1h).bytes() == "ok\n"
      @model.change_path(Route(path))
    }
    :plan_path(packets, path) => {
      line = "after {packets} {Route(path).text}\n"
      expect write_bytes(@tester.name, line, 1h).bytes() == "ok\n"
      @model.plan_path(packets, Route(path))
    }
    :report => expect commands_and_report(@tester.name) == @model.report()
  }
}

test "however far behind the relay is, requests and commands take effect in the order they came" (
  path: DrawnPath,
  steps: List<(Tester, HastyStep)>,
) {
  with_slow_server("packet ", () => {
    var trials = Tester.all.map(tester => {
      (a, b) = open_and_join(tester.name, Route(path).text)
      Played { tester, keys: [a.key, b.key], model: ModelTrial(Route(path)) }
    })

    for (tester, step) in steps { trials[Int(tester)].hurry(step) }
    for edit trial in trials { trial.hurry(:report) }
  })
}
