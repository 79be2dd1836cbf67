// Plays two trials side by side, on the relay and on a plain model.
import random
import server/scenarios { close, udp_connect_to, write_bytes, write_bytes_until }
import ../main { with_server, with_slow_server }
import ../network { Habit }
import ../path_model { DrawnPath, Route, SmallHop, SmallLoss, SmallQuirks, SmallSize }
import ../transit { Kind, Side }
import ../trial_model { ModelTrial }
import ./client { open_trial }

with scenarios

type Tester = ann | bo

// Any key may be used from any socket, so callers move about, and sometimes share one.
type Socket = north | east | south | west

type Wait = Int where 1 <= it <= 8

type CallerStep = join | garble | send(Kind, id: u32, size: SmallSize) | settle(size: SmallSize)

type Step =
  | call(Side, Socket, CallerStep)
  | change_path(DrawnPath)
  | plan_path(Wait, DrawnPath)
  | report
  | start_again(DrawnPath)

// A patient player checks each answer before it goes on. A hasty one's callers don't wait, so its
// commands find the relay behind, and just its reports show what happened.
table Pace | waits_for_tester: Duration {
  patient  | 1s
  hasty    | 1h
}

// A trial that's open on the relay, and what the model says of it. The lists are by side.
type Played {
  tester: Tester,
  pace: Pace,
  keys: List<Text>,
  sockets: List<Socket?> = [none, none],
  model: ModelTrial,
}

fn Played.open(tester: Tester, pace: Pace, route: Route) -> Played {
  (a, b) = open_trial(tester.name, route.text)
  Played { tester, pace, keys: [a.key, b.key], model: ModelTrial(route) }
}

fn Played.expect_reply(self, line: Str, expected: Str) {
  reply = write_bytes_until(
    @tester.name,
    "{line}\n",
    @pace.waits_for_tester,
    so_far => so_far.bytes().size >= expected.size,
  )
  expect reply.bytes().utf8_lossy() == expected
}

// Sends a datagram. A patient player expects just this answer to arrive, on any of the sockets.
fn Played.expect_answer(self, from: Socket, datagram: [u8], to: Socket?, answer: [u8]) {
  if @pace is :hasty {
    _ = write_bytes(from.name, datagram, 0s)
    return
  }

  var heard = List<(Socket, List<u8>)>()
  for socket in [from] + Socket.all.filter(other => other != from) {
    bytes = write_bytes(socket.name, if socket == from { datagram } else { [] }, 100ms).bytes()
    if not bytes.is_empty() { heard.push((socket, bytes)) }
  }

  expect heard == if to is some(socket) { [(socket, copy answer)] } else { [] }
}

fn Played.send(edit self, from: Side, socket: Socket, kind: Kind, id: u32, size: Size) {
  packet = random.new(id).bytes(size)
  verb = if kind is :probe { "probe" } else { "send" }
  datagram = concat(["{verb} {@keys[Int(from)]} {id}\n", packet])
  partner = @sockets[1 - Int(from)]
  if partner is none {
    return @expect_answer(socket, datagram, socket, "error no_partner\n")
  }

  match @model.send(from, kind, size) {
    :delivered(pieces, _) => {
      @expect_answer(socket, datagram, partner, concat(["packet {id} {pieces}\n", packet]))
    }
    :lost(:rejected(at, room)) => {
      @expect_answer(socket, datagram, socket, "too_big {id} {room} {at + 1}\n")
    }
    :lost(:dropped(_) | :unheard(..) | :unlucky(_)) => @expect_answer(socket, datagram, none, "")
  }
}

fn Played.call(edit self, from: Side, socket: Socket, step: CallerStep) {
  @sockets[Int(from)] = socket
  key = @keys[Int(from)]
  match step {
    :join => @expect_answer(socket, "join {key}\n", socket, "joined\n")
    :garble => @expect_answer(socket, "send {key}\n", socket, "error bad_request\n")
    :send(kind, id, size) => @send(from, socket, kind, id, size)
    :settle(size) => {
      @model.settle(from, size)
      @expect_answer(socket, "final {key} {size}\n", socket, "noted {size}\n")
    }
  }
}

fn Played.step(edit self, step: Step) {
  match step {
    :call(from, socket, request) => @call(from, socket, request)
    :change_path(path) => {
      @expect_reply("path {Route(path).text}", "ok\n")
      @model.change_path(Route(path))
    }
    :plan_path(packets, path) => {
      @expect_reply("after {packets} {Route(path).text}", "ok\n")
      @model.plan_path(packets, Route(path))
    }
    :report => @expect_reply("report", @model.report())
    :start_again(path) => {
      @step(:report)
      close(@tester.name)
      old_keys = @keys
      self = Played.open(@tester, @pace, Route(path))
      for key in old_keys {
        @expect_answer(:north, "join {key}", :north, "error unknown_key\n")
      }
    }
  }
}

fn play(pace: Pace, first_path: DrawnPath, steps: [(Tester, Step)]) {
  for socket in Socket.all { udp_connect_to(socket.name, 8090) }
  var trials = Tester.all.map(tester => Played.open(tester, pace, Route(first_path)))
  for (tester, step) in steps { trials[Int(tester)].step(step) }
  for edit trial in trials { trial.step(:report) }
}

test "two trials go as they do in a plain model" (path: DrawnPath, steps: List<(Tester, Step)>) {
  with_server(() => play(:patient, path, steps))
}

type BurstSize = Int where 0 <= it <= 6

// A request that a caller sends several times over.
data Burst { from: Side, socket: Socket, request: CallerStep, count: BurstSize }

test "however far behind the relay is, requests and commands take effect in the order they came" (
  path: DrawnPath,
  rounds: List<(Tester, Burst, Step)>,
) {
  var steps = List<(Tester, Step)>()
  for tester in Tester.all {
    for side in Side.all { steps.push((tester, :call(side, :north, :join))) }
  }

  for (tester, burst, step) in rounds {
    for _ in 0..burst.count {
      steps.push((tester, :call(burst.from, burst.socket, burst.request)))
    }

    steps.push((tester, step))
  }

  with_slow_server("packet ", () => play(:hasty, path, steps))
}

fn pick<T: Copy>(edit rng: random.Rng, items: [T]) -> T { items[rng.below(items.size)] }

fn random_quirks(edit rng: random.Rng) -> SmallQuirks {
  var quirks = SmallQuirks { is_firewall: rng.below(3) == 0 }
  if rng.below(2) == 0 {
    quirks.loss = SmallLoss { spared: rng.below(6), lost: 1 + rng.below(2) }
  }

  if rng.below(3) == 0 { quirks.says = rng.below(61) }
  if rng.below(2) == 0 { quirks.align = 1 + rng.below(12) }
  quirks
}

fn random_hop(edit rng: random.Rng, has_quirks: Bool) -> SmallHop {
  habit = pick(edit rng, [Habit.split, :split, :reject, :drop])
  quirks = if has_quirks { random_quirks(edit rng) } else { SmallQuirks {} }
  SmallHop { room: rng.below(13), wrapping: rng.below(4), span: rng.below(3), habit, quirks }
}

fn random_path(edit rng: random.Rng, has_quirks: Bool) -> DrawnPath {
  rest = List.filled_by(rng.below(4), _ => random_hop(edit rng, has_quirks))
  DrawnPath { first: random_hop(edit rng, has_quirks), rest }
}

fn random_step(edit rng: random.Rng, has_quirks: Bool) -> Step {
  (from, socket) = (pick(edit rng, Side.all), pick(edit rng, Socket.all))
  size = rng.below(41)
  match rng.below(40) {
    0 => :start_again(random_path(edit rng, has_quirks))
    1 => :report
    2 | 3 => :change_path(random_path(edit rng, has_quirks))
    4..=7 => :plan_path(1 + rng.below(8), random_path(edit rng, has_quirks))
    8 => :call(from, socket, :join)
    9 => :call(from, socket, :garble)
    10..=13 => :call(from, socket, :settle(size))
    else => :call(from, socket, :send(pick(edit rng, Kind.all), u32.wrap(rng.next()), size))
  }
}

// Generated lists are short, and change the path so often that a plan seldom comes due.
fn play_long_trials(seed: u32, has_quirks: Bool) {
  var rng = random.new(seed)
  steps = List.filled_by(120, _ => (pick(edit rng, Tester.all), random_step(edit rng, has_quirks)))
  path = random_path(edit rng, has_quirks)
  with_server(() => play(:patient, path, steps))
}

test "two long trials that are mostly packets go as they do in a plain model" (seed: u32) {
  play_long_trials(seed, has_quirks: false)
}

test "two long trials on paths with quirks go as they do in a plain model" (seed: u32) {
  play_long_trials(seed, has_quirks: true)
}
