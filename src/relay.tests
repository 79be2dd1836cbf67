import fake_net
import sim
import ./backlog { BacklogState }
import ./costly { CostlyPackets, CostlyPacketsState }
import ./notation { parse }
import ./slow_udp { SlowUdp }
import ./state { CallerKeys, TrialId }
import ./trial { Trial }
import ./turns { close_trial, wait_for_turn }

with fake_net,
  Shared = state.new(),
  Backlog = BacklogState.new(max_testers: 100),
  CostlyPackets = CostlyPacketsState.new()

// Runs the relay, which sends by this slow provider, until the scenario ends.
fn with_relay(udp: SlowUdp, scenario: concurrent fn()) {
  socket = net.listen_udp("127.0.0.1", 8090)
  tasks.cancel_when(scenario, () => serve_with(udp, socket))
}

fn serve_with(udp: SlowUdp, socket: net.Socket) {
  with Udp = udp { serve(socket) }
}

data Caller { key: Text, socket: net.Socket }

// Returns "" if nothing comes in time.
fn Caller.receive(self, patience: Duration = 5s) -> Text {
  var bytes = List<u8>()
  _ = tasks.limit_waits(patience, () => Udp.receive(@socket, edit bytes, max_datagram_size))
  bytes.utf8_lossy()
}

fn Caller.send(self, id: Int, size: Size = 0) {
  expect Udp.write(@socket, "send {@key} {id}\n{"x".repeat(size)}") is :sent
}

fn join(key: Str) -> Caller {
  :ok(socket) = Udp.connect("127.0.0.1", 8090) else panic("no socket")
  expect Udp.write(socket, "join {key}") is :sent
  caller = Caller { key, socket }
  expect caller.receive() == "joined\n"
  caller
}

fn open_and_join(number: Int) -> (Caller, Caller) {
  keys = CallerKeys { a: "a{number.zero_pad(31)}", b: "b{number.zero_pad(31)}" }
  trial = Trial.new(parse("65000:drop"))
  _ = shared_state.change(Shared, (state, _) => state.open(trial, keys))
  (join(keys.a), join(keys.b))
}

fn packets_from_a(trial: TrialId) -> Int {
  shared_state.read(Shared, state => state.trial(trial).current.score(:a).packets)
}

const flood_id = 999_999

test "no packet overtakes one that's slow to leave" {
  with_relay(SlowUdp { slow_start: "packet {each(0..3)} 1\n", delay: 1s }, () => {
    (a, b) = open_and_join(0)
    for id in 0..4 { a.send(id) }
    for id in 0..4 { expect b.receive() == "packet {id} 1\n" }
  })
}

test "a panic loses one packet, and not those that wait behind it" {
  sim.allow_panics(1)
  with_relay(SlowUdp { slow_start: "packet 1 ", delay: 1s, then_panics: true }, () => {
    (a, b) = open_and_join(0)
    for id in 0..4 { a.send(id) }
    for id in [0, 2, 3] { expect b.receive() == "packet {id} 1\n" }
  })
}

test "a caller that keeps sending doesn't put a command off, and only its trial waits for that" {
  with_relay(SlowUdp { slow_start: "packet {flood_id} ", delay: 10ms }, () => {
    (flooder, _) = open_and_join(1)
    (a, b) = open_and_join(2)
    tasks.cancel_when(
      () => {
        _ = tasks.sleep(100ms)
        turn = tasks.limit_waits(2s, () => wait_for_turn(TrialId(1))) else panic("no turn")
        counted = packets_from_a(turn.trial)
        a.send(1)
        expect b.receive(10ms) == "packet 1 1\n"
        _ = tasks.sleep(100ms)
        expect packets_from_a(turn.trial) == counted
      },
      () => {
        while tasks.sleep(1ms) is :woke { flooder.send(flood_id) }
      },
    )
  })
}

test "datagrams that are still waiting when their trial closes are told that it has" {
  with_relay(SlowUdp { slow_start: "packet ", delay: 1s }, () => {
    (a, _) = open_and_join(1)
    for id in 0..4 { a.send(id) }
    expect tasks.limit_waits(1500ms, () => wait_for_turn(TrialId(1))) is none
    close_trial(TrialId(1))
    for _ in 0..2 { expect a.receive() == "error unknown_key\n" }
    expect a.receive() == "" and Backlog.is_idle()
  })
}

type Few = Int where 1 <= it <= 4
type FloodSize = Int where 0 <= it <= 1500

// In each of some trials, a caller sends `per_ms` packets a millisecond. Each takes the relay
// `cost_ms` to carry.
data Flood { trials: Few, per_ms: Few, size: FloodSize, cost_ms: Few }

// A caller of another trial sends bursts of packets during the flood, and each has to arrive soon.
fn expect_no_harm_from(flood: Flood, burst: Int) {
  // It may wait for two packets of each other trial, and for the network.
  patience = 1ms * (2 * flood.trials * flood.cost_ms + 10)
  with_relay(SlowUdp { slow_start: "packet {flood_id} ", delay: 1ms * flood.cost_ms }, () => {
    (a, b) = open_and_join(0)
    flooders = List.filled_by(flood.trials, i => open_and_join(1 + i))
    tasks.cancel_when(
      () => {
        for _ in 0..5 {
          _ = tasks.sleep(20ms)
          for id in 0..burst { a.send(id) }
          for id in 0..burst { expect b.receive(patience) == "packet {id} 1\n" }
        }
      },
      () => {
        while tasks.sleep(1ms) is :woke {
          for (flooder, _) in flooders {
            for _ in 0..flood.per_ms { flooder.send(flood_id, flood.size) }
          }
        }
      },
    )
  })
}

test "a caller that sends faster than the relay can carry costs another trial nothing" {
  expect_no_harm_from(Flood { trials: 1, per_ms: 3, size: 1400, cost_ms: 1 }, burst: 1)
}

test "no flood holds up another trial's bursts for long" (flood: Flood, burst: Few) {
  expect_no_harm_from(flood, 10 * burst)
}
