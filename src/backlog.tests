import fake_net
import ./peers { some_peer }

with fake_net

pub fn some_request() -> Request { Request { key: "0".repeat(32), action: :send(:ordinary, 1) } }

// Each datagram has `size` bytes, of which 40 are its first line.
fn BacklogState.add_many(edit self, trial: TrialId, sender: net.Peer, count: Int, size: Size) {
  packet = List.filled(size - 40, u8(0))
  for _ in 0..count {
    @add(:trial(trial), sender, some_request(), packet, u16(size))
  }
}

fn BacklogState.pop_all(edit self, trial: TrialId) -> Int {
  var count = 0
  while @begin_turn() is some(owner) {
    while @pop(owner) is not none {
      if owner == :trial(trial) { count += 1 }
    }

    @end_turn(owner)
  }

  count
}

test "a trial by itself has room for a burst of 4 MiB, and has it again afterward" {
  sender = some_peer()
  (size, room) = each((40, 24_966), (1440, 2674), (65_507, 63))
  var backlog = BacklogState.new(max_testers: 100)
  for _ in 0..2 {
    backlog.add_many(TrialId(1), sender, room + 10, size)
    expect backlog.pop_all(TrialId(1)) == room and backlog.is_idle()
  }
}

test "31 of the largest datagrams can wait with room for three testers, and 63 with room for four" {
  sender = some_peer()
  (max_testers, room) = each((3, 31), (4, 63))
  var backlog = BacklogState.new(max_testers)
  backlog.add_many(TrialId(1), sender, room + 1, 65_507)
  expect backlog.pop_all(TrialId(1)) == room
}

test "trials that flood the relay, together or one after another, leave another all its room" {
  sender = some_peer()
  (flooders, rounds) = each((1, 300), (2, 300), (50, 300), (10, 1))
  var backlog = BacklogState.new(max_testers: 100)
  for _ in 0..rounds {
    for id in 1..=flooders { backlog.add_many(TrialId(id), sender, 3000 / rounds, 1440) }
  }

  backlog.add_many(TrialId(0), sender, 63, 65_507)
  expect backlog.pop_all(TrialId(0)) == 63
}
