// The datagrams that have been read but not yet handled. Each trial has a line of its own, so when
// the relay can't keep up, a trial that floods it loses its own packets and not other trials'.
import net
import ./state { TrialId }

// A trial may have half of this, which is twice what the socket's own buffer holds.
const capacity = 8 << 20

// A datagram takes about this much memory besides its bytes.
const overhead = 128

pub data Datagram { sender: net.Peer, bytes: List<u8> }

type Line { datagrams: Deque<Datagram> = Deque(), memory: Int = 0 }

spec fn memory_for(datagrams: [Datagram]) -> Int {
  datagrams.sum(datagram => datagram.bytes.size + overhead)
}

// Datagrams with unknown keys share the line of no trial.
pub type Backlog { lines: Map<TrialId?, Line> = Map(), memory: Int = 0 }
  claim every _, line in @lines { not line.datagrams.is_empty() }
  claim every _, line in @lines { line.memory == memory_for(line.datagrams.into_list()) }
  claim @memory == @lines.values().sum(line => line.memory) and @memory <= capacity

// A trial's datagrams, oldest first.
spec fn waiting(backlog: Backlog, trial: TrialId?) -> [Datagram] {
  if backlog.lines.get(trial) is some(line) { line.datagrams.into_list() } else { [] }
}

pub fn Backlog.new() -> Backlog { Backlog {} }

pub fn Backlog.is_empty(self) -> Bool { @lines.is_empty() }

pub fn Backlog.trials(self) -> List<TrialId?> {
  // Just those with a datagram waiting get a turn.
  claim every trial: TrialId? { result.has(trial) == (waiting(self, trial).size > 0) }

  @lines.keys()
}

// Drops the datagram if its trial would then hold more memory than is left for the others.
pub fn Backlog.add(edit self, trial: TrialId?, sender: net.Peer, bytes: [u8]) {
  claim if memory_for(waiting(old self, trial)) + 2 * (bytes.size + overhead)
      <= capacity - old @memory {
    waiting(self, trial) == waiting(old self, trial) + [Datagram { sender, bytes: copy bytes }]
  } else {
    waiting(self, trial) == waiting(old self, trial)
  }

  claim every other: TrialId? {
    other == trial or waiting(self, other) == waiting(old self, other)
  }

  needed = bytes.size + overhead
  held = @lines.get(trial)?.memory else 0
  if held + needed > capacity - @memory - needed { return }
  edit line = @lines.get_or_insert(trial, Line {})
  line.datagrams.push_back(Datagram { sender, bytes: copy bytes })
  line.memory += needed
  @memory += needed
}

// Removes the trial's oldest datagram.
pub fn Backlog.pop(edit self, trial: TrialId?) -> Datagram? {
  claim result == waiting(old self, trial).first()
  claim if result is some(oldest) { waiting(old self, trial) == [oldest] + waiting(self, trial) }
  claim every other: TrialId? {
    other == trial or waiting(self, other) == waiting(old self, other)
  }

  edit line = try @lines.get(trial)
  datagram = line.datagrams.pop_front() else panic("an empty line is removed")
  freed = datagram.bytes.size + overhead
  line.memory -= freed
  @memory -= freed
  if line.datagrams.is_empty() { @lines.swap_remove(trial) }
  datagram
}
