// The datagrams that have been read but not yet handled. Each trial has a line of its own, so when
// the relay can't keep up, a trial that floods it loses its own packets and not other trials'. A
// tester's command waits in the same line, so it can't overtake them.
import net
import ./packet { Packet }
import ./state { TrialId }
import ./wire { Request }

type Capacity = Int where 0 <= it <= 4 << 20

// No tester's memory pays for datagrams with unknown keys, so they get little.
const strangers_capacity = 256 << 10

// A datagram takes about this much memory besides its bytes.
const overhead = 128

pub shared port Lines = Backlog {
  is_idle,
  add,
  add_orphan,
  announce_command,
  take_announced,
  add_command,
  begin_turn,
  pop,
  testers_turn,
  end_turn,
  close,
}

// `size` is how many bytes it had in all, as it came.
pub data Datagram { sender: net.Peer, request: Request, packet: Packet, size: Size }

// A tester carries out its own command, so the line just keeps its place. `received` is how many of
// the trial's datagrams were read before it.
pub type Entry = datagram(Box<Datagram>) | command(received: Int)

// Only one task at a time works on a line, and that's what keeps it in order.
type Holder = nobody | relay | tester(received: Int)

type Line { entries: Deque<Entry> = Deque(), memory: Int = 0, holder: Holder = :nobody }

spec fn memory_for(entries: [Entry]) -> Int {
  entries.sum(entry => if entry is :datagram(datagram) { datagram.size + overhead } else { 0 })
}

fn capacity_for(trial: TrialId?, line_capacity: Capacity) -> Capacity {
  if trial is none { strangers_capacity } else { line_capacity }
}

// Datagrams with unknown keys share the line of no trial.
pub type Backlog {
  line_capacity: Capacity,  // Each trial has this much, so that no other can use its room up.
  lines: Map<TrialId?, Line> = Map(),
  turns: Deque<TrialId?> = Deque(),
  announced: List<TrialId> = [],  // The commands that don't have their places yet.
  received: Map<TrialId, Int> = Map(),
}
  claim every _, line in @lines { line.memory == memory_for(line.entries.into_list()) }
  claim every trial, line in @lines { line.memory <= capacity_for(trial, @line_capacity) }
  // A line that nobody holds has one turn coming, and no other line has any.
  claim every trial: TrialId? {
    @turns.into_list().count(next => next == trial)
      == if @lines.get(trial)?.holder == :nobody { 1 } else { 0 }
  }

// What's in a trial's line, oldest first.
spec fn waiting(backlog: Backlog, trial: TrialId?) -> [Entry] {
  if backlog.lines.get(trial) is some(line) { line.entries.into_list() } else { [] }
}

spec fn received_from(backlog: Backlog, trial: TrialId) -> Int {
  backlog.received.get(trial) else 0
}

spec fn changes_only(earlier: Backlog, later: Backlog, trial: TrialId?) -> Bool {
  every other: TrialId? {
    other == trial or waiting(later, other) == waiting(earlier, other)
  }
}

spec fn keeps_lines(earlier: Backlog, later: Backlog) -> Bool {
  every trial: TrialId? { waiting(later, trial) == waiting(earlier, trial) }
}

// Tasks are stopped once 12 of each tester's 16 MiB are in use. A trial at its quotas takes 4 with
// its report, and its line takes up to 2.5 more than it's charged. Carrying a packet takes up to 4,
// once for the whole relay, so it takes a few testers to pay for that and for full-sized lines.
pub fn Backlog.new(max_testers: Int) -> Backlog {
  Backlog { line_capacity: if max_testers >= 4 { 4 << 20 } else { 2 << 20 } }
}

fn Backlog.is_idle(self) -> Bool {
  // The relay doesn't rest while anything waits in a line that nobody holds.
  claim if result {
    every _, line in @lines { line.holder is not :nobody }
  }

  @turns.is_empty() and @announced.is_empty()
}

// Discards the datagram if its own line has no room for it, whatever the others hold. It comes in
// parts, so that a flood's packets aren't copied just to be discarded.
fn Backlog.add(
  edit self,
  trial: TrialId?,
  sender: net.Peer,
  request: Request,
  packet: [u8],
  size: Size,
) {
  claim if memory_for(waiting(old self, trial)) + size + overhead
      <= (if trial is none { strangers_capacity } else { @line_capacity }) {
    waiting(self, trial)
      == waiting(old self, trial)
        + [Entry.datagram(Box.of(Datagram { sender, request, packet: Packet(packet), size }))]
  } else {
    waiting(self, trial) == waiting(old self, trial)
  }

  claim changes_only(old self, self, trial)

  // It's counted for its own trial, whether or not there's room for it.
  claim every id: TrialId {
    received_from(self, id) == received_from(old self, id) + if trial == id { 1 } else { 0 }
  }

  if trial is some(id) { @received.get_or_insert(id, 0) += 1 }
  needed = size + overhead
  held = @lines.get(trial)?.memory else 0
  if held + needed > capacity_for(trial, @line_capacity) { return }
  if not @lines.has(trial) { @turns.push_back(trial) }
  edit line = @lines.get_or_insert(trial, Line {})
  line.entries.push_back(:datagram(Box.of(Datagram {
    sender,
    request,
    packet: Packet(packet),
    size,
  })))

  line.memory += needed
}

// Adds a datagram whose trial has closed since it came.
fn Backlog.add_orphan(edit self, datagram: Datagram) {
  @add(none, datagram.sender, datagram.request, datagram.packet.bytes, datagram.size)
}

// Datagrams that came before the command may still be in the socket, so it can't join the line yet.
fn Backlog.announce_command(edit self, trial: TrialId) { @announced.push(trial) }

fn Backlog.take_announced(edit self) -> List<TrialId> { replace(edit @announced, []) }

fn Backlog.add_command(edit self, trial: TrialId) {
  // There's always room for it, behind all that's waiting.
  claim waiting(self, trial)
    == waiting(old self, trial) + [Entry.command(received_from(old self, trial))]
  claim changes_only(old self, self, trial)

  if not @lines.has(trial) { @turns.push_back(trial) }
  @lines.get_or_insert(trial, Line {}).entries.push_back(:command(@received.get(trial) else 0))
}

pub data Turn { trial: TrialId? }

// Gives the relay the line that has waited longest, until it calls end_turn or pops a command.
fn Backlog.begin_turn(edit self) -> Turn? {
  claim if result is some(turn) { (old @lines).get(turn.trial)?.holder == :nobody }
  claim keeps_lines(old self, self)

  trial = try @turns.pop_front()
  edit line = @lines.get(trial) else panic("only a line has a turn")
  line.holder = :relay
  Turn { trial }
}

// Removes the line's oldest entry. If that's a command, the rest of the turn is its tester's.
fn Backlog.pop(edit self, trial: TrialId?) -> Entry? {
  claim if (old @lines).get(trial)?.holder == :relay {
    result == waiting(old self, trial).first()
  } else {
    result is none
  }

  claim if result is some(oldest) {
    waiting(old self, trial) == [oldest] + waiting(self, trial)
  } else {
    waiting(old self, trial) == waiting(self, trial)
  }

  claim changes_only(old self, self, trial)

  edit line = try @lines.get(trial)
  if line.holder is not :relay { return none }
  entry = try line.entries.pop_front()
  match entry {
    :datagram(datagram) => line.memory -= datagram.size + overhead
    :command(received) => line.holder = :tester(received)
  }

  entry
}

// If it's the tester's turn, returns how many datagrams were read before its command.
fn Backlog.testers_turn(self, trial: TrialId) -> Int? {
  if @lines.get(trial)?.holder is some(:tester(received)) { received } else { none }
}

fn Backlog.end_turn(edit self, trial: TrialId?) {
  claim keeps_lines(old self, self)

  edit line = @lines.get(trial) else return
  if line.holder is :nobody { return }
  line.holder = :nobody
  if line.entries.is_empty() { @lines.swap_remove(trial) } else { @turns.push_back(trial) }
}

// The trial's keys are now unknown, so its datagrams move to the line of no trial.
fn Backlog.close(edit self, trial: TrialId) {
  claim waiting(self, trial).size == 0
  claim every other: TrialId {
    other == trial or waiting(self, other) == waiting(old self, other)
  }

  @received.swap_remove(trial)
  @announced.retain(other => other != trial)
  line = @lines.swap_remove(trial) else return
  @turns.retain(other => other != trial)
  for entry in line.entries {
    if entry is :datagram(datagram) { @add_orphan(datagram) }
  }
}
