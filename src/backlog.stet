// The datagrams that have been read but not yet handled. Each trial has a queue of its own, so when
// the relay can't keep up, a trial that floods it loses its own packets and not other trials'. A
// tester's command waits in the same queue, so it can't overtake them.
import net
import ./budget { Capacity, datagram_overhead, strangers_capacity }
import ./packet { Packet }
import ./state { TrialId }
import ./wire { Request }

pub shared port Backlog = BacklogState {
  is_idle,
  add,
  add_orphan,
  announce_command,
  take_announced,
  add_command,
  begin_turn,
  pop,
  testers_turn,
  end_turn,
  close,
}

// Whose datagrams wait in a queue. Those whose keys are no trial's share one.
pub type Owner = trial(TrialId) | strangers

// `size` is how many bytes it had in all, as it came. Thousands of these may wait, and each
// takes memory that the budget has to pay for, so keep it small.
pub data Datagram { sender: net.Peer, request: Request, packet: Packet, size: u16 }

// A tester carries out its own command, so the queue just keeps its place. `received` is how many
// of the trial's datagrams were read before it.
pub type Entry = datagram(Box<Datagram>) | command(received: Int)

// turns.stet says how a queue changes hands. Here `relay` stands for the carrier too, since either
// of them may pop.
type Holder = nobody | relay | tester(received: Int)

type Queue { entries: Deque<Entry> = Deque(), memory: Int = 0, holder: Holder = :nobody }

spec fn memory_for(entries: [Entry]) -> Int {
  entries.sum(entry => if entry is :datagram(datagram) {
    datagram.size + datagram_overhead
  } else {
    0
  })
}

fn capacity_for(owner: Owner, trial_capacity: Capacity) -> Capacity {
  if owner is :strangers { strangers_capacity } else { trial_capacity }
}

pub type BacklogState {
  trial_capacity: Capacity,  // Each trial has this much, so that no other can use its room up.
  queues: Map<Owner, Queue> = Map(),
  turns: Deque<Owner> = Deque(),  // The queues that nobody holds, longest waiting first.
  announced: List<TrialId> = [],  // The commands that don't have their places yet.
  received: Map<TrialId, Int> = Map(),
}
  claim every _, queue in @queues { queue.memory == memory_for(queue.entries.into_list()) }
  claim every owner, queue in @queues { queue.memory <= capacity_for(owner, @trial_capacity) }
  // A queue that nobody holds has one turn coming, and no other queue has any.
  claim every owner: Owner {
    @turns.into_list().count(next => next == owner)
      == if @queues.get(owner)?.holder == :nobody { 1 } else { 0 }
  }

// What's in a queue, oldest first.
spec fn waiting(backlog: BacklogState, owner: Owner) -> [Entry] {
  if backlog.queues.get(owner) is some(queue) { queue.entries.into_list() } else { [] }
}

spec fn received_from(backlog: BacklogState, trial: TrialId) -> Int {
  backlog.received.get(trial) else 0
}

spec fn changes_only(earlier: BacklogState, later: BacklogState, owner: Owner) -> Bool {
  every other: Owner {
    other == owner or waiting(later, other) == waiting(earlier, other)
  }
}

spec fn keeps_queues(earlier: BacklogState, later: BacklogState) -> Bool {
  every owner: Owner { waiting(later, owner) == waiting(earlier, owner) }
}

pub fn BacklogState.new(max_testers: Int) -> BacklogState {
  BacklogState { trial_capacity: budget.trial_capacity(max_testers) }
}

fn BacklogState.is_idle(self) -> Bool {
  // The relay doesn't rest while anything waits in a queue that nobody holds.
  claim if result {
    every _, queue in @queues { queue.holder is not :nobody }
  }

  @turns.is_empty() and @announced.is_empty()
}

// Discards the datagram if its own queue has no room for it, whatever the others hold. It comes in
// parts, so that a flood's packets aren't copied just to be discarded.
fn BacklogState.add(
  edit self,
  owner: Owner,
  sender: net.Peer,
  request: Request,
  packet: [u8],
  size: u16,
) {
  claim if memory_for(waiting(old self, owner)) + size + datagram_overhead
      <= (if owner is :strangers { strangers_capacity } else { @trial_capacity }) {
    waiting(self, owner)
      == waiting(old self, owner)
        + [Entry.datagram(Box.of(Datagram { sender, request, packet: Packet(packet), size }))]
  } else {
    waiting(self, owner) == waiting(old self, owner)
  }

  claim changes_only(old self, self, owner)

  // It's counted for its own trial, whether or not there's room for it.
  claim every id: TrialId {
    received_from(self, id) == received_from(old self, id) + if owner == :trial(id) { 1 } else { 0 }
  }

  if owner is :trial(id) { @received.get_or_insert(id, 0) += 1 }
  needed = Int(size) + datagram_overhead
  held = @queues.get(owner)?.memory else 0
  if held + needed > capacity_for(owner, @trial_capacity) { return }
  if not @queues.has(owner) { @turns.push_back(owner) }
  edit queue = @queues.get_or_insert(owner, Queue {})
  datagram = Datagram { sender, request, packet: Packet(packet), size }
  queue.entries.push_back(:datagram(Box.of(datagram)))
  queue.memory += needed
}

// Adds a datagram whose trial has closed since it came.
fn BacklogState.add_orphan(edit self, datagram: Datagram) {
  @add(:strangers, datagram.sender, datagram.request, datagram.packet.bytes, datagram.size)
}

// Datagrams that came before the command may still be in the socket, so it can't join the queue
// yet.
fn BacklogState.announce_command(edit self, trial: TrialId) { @announced.push(trial) }

fn BacklogState.take_announced(edit self) -> List<TrialId> { replace(edit @announced, []) }

fn BacklogState.add_command(edit self, trial: TrialId) {
  // There's always room for it, behind all that's waiting.
  claim waiting(self, :trial(trial))
    == waiting(old self, :trial(trial)) + [Entry.command(received_from(old self, trial))]
  claim changes_only(old self, self, :trial(trial))

  owner = Owner.trial(trial)
  if not @queues.has(owner) { @turns.push_back(owner) }
  @queues.get_or_insert(owner, Queue {}).entries.push_back(:command(@received.get(trial) else 0))
}

// Gives the relay the queue that has waited longest, until it calls end_turn or pops a command.
fn BacklogState.begin_turn(edit self) -> Owner? {
  claim if result is some(owner) { (old @queues).get(owner)?.holder == :nobody }
  claim keeps_queues(old self, self)

  owner = try @turns.pop_front()
  edit queue = @queues.get(owner) else panic("only a queue has a turn")
  queue.holder = :relay
  owner
}

// Removes the queue's oldest entry. If that's a command, the rest of the turn is its tester's.
fn BacklogState.pop(edit self, owner: Owner) -> Entry? {
  claim if (old @queues).get(owner)?.holder == :relay {
    result == waiting(old self, owner).first()
  } else {
    result is none
  }

  claim if result is some(oldest) {
    waiting(old self, owner) == [oldest] + waiting(self, owner)
  } else {
    waiting(old self, owner) == waiting(self, owner)
  }

  claim changes_only(old self, self, owner)

  edit queue = try @queues.get(owner)
  if queue.holder is not :relay { return none }
  entry = try queue.entries.pop_front()
  match entry {
    :datagram(datagram) => queue.memory -= Int(datagram.size) + datagram_overhead
    :command(received) => queue.holder = :tester(received)
  }

  entry
}

// If it's the tester's turn, returns how many datagrams were read before its command.
fn BacklogState.testers_turn(self, trial: TrialId) -> Int? {
  if @queues.get(:trial(trial))?.holder is some(:tester(received)) { received } else { none }
}

fn BacklogState.end_turn(edit self, owner: Owner) {
  claim keeps_queues(old self, self)

  edit queue = @queues.get(owner) else return
  if queue.holder is :nobody { return }
  queue.holder = :nobody
  if queue.entries.is_empty() { @queues.swap_remove(owner) } else { @turns.push_back(owner) }
}

// The trial's keys are now unknown, so its datagrams move to the strangers' queue.
fn BacklogState.close(edit self, trial: TrialId) {
  claim waiting(self, :trial(trial)).size == 0
  claim every other: TrialId {
    other == trial or waiting(self, :trial(other)) == waiting(old self, :trial(other))
  }

  @received.swap_remove(trial)
  @announced.retain(other => other != trial)
  queue = @queues.swap_remove(:trial(trial)) else return
  @turns.retain(other => other != :trial(trial))
  for entry in queue.entries {
    if entry is :datagram(datagram) { @add_orphan(datagram) }
  }
}
