// One tester's trial of two callers. Each path that it has had is a stage, and is scored on its
// own.
import shared_state { Queue, Visitor }
import ./network { Path }
import ./score { Score }
import ./transit { Fate, Kind, Loss, Side }

pub const max_stages = 1000

// This is for the whole trial. Later probes are still scored.
const max_listed_probes = 10_000

pub data Probe { from: Side, size: Size, loss: Loss? }

pub type Stage {
  pub readonly path: Path,
  pub readonly probes: Queue<Probe> = Queue(),
  scores: [Score; 2],
}

fn Stage.visit_tables(edit self, edit visitor: Visitor) { @probes.visit(edit visitor) }

pub fn Stage.score(self, side: Side) -> Score { @scores[Int(side)] }

pub type PacketCount = Int where it >= 1

// A path that takes over once the callers, between them, have sent `packets_left` more packets.
type Plan { packets_left: PacketCount, path: Path }

pub type Trial {
  pub readonly past: Queue<Stage> = Queue(),
  pub readonly current: Stage,
  plan: Plan? = none,
  listed_probes: Int = 0,
}

pub fn Trial.new(take path: Path) -> Trial {
  Trial { current: Stage { path, scores: [Score.new(), Score.new()] } }
}

pub fn Trial.visit_tables(edit self, edit visitor: Visitor) {
  @past.visit_with_rows(edit visitor, Stage.visit_tables)
  @current.visit_tables(edit visitor)
}

pub fn Trial.settle(edit self, side: Side, size: Size) { @current.scores[Int(side)].settle(size) }

// Carries a packet and counts it against its sender.
pub fn Trial.send(edit self, from: Side, kind: Kind, packet: [u8]) -> Fate {
  claim if result is :delivered(delivery) { delivery.bytes == packet }

  fate = transit.carry(@current.path, from, kind, packet)
  @current.scores[Int(from)].count(kind, packet.size, fate)
  if kind is :probe { @list_probe(from, packet.size, fate) }
  @advance_plan()
  fate
}

fn Trial.list_probe(edit self, from: Side, size: Size, fate: Fate) {
  if @listed_probes >= max_listed_probes { return }
  @listed_probes += 1
  loss: Loss? = if fate is :lost(why) { why } else { none }
  @current.probes.push_back(Probe { from, size, loss })
}

fn Trial.advance_plan(edit self) {
  edit plan = @plan else return
  if plan.packets_left > 1 { plan.packets_left -= 1 } else { @begin_stage(plan.path) }
}

pub data TooManyPaths {}

pub fn Trial.change_path(edit self, take path: Path) fails TooManyPaths {
  if @is_full() { fail TooManyPaths {} }
  @begin_stage(path)
}

// Replaces any earlier plan.
pub fn Trial.plan_path(edit self, packets: PacketCount, take path: Path) fails TooManyPaths {
  if @is_full() { fail TooManyPaths {} }
  @plan = Plan { packets_left: packets, path }
}

fn Trial.is_full(self) -> Bool { @past.size() + 1 >= max_stages }

// Any change of path ends the plan, so the room that a plan was given can't be used up.
fn Trial.begin_stage(edit self, take path: Path) {
  @plan = none
  [a, b] = @current.scores
  next = Stage { path, scores: [a.carried_over(), b.carried_over()] }
  @past.push_back(replace(edit @current, next))
}
