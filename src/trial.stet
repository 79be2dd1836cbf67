// One tester's trial of two callers. Each path that it has had is a stage, and is scored on its
// own.
import arrays
import shared_state { Queue, Visitor }
import ./network { Path }
import ./score { Score }
import ./transit { Fate, Kind, Side }

pub const max_stages = 1000

pub type Stage { pub readonly path: Path, scores: [Score; 2] }

pub fn Stage.score(self, side: Side) -> Score { @scores[Int(side)] }

pub type PacketCount = Int where it >= 1

// A path that takes over once the callers, between them, have sent `packets_left` more packets.
type Plan { packets_left: PacketCount, path: Path }

pub type Trial {
  pub readonly past: Queue<Stage> = Queue(),
  pub readonly current: Stage,
  plan: Plan? = none,
}

pub fn Trial.new(take path: Path) -> Trial {
  Trial { current: Stage { path, scores: [Score.new(), Score.new()] } }
}

pub fn Trial.visit_tables(edit self, edit visitor: Visitor) { @past.visit(edit visitor) }

pub fn Trial.settle(edit self, side: Side, size: Size) { @current.scores[Int(side)].settle(size) }

// Carries a packet and counts it against its sender.
pub fn Trial.send(edit self, from: Side, kind: Kind, packet: [u8]) -> Fate {
  fate = transit.carry(@current.path, from, kind, packet)
  @current.scores[Int(from)].count(kind, packet.size, fate)
  @advance_plan()
  fate
}

fn Trial.advance_plan(edit self) {
  edit plan = @plan else return
  if plan.packets_left > 1 { plan.packets_left -= 1 } else { @begin_stage(plan.path) }
}

pub data TooManyPaths {}

pub fn Trial.change_path(edit self, take path: Path) fails TooManyPaths {
  if @is_full() { fail TooManyPaths {} }
  @begin_stage(path)
}

// Replaces any earlier plan.
pub fn Trial.plan_path(edit self, packets: PacketCount, take path: Path) fails TooManyPaths {
  if @is_full() { fail TooManyPaths {} }
  @plan = Plan { packets_left: packets, path }
}

fn Trial.is_full(self) -> Bool { @past.size() + 1 >= max_stages }

// Any change of path ends the plan, so the room that a plan was given can't be used up.
fn Trial.begin_stage(edit self, take path: Path) {
  @plan = none
  next = Stage { path, scores: arrays.map(@current.scores, score => score.carried_over()) }
  @past.push_back(replace(edit @current, next))
}
