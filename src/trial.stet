// One tester's trial of two callers. Each path that it has had is a stage, and is scored on its
// own.
import arrays
import shared_state { Queue, Visitor }
import ./network { Path }
import ./score { Score }
import ./transit { Fate, Kind, Side }

pub const max_stages = 1000

pub type Stage { pub readonly path: Path, scores: [Score; 2] }

pub fn Stage.score(self, side: Side) -> Score { @scores[Int(side)] }

pub type Trial { pub readonly past: Queue<Stage> = Queue(), pub readonly current: Stage }

pub fn Trial.new(take path: Path) -> Trial {
  Trial { current: Stage { path, scores: [Score.new(), Score.new()] } }
}

pub fn Trial.visit_tables(edit self, edit visitor: Visitor) { @past.visit(edit visitor) }

pub fn Trial.settle(edit self, side: Side, size: Size) { @current.scores[Int(side)].settle(size) }

// Carries a packet and counts it against its sender.
pub fn Trial.send(edit self, from: Side, kind: Kind, packet: [u8]) -> Fate {
  fate = transit.carry(@current.path, from, kind, packet)
  @current.scores[Int(from)].count(kind, packet.size, fate)
  fate
}

pub data TooManyPaths {}

pub fn Trial.change_path(edit self, take path: Path) fails TooManyPaths {
  if @past.size() + 1 >= max_stages { fail TooManyPaths {} }
  next = Stage { path, scores: arrays.map(@current.scores, score => score.carried_over()) }
  @past.push_back(replace(edit @current, next))
}
