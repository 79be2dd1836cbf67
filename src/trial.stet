// One tester's trial of two callers.
import ./network { Path }
import ./score { Score }
import ./transit { Fate, Kind, Side }

pub type Trial { pub readonly path: Path, scores: [Score; 2] }

pub fn Trial.new(take path: Path) -> Trial { Trial { path, scores: [Score.new(), Score.new()] } }

pub fn Trial.score(self, side: Side) -> Score { @scores[Int(side)] }

pub fn Trial.settle(edit self, side: Side, size: Size) { @scores[Int(side)].settle(size) }

// Carries a packet and counts it against its sender.
pub fn Trial.send(edit self, from: Side, kind: Kind, packet: [u8]) -> Fate {
  fate = transit.carry(@path, from, kind, packet)
  @scores[Int(from)].count(kind, packet.size, fate)
  fate
}
