// One tester's trial of two callers. Each path that it has had is a stage, and is scored on its
// own.
import shared_state { Queue, Visitor }
import ./network { Path }
import ./packet { Packet }
import ./score { Score, adds_packet, is_blank, settles }
import ./transit { Fate, Journey, Kind, Failure, PieceCounts, Side, Trip, no_pieces }

pub const max_stages = 1000

// This is for the whole trial. Later probes are still scored.
const max_listed_probes = 10_000

pub data Probe { from: Side, size: Size, failure: Failure? }

pub type Stage {
  pub readonly path: Path,
  pub readonly probes: Queue<Probe> = Queue(),
  scores: [Score; 2],
}

fn Stage.visit_tables(edit self, edit visitor: Visitor) { @probes.visit(edit visitor) }

pub fn Stage.score(self, side: Side) -> Score { @scores[Int(side)] }

pub type PacketCount = Int where it >= 1

// A path that takes over once the callers, between them, have sent `packets_left` more packets.
type Plan { packets_left: PacketCount, path: Path }

pub type Trial {
  pub readonly past: Queue<Stage> = Queue(),
  pub readonly current: Stage,
  piece_counts: [PieceCounts; 2] = [no_pieces, no_pieces],
  plan: Plan? = none,
  listed_probes: Int = 0,
}

// Its stages are counted from 0, and the current one is the last.
pub fn Trial.stage(self, at: Int) -> read Stage? {
  claim (result is not none) == (0 <= at <= @past.size())
  claim if result is some(stage) {
    if at == @past.size() { identical(stage, @current) } else { identical(result, @past.get(at)) }
  }

  if at < 0 or at > @past.size() { return none }
  if at == @past.size() { @current } else { @past.get(at) else panic("a queue has no gaps") }
}

// What the current path's hops have counted of the pieces from one caller.
pub fn Trial.counts(self, from: Side) -> PieceCounts { @piece_counts[Int(from)] }

// The journey that's ahead of a caller's next packet.
pub fn Trial.journey(self, from: Side, kind: Kind) -> Journey {
  claim result == Journey { path: @current.path, from, kind, counts: @counts(from) }

  Journey { path: @current.path, from, kind, counts: @counts(from) }
}

// A Queue has no claims about its items, so the rules below say what's pushed onto one.
fn appended<T: Copy + Owned>(queue: Queue<T>, item: T) -> Queue<T> {
  var longer = copy queue
  longer.push_back(item)
  longer
}

// The later trial has put `ended` after its other past stages, and has moved on to `path`. Only the
// final sizes carry over, each with its own caller.
spec fn moves_on(earlier: Trial, later: Trial, ended: Stage, path: Path) -> Bool {
  identical(later.past, appended(earlier.past, ended))
    and later.plan is none
    and later.current.path == path
    and later.current.probes.is_empty()
    and every side: Side {
      is_blank(later.current.score(side))
        and later.counts(side) == no_pieces
        and later.current.score(side).final_size == ended.score(side).final_size
    }
}

// One packet, and what became of it.
pub spec data Sent { from: Side, kind: Kind, size: Size, trip: Trip }

// The later stage is the earlier one with this packet counted against its sender alone.
spec fn counts_packet(earlier: Stage, later: Stage, sent: Sent) -> Bool {
  later.path == earlier.path and every side: Side {
    if side == sent.from {
      adds_packet(
        earlier.score(side),
        later.score(side),
        earlier.path,
        sent.kind,
        sent.size,
        sent.trip.fate,
      )
    } else {
      later.score(side) == earlier.score(side)
    }
  }
}

// The packet is counted once, against the path that was current when it came. If it's the last that
// a plan was waiting for, the planned path then takes over.
pub spec fn takes_packet(earlier: Trial, later: Trial, sent: Sent) -> Bool {
  if earlier.plan is some(plan) and plan.packets_left == 1 {
    return any ended: Stage {
      counts_packet(earlier.current, ended, sent) and moves_on(earlier, later, ended, plan.path)
    }
  }

  identical(later.past, earlier.past)
    and counts_packet(earlier.current, later.current, sent)
    and every side: Side {
      later.counts(side) == if side == sent.from { sent.trip.counts } else { earlier.counts(side) }
    }
    and later.plan?.path == earlier.plan?.path
    and if earlier.plan is some(plan) { later.plan?.packets_left == plan.packets_left - 1 }
}

// The size becomes this caller's final one on the current path, and no count or plan changes.
pub spec fn takes_final_size(earlier: Trial, later: Trial, from: Side, size: Size) -> Bool {
  identical(later.past, earlier.past)
    and later.plan == earlier.plan
    and later.piece_counts == earlier.piece_counts
    and later.current.path == earlier.current.path
    and identical(later.current.probes, earlier.current.probes)
    and every side: Side {
      if side == from {
        settles(earlier.current.score(side), later.current.score(side), size)
      } else {
        later.current.score(side) == earlier.current.score(side)
      }
    }
}

pub fn Trial.new(take path: Path) -> Trial {
  claim result.current.path == old path and result.past.is_empty() and result.plan is none
  claim every side: Side { result.counts(side) == no_pieces }
  claim every side: Side {
    is_blank(result.current.score(side)) and result.current.score(side).final_size is none
  }

  Trial { current: Stage { path, scores: [Score.new(), Score.new()] } }
}

pub fn Trial.visit_tables(edit self, edit visitor: Visitor) {
  @past.visit_with_rows(edit visitor, Stage.visit_tables)
  @current.visit_tables(edit visitor)
}

pub fn Trial.settle(edit self, side: Side, size: Size) {
  claim takes_final_size(old self, self, side, size)

  @current.scores[Int(side)].settle(size)
}

// Carries a packet and counts it against its sender.
pub fn Trial.send(edit self, from: Side, kind: Kind, packet: Packet) -> Fate {
  claim if result is :delivered(delivery) { delivery.bytes == packet.bytes }
  claim {
    trip = transit.carry((old self).journey(from, kind), packet.bytes)
    result == trip.fate
      and takes_packet(old self, self, Sent { from, kind, size: packet.bytes.size, trip })
  }

  Trip { fate, counts } = take packet.trip(@journey(from, kind))
  @piece_counts[Int(from)] = counts
  @current.scores[Int(from)].count(@current.path, kind, packet.bytes.size, fate)
  if kind is :probe { @list_probe(from, packet.bytes.size, fate) }
  @advance_plan()
  fate
}

fn Trial.list_probe(edit self, from: Side, size: Size, fate: Fate) {
  if @listed_probes >= max_listed_probes { return }
  @listed_probes += 1
  failure: Failure? = if fate is :lost(why) { why } else { none }
  @current.probes.push_back(Probe { from, size, failure })
}

fn Trial.advance_plan(edit self) {
  edit plan = @plan else return
  if plan.packets_left > 1 { plan.packets_left -= 1 } else { @begin_stage(plan.path) }
}

pub data TooManyPaths {}

pub fn Trial.change_path(edit self, take path: Path) fails TooManyPaths {
  claim fails == (old @past.size() + 1 >= max_stages)
  claim if fails {
    identical(self, old self)
  } else {
    moves_on(old self, self, old @current, old path)
  }

  if @is_full() { fail TooManyPaths {} }
  @begin_stage(path)
}

// Replaces any earlier plan.
pub fn Trial.plan_path(edit self, packets: PacketCount, take path: Path) fails TooManyPaths {
  claim fails == (old @past.size() + 1 >= max_stages)
  claim if fails {
    identical(self, old self)
  } else {
    identical(self, Trial { ..old self, plan: Plan { packets_left: packets, path: old path } })
  }

  if @is_full() { fail TooManyPaths {} }
  @plan = Plan { packets_left: packets, path }
}

fn Trial.is_full(self) -> Bool { @past.size() + 1 >= max_stages }

// Any change of path ends the plan, so the room that a plan was given can't be used up.
fn Trial.begin_stage(edit self, take path: Path) {
  @plan = none
  @piece_counts = [no_pieces, no_pieces]
  [a, b] = @current.scores
  next = Stage { path, scores: [a.carried_over(), b.carried_over()] }
  @past.push_back(replace(edit @current, next))
}
