// The packets that take too long to carry in their trials' turns. They wait here, one for each
// trial at most, and are carried one at a time, off the relay's core.
import ./backlog { Datagram }
import ./network
import ./state { TrialId }
import ./transit { Journey, treatment }

const max_work = 65_535 * network.max_hops

// A number of crossings of a hop by a piece. Each takes a few nanoseconds.
type Work = Int where 0 <= it <= max_work

// A packet that may take more work than this would cost several times what a plain one does.
const max_light_work = 4096

// Returns at least as much work as `carry` will do, without cutting anything.
fn most_work(journey: Journey, size: u16) -> Work {
  path = journey.path
  var pieces = 1, largest = Int(size), work = 0
  for step in 0..path.hops.size {
    invariant 0 <= pieces <= 65_535 and 0 <= work <= step * 65_535

    at = journey.next_hop(step)
    room = path.room(at)
    if largest > room and treatment(path.hops[at].habit, journey.kind) is :split {
      cuts = size / path.hops[at].cut_size(room)
      pieces = min(pieces + cuts, size)
      largest = room
    }

    if largest > room and pieces == 1 { break }  // Nothing of the packet goes on.
    work += pieces
  }

  work
}

pub data CostlyPacket { trial: TrialId, datagram: Datagram, journey: Journey, work: Work }

// Returns none if the datagram's packet is light.
pub fn if_costly(trial: TrialId, datagram: Datagram, journey: Journey) -> CostlyPacket? {
  size = u16.of(datagram.packet.bytes.size) else panic("a datagram has at most 65,535 bytes")
  work = most_work(journey, size)
  if work > max_light_work { CostlyPacket { trial, datagram, journey, work } } else { none }
}

pub shared port CostlyPackets = CostlyPacketsState { add, next, close }

// The lowest rank goes first. It starts at up to the packet's work, and falls while others are
// carried.
type Waiting { packet: CostlyPacket, rank: Work }

// `rested` is how far a rank would have fallen since each trial's last packet. It leaves out the
// trials that have rested for as long as can matter.
pub type CostlyPacketsState { waiting: List<Waiting> = [], rested: Map<TrialId, Work> = Map() }

pub fn CostlyPacketsState.new() -> CostlyPacketsState { CostlyPacketsState {} }

// A trial that seldom has one starts just ahead of those that always do, whose turn comes when
// their rank has nearly halved. Any lower, and a crowd of new trials would hold up cheap packets.
fn CostlyPacketsState.add(edit self, take packet: CostlyPacket) {
  rank = max(packet.work - (@rested.get(packet.trial) else max_work), packet.work / 2)
  @waiting.push(Waiting { packet, rank })
}

// Cheap packets go first, but they can't keep a costlier one waiting for ever. Half of the work
// that's done is shared out to lower the others' ranks, and one whose rank has run out waits only
// for older ones. That leaves the other half for cheap packets, however many others there are.
fn CostlyPacketsState.next(edit self) -> CostlyPacket? {
  at = try @waiting.find_min_by(waiting => waiting.rank)
  share = @waiting[at].packet.work / (2 * @waiting.size) + 1
  packet = @waiting.remove(at).packet
  for edit other in @waiting { other.rank = max(other.rank - share, 0) }
  for _, edit rest in @rested { rest = min(rest + share, max_work) }
  @rested.retain((_, rest) => rest < max_work)
  @rested[packet.trial] = 0
  packet
}

// Returns the trial's packet, if it had one waiting.
fn CostlyPacketsState.close(edit self, trial: TrialId) -> CostlyPacket? {
  @rested.swap_remove(trial)
  @waiting.remove(try @waiting.find_where(waiting => waiting.packet.trial == trial)).packet
}
