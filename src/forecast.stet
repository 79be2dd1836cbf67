// Tells how costly a packet will be to carry, and lets a costly one be carried ahead of time.
import ./network { Path }
import ./transit { Kind, PieceCounts, Side, Trip, carry, treatment }

pub const max_work = 65_535 * network.max_hops

// A number of crossings of a hop by a piece. Each takes a few nanoseconds.
pub type Work = Int where 0 <= it <= max_work

// Returns at least as much work as `carry` will do, without cutting anything.
pub fn most_work(path: Path, from: Side, kind: Kind, size: u16) -> Work {
  var pieces = 1, largest = Int(size), work = 0
  for step in 0..path.hops.size {
    invariant 0 <= pieces <= 65_535 and 0 <= work <= step * 65_535

    at = if from is :a { step } else { path.hops.size - 1 - step }
    room = path.room(at)
    if largest > room and treatment(path.hops[at].habit, kind) is :split {
      cuts = size / (room - room % path.hops[at].block_size())
      pieces = min(pieces + cuts, size)
      largest = room
    }

    if largest > room and pieces == 1 { break }  // Nothing of the packet goes on.
    work += pieces
  }

  work
}

// All that a packet's trip depends on, so that it can be worked out away from its trial.
pub data Journey {
  path: Path,
  from: Side,
  kind: Kind,
  packet: List<u8>,
  counts: PieceCounts,
  work: Work,
}

// A trip that was worked out ahead of time.
pub type Forecast { journey: Journey, trip: Trip }
  claim @trip
    == carry(@journey.path, @journey.from, @journey.kind, @journey.packet, @journey.counts)
  claim if @trip.fate is :delivered(delivery) { delivery.bytes == @journey.packet }

pub fn Forecast.new(journey: Journey) -> Forecast {
  trip = carry(journey.path, journey.from, journey.kind, journey.packet, journey.counts)
  Forecast { journey, trip }
}

// A forecast saves the work if it's for just this packet, and can't change the trip.
pub fn carry_with(
  forecast: Forecast?,
  path: Path,
  from: Side,
  kind: Kind,
  packet: [u8],
  counts: PieceCounts,
) -> Trip {
  claim result == carry(path, from, kind, packet, counts)
  claim if result.fate is :delivered(delivery) { delivery.bytes == packet }

  if forecast is some(known)
      and known.journey.path == path
      and known.journey.from == from
      and known.journey.kind == kind
      and known.journey.packet == packet
      and known.journey.counts == counts {
    return known.trip
  }

  carry(path, from, kind, packet, counts)
}
