// Tells how costly a packet will be to carry.
import ./network
import ./transit { Journey, treatment }

pub const max_work = 65_535 * network.max_hops

// A number of crossings of a hop by a piece. Each takes a few nanoseconds.
pub type Work = Int where 0 <= it <= max_work

// Returns at least as much work as `carry` will do, without cutting anything.
pub fn most_work(journey: Journey, size: u16) -> Work {
  path = journey.path
  var pieces = 1, largest = Int(size), work = 0
  for step in 0..path.hops.size {
    invariant 0 <= pieces <= 65_535 and 0 <= work <= step * 65_535

    at = journey.next_hop(step)
    room = path.room(at)
    if largest > room and treatment(path.hops[at].habit, journey.kind) is :split {
      cuts = size / path.hops[at].cut_size(room)
      pieces = min(pieces + cuts, size)
      largest = room
    }

    if largest > room and pieces == 1 { break }  // Nothing of the packet goes on.
    work += pieces
  }

  work
}
