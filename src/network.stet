// An imaginary path of hops, and the size of packet that fits it.

pub const max_hops = 64

// A datagram has room for a somewhat larger packet, so a caller can overshoot any path.
pub const max_limit = 65_000

pub type Limit = Int where 1 <= it <= max_limit
pub type Wrapping = Int where 0 <= it <= max_limit

// What a hop does with a piece that's too large for it.
pub type Habit = split | reject | drop

pub data Hop { limit: Limit, wrapping: Wrapping, habit: Habit }

// The hops are in order from caller a to caller b.
pub type Path { pub readonly hops: List<Hop> }
  claim 1 <= @hops.size <= max_hops
  claim every at in 0..@hops.size { fits(@hops, at, 1) }

// The spec's rule for one hop: a piece and its wrapping are within the limit.
pub spec fn fits(hops: [Hop], at: Int, size: Int) -> Bool {
  0 <= at < hops.size and size + hops[at].wrapping <= hops[at].limit
}

pub spec fn fits_unsplit(hops: [Hop], size: Int) -> Bool {
  every at in 0..hops.size { fits(hops, at, size) }
}

// Testers count hops from 1.
pub type BadPath = no_hops | too_many_hops | bad_hop(number: Int) | no_room(number: Int)

pub fn Path.new(take hops: List<Hop>) -> Path fails BadPath {
  claim succeeds == (1 <= (old hops).size <= max_hops and fits_unsplit(old hops, 1))
  claim if succeeds { result.hops == old hops }

  if hops.is_empty() { fail :no_hops }
  if hops.size > max_hops { fail :too_many_hops }
  for at, hop in hops {
    if hop.wrapping >= hop.limit { fail :no_room(at + 1) }
  }

  Path { hops }
}

// Returns the size of the largest piece that can cross a hop.
pub fn Path.room(self, at: Size) -> Int {
  require at < @hops.size
  claim fits(@hops, at, result) and not fits(@hops, at, result + 1)

  @hops[at].limit - @hops[at].wrapping
}

// Returns the size of the largest packet that crosses every hop in one piece, in either direction.
pub fn Path.best_size(self) -> Int {
  claim fits_unsplit(@hops, result) and not fits_unsplit(@hops, result + 1)

  var best = @room(0)
  for at in 1..@hops.size { best = min(best, @room(at)) }
  best
}
