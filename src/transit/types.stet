// A packet's journey, and what became of it.
part of transit

// The two callers. Caller a is at the path's first hop, and caller b is at its last.
pub type Side = a | b

// A probe is like a packet with IP's don't-fragment flag.
pub type Kind = probe | ordinary

// `at` is the hop's position in the path, whichever way the packet went. A rejection tells the
// sender how much room that hop says it has. It's unheard if a firewall stops it on its way back. A
// packet is unlucky if it lost pieces only to hops' `loss`.
pub type Failure =
  | rejected(at: Size, room: Int)
  | unheard(at: Size, firewall: Size)
  | dropped(at: Size)
  | unlucky(at: Size)

// `extra_wrapping` is what the hops spent on wrapping beyond what one piece would have needed.
pub data Delivery { bytes: List<u8>, pieces: Size, extra_wrapping: Int }

pub type Fate = delivered(Delivery) | lost(Failure)

// How many pieces each hop's `loss` has counted in one direction, by the hop's position in the
// path.
pub type PieceCounts = [Int; network.max_hops]

pub const no_pieces: PieceCounts = [0; network.max_hops]

// All that a packet's trip depends on, besides its bytes. `counts` is what earlier packets in its
// direction left.
pub data Journey { path: Path, from: Side, kind: Kind, counts: PieceCounts }

// Returns the position of the hop that a packet comes to once it has passed `steps` others.
pub fn Journey.next_hop(self, steps: Size) -> Size {
  require steps < @path.hops.size

  if @from is :a { steps } else { @path.hops.size - 1 - steps }
}

// What became of a packet, and the counts that the next one in its direction will meet.
pub data Trip { fate: Fate, counts: PieceCounts }
