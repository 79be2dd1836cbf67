// Carries a packet along a path: the hops split it or lose its pieces, and the far end puts it back
// together.
import ./network { Habit, Path, fits, fits_unsplit }

// The two callers. Caller a is at the path's first hop, and caller b is at its last.
pub type Side = a | b

// A probe is like a packet with IP's don't-fragment flag.
pub type Kind = probe | ordinary

// `at` is the hop's position in the path, whichever way the packet went. A rejection tells the
// sender how much room that hop had.
pub type Loss = rejected(at: Size, room: Int) | dropped(at: Size)

// `extra_wrapping` is what the hops spent on wrapping beyond what one piece would have needed.
pub data Delivery { bytes: List<u8>, pieces: Size, extra_wrapping: Int }

pub type Fate = delivered(Delivery) | lost(Loss)

data Piece { offset: Size, bytes: [u8] }

// What came out of the far end of a hop.
data Crossing { pieces: List<Piece>, has_lost_any: Bool }

table treatment(habit: Habit, kind: Kind) -> Habit {
  :split | :probe => :reject
  _      | _      => habit
}

// Cuts a piece into full ones and a remainder.
fn split(piece: Piece, room: Int) -> List<Piece> {
  var parts = List<Piece>(), start = 0
  while start < piece.bytes.size {
    end = min(start + room, piece.bytes.size)
    parts.push(Piece { offset: piece.offset + start, bytes: piece.bytes[start..end] })
    start = end
  }

  parts
}

// This is the only way across a hop. Each piece is treated on its own, so a small one goes on even
// if the rest of its packet is lost.
fn cross(path: Path, at: Size, kind: Kind, pieces: [Piece]) -> Crossing {
  require at < path.hops.size
  claim every piece in result.pieces { fits(path.hops, at, piece.bytes.size) }

  room = path.room(at)
  can_split = treatment(path.hops[at].habit, kind) is :split
  var crossed = List<Piece>(), has_lost_any = false
  for piece in pieces {
    if piece.bytes.size <= room {
      crossed.push(piece)
    } else if can_split {
      crossed.append(split(piece, room))
    } else {
      has_lost_any = true
    }
  }

  Crossing { pieces: crossed, has_lost_any }
}

// Returns none if any of the packet's `size` bytes are missing. Hops keep pieces in order.
fn reassemble(pieces: [Piece], size: Size) -> List<u8>? {
  var bytes = List<u8>()
  for piece in pieces {
    if piece.offset != bytes.size { return none }
    bytes.extend(piece.bytes)
  }

  if bytes.size == size { bytes } else { none }
}

pub fn carry(path: Path, from: Side, kind: Kind, packet: [u8]) -> Fate {
  claim if result is :delivered(delivery) { delivery.bytes == packet }
  claim (result is :delivered(delivery) and delivery.pieces == 1)
    == fits_unsplit(path.hops, packet.size)

  var pieces: List<Piece> = [Piece { offset: 0, bytes: packet }]
  var loss: Loss? = none, extra_wrapping = 0
  for step in 0..path.hops.size {
    at = if from is :a { step } else { path.hops.size - 1 - step }
    crossing = cross(path, at, kind, pieces)
    if crossing.has_lost_any { loss = add_loss(loss, path, at, kind) }

    pieces = crossing.pieces
    if loss is none { extra_wrapping += (pieces.size - 1) * path.wrapping(at) }
  }

  bytes = reassemble(pieces, packet.size)
    else return :lost(loss else panic("a piece is missing, though no hop lost one"))
  :delivered(Delivery { bytes, pieces: pieces.size, extra_wrapping })
}

// Several hops may lose pieces of one packet. The sender hears from the first that rejects one, so
// that's the one that counts. If they're all silent, the first of them does.
fn add_loss(earlier: Loss?, path: Path, at: Size, kind: Kind) -> Loss {
  if earlier is some(loss) and loss is :rejected(..) { return loss }
  if treatment(path.hops[at].habit, kind) is :reject { return :rejected(at, path.room(at)) }
  earlier else :dropped(at)
}
