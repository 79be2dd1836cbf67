// Cuts a piece up, and puts a packet's pieces back together.
part of transit

// `offset` is where its bytes lay in the packet.
data Piece { offset: Size, bytes: [u8] }

// Cuts parts of `cut_size` bytes off the front of a piece, until the rest fits.
fn split(piece: Piece, room: Int, cut_size: Int) -> List<Piece> {
  require 1 <= cut_size <= room < piece.bytes.size

  // Every part fits, and together they are the piece.
  claim every part in result { 1 <= part.bytes.size <= room and is_part(part, piece) }
  claim covers(result, piece.offset, end_of(piece))
  claim result.size >= 2 and bytes_in(result) == piece.bytes.size

  // All but the last are cut to size.
  claim every i in 0..result.size - 1 { result[i].bytes.size == cut_size }
  claim result[result.size - 1].bytes.size == rest_of(piece.bytes.size, room, cut_size)

  // The last cut was needed.
  claim result[result.size - 1].bytes.size + cut_size > room

  var parts = List<Piece>(), start = 0
  while start < piece.bytes.size {
    invariant if start == 0 {
      parts.is_empty()
    } else {
      covers(parts, piece.offset, piece.offset + start)
    }

    invariant if start < piece.bytes.size {
      rest_of(piece.bytes.size - start, room, cut_size) == rest_of(piece.bytes.size, room, cut_size)
        and piece.bytes.size - start + cut_size > room
        and every part in parts { part.bytes.size == cut_size }
    } else {
      parts.size >= 2
        and parts[parts.size - 1].bytes.size == rest_of(piece.bytes.size, room, cut_size)
        and parts[parts.size - 1].bytes.size + cut_size > room
        and every i in 0..parts.size - 1 { parts[i].bytes.size == cut_size }
    }

    end = if piece.bytes.size - start <= room { piece.bytes.size } else { start + cut_size }
    offset = Size.of(piece.offset + start) else panic("a piece is within its packet")
    parts.push(Piece { offset, bytes: piece.bytes[start..end] })
    start = end
  }

  parts
}

// Returns none if any of the packet's `size` bytes are missing, or an empty packet's one piece is.
// Hops keep pieces in order.
fn reassemble(pieces: [Piece], size: Size) -> List<u8>? {
  claim if covers(pieces, 0, size) { result is not none }
  claim if result is not none { bytes_in(pieces) == size }
  claim if result is some(joined) { joined.size == size and covers(pieces, 0, size) }

  // The parts of a packet join up to give just that packet.
  claim every whole: Piece {
    if result is some(joined)
        and whole.offset == 0
        and whole.bytes.size == size
        and every piece in pieces { is_part(piece, whole) } {
      joined == whole.bytes
    }
  }

  var bytes = List<u8>()
  for done, piece in pieces {
    invariant if done == 0 { bytes.is_empty() } else { covers(pieces[..done], 0, bytes.size) }
    invariant every whole: Piece {
      if whole.offset == 0 and every part in pieces { is_part(part, whole) } {
        whole.bytes.starts_with(bytes)
      }
    }

    if piece.offset != bytes.size { return none }
    bytes.extend(piece.bytes)
  }

  if bytes.size == size and not pieces.is_empty() { bytes } else { none }
}
