// Carries a packet along a path: the hops split it or lose its pieces, and the far end puts it back
// together. `carry` is the way in, and its claims are what's promised. The parts are:
// - types: a packet's journey, and what became of it.
// - hop: what one hop does to a piece.
// - pieces: cutting a piece up, and putting pieces together.
// - terms: the spec functions that the claims are written in. They never run.
part transit/types, transit/hop, transit/pieces, transit/terms

import ./network { Habit, Hop, LossRate, Path, block_on, fits, fits_unsplit, room_on }

// What came out of the far end of the path.
data Arrival { pieces: List<Piece>, failure: Failure?, extra_wrapping: Int, counts: PieceCounts }

fn travel(journey: Journey, whole: Piece) -> Arrival {
  require whole.offset == 0
  spec path = journey.path
  spec from = journey.from
  spec kind = journey.kind
  spec size = whole.bytes.size
  claim every piece in result.pieces { is_part(piece, whole) }
  claim every piece in result.pieces { fits_unsplit(path.hops, piece.bytes.size) }
  claim if result.failure is some(failure) {
    is_justified(failure, path.hops, from, kind, size)
      and (bytes_in(result.pieces) < size or result.pieces.is_empty())
  } else {
    covers(result.pieces, 0, size)
  }

  claim match result.failure {
    some(:unlucky(at)) => is_first_turn(path.hops, at, from, journey.counts, result.counts)
    some(failure) => is_barrier(path.hops, blamed_hop(failure), from, kind, size)
      and runs_into(path.hops, blamed_hop(failure), from, kind, size, 0)
    none => every at in 0..path.hops.size {
      not runs_into(path.hops, at, from, kind, size, 0)
        and not (cuts_at_any_byte(path.hops) and is_barrier(path.hops, at, from, kind, size))
        and not takes_piece(path.hops, at, journey.counts, result.counts)
    }
  }

  claim if stays_whole(path.hops, kind, size) {
    if result.failure is some(failure) {
      result.pieces.is_empty() and stops_whole(failure, path.hops, from, size, journey.counts)
    } else {
      result.pieces.size == 1 and passes_all(path.hops, size, journey.counts)
    }
  }

  claim if stays_whole(path.hops, kind, size) {
    every at in 0..path.hops.size {
      result.counts[at] == count_after_whole(path.hops, at, from, size, journey.counts)
    }
  }

  var pieces: List<Piece> = [whole]
  var failure: Failure? = none, extra_wrapping = 0, counts = journey.counts
  for step in 0..journey.path.hops.size {
    invariant every piece in pieces { is_part(piece, whole) }
    invariant if failure is some(known) {
      is_justified(known, path.hops, from, kind, size)
    } else {
      covers(pieces, 0, size)
    }

    invariant if failure is some(known) { is_behind(blamed_hop(known), step, from, path.hops.size) }
    invariant every piece in pieces {
      every hop in 0..path.hops.size {
        if is_behind(hop, step, from, path.hops.size) { fits(path.hops, hop, piece.bytes.size) }
      }
    }

    invariant if failure is none and cuts_at_any_byte(path.hops) {
      any piece in pieces {
        piece.bytes.size == size or any hop in 0..path.hops.size {
          is_behind(hop, step, from, path.hops.size) and piece.bytes.size == room_on(path.hops, hop)
        }
      }
    }

    invariant every hop in 0..path.hops.size {
      if not is_behind(hop, step, from, path.hops.size) { counts[hop] == journey.counts[hop] }
    }

    invariant if failure is some(known) and known is not :unlucky(_) {
      is_barrier(path.hops, blamed_hop(known), from, kind, size)
        and runs_into(path.hops, blamed_hop(known), from, kind, size, 0)
    }

    invariant every hop in 0..path.hops.size {
      if any piece in pieces {
        runs_into(path.hops, hop, from, kind, piece.bytes.size, step)
      } {
        runs_into(path.hops, hop, from, kind, size, 0)
      }
    }

    invariant every hop in 0..path.hops.size {
      if failure is none and runs_into(path.hops, hop, from, kind, size, 0) {
        any piece in pieces {
          runs_into(path.hops, hop, from, kind, piece.bytes.size, step)
        }
      }
    }

    invariant if failure is none and cuts_at_any_byte(path.hops) {
      every hop in 0..path.hops.size {
        if is_behind(hop, step, from, path.hops.size) {
          not is_barrier(path.hops, hop, from, kind, size)
        }
      }
    }

    invariant if failure is none {
      every hop in 0..path.hops.size { not takes_piece(path.hops, hop, journey.counts, counts) }
    }

    invariant if failure is some(:unlucky(hop)) {
      is_first_turn(path.hops, hop, from, journey.counts, counts)
    }

    invariant size == 0 or every piece in pieces { piece.bytes.size > 0 }
    invariant bytes_in(pieces) <= size
    invariant 0 <= extra_wrapping <= step * 65_535 * network.max_limit
    invariant if failure is not none { bytes_in(pieces) < size or pieces.is_empty() }

    invariant if stays_whole(path.hops, kind, size) {
      if failure is some(known) {
        pieces.is_empty() and stops_whole(known, path.hops, from, size, journey.counts)
      } else {
        pieces.size == 1 and pieces[0].bytes.size == size and every hop in 0..path.hops.size {
          if is_behind(hop, step, from, path.hops.size) {
            passes(path.hops, hop, size, journey.counts)
          }
        }
      }
    }

    invariant if stays_whole(path.hops, kind, size) {
      every hop in 0..path.hops.size {
        if is_behind(hop, step, from, path.hops.size) {
          counts[hop] == count_after_whole(path.hops, hop, from, size, journey.counts)
        }
      }
    }

    at = journey.next_hop(step)
    crossing = cross(journey.path, at, journey.kind, pieces)

    // Whatever a piece would have run into, one of its parts still does.
    prove every hop in 0..path.hops.size {
      every piece in pieces {
        if not crossing.has_stopped_any
            and runs_into(path.hops, hop, from, kind, piece.bytes.size, step) {
          any part in crossing.pieces {
            runs_into(path.hops, hop, from, kind, part.bytes.size, step + 1)
          }
        }
      }
    }

    if crossing.has_stopped_any { failure = add_failure(failure, journey, at) }
    pieces = crossing.pieces
    if journey.path.hops[at].quirks.loss is some(rate) {
      spared = thin(pieces, rate, edit counts[at])
      if spared.size < pieces.size and failure is none { failure = :unlucky(at) }
      pieces = spared
    }

    count = u16.of(pieces.size) else panic("a datagram has at most 65,535 bytes to split")
    if failure is none and count > 1 {
      extra_wrapping += (Int(count) - 1) * journey.path.wrapping(at)
    }
  }

  Arrival { pieces, failure, extra_wrapping, counts }
}

pub fn carry(journey: Journey, packet: [u8]) -> Trip {
  spec path = journey.path
  spec from = journey.from
  spec kind = journey.kind
  spec counts = journey.counts
  claim if result.fate is :delivered(delivery) { delivery.bytes == packet }
  claim (result.fate is :delivered(delivery) and delivery.pieces == 1)
    == passes_all(path.hops, packet.size, counts)
  claim if stays_whole(path.hops, kind, packet.size) {
    (result.fate is :delivered(_)) == passes_all(path.hops, packet.size, counts)
  }

  claim if result.fate is :lost(failure) {
    is_justified(failure, path.hops, from, kind, packet.size)
  }

  // A packet is lost exactly when a piece of it runs into a hop or a hop has a turn to lose, and
  // such a hop is blamed. Without `align`, any hop that bars its way is enough.
  claim match result.fate {
    :lost(:unlucky(at)) => is_first_turn(path.hops, at, from, counts, result.counts)
    :lost(failure) => is_barrier(path.hops, blamed_hop(failure), from, kind, packet.size)
      and runs_into(path.hops, blamed_hop(failure), from, kind, packet.size, 0)
    :delivered(_) => every at in 0..path.hops.size {
      not runs_into(path.hops, at, from, kind, packet.size, 0)
        and not (cuts_at_any_byte(path.hops) and is_barrier(path.hops, at, from, kind, packet.size))
        and not takes_piece(path.hops, at, counts, result.counts)
    }
  }

  // A path without quirks has no new way to lose a packet, whatever was counted before.
  claim if not path.has_quirks() { result.fate is not :lost(:unheard(..) | :unlucky(_)) }

  // A probe ends at the first hop that it doesn't pass, so no later hop gives a silent one away.
  claim if stays_whole(path.hops, kind, packet.size) and result.fate is :lost(failure) {
    stops_whole(failure, path.hops, from, packet.size, counts)
  }

  claim if stays_whole(path.hops, kind, packet.size) {
    every at in 0..path.hops.size {
      result.counts[at] == count_after_whole(path.hops, at, from, packet.size, counts)
    }
  }

  arrival = travel(journey, Piece { offset: 0, bytes: packet })
  if reassemble(arrival.pieces, packet.size) is some(bytes) {
    delivery = Delivery {
      bytes,
      pieces: arrival.pieces.size,
      extra_wrapping: arrival.extra_wrapping,
    }

    return Trip { fate: :delivered(delivery), counts: arrival.counts }
  }

  // This shows that the panic can't happen, so a packet is lost only if a hop lost a piece.
  prove arrival.failure is not none
  failure = arrival.failure else panic("a piece is missing, though no hop lost one")
  Trip { fate: :lost(failure), counts: arrival.counts }
}
