// Carries a packet along a path: the hops split it or lose its pieces, and the far end puts it back
// together. `carry` is the way in, and its claims are what's promised. The parts are:
// - types: a packet's journey, and what became of it.
// - hop: what one hop does to a piece, and what's promised of that.
// - pieces: cutting a piece up, and putting pieces together.
// - terms: the spec functions that the claims are written in. They never run.
// - invariants: how far each promise has got partway along a path. Only the proof needs them.
part transit/types, transit/hop, transit/pieces, transit/terms, transit/invariants

import ./network { Habit, Hop, LossRate, Path, block_on, fits, fits_unsplit, room_on }

pub fn carry(journey: Journey, packet: [u8]) -> Trip {
  spec hops = journey.path.hops
  spec from = journey.from
  spec kind = journey.kind
  spec counts = journey.counts

  // A packet is delivered whole and unchanged, or is not delivered.
  claim if result.fate is :delivered(delivery) { delivery.bytes == packet }

  // It arrives in one piece exactly when it fits every hop, and it's no hop's turn to lose.
  claim (result.fate is :delivered(delivery) and delivery.pieces == 1)
    == passes_all(hops, packet.size, counts)

  // The hop that's blamed did as its habit or its `loss` says, and any rejection is told rightly.
  claim if result.fate is :lost(failure) { is_justified(failure, hops, from, kind, packet.size) }

  // A packet is lost exactly when a piece of it runs into a hop or a hop has a turn to lose, and
  // such a hop is blamed. Without `align`, any hop that bars its way is enough.
  claim match result.fate {
    :lost(:unlucky(at)) => is_first_turn(hops, at, from, counts, result.counts)
    :lost(failure) => is_barrier(hops, blamed_hop(failure), from, kind, packet.size)
      and runs_into(hops, blamed_hop(failure), from, kind, packet.size, 0)
    :delivered(_) => every at in 0..hops.size {
      not runs_into(hops, at, from, kind, packet.size, 0)
        and not (cuts_at_any_byte(hops) and is_barrier(hops, at, from, kind, packet.size))
        and not takes_piece(hops, at, counts, result.counts)
    }
  }

  // A path without quirks has no new way to lose a packet, whatever was counted before.
  claim if not journey.path.has_quirks() { result.fate is not :lost(:unheard(..) | :unlucky(_)) }

  // A probe, or a packet that fits unsplit, arrives exactly when it passes every hop.
  claim if stays_whole(hops, kind, packet.size) {
    (result.fate is :delivered(_)) == passes_all(hops, packet.size, counts)
  }

  // It ends at the first hop that it doesn't pass, so no later hop gives a silent one away.
  claim if stays_whole(hops, kind, packet.size) and result.fate is :lost(failure) {
    stops_whole(failure, hops, from, packet.size, counts)
  }

  // Each `loss` counts it once if it gets that far and fits, and otherwise not at all.
  claim if stays_whole(hops, kind, packet.size) {
    every at in 0..hops.size {
      result.counts[at] == count_after_whole(hops, at, from, packet.size, counts)
    }
  }

  arrival = travel(journey, Piece { offset: 0, bytes: packet })
  if reassemble(arrival.pieces, packet.size) is some(bytes) {
    delivery = Delivery {
      bytes,
      pieces: arrival.pieces.size,
      extra_wrapping: arrival.extra_wrapping,
    }

    return Trip { fate: :delivered(delivery), counts: arrival.counts }
  }

  // This shows that the panic can't happen, so a packet is lost only if a hop lost a piece.
  prove arrival.failure is not none
  failure = arrival.failure else panic("a piece is missing, though no hop lost one")
  Trip { fate: :lost(failure), counts: arrival.counts }
}

// What came out of the far end of the path.
data Arrival { pieces: List<Piece>, failure: Failure?, extra_wrapping: Int, counts: PieceCounts }

// Takes a packet's pieces across each hop in turn. They go on even once the packet has failed,
// since a later hop may reject one, and each `loss` has to count them.
fn travel(journey: Journey, whole: Piece) -> Arrival {
  require whole.offset == 0
  spec size = whole.bytes.size
  spec steps = journey.path.hops.size

  // Every piece that reaches the far end fits all the hops.
  claim every piece in result.pieces { fits_unsplit(journey.path.hops, piece.bytes.size) }

  // These are the invariants below, once the last hop is behind. `carry` relies on them.
  claim accounts_for_bytes(whole, result.pieces, result.failure)
  claim blames_rightly(journey, size, steps, result.failure, result.counts)
  claim misses_no_obstacle(journey, size, steps, result.pieces, result.failure)
  claim follows_whole_packet(journey, size, steps, result.pieces, result.failure, result.counts)

  path = journey.path
  var pieces: List<Piece> = [whole]
  var failure: Failure? = none, extra_wrapping = 0, counts = journey.counts
  for step in 0..path.hops.size {
    invariant fits_hops_behind(journey, step, pieces)
    invariant accounts_for_bytes(whole, pieces, failure)
    invariant blames_rightly(journey, size, step, failure, counts)
    invariant invents_no_obstacle(journey, size, step, pieces)
    invariant misses_no_obstacle(journey, size, step, pieces, failure)
    invariant follows_whole_packet(journey, size, step, pieces, failure, counts)
    invariant 0 <= extra_wrapping <= step * 65_535 * network.max_limit  // It can't overflow.

    at = journey.next_hop(step)
    crossing = cross(path, at, journey.kind, pieces)
    prove crossing.has_stopped_any or keeps_obstacles(journey, step, pieces, crossing.pieces)
    if crossing.has_stopped_any { failure = add_failure(failure, journey, at) }
    pieces = crossing.pieces
    if path.hops[at].quirks.loss is some(rate) {
      spared = thin(pieces, rate, edit counts[at])
      if spared.size < pieces.size and failure is none { failure = :unlucky(at) }
      pieces = spared
    }

    count = u16.of(pieces.size) else panic("a datagram has at most 65,535 bytes to split")
    if failure is none and count > 1 { extra_wrapping += (Int(count) - 1) * path.wrapping(at) }
  }

  Arrival { pieces, failure, extra_wrapping, counts }
}
