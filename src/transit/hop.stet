// What one hop does to a piece. It passes one that fits, and splits, rejects or drops one that
// doesn't. Its `loss` then takes some of what's left.
part of transit

// What a hop does with a piece that's too large. A probe can't be split.
pub table treatment(habit: Habit, kind: Kind) -> Habit {
  :split | :probe => :reject
  _      | _      => habit
}

// What came out of the far end of a hop, and whether it rejected or dropped any piece.
data Crossing { pieces: List<Piece>, has_stopped_any: Bool }

// This is the only way across a hop. Each piece is treated on its own, so a small one goes on even
// if the rest of its packet is lost.
fn cross(path: Path, at: Size, kind: Kind, pieces: [Piece]) -> Crossing {
  require at < path.hops.size
  spec can_cut = path.hops[at].habit is :split and kind is :ordinary

  // No piece crosses a hop larger than that hop allows, counting all its wrapping.
  claim every piece in result.pieces { fits(path.hops, at, piece.bytes.size) }

  // Pieces that all fit go on as they are.
  claim if every piece in pieces { fits(path.hops, at, piece.bytes.size) } {
    result.pieces == pieces
  }

  // Unless one is stopped, each piece goes on as it is, or is split into parts of both sizes.
  claim if not result.has_stopped_any {
    every piece in pieces {
      (fits(path.hops, at, piece.bytes.size) or can_cut)
        and has_parts(result.pieces, path.hops, at, piece.bytes.size)
    }
  }

  // Every part has a size that the hop's room and blocks call for, and a cut leaves none empty.
  claim every part in result.pieces {
    any piece in pieces {
      is_part_size(path.hops, at, piece.bytes.size, part.bytes.size)
        and (fits(path.hops, at, piece.bytes.size) or can_cut)
    }
  }

  claim if every piece in pieces { piece.bytes.size > 0 } {
    every part in result.pieces { part.bytes.size > 0 }
  }

  // A probe is never split.
  claim if kind is :probe { result.pieces.size <= pieces.size }
  claim if kind is :probe and result.has_stopped_any { result.pieces.size < pieces.size }

  // A piece is stopped only if it's too large, and the hop won't split it.
  claim if result.has_stopped_any {
    treatment(path.hops[at].habit, kind) is not :split
      and any piece in pieces { not fits(path.hops, at, piece.bytes.size) }
  }

  // No byte is changed or added, and some go missing exactly when a piece is stopped.
  claim every part in result.pieces {
    any piece in pieces { is_part(part, piece) }
  }

  claim bytes_in(result.pieces) <= bytes_in(pieces)
  claim if result.has_stopped_any { bytes_in(result.pieces) < bytes_in(pieces) }
  claim every end: Int {
    if covers(pieces, 0, end) and not result.has_stopped_any { covers(result.pieces, 0, end) }
  }

  room = path.room(at)
  cut_size = path.hops[at].cut_size(room)
  can_split = treatment(path.hops[at].habit, kind) is :split
  var crossed = List<Piece>(), has_stopped_any = false
  for done, piece in pieces {
    invariant if done == 0 {
      crossed.is_empty()
    } else if not has_stopped_any and covers(pieces, 0, end_of(pieces[pieces.size - 1])) {
      covers(crossed, 0, end_of(pieces[done - 1]))
    } else {
      true
    }

    invariant bytes_in(crossed) <= bytes_in(pieces[..done])
    invariant if has_stopped_any { bytes_in(crossed) < bytes_in(pieces[..done]) }

    if piece.bytes.size <= room {
      crossed.push(piece)
    } else if can_split {
      crossed.append(split(piece, room, cut_size))
    } else {
      has_stopped_any = true
    }
  }

  Crossing { pieces: crossed, has_stopped_any }
}

// Returns the pieces that a hop's `loss` spares. `counted` is how many it has had before them.
fn thin(pieces: [Piece], rate: LossRate, edit counted: Int) -> List<Piece> {
  // Every piece is counted, and some are taken exactly when a turn to lose comes.
  claim counted == old counted + pieces.size
  claim every piece in result { pieces.has(piece) }
  claim if has_turn(rate, old counted, counted) {
    result.size < pieces.size
  } else {
    result == pieces
  }

  // Taking a piece leaves bytes missing, so the packet can't be put back together.
  claim bytes_in(result) <= bytes_in(pieces)
  claim if result.size < pieces.size and every piece in pieces { piece.bytes.size > 0 } {
    bytes_in(result) < bytes_in(pieces)
  }

  var spared = List<Piece>()
  for done, piece in pieces {
    invariant bytes_in(spared) <= bytes_in(pieces[..done])
    invariant if spared.size < done and every other in pieces { other.bytes.size > 0 } {
      bytes_in(spared) < bytes_in(pieces[..done])
    }

    if counted % Int(rate.period) < rate.period - rate.lost { spared.push(piece) }
    counted += 1
  }

  spared
}

// Sends hop `at`'s rejection back toward the sender.
fn reject(path: Path, at: Size, from: Side) -> Failure {
  require at < path.hops.size
  claim blamed_hop(result) == at and is_reported(result, path.hops, from)

  hops_back = if from is :a { at } else { path.hops.size - 1 - at }
  for step in 0..hops_back {
    invariant every other in 0..path.hops.size {
      if (other - at).abs() <= step { not shields(path.hops, other, at, from) }
    }

    hop = if from is :a { at - 1 - step } else { at + 1 + step }
    if path.hops[hop].quirks.is_firewall { return :unheard(at, firewall: hop) }
  }

  :rejected(at, if path.hops[at].quirks.says is some(size) { size } else { path.room(at) })
}

// Several hops may stop pieces of one packet. The first that rejects one counts, whether or not
// the sender hears of it. Otherwise the first that drops one does, even if a `loss` took a piece
// before it.
fn add_failure(earlier: Failure?, journey: Journey, at: Size) -> Failure {
  require at < journey.path.hops.size

  if earlier is some(failure) and failure is :rejected(..) | :unheard(..) { return failure }
  if treatment(journey.path.hops[at].habit, journey.kind) is :reject {
    return reject(journey.path, at, journey.from)
  }

  if earlier is some(:dropped(first)) { :dropped(first) } else { :dropped(at) }
}
