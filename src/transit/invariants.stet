// What's true of a packet of `size` bytes once it has passed `steps` hops, with these `pieces`
// left, this `failure` so far and these `counts`. Each comment begins with the promise that it
// serves.
part of transit

// Whether a packet has passed hop `at` once it has taken this many steps.
spec fn is_behind(journey: Journey, steps: Int, at: Int) -> Bool {
  if journey.from is :a { at < steps } else { at >= journey.path.hops.size - steps }
}

// No piece is too large for a hop. Pieces only get smaller, so they still fit the earlier hops.
spec fn fits_hops_behind(journey: Journey, steps: Int, pieces: [Piece]) -> Bool {
  hops = journey.path.hops
  every piece in pieces {
    every at in 0..hops.size {
      if is_behind(journey, steps, at) { fits(hops, at, piece.bytes.size) }
    }
  }
}

// A packet is delivered whole and unchanged, or is not delivered. Its pieces hold its own bytes,
// and have all of them exactly when it hasn't failed.
spec fn accounts_for_bytes(whole: Piece, pieces: [Piece], failure: Failure?) -> Bool {
  size = whole.bytes.size
  (every piece in pieces { is_part(piece, whole) })
    and (if size == 0 {
      pieces.size <= 1
    } else {
      every piece in pieces { piece.bytes.size > 0 }
    })
    and bytes_in(pieces) <= size
    and if failure is none {
      covers(pieces, 0, size)
    } else {
      bytes_in(pieces) < size or pieces.is_empty()
    }
}

// The right hop is blamed, and a packet that a `loss` has taken a piece of has failed. The hops
// ahead have counted nothing yet.
spec fn blames_rightly(
  journey: Journey,
  size: Int,
  steps: Int,
  failure: Failure?,
  counts: PieceCounts,
) -> Bool {
  (hops, from, kind) = (journey.path.hops, journey.from, journey.kind)
  (every at in 0..hops.size {
    if not is_behind(journey, steps, at) { counts[at] == journey.counts[at] }
  })
    and if failure is some(known) {
      blamed = blamed_hop(known)
      is_behind(journey, steps, blamed)
        and is_justified(known, hops, from, kind, size)
        and if known is :unlucky(_) {
          is_first_turn(hops, blamed, from, journey.counts, counts)
        } else {
          is_barrier(hops, blamed, from, kind, size)
            and runs_into(hops, blamed, from, kind, size, 0)
        }
    } else {
      every at in 0..hops.size { not takes_piece(hops, at, journey.counts, counts) }
    }
}

// One of the pieces will run into hop `at`, if no `loss` takes it.
spec fn heads_for(journey: Journey, steps: Int, pieces: [Piece], at: Int) -> Bool {
  any piece in pieces {
    runs_into(journey.path.hops, at, journey.from, journey.kind, piece.bytes.size, steps)
  }
}

// A hop is blamed only if the packet runs into it. No piece heads for any other.
spec fn invents_no_obstacle(journey: Journey, size: Int, steps: Int, pieces: [Piece]) -> Bool {
  hops = journey.path.hops
  every at in 0..hops.size {
    if heads_for(journey, steps, pieces, at) {
      runs_into(hops, at, journey.from, journey.kind, size, 0)
    }
  }
}

// A packet that runs into a hop, or meets a barrier without `align`, isn't delivered. Until it
// fails, a piece still heads for each such hop. Without `align`, it has passed no barrier, and has
// a piece that's as large as itself or as the room of a hop behind it.
spec fn misses_no_obstacle(
  journey: Journey,
  size: Int,
  steps: Int,
  pieces: [Piece],
  failure: Failure?,
) -> Bool {
  (hops, from, kind) = (journey.path.hops, journey.from, journey.kind)
  if failure is not none { return true }
  (every at in 0..hops.size {
    if runs_into(hops, at, from, kind, size, 0) { heads_for(journey, steps, pieces, at) }
  })
    and if cuts_at_any_byte(hops) {
      (every at in 0..hops.size {
        if is_behind(journey, steps, at) { not is_barrier(hops, at, from, kind, size) }
      })
        and any piece in pieces {
          piece.bytes.size == size or any at in 0..hops.size {
            is_behind(journey, steps, at) and piece.bytes.size == room_on(hops, at)
          }
        }
    }
}

// This is the step that keeps misses_no_obstacle true across a hop. Whatever a piece would have run
// into, one of its parts still does.
spec fn keeps_obstacles(journey: Journey, steps: Int, pieces: [Piece], parts: [Piece]) -> Bool {
  every at in 0..journey.path.hops.size {
    every piece in pieces {
      if runs_into(journey.path.hops, at, journey.from, journey.kind, piece.bytes.size, steps) {
        heads_for(journey, steps + 1, parts, at)
      }
    }
  }
}

// A packet that no hop will split ends at the first hop that it doesn't pass, and each `loss` on
// its way counts it once.
spec fn follows_whole_packet(
  journey: Journey,
  size: Int,
  steps: Int,
  pieces: [Piece],
  failure: Failure?,
  counts: PieceCounts,
) -> Bool {
  (hops, from) = (journey.path.hops, journey.from)
  if not stays_whole(hops, journey.kind, size) { return true }
  (every at in 0..hops.size {
    if is_behind(journey, steps, at) {
      counts[at] == count_after_whole(hops, at, from, size, journey.counts)
    }
  })
    and if failure is some(known) {
      pieces.is_empty() and stops_whole(known, hops, from, size, journey.counts)
    } else {
      pieces.size == 1 and pieces[0].bytes.size == size and every at in 0..hops.size {
        if is_behind(journey, steps, at) { passes(hops, at, size, journey.counts) }
      }
    }
}
