// The terms that transit's claims are written in. They say again, slowly and plainly, some of what
// the code does. Keep them apart from it, so that one slip can't change both.
part of transit

// Pieces, and the bytes that they hold.

spec fn end_of(piece: Piece) -> Int { piece.offset + piece.bytes.size }

spec fn bytes_in(pieces: [Piece]) -> Int { pieces.sum(piece => piece.bytes.size) }

// The part holds the same bytes as the whole does at that place in the packet.
spec fn is_part(part: Piece, whole: Piece) -> Bool {
  whole.offset <= part.offset
    and end_of(part) <= end_of(whole)
    and part.bytes == whole.bytes[part.offset - whole.offset..end_of(part) - whole.offset]
}

// The pieces run from `start` to `end` with no gap or overlap.
spec fn covers(pieces: [Piece], start: Int, end: Int) -> Bool {
  pieces.size > 0
    and pieces[0].offset == start
    and end_of(pieces[pieces.size - 1]) == end
    and every i in 1..pieces.size { pieces[i].offset == end_of(pieces[i - 1]) }
}

// Who is blamed for a failure, and what the sender hears.

spec fn comes_before(hop: Int, other: Int, from: Side) -> Bool {
  if from is :a { hop < other } else { hop > other }
}

spec fn blamed_hop(failure: Failure) -> Int {
  match failure {
    :rejected(at, _) | :unheard(at, _) | :dropped(at) | :unlucky(at) => at
  }
}

spec fn rejects(hop: Hop, kind: Kind) -> Bool {
  hop.habit is :reject or (hop.habit is :split and kind is :probe)
}

// A rejection gives the hop's true room, unless the tester told it what to say.
spec fn gives_room(hops: [Hop], at: Int, room: Int) -> Bool {
  0 <= at < hops.size
    and if hops[at].quirks.says is some(said) {
      room == said
    } else {
      fits(hops, at, room) and not fits(hops, at, room + 1)
    }
}

// Hop `firewall` is one, and stands between the sender and hop `at`.
spec fn shields(hops: [Hop], firewall: Int, at: Int, from: Side) -> Bool {
  0 <= firewall < hops.size
    and hops[firewall].quirks.is_firewall
    and comes_before(firewall, at, from)
}

// A rejection is heard unless there's a firewall on its way back, and then the first one is named.
spec fn is_reported(failure: Failure, hops: [Hop], from: Side) -> Bool {
  match failure {
    :rejected(at, room) => gives_room(hops, at, room)
      and every other in 0..hops.size { not shields(hops, other, at, from) }
    :unheard(at, firewall) => shields(hops, firewall, at, from) and every other in 0..hops.size {
      if comes_before(firewall, other, from) { not shields(hops, other, at, from) }
    }
    :dropped(_) | :unlucky(_) => false
  }
}

// The hop that's blamed has a `loss`, or is too narrow for the packet and acted by its habit.
spec fn is_justified(failure: Failure, hops: [Hop], from: Side, kind: Kind, size: Int) -> Bool {
  match failure {
    :unlucky(at) => at < hops.size and hops[at].quirks.loss is not none
    :dropped(at) => at < hops.size and not fits(hops, at, size) and hops[at].habit is :drop
    :rejected(at, _) | :unheard(at, _) => at < hops.size
      and not fits(hops, at, size)
      and rejects(hops[at], kind)
      and is_reported(failure, hops, from)
  }
}

// The sizes that a hop cuts a piece into.

// A hop's room, rounded down to a whole number of its blocks.
spec fn cut_size_on(hops: [Hop], at: Int) -> Int {
  room_on(hops, at) / block_on(hops, at) * block_on(hops, at)
}

// What's left of `size` bytes, once enough parts have been cut off for it to fit.
spec fn rest_of(size: Int, room: Int, cut_size: Int) -> Int {
  decreases size - room

  if size <= room or cut_size < 1 { size } else { rest_of(size - cut_size, room, cut_size) }
}

// A piece of `size` bytes leaves hop `at` in parts of two sizes at most, and this is one of them.
spec fn is_part_size(hops: [Hop], at: Int, size: Int, part: Int) -> Bool {
  (room, cut_size) = (room_on(hops, at), cut_size_on(hops, at))
  part == rest_of(size, room, cut_size) or (size > room and part == cut_size)
}

spec fn has_parts(parts: [Piece], hops: [Hop], at: Int, size: Int) -> Bool {
  (room, cut_size) = (room_on(hops, at), cut_size_on(hops, at))
  (any part in parts { part.bytes.size == rest_of(size, room, cut_size) })
    and (size <= room or any part in parts { part.bytes.size == cut_size })
}

// Which hops stop a packet for its size. `runs_into` is the exact rule, but it follows every cut as
// the code does, so the two could share a mistake. `is_barrier` only compares rooms, as a tester
// would, and so checks it from outside. A hop that's blamed is always both. A barrier always stops
// the packet if there's no `align`, but an aligned hop before it may happen to cut every part small
// enough, and then only `runs_into` can tell.

// If no `loss` takes it, a piece that has passed `steps` hops comes to hop `at` too large, or one
// of its parts does, and that hop won't split it.
spec fn runs_into(hops: [Hop], at: Int, from: Side, kind: Kind, size: Int, steps: Int) -> Bool {
  decreases hops.size - steps

  if not (0 <= steps < hops.size) { return false }
  next = if from is :a { steps } else { hops.size - 1 - steps }
  (room, cut_size) = (room_on(hops, next), cut_size_on(hops, next))
  if size <= room { return runs_into(hops, at, from, kind, size, steps + 1) }
  if hops[next].habit is not :split or kind is :probe { return next == at }
  runs_into(hops, at, from, kind, cut_size, steps + 1)
    or runs_into(hops, at, from, kind, rest_of(size, room, cut_size), steps + 1)
}

// The hop won't split the packet, and is narrower than both the packet and every hop before it, so
// no earlier split can have made the pieces small enough.
spec fn is_barrier(hops: [Hop], at: Int, from: Side, kind: Kind, size: Int) -> Bool {
  0 <= at < hops.size
    and (hops[at].habit is not :split or kind is :probe)
    and room_on(hops, at) < size
    and every earlier in 0..hops.size {
      if comes_before(earlier, at, from) { room_on(hops, at) < room_on(hops, earlier) }
    }
}

// No hop has `align`, unless it's 1.
spec fn cuts_at_any_byte(hops: [Hop]) -> Bool {
  every at in 0..hops.size { block_on(hops, at) == 1 }
}

// Which pieces a hop's `loss` takes.

// After `counted` pieces, the next is one of the last K of its N.
spec fn is_turn(rate: LossRate, counted: Int) -> Bool {
  counted % Int(rate.period) + 1 > rate.period - rate.lost
}

// A turn to lose came while the count went from `first` to `end`.
spec fn has_turn(rate: LossRate?, first: Int, end: Int) -> Bool {
  rate is some(known) and any counted in first..end { is_turn(known, counted) }
}

// Hop `at` had a turn to lose while the counts went from `earlier` to `later`.
spec fn takes_piece(hops: [Hop], at: Int, earlier: PieceCounts, later: PieceCounts) -> Bool {
  0 <= at < min(hops.size, 64) and has_turn(hops[at].quirks.loss, earlier[at], later[at])
}

// The blamed hop had a turn to lose, and no hop before it did.
spec fn is_first_turn(
  hops: [Hop],
  at: Int,
  from: Side,
  earlier: PieceCounts,
  later: PieceCounts,
) -> Bool {
  takes_piece(hops, at, earlier, later) and every other in 0..hops.size {
    if comes_before(other, at, from) { not takes_piece(hops, other, earlier, later) }
  }
}

// Packets that stay in one piece.

// A packet in one piece fits hop `at`, and doesn't come on that hop's turn to lose.
spec fn passes(hops: [Hop], at: Int, size: Int, counts: PieceCounts) -> Bool {
  at < 64
    and fits(hops, at, size)
    and not (hops[at].quirks.loss is some(rate) and is_turn(rate, counts[at]))
}

spec fn passes_all(hops: [Hop], size: Int, counts: PieceCounts) -> Bool {
  every at in 0..hops.size { passes(hops, at, size, counts) }
}

spec fn reaches(hops: [Hop], at: Int, from: Side, size: Int, counts: PieceCounts) -> Bool {
  every earlier in 0..hops.size {
    if comes_before(earlier, at, from) { passes(hops, earlier, size, counts) }
  }
}

// No hop will split this packet.
spec fn stays_whole(hops: [Hop], kind: Kind, size: Int) -> Bool {
  kind is :probe or fits_unsplit(hops, size)
}

// A packet in one piece ends at the first hop that it doesn't pass. It's unlucky if it fits there.
spec fn stops_whole(
  failure: Failure,
  hops: [Hop],
  from: Side,
  size: Int,
  counts: PieceCounts,
) -> Bool {
  at = blamed_hop(failure)
  reaches(hops, at, from, size, counts)
    and not passes(hops, at, size, counts)
    and (failure is :unlucky(_)) == fits(hops, at, size)
}

// A hop's `loss` counts a packet in one piece if it gets that far, and fits.
spec fn count_after_whole(hops: [Hop], at: Int, from: Side, size: Int, counts: PieceCounts) -> Int {
  if not (0 <= at < min(hops.size, 64)) { return 0 }
  is_counted = hops[at].quirks.loss is not none
    and fits(hops, at, size)
    and reaches(hops, at, from, size, counts)
  counts[at] + if is_counted { 1 } else { 0 }
}
