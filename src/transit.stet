// Carries a packet along a path: the hops split it or lose its pieces, and the far end puts it back
// together.
import ./network { Habit, Hop, LossRate, Path, block_on, fits, fits_unsplit, room_on }

// The two callers. Caller a is at the path's first hop, and caller b is at its last.
pub type Side = a | b

// A probe is like a packet with IP's don't-fragment flag.
pub type Kind = probe | ordinary

// `at` is the hop's position in the path, whichever way the packet went. A rejection tells the
// sender how much room that hop says it has. It's unheard if a firewall stops it on its way back. A
// packet is unlucky if it lost pieces only to hops' `loss`.
pub type Failure =
  | rejected(at: Size, room: Int)
  | unheard(at: Size, firewall: Size)
  | dropped(at: Size)
  | unlucky(at: Size)

// `extra_wrapping` is what the hops spent on wrapping beyond what one piece would have needed.
pub data Delivery { bytes: List<u8>, pieces: Size, extra_wrapping: Int }

pub type Fate = delivered(Delivery) | lost(Failure)

// How many pieces each hop's `loss` has counted in one direction, by the hop's position in the
// path.
pub type PieceCounts = [Int; network.max_hops]

pub const no_pieces: PieceCounts = [0; network.max_hops]

// What became of a packet, and the counts that the next one in its direction will meet.
pub data Trip { fate: Fate, counts: PieceCounts }

data Piece { offset: Size, bytes: [u8] }

// What came out of the far end of a hop.
data Crossing { pieces: List<Piece>, has_stopped_any: Bool }

// What came out of the far end of the path.
data Arrival { pieces: List<Piece>, failure: Failure?, extra_wrapping: Int }

spec fn end_of(piece: Piece) -> Int { piece.offset + piece.bytes.size }

spec fn bytes_in(pieces: [Piece]) -> Int { pieces.sum(piece => piece.bytes.size) }

// The part holds the same bytes as the whole does at that place in the packet.
spec fn is_part(part: Piece, whole: Piece) -> Bool {
  whole.offset <= part.offset
    and end_of(part) <= end_of(whole)
    and part.bytes == whole.bytes[part.offset - whole.offset..end_of(part) - whole.offset]
}

// The pieces run from `start` to `end` with no gap or overlap.
spec fn covers(pieces: [Piece], start: Int, end: Int) -> Bool {
  pieces.size > 0
    and pieces[0].offset == start
    and end_of(pieces[pieces.size - 1]) == end
    and every i in 1..pieces.size { pieces[i].offset == end_of(pieces[i - 1]) }
}

spec fn comes_before(hop: Int, other: Int, from: Side) -> Bool {
  if from is :a { hop < other } else { hop > other }
}

spec fn rejects(hop: Hop, kind: Kind) -> Bool {
  hop.habit is :reject or (hop.habit is :split and kind is :probe)
}

// A rejection gives the hop's true room, unless the tester told it what to say.
spec fn gives_room(hops: [Hop], at: Int, room: Int) -> Bool {
  0 <= at < hops.size
    and if hops[at].quirks.says is some(said) {
      room == said
    } else {
      fits(hops, at, room) and not fits(hops, at, room + 1)
    }
}

// Hop `firewall` is one, and stands between the sender and hop `at`.
spec fn shields(hops: [Hop], firewall: Int, at: Int, from: Side) -> Bool {
  0 <= firewall < hops.size
    and hops[firewall].quirks.is_firewall
    and comes_before(firewall, at, from)
}

// A rejection is heard unless there's a firewall on its way back, and then the first one is named.
spec fn is_reported(failure: Failure, hops: [Hop], from: Side) -> Bool {
  match failure {
    :rejected(at, room) => gives_room(hops, at, room)
      and every other in 0..hops.size { not shields(hops, other, at, from) }
    :unheard(at, firewall) => shields(hops, firewall, at, from) and every other in 0..hops.size {
      if comes_before(firewall, other, from) { not shields(hops, other, at, from) }
    }
    :dropped(_) | :unlucky(_) => false
  }
}

// The hop that's blamed has a `loss`, or is too narrow for the packet and acted by its habit.
spec fn is_justified(failure: Failure, hops: [Hop], from: Side, kind: Kind, size: Int) -> Bool {
  match failure {
    :unlucky(at) => at < hops.size and hops[at].quirks.loss is not none
    :dropped(at) => at < hops.size and not fits(hops, at, size) and hops[at].habit is :drop
    :rejected(at, _) | :unheard(at, _) => at < hops.size
      and not fits(hops, at, size)
      and rejects(hops[at], kind)
      and is_reported(failure, hops, from)
  }
}

// The hop won't split the packet, and is narrower than both the packet and every hop before it, so
// no earlier split can have made the pieces small enough.
spec fn is_barrier(hops: [Hop], at: Int, from: Side, kind: Kind, size: Int) -> Bool {
  0 <= at < hops.size
    and (hops[at].habit is not :split or kind is :probe)
    and room_on(hops, at) < size
    and every earlier in 0..hops.size {
      if comes_before(earlier, at, from) { room_on(hops, at) < room_on(hops, earlier) }
    }
}

// No hop has `align`, unless it's 1.
spec fn cuts_at_any_byte(hops: [Hop]) -> Bool {
  every at in 0..hops.size { block_on(hops, at) == 1 }
}

// A hop's room, rounded down to a whole number of its blocks.
spec fn cut_size_on(hops: [Hop], at: Int) -> Int {
  room_on(hops, at) / block_on(hops, at) * block_on(hops, at)
}

// What's left of `size` bytes, once enough parts have been cut off for it to fit.
spec fn rest_of(size: Int, room: Int, cut_size: Int) -> Int {
  decreases size - room

  if size <= room or cut_size < 1 { size } else { rest_of(size - cut_size, room, cut_size) }
}

// A piece of `size` bytes leaves hop `at` in parts of two sizes at most, and this is one of them.
spec fn is_part_size(hops: [Hop], at: Int, size: Int, part: Int) -> Bool {
  (room, cut_size) = (room_on(hops, at), cut_size_on(hops, at))
  part == rest_of(size, room, cut_size) or (size > room and part == cut_size)
}

spec fn has_parts(parts: [Piece], hops: [Hop], at: Int, size: Int) -> Bool {
  (room, cut_size) = (room_on(hops, at), cut_size_on(hops, at))
  (any part in parts { part.bytes.size == rest_of(size, room, cut_size) })
    and (size <= room or any part in parts { part.bytes.size == cut_size })
}

// If no `loss` takes it, a piece that has passed `steps` hops comes to hop `at` too large, or one
// of its parts does, and that hop won't split it.
spec fn runs_into(hops: [Hop], at: Int, from: Side, kind: Kind, size: Int, steps: Int) -> Bool {
  decreases hops.size - steps

  if not (0 <= steps < hops.size) { return false }
  next = if from is :a { steps } else { hops.size - 1 - steps }
  (room, cut_size) = (room_on(hops, next), cut_size_on(hops, next))
  if size <= room { return runs_into(hops, at, from, kind, size, steps + 1) }
  if hops[next].habit is not :split or kind is :probe { return next == at }
  runs_into(hops, at, from, kind, cut_size, steps + 1)
    or runs_into(hops, at, from, kind, rest_of(size, room, cut_size), steps + 1)
}

// After `counted` pieces, the next is one of the last K of its N.
spec fn is_turn(rate: LossRate, counted: Int) -> Bool {
  counted % Int(rate.period) + 1 > rate.period - rate.lost
}

// A turn to lose came while the count went from `first` to `end`.
spec fn has_turn(rate: LossRate?, first: Int, end: Int) -> Bool {
  rate is some(known) and any counted in first..end { is_turn(known, counted) }
}

// Hop `at` had a turn to lose while the counts went from `earlier` to `later`.
spec fn takes_piece(hops: [Hop], at: Int, earlier: PieceCounts, later: PieceCounts) -> Bool {
  0 <= at < min(hops.size, 64) and has_turn(hops[at].quirks.loss, earlier[at], later[at])
}

// A packet in one piece fits hop `at`, and doesn't come on that hop's turn to lose.
spec fn passes(hops: [Hop], at: Int, size: Int, counts: PieceCounts) -> Bool {
  at < 64
    and fits(hops, at, size)
    and not (hops[at].quirks.loss is some(rate) and is_turn(rate, counts[at]))
}

spec fn passes_all(hops: [Hop], size: Int, counts: PieceCounts) -> Bool {
  every at in 0..hops.size { passes(hops, at, size, counts) }
}

spec fn reaches(hops: [Hop], at: Int, from: Side, size: Int, counts: PieceCounts) -> Bool {
  every earlier in 0..hops.size {
    if comes_before(earlier, at, from) { passes(hops, earlier, size, counts) }
  }
}

// No hop will split this packet.
spec fn stays_whole(hops: [Hop], kind: Kind, size: Int) -> Bool {
  kind is :probe or fits_unsplit(hops, size)
}

// A packet in one piece ends at the first hop that it doesn't pass. It's unlucky if it fits there.
spec fn stops_whole(
  failure: Failure,
  hops: [Hop],
  from: Side,
  size: Int,
  counts: PieceCounts,
) -> Bool {
  at = blamed_hop(failure)
  reaches(hops, at, from, size, counts)
    and not passes(hops, at, size, counts)
    and (failure is :unlucky(_)) == fits(hops, at, size)
}

// A hop's `loss` counts a packet in one piece if it gets that far, and fits.
spec fn count_after_whole(hops: [Hop], at: Int, from: Side, size: Int, counts: PieceCounts) -> Int {
  if not (0 <= at < min(hops.size, 64)) { return 0 }
  is_counted = hops[at].quirks.loss is not none
    and fits(hops, at, size)
    and reaches(hops, at, from, size, counts)
  counts[at] + if is_counted { 1 } else { 0 }
}

// The blamed hop had a turn to lose, and no hop before it did.
spec fn is_first_turn(
  hops: [Hop],
  at: Int,
  from: Side,
  earlier: PieceCounts,
  later: PieceCounts,
) -> Bool {
  takes_piece(hops, at, earlier, later) and every other in 0..hops.size {
    if comes_before(other, at, from) { not takes_piece(hops, other, earlier, later) }
  }
}

spec fn blamed_hop(failure: Failure) -> Int {
  match failure {
    :rejected(at, _) | :unheard(at, _) | :dropped(at) | :unlucky(at) => at
  }
}

pub table treatment(habit: Habit, kind: Kind) -> Habit {
  :split | :probe => :reject
  _      | _      => habit
}

// Cuts parts of `cut_size` bytes off the front of a piece, until the rest fits.
fn split(piece: Piece, room: Int, cut_size: Int) -> List<Piece> {
  require 1 <= cut_size <= room < piece.bytes.size
  claim every part in result { 1 <= part.bytes.size <= room and is_part(part, piece) }
  claim covers(result, piece.offset, end_of(piece))
  claim result.size >= 2 and bytes_in(result) == piece.bytes.size
  claim every i in 0..result.size - 1 { result[i].bytes.size == cut_size }
  claim result[result.size - 1].bytes.size == rest_of(piece.bytes.size, room, cut_size)

  // The last cut was needed.
  claim result[result.size - 1].bytes.size + cut_size > room

  var parts = List<Piece>(), start = 0
  while start < piece.bytes.size {
    invariant if start == 0 {
      parts.is_empty()
    } else {
      covers(parts, piece.offset, piece.offset + start)
    }

    invariant if start < piece.bytes.size {
      rest_of(piece.bytes.size - start, room, cut_size) == rest_of(piece.bytes.size, room, cut_size)
        and piece.bytes.size - start + cut_size > room
        and every part in parts { part.bytes.size == cut_size }
    } else {
      parts.size >= 2
        and parts[parts.size - 1].bytes.size == rest_of(piece.bytes.size, room, cut_size)
        and parts[parts.size - 1].bytes.size + cut_size > room
        and every i in 0..parts.size - 1 { parts[i].bytes.size == cut_size }
    }

    end = if piece.bytes.size - start <= room { piece.bytes.size } else { start + cut_size }
    offset = Size.of(piece.offset + start) else panic("a piece is within its packet")
    parts.push(Piece { offset, bytes: piece.bytes[start..end] })
    start = end
  }

  parts
}

// This is the only way across a hop. Each piece is treated on its own, so a small one goes on even
// if the rest of its packet is lost.
fn cross(path: Path, at: Size, kind: Kind, pieces: [Piece]) -> Crossing {
  require at < path.hops.size
  claim every piece in result.pieces { fits(path.hops, at, piece.bytes.size) }
  claim every part in result.pieces {
    any piece in pieces { is_part(part, piece) }
  }

  claim if every piece in pieces { fits(path.hops, at, piece.bytes.size) } {
    result.pieces == pieces
  }

  claim if kind is :probe { result.pieces.size <= pieces.size }
  claim if kind is :probe and result.has_stopped_any { result.pieces.size < pieces.size }
  claim if result.has_stopped_any {
    treatment(path.hops[at].habit, kind) is not :split
      and any piece in pieces { not fits(path.hops, at, piece.bytes.size) }
  }

  claim every end: Int {
    if covers(pieces, 0, end) and not result.has_stopped_any { covers(result.pieces, 0, end) }
  }

  claim if every piece in pieces { piece.bytes.size > 0 } {
    every part in result.pieces { part.bytes.size > 0 }
  }

  claim bytes_in(result.pieces) <= bytes_in(pieces)
  claim if result.has_stopped_any { bytes_in(result.pieces) < bytes_in(pieces) }

  // Every part has a size that the hop's room and blocks call for.
  claim every part in result.pieces {
    any piece in pieces {
      is_part_size(path.hops, at, piece.bytes.size, part.bytes.size)
        and (fits(path.hops, at, piece.bytes.size)
          or (path.hops[at].habit is :split and kind is :ordinary))
    }
  }

  // Unless something is lost, each piece goes on as it is, or is split into parts of both sizes.
  claim if not result.has_stopped_any {
    every piece in pieces {
      (fits(path.hops, at, piece.bytes.size)
          or (path.hops[at].habit is :split and kind is :ordinary))
        and has_parts(result.pieces, path.hops, at, piece.bytes.size)
    }
  }

  room = path.room(at)
  cut_size = room - room % path.hops[at].block_size()
  can_split = treatment(path.hops[at].habit, kind) is :split
  var crossed = List<Piece>(), has_stopped_any = false
  for done, piece in pieces {
    invariant if done == 0 {
      crossed.is_empty()
    } else if not has_stopped_any and covers(pieces, 0, end_of(pieces[pieces.size - 1])) {
      covers(crossed, 0, end_of(pieces[done - 1]))
    } else {
      true
    }

    invariant bytes_in(crossed) <= bytes_in(pieces[..done])
    invariant if has_stopped_any { bytes_in(crossed) < bytes_in(pieces[..done]) }

    if piece.bytes.size <= room {
      crossed.push(piece)
    } else if can_split {
      crossed.append(split(piece, room, cut_size))
    } else {
      has_stopped_any = true
    }
  }

  Crossing { pieces: crossed, has_stopped_any }
}

// Returns the pieces that a hop's `loss` spares. `counted` is how many it has had before them.
fn thin(pieces: [Piece], rate: LossRate, edit counted: Int) -> List<Piece> {
  claim counted == old counted + pieces.size
  claim every piece in result { pieces.has(piece) }
  claim if has_turn(rate, old counted, counted) {
    result.size < pieces.size
  } else {
    result == pieces
  }

  claim bytes_in(result) <= bytes_in(pieces)
  claim if result.size < pieces.size and every piece in pieces { piece.bytes.size > 0 } {
    bytes_in(result) < bytes_in(pieces)
  }

  var spared = List<Piece>()
  for done, piece in pieces {
    invariant bytes_in(spared) <= bytes_in(pieces[..done])
    invariant if spared.size < done and every other in pieces { other.bytes.size > 0 } {
      bytes_in(spared) < bytes_in(pieces[..done])
    }

    if counted % Int(rate.period) < rate.period - rate.lost { spared.push(piece) }
    counted += 1
  }

  spared
}

// Sends hop `at`'s rejection back toward the sender.
fn reject(path: Path, at: Size, from: Side) -> Failure {
  require at < path.hops.size
  claim blamed_hop(result) == at and is_reported(result, path.hops, from)

  hops_back = if from is :a { at } else { path.hops.size - 1 - at }
  for step in 0..hops_back {
    invariant every other in 0..path.hops.size {
      if (other - at).abs() <= step { not shields(path.hops, other, at, from) }
    }

    hop = if from is :a { at - 1 - step } else { at + 1 + step }
    if path.hops[hop].quirks.is_firewall { return :unheard(at, firewall: hop) }
  }

  :rejected(at, if path.hops[at].quirks.says is some(size) { size } else { path.room(at) })
}

// Several hops may lose pieces of one packet. The first that rejects one counts, whether or not
// the sender hears of it. Otherwise the first that drops one does, even if a `loss` took a piece
// before it.
fn add_failure(earlier: Failure?, path: Path, at: Size, from: Side, kind: Kind) -> Failure {
  require at < path.hops.size

  if earlier is some(failure) and failure is :rejected(..) | :unheard(..) { return failure }
  if treatment(path.hops[at].habit, kind) is :reject { return reject(path, at, from) }
  if earlier is some(:dropped(first)) { :dropped(first) } else { :dropped(at) }
}

// Whether a packet has passed hop `at` once it has taken this many steps.
spec fn is_behind(at: Int, steps: Int, from: Side, hop_count: Int) -> Bool {
  if from is :a { at < steps } else { at >= hop_count - steps }
}

fn travel(path: Path, from: Side, kind: Kind, whole: Piece, edit counts: PieceCounts) -> Arrival {
  require whole.offset == 0
  spec size = whole.bytes.size
  claim every piece in result.pieces { is_part(piece, whole) }
  claim every piece in result.pieces { fits_unsplit(path.hops, piece.bytes.size) }
  claim if result.failure is some(failure) {
    is_justified(failure, path.hops, from, kind, size)
      and (bytes_in(result.pieces) < size or result.pieces.is_empty())
  } else {
    covers(result.pieces, 0, size)
  }

  claim match result.failure {
    some(:unlucky(at)) => is_first_turn(path.hops, at, from, old counts, counts)
    some(failure) => is_barrier(path.hops, blamed_hop(failure), from, kind, size)
      and runs_into(path.hops, blamed_hop(failure), from, kind, size, 0)
    none => every at in 0..path.hops.size {
      not runs_into(path.hops, at, from, kind, size, 0)
        and not (cuts_at_any_byte(path.hops) and is_barrier(path.hops, at, from, kind, size))
        and not takes_piece(path.hops, at, old counts, counts)
    }
  }

  claim if stays_whole(path.hops, kind, size) {
    if result.failure is some(failure) {
      result.pieces.is_empty() and stops_whole(failure, path.hops, from, size, old counts)
    } else {
      result.pieces.size == 1 and passes_all(path.hops, size, old counts)
    }
  }

  claim if stays_whole(path.hops, kind, size) {
    every at in 0..path.hops.size {
      counts[at] == count_after_whole(path.hops, at, from, size, old counts)
    }
  }

  var pieces: List<Piece> = [whole]
  var failure: Failure? = none, extra_wrapping = 0
  for step in 0..path.hops.size {
    invariant every piece in pieces { is_part(piece, whole) }
    invariant if failure is some(known) {
      is_justified(known, path.hops, from, kind, size)
    } else {
      covers(pieces, 0, size)
    }

    invariant if failure is some(known) { is_behind(blamed_hop(known), step, from, path.hops.size) }
    invariant every piece in pieces {
      every hop in 0..path.hops.size {
        if is_behind(hop, step, from, path.hops.size) { fits(path.hops, hop, piece.bytes.size) }
      }
    }

    invariant if failure is none and cuts_at_any_byte(path.hops) {
      any piece in pieces {
        piece.bytes.size == size or any hop in 0..path.hops.size {
          is_behind(hop, step, from, path.hops.size) and piece.bytes.size == room_on(path.hops, hop)
        }
      }
    }

    invariant every hop in 0..path.hops.size {
      if not is_behind(hop, step, from, path.hops.size) { counts[hop] == (old counts)[hop] }
    }

    invariant if failure is some(known) and known is not :unlucky(_) {
      is_barrier(path.hops, blamed_hop(known), from, kind, size)
        and runs_into(path.hops, blamed_hop(known), from, kind, size, 0)
    }

    invariant every hop in 0..path.hops.size {
      if any piece in pieces {
        runs_into(path.hops, hop, from, kind, piece.bytes.size, step)
      } {
        runs_into(path.hops, hop, from, kind, size, 0)
      }
    }

    invariant every hop in 0..path.hops.size {
      if failure is none and runs_into(path.hops, hop, from, kind, size, 0) {
        any piece in pieces {
          runs_into(path.hops, hop, from, kind, piece.bytes.size, step)
        }
      }
    }

    invariant if failure is none and cuts_at_any_byte(path.hops) {
      every hop in 0..path.hops.size {
        if is_behind(hop, step, from, path.hops.size) {
          not is_barrier(path.hops, hop, from, kind, size)
        }
      }
    }

    invariant if failure is none {
      every hop in 0..path.hops.size { not takes_piece(path.hops, hop, old counts, counts) }
    }

    invariant if failure is some(:unlucky(hop)) {
      is_first_turn(path.hops, hop, from, old counts, counts)
    }

    invariant size == 0 or every piece in pieces { piece.bytes.size > 0 }
    invariant bytes_in(pieces) <= size
    invariant 0 <= extra_wrapping <= step * 65_535 * network.max_limit
    invariant if failure is not none { bytes_in(pieces) < size or pieces.is_empty() }

    invariant if stays_whole(path.hops, kind, size) {
      if failure is some(known) {
        pieces.is_empty() and stops_whole(known, path.hops, from, size, old counts)
      } else {
        pieces.size == 1 and pieces[0].bytes.size == size and every hop in 0..path.hops.size {
          if is_behind(hop, step, from, path.hops.size) { passes(path.hops, hop, size, old counts) }
        }
      }
    }

    invariant if stays_whole(path.hops, kind, size) {
      every hop in 0..path.hops.size {
        if is_behind(hop, step, from, path.hops.size) {
          counts[hop] == count_after_whole(path.hops, hop, from, size, old counts)
        }
      }
    }

    at = if from is :a { step } else { path.hops.size - 1 - step }
    crossing = cross(path, at, kind, pieces)

    // Whatever a piece would have run into, one of its parts still does.
    prove every hop in 0..path.hops.size {
      every piece in pieces {
        if not crossing.has_stopped_any
            and runs_into(path.hops, hop, from, kind, piece.bytes.size, step) {
          any part in crossing.pieces {
            runs_into(path.hops, hop, from, kind, part.bytes.size, step + 1)
          }
        }
      }
    }

    if crossing.has_stopped_any { failure = add_failure(failure, path, at, from, kind) }
    pieces = crossing.pieces
    if path.hops[at].quirks.loss is some(rate) {
      spared = thin(pieces, rate, edit counts[at])
      if spared.size < pieces.size and failure is none { failure = :unlucky(at) }
      pieces = spared
    }

    count = u16.of(pieces.size) else panic("a datagram has at most 65,535 bytes to split")
    if failure is none and count > 1 { extra_wrapping += (Int(count) - 1) * path.wrapping(at) }
  }

  Arrival { pieces, failure, extra_wrapping }
}

// Returns none if any of the packet's `size` bytes are missing, or an empty packet's one piece is.
// Hops keep pieces in order.
fn reassemble(pieces: [Piece], size: Size) -> List<u8>? {
  claim if covers(pieces, 0, size) { result is not none }
  claim if result is not none { bytes_in(pieces) == size }
  claim if result is some(joined) { joined.size == size and covers(pieces, 0, size) }

  claim every whole: Piece {
    if result is some(joined)
        and whole.offset == 0
        and whole.bytes.size == size
        and every piece in pieces { is_part(piece, whole) } {
      joined == whole.bytes
    }
  }

  var bytes = List<u8>()
  for done, piece in pieces {
    invariant if done == 0 { bytes.is_empty() } else { covers(pieces[..done], 0, bytes.size) }
    invariant every whole: Piece {
      if whole.offset == 0 and every part in pieces { is_part(part, whole) } {
        whole.bytes.starts_with(bytes)
      }
    }

    if piece.offset != bytes.size { return none }
    bytes.extend(piece.bytes)
  }

  if bytes.size == size and not pieces.is_empty() { bytes } else { none }
}

pub fn carry(path: Path, from: Side, kind: Kind, packet: [u8], counts: PieceCounts) -> Trip {
  claim if result.fate is :delivered(delivery) { delivery.bytes == packet }
  claim (result.fate is :delivered(delivery) and delivery.pieces == 1)
    == passes_all(path.hops, packet.size, counts)
  claim if stays_whole(path.hops, kind, packet.size) {
    (result.fate is :delivered(_)) == passes_all(path.hops, packet.size, counts)
  }

  claim if result.fate is :lost(failure) {
    is_justified(failure, path.hops, from, kind, packet.size)
  }

  // A packet is lost exactly when a piece of it runs into a hop or a hop has a turn to lose, and
  // such a hop is blamed. Without `align`, any hop that bars its way is enough.
  claim match result.fate {
    :lost(:unlucky(at)) => is_first_turn(path.hops, at, from, counts, result.counts)
    :lost(failure) => is_barrier(path.hops, blamed_hop(failure), from, kind, packet.size)
      and runs_into(path.hops, blamed_hop(failure), from, kind, packet.size, 0)
    :delivered(_) => every at in 0..path.hops.size {
      not runs_into(path.hops, at, from, kind, packet.size, 0)
        and not (cuts_at_any_byte(path.hops) and is_barrier(path.hops, at, from, kind, packet.size))
        and not takes_piece(path.hops, at, counts, result.counts)
    }
  }

  // A path without quirks has no new way to lose a packet, whatever was counted before.
  claim if not path.has_quirks() { result.fate is not :lost(:unheard(..) | :unlucky(_)) }

  // A probe ends at the first hop that it doesn't pass, so no later hop gives a silent one away.
  claim if stays_whole(path.hops, kind, packet.size) and result.fate is :lost(failure) {
    stops_whole(failure, path.hops, from, packet.size, counts)
  }

  claim if stays_whole(path.hops, kind, packet.size) {
    every at in 0..path.hops.size {
      result.counts[at] == count_after_whole(path.hops, at, from, packet.size, counts)
    }
  }

  var later = counts
  arrival = travel(path, from, kind, Piece { offset: 0, bytes: packet }, edit later)
  if reassemble(arrival.pieces, packet.size) is some(bytes) {
    delivery = Delivery {
      bytes,
      pieces: arrival.pieces.size,
      extra_wrapping: arrival.extra_wrapping,
    }

    return Trip { fate: :delivered(delivery), counts: later }
  }

  // This shows that the panic can't happen, so a packet is lost only if a hop lost a piece.
  prove arrival.failure is not none
  failure = arrival.failure else panic("a piece is missing, though no hop lost one")
  Trip { fate: :lost(failure), counts: later }
}
