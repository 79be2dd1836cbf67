// An imaginary path of hops, and the size of packet that fits it.

pub const max_hops = 64

// A datagram has room for a somewhat larger packet, so a caller can overshoot any path.
pub const max_limit = 65_000

pub const max_loss_period = 1_000_000
pub const max_block_size = 1024

// A trial can hold 64,000 hops, so these are narrow.
pub type Limit = u16 where 1 <= it <= max_limit
pub type Wrapping = u16 where it <= max_limit
pub type Span = u8 where 1 <= it <= max_hops
pub type BlockSize = u16 where 1 <= it <= max_block_size

// What a hop does with a piece that's too large for it.
pub type Habit = split | reject | drop

// Of every `period` pieces that a hop would pass on, it silently loses the last `lost`.
pub data LossRate { lost: u32, period: u32 } where 1 <= lost <= period <= max_loss_period

// A hop's quirks don't change what fits it.
pub data Quirks {
  loss: LossRate? = none,
  says: u16? = none,          // The room that its rejections give, in place of the true one.
  is_firewall: Bool = false,  // It stops the rejections of the hops beyond it.
  align: BlockSize? = none,   // It splits only at multiples of this, from the front of a piece.
}

// The wrapping stays on for `span` hops, counting this one, so tunnels can nest and overlap. A
// tunnel covers the same hops in both directions.
pub data Hop { limit: Limit, wrapping: Wrapping, span: Span, habit: Habit, quirks: Quirks }

// A hop without `align` splits at any byte.
pub fn Hop.block_size(self) -> BlockSize { @quirks.align else 1 }

// Returns the size of the parts that a hop with this much room cuts off a piece.
pub fn Hop.cut_size(self, room: Int) -> Int { room - room % @block_size() }

// The hops are in order from caller a to caller b. They're most of a trial's memory, so its copies
// share them.
pub type Path { pub readonly hops: Frozen<List<Hop>> }
  claim 1 <= @hops.size <= max_hops
  claim every at in 0..@hops.size { fits(@hops, at, block_on(@hops, at)) }

// Everything that's wrapped around a piece while it's on hop `at`.
pub spec fn all_wrapping(hops: [Hop], at: Int) -> Int {
  range_list(0, hops.size)
    .sum(start => if start <= at < start + hops[start].span { hops[start].wrapping } else { 0 })
}

// The spec's rule for one hop: a piece and all its wrapping are within the limit.
pub spec fn fits(hops: [Hop], at: Int, size: Int) -> Bool {
  0 <= at < hops.size and size + all_wrapping(hops, at) <= hops[at].limit
}

pub spec fn room_on(hops: [Hop], at: Int) -> Int {
  if 0 <= at < hops.size { hops[at].limit - all_wrapping(hops, at) } else { 0 }
}

pub spec fn block_on(hops: [Hop], at: Int) -> Int {
  if hops.get(at)?.quirks.align is some(block) { block } else { 1 }
}

pub spec fn fits_unsplit(hops: [Hop], size: Int) -> Bool {
  every at in 0..hops.size { fits(hops, at, size) }
}

// The spec's rule for the best size: it fits unsplit, and one byte more does not.
pub spec fn is_best(hops: [Hop], size: Int) -> Bool {
  fits_unsplit(hops, size) and not fits_unsplit(hops, size + 1)
}

// Every tunnel ends within the path, every hop has room for a byte and for its block, no silent hop
// says a size, and only a hop that splits is aligned.
spec fn is_possible(hops: [Hop]) -> Bool {
  1 <= hops.size <= 64
    and every at, hop in hops {
      at + hop.span <= hops.size and fits(hops, at, block_on(hops, at))
    }
    and every hop in hops { hop.habit is not :drop or hop.quirks.says is none }
    and every hop in hops { hop.habit is :split or hop.quirks.align is none }
}

// Testers count hops from 1.
pub type BadPath =
  | no_hops
  | too_many_hops
  | bad_hop(number: Int)
  | bad_quirk(number: Int)
  | nothing_to_say(number: Int)
  | nothing_to_align(number: Int)
  | unfinished_tunnel(number: Int)
  | no_room(number: Int)
  | no_room_for_block(number: Int)

fn wrapping_on(hops: [Hop], at: Size) -> Int {
  require hops.size <= max_hops
  claim result == all_wrapping(hops, at) and result >= 0

  var total = 0
  for start, hop in hops {
    if start <= at < start + hop.span { total += hop.wrapping }
  }

  total
}

pub fn Path.new(take hops: List<Hop>) -> Path fails BadPath {
  claim if succeeds { result.hops == old hops }
  claim succeeds == is_possible(old hops)

  if hops.is_empty() { fail :no_hops }
  if hops.size > max_hops { fail :too_many_hops }
  for at, hop in hops {
    if at + hop.span > hops.size { fail :unfinished_tunnel(at + 1) }
    room = hop.limit - wrapping_on(hops, at)
    if room < 1 { fail :no_room(at + 1) }
    if hop.habit is :drop and hop.quirks.says is not none { fail :nothing_to_say(at + 1) }
    if hop.habit is not :split and hop.quirks.align is not none { fail :nothing_to_align(at + 1) }
    if room < hop.block_size() { fail :no_room_for_block(at + 1) }
  }

  Path { hops: Frozen.of(hops) }
}

pub fn Path.has_quirks(self) -> Bool {
  claim result == any hop in @hops {
    hop.quirks.loss is not none
      or hop.quirks.says is not none
      or hop.quirks.is_firewall
      or hop.quirks.align is not none
  }

  @hops.any(hop => hop.quirks != Quirks {})
}

// Returns how many bytes are wrapped around each piece on a hop, by it and by the tunnels it's in.
pub fn Path.wrapping(self, at: Size) -> Int { wrapping_on(@hops, at) }

// Returns the size of the largest piece that can cross a hop.
pub fn Path.room(self, at: Size) -> Int {
  require at < @hops.size
  claim fits(@hops, at, result) and not fits(@hops, at, result + 1)

  @hops[at].limit - @wrapping(at)
}

// Returns the size of the largest packet that crosses every hop in one piece, in either direction.
pub fn Path.best_size(self) -> Int {
  claim is_best(@hops, result)

  var best = @room(0)
  for at in 1..@hops.size { best = min(best, @room(at)) }
  best
}

pub spec fn differ_only_in_quirks(one: [Hop], other: [Hop]) -> Bool {
  one.size == other.size
    and every at in 0..one.size { one[at] == Hop { ..other[at], quirks: one[at].quirks } }
}

pub proof fn quirks_keep_best_size(one: Path, other: Path) {
  require differ_only_in_quirks(one.hops, other.hops)
  claim one.best_size() == other.best_size()
}
