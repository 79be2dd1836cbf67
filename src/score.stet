// How well one caller did on one path.
import ./network { Path, fits_unsplit, is_best }
import ./transit { Fate, Kind }

pub type Score {
  pub readonly final_size: Size? = none,
  pub readonly probes: Int = 0,
  pub readonly packets: Int = 0,  // Probes count as packets too.
  pub readonly unsplit: Int = 0,
  pub readonly split: Int = 0,
  pub readonly rejected: Int = 0,
  pub readonly dropped: Int = 0,
  pub readonly unheard: Int = 0,
  pub readonly unlucky: Int = 0,
  pub readonly wasted_bytes: i128 = 0,  // One packet can waste over 2^37 bytes.
}
  // Each packet has exactly one outcome.
  claim @packets == @unsplit + @split + @rejected + @dropped + @unheard + @unlucky
  // The waste can't overflow before the count of packets does.
  claim @packets * Int.min_value() <= @wasted_bytes <= @packets * Int.max_value()

// Nothing has been counted yet.
pub spec fn is_blank(score: Score) -> Bool {
  score.probes == 0
    and score.packets == 0
    and score.unsplit == 0
    and score.split == 0
    and score.rejected == 0
    and score.dropped == 0
    and score.unheard == 0
    and score.unlucky == 0
    and score.wasted_bytes == 0
}

spec fn one_if(is_true: Bool) -> Int {
  if is_true { 1 } else { 0 }
}

// The later score is the earlier one with this packet counted once, under the outcome that it had.
pub spec fn adds_packet(
  earlier: Score,
  later: Score,
  path: Path,
  kind: Kind,
  size: Int,
  fate: Fate,
) -> Bool {
  wasted = match fate {
    :delivered(delivery) => delivery.extra_wrapping
    :lost(:unlucky(_)) if fits_unsplit(path.hops, size) => 0
    :lost(_) => size
  }

  later.packets == earlier.packets + 1
    and later.probes == earlier.probes + one_if(kind is :probe)
    and later.unsplit == earlier.unsplit + one_if(fate is :delivered(whole) and whole.pieces == 1)
    and later.split == earlier.split + one_if(fate is :delivered(cut) and cut.pieces != 1)
    and later.rejected == earlier.rejected + one_if(fate is :lost(:rejected(..)))
    and later.dropped == earlier.dropped + one_if(fate is :lost(:dropped(_)))
    and later.unheard == earlier.unheard + one_if(fate is :lost(:unheard(..)))
    and later.unlucky == earlier.unlucky + one_if(fate is :lost(:unlucky(_)))
    and later.wasted_bytes == earlier.wasted_bytes + wasted
    and later.final_size == earlier.final_size
}

// The later score is the earlier one with this final size.
pub spec fn settles(earlier: Score, later: Score, size: Size) -> Bool {
  later == Score { ..earlier, final_size: size }
}

pub fn Score.new() -> Score {
  claim is_blank(result) and result.final_size is none

  Score {}
}

// The score that a caller starts a new path with. Nobody tells it of the change, so it goes on
// believing its final size until it gives another.
pub fn Score.carried_over(self) -> Score {
  claim is_blank(result) and result.final_size == @final_size

  Score { final_size: @final_size }
}

pub fn Score.settle(edit self, size: Size) {
  claim settles(old self, self, size)

  @final_size = size
}

pub fn Score.count(edit self, path: Path, kind: Kind, size: Size, fate: Fate) {
  claim adds_packet(old self, self, path, kind, size, fate)

  @packets += 1
  if kind is :probe { @probes += 1 }
  match fate {
    :delivered(delivery) => if delivery.pieces == 1 { @unsplit += 1 } else { @split += 1 }
    :lost(:rejected(..)) => @rejected += 1
    :lost(:dropped(_)) => @dropped += 1
    :lost(:unheard(..)) => @unheard += 1
    :lost(:unlucky(_)) => @unlucky += 1
  }

  @wasted_bytes += match fate {
    :delivered(delivery) => delivery.extra_wrapping
    :lost(:unlucky(_)) if size <= path.best_size() => 0  // Its caller isn't to blame.
    :lost(_) => size
  }
}

pub type Verdict = undecided | exact | too_small(by: Int) | too_large(by: Int)

pub fn judge(final_size: Size?, path: Path) -> Verdict {
  claim (result is :undecided) == (final_size is none)

  // A caller is blamed for a size only if it doesn't fit, or if a larger one would.
  claim if final_size is some(size) {
    (result is :too_large(_)) == not fits_unsplit(path.hops, size)
      and (result is :too_small(_)) == fits_unsplit(path.hops, size + 1)
  }

  // Correcting the size by as much as the verdict says gives the best one.
  claim if final_size is some(size) {
    match result {
      :too_small(by) => is_best(path.hops, size + by)
      :too_large(by) => is_best(path.hops, size - by)
      :exact | :undecided => is_best(path.hops, size)
    }
  }

  size = final_size else return :undecided
  best = path.best_size()
  if size < best {
    :too_small(best - size)
  } else if size > best {
    :too_large(size - best)
  } else {
    :exact
  }
}

pub proof fn quirks_keep_verdict(final_size: Size?, one: Path, other: Path) {
  require network.differ_only_in_quirks(one.hops, other.hops)
  claim judge(final_size, one) == judge(final_size, other)

  network.quirks_keep_best_size(one, other)
}
