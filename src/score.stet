// How well one caller did on one path.
import ./network { Path, fits_unsplit }
import ./transit { Fate, Kind }

pub type Score {
  pub readonly final_size: Size? = none,
  pub readonly probes: Int = 0,
  pub readonly packets: Int = 0,  // Probes count as packets too.
  pub readonly unsplit: Int = 0,
  pub readonly split: Int = 0,
  pub readonly rejected: Int = 0,
  pub readonly dropped: Int = 0,
  pub readonly wasted_bytes: Int = 0,
}
  // Each packet has exactly one outcome.
  claim @packets == @unsplit + @split + @rejected + @dropped

pub fn Score.new() -> Score { Score {} }

// The score that a caller starts a new path with. Nobody tells it of the change, so it goes on
// believing its final size until it gives another.
pub fn Score.carried_over(self) -> Score { Score { final_size: @final_size } }

pub fn Score.settle(edit self, size: Size) { @final_size = size }

pub fn Score.count(edit self, kind: Kind, size: Size, fate: Fate) {
  claim @packets == old @packets + 1

  @packets += 1
  if kind is :probe { @probes += 1 }
  match fate {
    :delivered(delivery) => if delivery.pieces == 1 { @unsplit += 1 } else { @split += 1 }
    :lost(:rejected(..)) => @rejected += 1
    :lost(:dropped(_)) => @dropped += 1
  }

  @wasted_bytes += if fate is :delivered(delivery) { delivery.extra_wrapping } else { size }
}

pub type Verdict = undecided | exact | too_small(by: Int) | too_large(by: Int)

pub fn judge(final_size: Size?, path: Path) -> Verdict {
  claim (result is :undecided) == (final_size is none)

  // A caller is blamed for a size only if it doesn't fit, or if a larger one would.
  claim if final_size is some(size) {
    (result is :too_large(_)) == not fits_unsplit(path.hops, size)
      and (result is :too_small(_)) == fits_unsplit(path.hops, size + 1)
  }

  size = final_size else return :undecided
  best = path.best_size()
  if size < best {
    :too_small(best - size)
  } else if size > best {
    :too_large(size - best)
  } else {
    :exact
  }
}
