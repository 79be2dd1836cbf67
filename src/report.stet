// Writes a trial's report.
import ./network { Path, is_best }
import ./notation
import ./score { Score, Verdict, judge }
import ./transit { Side }
import ./trial { Probe, Stage, Trial }

// Only claims use this. It's ordinary code so that a proof needn't show that format_stage returns.
fn past_section(trial: Trial, at: Int) -> Text? { format_stage(try trial.past.get(at)) }

// The sections for a trial's first `count` paths.
spec fn past_sections(trial: Trial, count: Size) -> [u8] {
  if count == 0 { return [] }
  past_sections(trial, count - 1) + (past_section(trial, count - 1) else "")
}

// The last line is `end`, with no newline.
pub fn format(trial: Trial, discarded: Int) -> Text {
  // Each path has one section, in order.
  claim result
    == past_sections(trial, trial.past.size())
      + format_stage(trial.current)
      + format_ending(discarded)

  var text = ""
  for at in 0..trial.past.size() {
    invariant text == past_sections(trial, at)

    text.add(format_stage(trial.past.get(at) else panic("a queue has no gaps")))
  }

  text + format_stage(trial.current) + format_ending(discarded)
}

fn format_ending(discarded: Int) -> Text {
  claim result
    == if discarded == 0 { "end" } else { "discarded " + signed_decimal(discarded) + "\nend" }

  if discarded == 0 { "end" } else { "discarded {discarded}\nend" }
}

fn format_stage(stage: Stage) -> Text {
  // A section begins with its path, a size that fits that path unsplit though one byte more does
  // not, and each caller's own score.
  claim any best: Int {
    is_best(stage.path.hops, best)
      and result.starts_with(
        "path {notation.format_path(stage.path)}\nbest {best}\n"
          + format_score(:a, stage.score(:a), stage.path)
          + format_score(:b, stage.score(:b), stage.path)
      )
  }

  var text = "path {notation.format_path(stage.path)}\nbest {stage.path.best_size()}\n"
  for side in Side.all { text.add(format_score(side, stage.score(side), stage.path)) }
  stage.probes.each(probe => text.add(format_probe(probe)))
  unlisted = i128(stage.score(:a).probes) + stage.score(:b).probes - stage.probes.size()
  if unlisted > 0 { text.add("unlisted_probes {unlisted}\n") }
  text
}

fn format_probe(probe: Probe) -> Text {
  outcome = match probe.loss {
    none => "delivered"
    some(:rejected(at, _)) => "rejected hop={at + 1}"
    some(:unheard(at, firewall)) => "unheard hop={at + 1} firewall={firewall + 1}"
    some(:dropped(at)) => "dropped hop={at + 1}"
    some(:unlucky(at)) => "unlucky hop={at + 1}"
  }

  "probe {probe.from.name} {probe.size} {outcome}\n"
}

spec fn field(name: [u8], number: Int) -> [u8] { " " + name + "=" + signed_decimal(number) }

fn format_score(side: Side, score: Score, path: Path) -> Text {
  // The line names its caller, and gives that caller's final size and the verdict on it.
  claim result.starts_with(
    "caller {side.name} final={format_size(score.final_size)}"
      + " verdict={format_verdict(judge(score.final_size, path))} "
  )

  // Each count is written in full, under its own name.
  claim result.ends_with(
    field("probes", score.probes)
      + field("wasted", score.wasted_bytes)
      + field("packets", score.packets)
      + field("unsplit", score.unsplit)
      + field("split", score.split)
      + field("rejected", score.rejected)
      + field("dropped", score.dropped)
      + (if path.has_quirks() {
        field("unheard", score.unheard) + field("unlucky", score.unlucky)
      } else {
        ""
      })
      + "\n"
  )

  final_size = format_size(score.final_size)
  verdict = format_verdict(judge(score.final_size, path))
  quirk_counts = if path.has_quirks() {
    " unheard={score.unheard} unlucky={score.unlucky}"
  } else {
    ""
  }

  "caller {side.name} final={final_size} verdict={verdict} probes={score.probes}"
    + " wasted={score.wasted_bytes} packets={score.packets} unsplit={score.unsplit}"
    + " split={score.split} rejected={score.rejected} dropped={score.dropped}{quirk_counts}\n"
}

fn format_size(final_size: Size?) -> Text {
  if final_size is some(size) { "{size}" } else { "none" }
}

fn format_verdict(verdict: Verdict) -> Text {
  match verdict {
    :undecided => "undecided"
    :exact => "exact"
    :too_small(bytes) => "too_small by={bytes}"
    :too_large(bytes) => "too_large by={bytes}"
  }
}
