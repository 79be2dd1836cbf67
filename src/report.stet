// Writes a trial's report.
import ./network { Path }
import ./notation
import ./score { Score, Verdict, judge }
import ./transit { Side }
import ./trial { Probe, Stage, Trial }

// The last line is `end`, with no newline.
pub fn format(trial: Trial) -> Text {
  var text = ""
  trial.past.each(stage => text.add(format_stage(stage)))
  text + format_stage(trial.current) + "end"
}

fn format_stage(stage: Stage) -> Text {
  var text = "path {notation.format_path(stage.path)}\nbest {stage.path.best_size()}\n"
  for side in Side.all { text.add(format_score(side, stage.score(side), stage.path)) }
  stage.probes.each(probe => text.add(format_probe(probe)))
  unlisted = Side.all.sum(side => stage.score(side).probes) - stage.probes.size()
  if unlisted > 0 { text.add("unlisted_probes {unlisted}\n") }
  text
}

fn format_probe(probe: Probe) -> Text {
  outcome = match probe.loss {
    none => "delivered"
    some(:rejected(at, _)) => "rejected hop={at + 1}"
    some(:dropped(at)) => "dropped hop={at + 1}"
  }

  "probe {probe.from.name} {probe.size} {outcome}\n"
}

fn format_score(side: Side, score: Score, path: Path) -> Text {
  final_size = if score.final_size is some(size) { "{size}" } else { "none" }
  verdict = format_verdict(judge(score.final_size, path))
  "caller {side.name} final={final_size} verdict={verdict} probes={score.probes}"
    + " wasted={score.wasted_bytes} packets={score.packets} unsplit={score.unsplit}"
    + " split={score.split} rejected={score.rejected} dropped={score.dropped}\n"
}

fn format_verdict(verdict: Verdict) -> Text {
  match verdict {
    :undecided => "undecided"
    :exact => "exact"
    :too_small(bytes) => "too_small by={bytes}"
    :too_large(bytes) => "too_large by={bytes}"
  }
}
