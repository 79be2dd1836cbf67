// Writes a trial's report.
import ./network { Path }
import ./notation
import ./score { Score, Verdict, judge }
import ./transit { Side }
import ./trial { Trial }

// The last line is `end`, with no newline.
pub fn format(trial: Trial) -> Text {
  var text = "path {notation.format_path(trial.path)}\nbest {trial.path.best_size()}\n"
  for side in Side.all { text.add(format_score(side, trial.score(side), trial.path)) }
  text + "end"
}

fn format_score(side: Side, score: Score, path: Path) -> Text {
  final_size = if score.final_size is some(size) { "{size}" } else { "none" }
  verdict = format_verdict(judge(score.final_size, path))
  "caller {side.name} final={final_size} verdict={verdict} probes={score.probes}"
    + " wasted={score.wasted_bytes} packets={score.packets} unsplit={score.unsplit}"
    + " split={score.split} rejected={score.rejected} dropped={score.dropped}\n"
}

fn format_verdict(verdict: Verdict) -> Text {
  match verdict {
    :undecided => "undecided"
    :exact => "exact"
    :too_small(bytes) => "too_small by={bytes}"
    :too_large(bytes) => "too_large by={bytes}"
  }
}
