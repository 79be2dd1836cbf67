// Writes a trial's report.
import ./notation
import ./trial { Trial }

// The last line is `end`, with no newline.
pub fn format(trial: Trial) -> Text {
  "path {notation.format_path(trial.path)}\nbest {trial.path.best_size()}\nend"
}
