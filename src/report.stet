// Writes a trial's report. The longest has over 4 MiB, so it's written a part at a time.
import ./network { Path, is_best }
import ./notation
import ./score { Score, Verdict, judge }
import ./transit { Side }
import ./trial { Probe, Stage, Trial }

// A part ends as soon as it has this many bytes.
const part_size = 32 << 10

// It has its own copy of the trial, so it stays as it was while packets go on. `section` counts the
// trial's paths, and `listed` counts that section's probes, once its heading has been written.
pub type Report {
  trial: Trial,
  discarded: Int,
  section: Int = 0,
  listed: Int? = none,
  has_ended: Bool = false,
}
  claim 0 <= @section <= @trial.past.size() + 1
  claim if @listed is some(count) { count >= 0 }

// Only claims use these. They're ordinary code so that a proof needn't show that they return.
fn heading(trial: Trial, at: Int) -> Text? { format_heading(try trial.stage(at)) }

fn probe_line(trial: Trial, at: Int, probe: Int) -> Text? {
  format_probe(try (try trial.stage(at)).probes.get(probe))
}

fn footing(trial: Trial, at: Int) -> Text? { format_unlisted(try trial.stage(at)) }

// What's left of a section, once its heading and `listed` probes have been written.
spec fn rest_of_section(trial: Trial, at: Int, listed: Int) -> [u8] {
  decreases (trial.stage(at)?.probes.size() else 0) - listed

  if listed >= (trial.stage(at)?.probes.size() else 0) { return footing(trial, at) else "" }
  (probe_line(trial, at, listed) else "") + rest_of_section(trial, at, listed + 1)
}

// Each path has one section, in order. These are the ones from `at` on.
spec fn sections(trial: Trial, at: Int) -> [u8] {
  decreases trial.past.size() + 1 - at

  if at > trial.past.size() { return [] }
  (heading(trial, at) else "") + rest_of_section(trial, at, 0) + sections(trial, at + 1)
}

spec fn ending(discarded: Int) -> [u8] {
  if discarded == 0 { "end\n" } else { "discarded " + signed_decimal(discarded) + "\nend\n" }
}

spec fn unwritten(report: Report) -> [u8] {
  (trial, at) = (report.trial, report.section)
  if report.has_ended { return [] }
  if report.listed is some(listed) and at <= trial.past.size() {
    return rest_of_section(trial, at, listed) + sections(trial, at + 1) + ending(report.discarded)
  }

  sections(trial, at) + ending(report.discarded)
}

pub fn Report.new(take trial: Trial, discarded: Int) -> Report {
  claim unwritten(result) == sections(old trial, 0) + ending(discarded)

  Report { trial, discarded }
}

pub fn Report.has_more(self) -> Bool {
  claim result == (unwritten(self).size > 0)

  not @has_ended
}

pub fn Report.next_part(edit self) -> Text {
  // Nothing is left out or repeated where one part ends and the next begins.
  claim result + unwritten(self) == unwritten(old self)

  var part = ""
  while part.size < part_size and not @has_ended { part.add(@next_lines()) }

  part
}

fn Report.next_lines(edit self) -> Text {
  require not @has_ended
  claim result + unwritten(self) == unwritten(old self)

  stage = @trial.stage(@section) else {
    @has_ended = true
    return format_ending(@discarded)
  }

  listed = @listed else {
    @listed = 0
    return format_heading(stage)
  }

  if listed < stage.probes.size() {
    @listed = listed + 1
    return format_probe(stage.probes.get(listed) else panic("a queue has no gaps"))
  }

  @section += 1
  @listed = none
  format_unlisted(stage)
}

fn format_ending(discarded: Int) -> Text {
  if discarded == 0 { "end\n" } else { "discarded {discarded}\nend\n" }
}

fn format_heading(stage: Stage) -> Text {
  // A section begins with its path, a size that fits that path unsplit though one byte more does
  // not, and each caller's own score.
  claim any best: Int {
    is_best(stage.path.hops, best)
      and result
        == "path {notation.format_path(stage.path)}\nbest {best}\n"
          + format_score(:a, stage.score(:a), stage.path)
          + format_score(:b, stage.score(:b), stage.path)
  }

  var text = "path {notation.format_path(stage.path)}\nbest {stage.path.best_size()}\n"
  for side in Side.all { text.add(format_score(side, stage.score(side), stage.path)) }
  text
}

fn format_unlisted(stage: Stage) -> Text {
  unlisted = i128(stage.score(:a).probes) + stage.score(:b).probes - stage.probes.size()
  if unlisted > 0 { "unlisted_probes {unlisted}\n" } else { "" }
}

fn format_probe(probe: Probe) -> Text {
  outcome = match probe.failure {
    none => "delivered"
    some(:rejected(at, _)) => "rejected hop={at + 1}"
    some(:unheard(at, firewall)) => "unheard hop={at + 1} firewall={firewall + 1}"
    some(:dropped(at)) => "dropped hop={at + 1}"
    some(:unlucky(at)) => "unlucky hop={at + 1}"
  }

  "probe {probe.from.name} {probe.size} {outcome}\n"
}

spec fn field(name: [u8], number: Int) -> [u8] { " " + name + "=" + signed_decimal(number) }

fn format_score(side: Side, score: Score, path: Path) -> Text {
  // The line names its caller, and gives that caller's final size and the verdict on it.
  claim result.starts_with(
    "caller {side.name} final={format_size(score.final_size)}"
      + " verdict={format_verdict(judge(score.final_size, path))} "
  )

  // Each count is written in full, under its own name.
  claim result.ends_with(
    field("probes", score.probes)
      + field("wasted", score.wasted_bytes)
      + field("packets", score.packets)
      + field("unsplit", score.unsplit)
      + field("split", score.split)
      + field("rejected", score.rejected)
      + field("dropped", score.dropped)
      + (if path.has_quirks() {
        field("unheard", score.unheard) + field("unlucky", score.unlucky)
      } else {
        ""
      })
      + "\n"
  )

  final_size = format_size(score.final_size)
  verdict = format_verdict(judge(score.final_size, path))
  quirk_counts = if path.has_quirks() {
    " unheard={score.unheard} unlucky={score.unlucky}"
  } else {
    ""
  }

  "caller {side.name} final={final_size} verdict={verdict} probes={score.probes}"
    + " wasted={score.wasted_bytes} packets={score.packets} unsplit={score.unsplit}"
    + " split={score.split} rejected={score.rejected} dropped={score.dropped}{quirk_counts}\n"
}

fn format_size(final_size: Size?) -> Text {
  if final_size is some(size) { "{size}" } else { "none" }
}

fn format_verdict(verdict: Verdict) -> Text {
  match verdict {
    :undecided => "undecided"
    :exact => "exact"
    :too_small(bytes) => "too_small by={bytes}"
    :too_large(bytes) => "too_large by={bytes}"
  }
}
