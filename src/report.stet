// Writes a trial's report, which is laid out like this:
//
//   for each path, a section with
//     its heading           `path`, `best` and a `caller` line for each caller
//     its probes            a `probe` line for each one that's listed
//     its unlisted count    `unlisted_probes N`, unless N is 0
//   and then the ending     `discarded N`, unless N is 0, and `end`
//
// The longest has over 4 MiB, so it's written a part at a time. report/expected.stet says the same
// for the claims.
part report/expected

import ./network { Path, is_best }
import ./notation
import ./score { Score, Verdict, judge }
import ./transit { Side }
import ./trial { Probe, Stage, Trial }

// A part ends as soon as it has this many bytes.
const part_size = 32 << 10

// A place in the layout. Sections, and each one's probes, are counted from 0.
type Place =
  | heading(section: Int)
  | probe(section: Int, number: Int)
  | unlisted(section: Int)
  | ending
  | done

// It has its own copy of the trial, so it stays as it was while packets go on.
pub type Report { trial: Trial, discarded: Int, next: Place = :heading(0) }
  claim is_in_report(@next, @trial)

pub fn Report.new(take trial: Trial, discarded: Int) -> Report {
  claim unwritten(result) == expected_sections(old trial, 0) + expected_ending(discarded)

  Report { trial, discarded }
}

pub fn Report.has_more(self) -> Bool {
  claim result == (unwritten(self).size > 0)

  @next is not :done
}

pub fn Report.next_part(edit self) -> Text {
  // Nothing is left out or repeated where one part ends and the next begins.
  claim result + unwritten(self) == unwritten(old self)

  var part = ""
  while part.size < part_size and @has_more() { part.add(@next_lines()) }

  part
}

// Writes what belongs at the next place, and moves on.
fn Report.next_lines(edit self) -> Text {
  require @next is not :done
  claim result + unwritten(self) == unwritten(old self)

  (text, next) = match @next {
    :heading(section) => {
      stage = @stage(section)
      (format_heading(stage), place_of_probe(stage, section, 0))
    }
    :probe(section, number) => {
      stage = @stage(section)
      probe = stage.probes.get(number) else panic("a queue has no gaps")
      (format_probe(probe), place_of_probe(stage, section, number + 1))
    }
    :unlisted(section) => (format_unlisted(@stage(section)), @place_after_section(section))
    :ending => (format_ending(@discarded), Place.done)
    :done => never
  }

  @next = next
  text
}

fn Report.stage(self, section: Int) -> read Stage {
  @trial.stage(section) else panic("each section has a stage")
}

// The unlisted count comes where the probes run out.
fn place_of_probe(stage: Stage, section: Int, number: Int) -> Place {
  if number < stage.probes.size() { :probe(section, number) } else { :unlisted(section) }
}

fn Report.place_after_section(self, section: Int) -> Place {
  if section < @trial.past.size() { :heading(section + 1) } else { :ending }
}

fn format_heading(stage: Stage) -> Text {
  // A section begins with its path, a size that fits that path unsplit though one byte more does
  // not, and each caller's own score.
  claim any best: Int {
    is_best(stage.path.hops, best)
      and result
        == "path {notation.format_path(stage.path)}\nbest {best}\n"
          + format_score(:a, stage.score(:a), stage.path)
          + format_score(:b, stage.score(:b), stage.path)
  }

  var text = "path {notation.format_path(stage.path)}\nbest {stage.path.best_size()}\n"
  for side in Side.all { text.add(format_score(side, stage.score(side), stage.path)) }
  text
}

fn format_probe(probe: Probe) -> Text {
  outcome = match probe.failure {
    none => "delivered"
    some(:rejected(at, _)) => "rejected hop={at + 1}"
    some(:unheard(at, firewall)) => "unheard hop={at + 1} firewall={firewall + 1}"
    some(:dropped(at)) => "dropped hop={at + 1}"
    some(:unlucky(at)) => "unlucky hop={at + 1}"
  }

  "probe {probe.from.name} {probe.size} {outcome}\n"
}

fn format_unlisted(stage: Stage) -> Text {
  unlisted = i128(stage.score(:a).probes) + stage.score(:b).probes - stage.probes.size()
  if unlisted > 0 { "unlisted_probes {unlisted}\n" } else { "" }
}

fn format_ending(discarded: Int) -> Text {
  if discarded == 0 { "end\n" } else { "discarded {discarded}\nend\n" }
}

fn format_score(side: Side, score: Score, path: Path) -> Text {
  // The line names its caller, and gives that caller's final size and the verdict on it.
  claim result.starts_with(
    "caller {side.name} final={format_size(score.final_size)}"
      + " verdict={format_verdict(judge(score.final_size, path))} "
  )

  // Each count is written in full, under its own name.
  claim result.ends_with(
    field("probes", score.probes)
      + field("wasted", score.wasted_bytes)
      + field("packets", score.packets)
      + field("unsplit", score.unsplit)
      + field("split", score.split)
      + field("rejected", score.rejected)
      + field("dropped", score.dropped)
      + (if path.has_quirks() {
        field("unheard", score.unheard) + field("unlucky", score.unlucky)
      } else {
        ""
      })
      + "\n"
  )

  final_size = format_size(score.final_size)
  verdict = format_verdict(judge(score.final_size, path))
  quirk_counts = if path.has_quirks() {
    " unheard={score.unheard} unlucky={score.unlucky}"
  } else {
    ""
  }

  "caller {side.name} final={final_size} verdict={verdict} probes={score.probes}"
    + " wasted={score.wasted_bytes} packets={score.packets} unsplit={score.unsplit}"
    + " split={score.split} rejected={score.rejected} dropped={score.dropped}{quirk_counts}\n"
}

fn format_size(final_size: Size?) -> Text {
  if final_size is some(size) { "{size}" } else { "none" }
}

fn format_verdict(verdict: Verdict) -> Text {
  match verdict {
    :undecided => "undecided"
    :exact => "exact"
    :too_small(bytes) => "too_small by={bytes}"
    :too_large(bytes) => "too_large by={bytes}"
  }
}
