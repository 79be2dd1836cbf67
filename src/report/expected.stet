// What the claims expect a report to hold. Nothing here runs, or writes a report.
part of report

// The sections from this one on. Each path has one, in order.
spec fn expected_sections(trial: Trial, section: Int) -> [u8] {
  decreases trial.past.size() + 1 - section

  if section > trial.past.size() { return [] }
  (expected_heading(trial, section) else "")
    + expected_probes(trial, section, 0)
    + (expected_unlisted(trial, section) else "")
    + expected_sections(trial, section + 1)
}

// A section's probes, from this one on.
spec fn expected_probes(trial: Trial, section: Int, number: Int) -> [u8] {
  decreases probe_count(trial, section) - number

  if number >= probe_count(trial, section) { return [] }
  (expected_probe(trial, section, number) else "") + expected_probes(trial, section, number + 1)
}

spec fn expected_ending(discarded: Int) -> [u8] {
  if discarded == 0 { "end\n" } else { "discarded " + signed_decimal(discarded) + "\nend\n" }
}

// These three take their text from the writers, so they say where it goes and not what it is.
// They're ordinary code so that a proof needn't show that they return.
fn expected_heading(trial: Trial, section: Int) -> Text? {
  format_heading(try trial.stage(section))
}

fn expected_probe(trial: Trial, section: Int, number: Int) -> Text? {
  format_probe(try (try trial.stage(section)).probes.get(number))
}

fn expected_unlisted(trial: Trial, section: Int) -> Text? {
  format_unlisted(try trial.stage(section))
}

spec fn probe_count(trial: Trial, section: Int) -> Int {
  trial.stage(section)?.probes.size() else 0
}

spec fn is_in_report(place: Place, trial: Trial) -> Bool {
  match place {
    :heading(section) | :unlisted(section) => 0 <= section <= trial.past.size()
    :probe(section, number) =>
      0 <= section <= trial.past.size() and 0 <= number < probe_count(trial, section)
    :ending | :done => true
  }
}

// All that's expected from a report's next place on.
spec fn unwritten(report: Report) -> [u8] {
  (trial, ending) = (report.trial, expected_ending(report.discarded))
  match report.next {
    :heading(section) => expected_sections(trial, section) + ending
    :probe(section, number) => expected_probes(trial, section, number)
      + (expected_unlisted(trial, section) else "")
      + expected_sections(trial, section + 1)
      + ending
    :unlisted(section) =>
      (expected_unlisted(trial, section) else "") + expected_sections(trial, section + 1) + ending
    :ending => ending
    :done => []
  }
}

// One count in a caller's line.
spec fn field(name: [u8], number: Int) -> [u8] { " " + name + "=" + signed_decimal(number) }
