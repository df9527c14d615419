// The text that the commands print.
import ./history { History, Outage, Recorded }
import ./reports { TestName }

pub fn of_run(history: History, recorded: Recorded) -> Text {
  quarantine = Set.of(history.quarantined_tests())
  failures = recorded.results.filter((_, outcome) => outcome.has_failure).keys().sorted()

  headline(recorded)
    + section("Failed outside quarantine", failures.filter(name => not quarantine.has(name)))
    + section("Failed in quarantine", failures.filter(name => quarantine.has(name)))
    + flaky_sections(history)
    + broken_section(history)
    + section("Relapsed", recorded.relapsed)
    + section("Earned their way back", recorded.released)
}

pub fn of_history(history: History) -> Text {
  tests = history.tests.size.with_noun("test", "tests")
  runs = history.runs.with_noun("run", "runs")
  outages = history.outages.with_noun("outage", "outages")
  suspects = history.tests.filter((_, record) => record.is_suspect()).keys().sorted()

  "{tests}, {runs}, {outages}\n"
    + flaky_sections(history)
    + broken_section(history)
    + section("Under suspicion", suspects.map(name => describe(history, name)))
    + probation_section(history)
}

// Says where a flaky test stands in the queue.
pub fn of_place(history: History, name: Str) -> Text {
  if history.quarantined_tests().has(name) {
    "Quarantined: {name}\n"
  } else {
    "Waiting for a place: {name}\n"
  }
}

fn headline(recorded: Recorded) -> Text {
  passed = recorded.results.count((_, outcome) => outcome == :passed)
  failed = recorded.results.count((_, outcome) => outcome.has_failure)
  skipped = recorded.results.count((_, outcome) => outcome == :skipped)
  verdict = recorded.verdict.name.upper_ascii()

  var text = "{verdict}: {passed} passed, {failed} failed, {skipped} skipped\n"
  if recorded.outage is some(outage) { text.add("{explain(outage)}\n") }

  if recorded.repeated_reports > 0 {
    repeats = recorded.repeated_reports.with_noun("report", "reports")
    text.add("Not counted again: {repeats} that had already been read.\n")
  }

  text
}

fn explain(outage: Outage) -> Text {
  ignored = "An outage counts neither for nor against any test."
  match outage {
    :whole_run => "Nearly everything failed. {ignored}"
    :hidden =>
      "Nearly everything failed in the reports that were new when this run was recorded. {ignored}"
    :with_repeats =>
      "Nearly everything failed, but not in the new reports alone, so those were counted."
  }
}

fn flaky_sections(history: History) -> Text {
  lines = history.flaky_tests().map(name => describe(history, name))
  held = history.quarantined_tests().size
  quarantine = if held == 0 {
    "\nQuarantine is empty.\n"
  } else {
    section("Quarantine ({held} of {history.cap})", lines[..held])
  }

  quarantine + section("Flaky, but waiting for a place in quarantine", lines[held..])
}

fn broken_section(history: History) -> Text {
  names = history.tests.filter((_, record) => record.is_broken).keys().sorted()
  section("Broken, so no longer excused", names.map(name => {
    revisions = history.tests[name].strikes.with_noun("revision", "revisions")
    "{name}  (failed on {revisions} in a row)"
  }))
}

fn probation_section(history: History) -> Text {
  watched =
    history.tests.filter_map((name, record) => record.probation.map(count => (copy name, count)))
  lines = watched.sorted().map(((name, count)) => {
    relapses = history.tests[name].relapses.with_noun("relapse", "relapses")
    "{name}  ({count.with_noun("clean run", "clean runs")}, {relapses})"
  })

  section("On probation", lines)
}

fn describe(history: History, name: TestName) -> Text {
  record = history.tests[name]
  revisions = record.flaked_on.size.with_noun("revision", "revisions")
  progress = "flaked on {revisions}, clean streak {record.clean_streak}"
  if record.relapses == 0 { return "{name}  ({progress})" }

  relapses = record.relapses.with_noun("relapse", "relapses")
  "{name}  ({progress} of {record.streak_needed(history.clean_runs)}, {relapses})"
}

// A section with no lines is left out.
fn section(title: Str, lines: [Text]) -> Text {
  if lines.is_empty() { return "" }
  "\n{title}:\n  {lines.join("\n  ")}\n"
}
