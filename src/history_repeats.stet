// Rules that compare two commands. The program never calls these, and they're here for their
// claims.
part of history

// Repeating a command repeats its verdict, announces nothing and leaves the history as it was.
pub fn repeats_its_verdict(
  take history: History,
  revision: Str,
  reports: [Report],
  policy: Policy,
) -> ProofOnly<Bool> {
  claim result

  // A run that has a new report can't be one of the earlier outages.
  prove every report in reports { run_id(reports).has(report.id) }
  prove if history.hidden_outages.has(run_id(reports)) {
    reports.all(report => history.has_read(report))
  }

  first = history.record(revision, reports, policy)
  spec between = history
  prove reports.all(report => between.has_read(report))
  second = history.record(revision, reports, policy)
  proof_only(
    second.verdict == first.verdict
      and second.relapsed.is_empty()
      and second.released.is_empty()
      and identical(history, between)
  )
}

// Once a run has counted a timestamped report, that's a repeat on every revision.
pub fn counts_timestamped_report_once(
  take history: History,
  report: Fingerprint,
  revision: Str,
  run: [Report],
  next_revision: Str,
  policy: Policy,
) -> ProofOnly<Bool> {
  claim result

  id = history.id_of(report, revision)
  is_counted = run.any(given => given.id == id and not history.has_read(given))
  _ = history.record(revision, run, policy)
  is_repeat = history.report_ids.has(history.id_of(report, next_revision))
  proof_only(if report.is_timestamped and is_counted { is_repeat } else { true })
}

// The reports of an outage never count for or against a test, even when they're given again, on any
// revision and with any options. Only the other reports beside them can change its record.
pub fn never_counts_an_outage(
  take history: History,
  revision: Str,
  outage: [Report],
  policy: Policy,
  next_revision: Str,
  next_run: [Report],
  next_policy: Policy,
  name: TestName,
) -> ProofOnly<Bool> {
  claim result

  spec before = history
  was_outage = is_outage(history.new_results(outage), policy)
  _ = history.record(revision, outage, policy)
  spec between = history

  spec is_only_in_outage = every report in next_run {
    outcome_in(report.results, name) == :skipped or run_id(outage).has(report.id)
  }

  // The outage's reports are now repeats, so the new ones say nothing of this test.
  prove if is_only_in_outage {
    every report in next_run {
      outcome_in(report.results, name) == :skipped or between.has_read(report)
    }
  }

  proof repeats_say_nothing(between, next_run, name)
  _ = history.record(next_revision, next_run, next_policy)

  proof_only(
    not (was_outage and is_only_in_outage)
      or identical(history.record_of(name), before.record_of(name))
  )
}

proof fn repeats_say_nothing(history: History, run: [Report], name: TestName) {
  claim if every report in run {
    outcome_in(report.results, name) == :skipped or history.has_read(report)
  } {
    outcome_in(history.new_results(run), name) == :skipped
  }
}
