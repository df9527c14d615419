// Rules that compare two commands. The program never calls these, and they're here for their
// claims.
part of history

// Repeating a command repeats its verdict, releases nothing and leaves the history as it was.
pub fn repeats_its_verdict(
  take history: History,
  revision: Str,
  reports: [Report],
  policy: Policy,
) -> ProofOnly<Bool> {
  claim result

  // A run that has a new report can't be one of the earlier outages.
  prove every report in reports { run_id(reports).has(report.id) }
  prove if history.hidden_outages.has(run_id(reports)) {
    reports.all(report => history.has_read(report))
  }

  first = history.record(revision, reports, policy)
  spec between = history
  prove reports.all(report => between.has_read(report))
  second = history.record(revision, reports, policy)
  prove identical(history, between)
  prove second.released.is_empty()
  prove if first.verdict == :outage { second.verdict == :outage }
  prove if second.verdict == :outage { first.verdict == :outage }
  prove second.verdict == first.verdict
  proof_only(
    second.verdict == first.verdict and second.released.is_empty() and identical(history, between)
  )
}

// Once a run has counted a timestamped report, that's a repeat on every revision.
pub fn counts_timestamped_report_once(
  take history: History,
  report: Fingerprint,
  revision: Str,
  run: [Report],
  next_revision: Str,
  policy: Policy,
) -> ProofOnly<Bool> {
  claim result

  id = history.id_of(report, revision)
  is_counted = run.any(given => given.id == id and not history.has_read(given))
  _ = history.record(revision, run, policy)
  is_repeat = history.report_ids.has(history.id_of(report, next_revision))
  proof_only(if report.is_timestamped and is_counted { is_repeat } else { true })
}
