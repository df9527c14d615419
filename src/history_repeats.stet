// A rule that compares two commands. The program never calls this, and it's here for its claim.
part of history

// Repeating a command repeats its verdict, releases nothing and leaves the history as it was.
pub fn repeats_its_verdict(
  take history: History,
  revision: Str,
  reports: [Report],
  policy: Policy,
) -> ProofOnly<Bool> {
  claim result

  // A run that has a new report can't be one of the earlier outages.
  prove every report in reports { run_id(reports).has(report.id) }
  prove if history.hidden_outages.has(run_id(reports)) {
    reports.all(report => history.has_read(report))
  }

  first = history.record(revision, reports, policy)
  spec between = history
  prove reports.all(report => between.has_read(report))
  second = history.record(revision, reports, policy)
  prove identical(history, between)
  prove second.released.is_empty()
  prove if first.verdict == :outage { second.verdict == :outage }
  prove if second.verdict == :outage { first.verdict == :outage }
  prove second.verdict == first.verdict
  proof_only(
    second.verdict == first.verdict and second.released.is_empty() and identical(history, between)
  )
}
