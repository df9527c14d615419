import ./samples { results_of }

const strict = Policy { cap: 1, evidence: 1, clean_runs: 2 }

// Records a report that hasn't been seen before.
fn History.run(
  edit self,
  revision: Str,
  letters: Str,
  policy: Policy = strict,
) -> ignorable Recorded {
  @record(revision, [Report { id: u64(@report_ids.size), results: results_of(letters) }], policy)
}

test "a flaky test beyond the cap fails the build until it gets a place" {
  var history = History()
  expect history.run("a", "PMP").verdict == :passed
  expect history.run("b", "MPP").verdict == :failed
  expect history.flaky_tests() == ["t1", "t0"] and history.quarantined_tests() == ["t1"]

  recorded = history.run("c", "FPP")
  expect recorded.released == ["t1"] and recorded.verdict == :passed
  expect history.quarantined_tests() == ["t0"]
}

test "a lower cap sends the latest tests back to wait" {
  var history = History()
  history.run("a", "PMP", Policy { ..strict, cap: 2 })
  history.run("b", "MFP", Policy { ..strict, cap: 2 })
  expect history.quarantined_tests() == ["t1", "t0"]
  expect history.run("c", "FFP").verdict == :failed
  expect history.quarantined_tests() == ["t1"]
}

test "a rerun that passes after an outage is no evidence" {
  var history = History()
  expect history.run("a", "FFF").verdict == :outage
  history.run("a", "PPP")
  expect history.flaky_tests() == []
}

test "a repeated report beside a new one is judged, and not counted" {
  seen = Report { id: 1, results: results_of("PF") }
  var history = History()
  _ = history.record("a", [seen, seen], strict)
  recorded = history.record("a", [seen, Report { id: 2, results: results_of("SSP") }], strict)
  expect recorded.verdict == :failed and recorded.repeated_reports == 1
  expect history.tests["t0"].clean_streak == 1 and history.tests["t2"].clean_streak == 1
}

test "a repeated report neither hides an outage nor causes one" {
  healthy = Report { id: 1, results: results_of("PPP") }
  broken = Report { id: 2, results: results_of("FFF") }
  var history = History()
  _ = history.record("a", [if each(true, false) { healthy } else { broken }], strict)
  expect history.record("a", [healthy, broken], strict).verdict == :outage
  expect history.outages == 1 and history.tests["t0"].clean_streak == 1

  large = Report { id: 3, results: results_of("PPPPPP") }
  _ = history.record("b", [large], strict)
  expect history.record("b", [large, Report { ..broken, id: 4 }], strict).verdict == :outage
  expect history.flaky_tests() == []
}

test "a revision is remembered however old it is" {
  var history = History()
  for revision in 0..500 { history.run("{revision}", "PP") }
  history.run("0", "FP")
  expect history.flaky_tests() == ["t0"]
}

const impatient = Policy { ..strict, broken_after: 1 }

test "a broken test gives up its place at once, and queues again when it passes" {
  var history = History()
  history.run("a", "MMP", impatient)
  expect history.run("b", "FSP", impatient).verdict == :failed
  expect history.flaky_tests() == ["t1"] and history.quarantined_tests() == ["t1"]

  history.run("c", "PSP", impatient)
  expect history.flaky_tests() == ["t1", "t0"]
}

test "a broken test stays broken whatever the options, and through an outage" {
  var history = History()
  history.run("a", "MPPP", impatient)
  history.run("b", "FPPP", impatient)
  expect history.run("c", "FPPP", Policy { broken_after: 99, evidence: 99 }).verdict == :failed
  expect history.run("d", "MMMM").verdict == :outage
  expect history.tests["t0"].is_broken and history.tests["t0"].strikes == 2
}

test "a lower --broken-after applies from a test's next failure" {
  var history = History()
  history.run("a", "MP")
  history.run("b", "FP")
  history.run("c", "SP", impatient)
  expect history.quarantined_tests() == ["t0"]
  expect history.run("b", "FP", impatient).verdict == :failed
}

test "a pass mends a broken test in time for its own run" {
  var history = History()
  history.run("a", "MMP", impatient)
  history.run("b", "FFP", impatient)
  recorded = history.run("c", "MPP", Policy { ..impatient, clean_runs: 1 })
  expect recorded.verdict == :passed and recorded.released == ["t1"]
}

test "a test that's quarantined by hand queues behind earlier ones, and ahead of later ones" {
  var history = History()
  history.run("a", "PPPPM")
  for name in ["t3", "t1"] { history.quarantine_by_hand(name) }
  history.run("b", "MSSSS")
  history.quarantine_by_hand("t2")
  expect history.flaky_tests() == ["t4", "t3", "t1", "t0", "t2"]
  expect history.quarantined_tests() == ["t4"] and history.runs == 2
}

test "naming a test that's already flaky changes nothing" {
  var history = History()
  history.run("a", "MMP")
  history.quarantine_by_hand("t2")
  history.run("b", "PPP")
  before = history
  history.quarantine_by_hand(each("t0", "t1", "t2"))
  expect history == before
}

test "a test that's unknown, has never passed or is broken can't be quarantined by hand" {
  var history = History()
  history.run("a", "FMSP", impatient)
  history.run("b", "FFSP", impatient)
  expect history.run("c", "PFFFFFFFFFF", impatient).verdict == :outage

  before = history
  expect history.quarantine_by_hand("t0") fails :never_passed
  expect history.quarantine_by_hand("t1") fails :broken
  unknown = each("t2", "t9", "t", "")
  expect history.quarantine_by_hand(unknown) fails UnknownTest { name: unknown }
  expect history == before
}

test "only clean runs since it was quarantined by hand release a test" {
  var history = History()
  for revision in ["a", "b", "c"] { history.run(revision, "P") }
  history.quarantine_by_hand("t0")
  expect history.run("d", "P").released == []
  expect history.run("e", "P").released == ["t0"]
}

test "a test that's quarantined by hand keeps its strikes, so its next failure may break it" {
  var history = History()
  history.run("a", "PP", impatient)
  history.run("b", "FP", impatient)
  history.quarantine_by_hand("t0")
  history.run("c", "SP", impatient)
  expect history.quarantined_tests() == ["t0"]
  expect history.run("b", "FP", impatient).verdict == :failed and history.tests["t0"].is_broken

  history.run("d", "PP", impatient)
  expect history.quarantined_tests() == ["t0"] and history.tests["t0"].flaked_on == []
}
