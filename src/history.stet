// All that has been learned from the runs so far.
import bytes { Bytes }
import ./policy { Policy }
import ./reports { Report, Results, RunId, TestName, combine, fails_in, passes_in, run_id }
import ./revisions { Revision }
import ./track_record { TrackRecord }
import ./verdict { Verdict, is_outage, judge }

pub type History {
  pub readonly tests: Map<TestName, TrackRecord>,
  pub readonly revisions: Set<Text>,  // A Revision is a position here, so none may be removed.
  pub readonly report_ids: Set<u64>,
  pub readonly runs: Size,  // including outages
  pub readonly outages: Size,
  pub readonly cap: Size,  // as it was last given
  // The runs whose new reports were an outage, though all of their reports together aren't. When
  // such a run is repeated, nothing else says which of its reports were new.
  hidden_outages: Set<RunId> = Set(),
}

pub History is Bytes { is_saved = true }

// What came of recording a run.
pub data Recorded {
  verdict: Verdict,
  results: Results,
  repeated_reports: Int,
  released: List<TestName>,
}

pub fn History.new() -> History {
  claim result.tests.is_empty()

  History { tests: Map(), revisions: Set(), report_ids: Set(), runs: 0, outages: 0, cap: 0 }
}

pub spec fn History.has_passed(self, name: TestName) -> Bool {
  @tests.get(name) is some(record) and any revision: Revision { record.passed_on.has(revision) }
}

pub spec fn History.clean_streak(self, name: TestName) -> Int {
  @tests.get(name)?.clean_streak else 0
}

pub spec fn History.is_flaky(self, name: TestName) -> Bool {
  @tests.get(name) is some(record) and record.flaky_since is not none
}

// Whether both tests are flaky, and an earlier run showed the first one to be.
pub spec fn History.was_found_before(self, first: TestName, second: TestName) -> Bool {
  @tests.get(first) is some(a)
    and a.flaky_since is some(earlier)
    and @tests.get(second) is some(b)
    and b.flaky_since is some(later)
    and earlier < later
}

// Lists the flaky tests in the order that they were found, and those of one run by name.
pub fn History.flaky_tests(self) -> List<TestName> {
  claim every name: TestName { result.has(name) == @is_flaky(name) }
  claim result.all_distinct(name => name)
  claim every later in 0..result.size {
    every earlier in 0..later { not @was_found_before(result[later], result[earlier]) }
  }

  // A test that has only ever failed is never called flaky.
  claim every name in result { @has_passed(name) }

  prove every name: TestName {
    if @is_flaky(name) { @has_passed(name) }
  } by {
    flaky_test_has_passed(self, name)
  }

  found = @tests.filter_map((name, record) => record.flaky_since.map(run => (run, copy name)))
  found.sorted().map(((_, name)) => copy name)
}

proof fn flaky_test_has_passed(history: History, name: TestName) {
  claim if history.is_flaky(name) { history.has_passed(name) }

  if history.tests.get(name) is some(record) and record.flaky_since is not none {
    // Its first piece of evidence is a revision that it passed on.
    prove record.passed_on.has(record.flaked_on[0])
  }
}

// The first flaky tests are in quarantine, and the rest wait for a place.
pub fn History.quarantine(self) -> List<TestName> {
  claim result.size <= @cap
  claim every name in result { @is_flaky(name) and @has_passed(name) }

  // No flaky test waits while a place is free, and none takes up two places.
  claim every name: TestName {
    if @is_flaky(name) and not result.has(name) { result.size == @cap }
  }

  claim result.all_distinct(name => name)

  // No test jumps the queue.
  claim every held in result {
    every name: TestName {
      if @was_found_before(name, held) { result.has(name) }
    }
  }

  copy @flaky_tests().first_items(@cap)
}

pub fn History.record(edit self, revision: Str, reports: [Report], policy: Policy) -> Recorded {
  claim @cap == policy.cap

  // Reading a report twice changes no count.
  claim every report in reports { @report_ids.has(report.id) }
  claim every id in old @report_ids { @report_ids.has(id) }
  claim if reports.all(report => (old @report_ids).has(report.id)) {
    identical(self, History { ..old self, cap: policy.cap })
  }

  // A test that didn't pass in a new report gains no pass, and adds nothing to its streak.
  claim every name: TestName {
    if (@has_passed(name) and not (old self).has_passed(name))
        or @clean_streak(name) > (old self).clean_streak(name) {
      any report in reports {
        not (old @report_ids).has(report.id) and passes_in(report.results, name)
      }
    }
  }

  // No flaky test is let go before it has had enough clean runs.
  claim every name: TestName {
    if (old self).is_flaky(name) and not @is_flaky(name) {
      @clean_streak(name) >= policy.clean_runs
    }
  }

  // Any failure outside quarantine fails the build.
  claim every report in reports {
    every name: TestName {
      if fails_in(report.results, name) and not @quarantine().has(name) {
        result.verdict.exit_code != 0
      }
    }
  }

  // An outage counts neither for nor against any test, and never passes the build.
  claim if is_outage(
    combine(reports.filter(report => not (old @report_ids).has(report.id))),
    policy,
  ) {
    identical(@tests, old @tests) and result.verdict.exit_code != 0
  }

  @cap = policy.cap
  fresh = reports.filter(report => not @report_ids.has(report.id))
  @report_ids.extend(reports.map(report => report.id))

  // A repeated report has no say in this, or it could hide an outage in the new ones.
  fresh_results = combine(fresh)
  is_new_outage = is_outage(fresh_results, policy)

  var released = List<TestName>()
  if not fresh.is_empty() {
    @runs += 1
    if is_new_outage {
      @outages += 1
    } else {
      @revisions.add(revision)
      number = @revisions.position(revision) else panic("the revision was just added")
      released = learn(edit @tests, fresh_results, number, @runs, policy)
    }
  }

  results = combine(reports)
  run = run_id(reports)
  if is_new_outage and not is_outage(results, policy) { @hidden_outages.add(run) }
  is_known_outage = if fresh.is_empty() { @hidden_outages.has(run) } else { is_new_outage }
  verdict = if is_known_outage { Verdict.outage } else { judge(results, @quarantine(), policy) }
  Recorded { verdict, results, repeated_reports: reports.size - fresh.size, released }
}

// A test that no longer runs can't earn its way back, and would hold its place for good. Returns
// false if there's no such test.
pub fn History.forget(edit self, name: Str) -> Bool {
  claim not @tests.has(name)
  claim identical(self, History { ..old self, tests: @tests })

  @tests.swap_remove(name) is not none
}

// Returns the tests that earned their way back.
fn learn(
  edit tests: Map<TestName, TrackRecord>,
  results: Results,
  revision: Revision,
  run: Size,
  policy: Policy,
) -> List<TestName> {
  // Only a pass adds to a test's streak, or to the revisions that it has passed on.
  claim every name, record in tests {
    passes_in(results, name) or record.clean_streak <= ((old tests).get(name)?.clean_streak else 0)
  }

  claim every name, record in tests {
    every other: Revision {
      if record.passed_on.has(other) and not passes_in(results, name) {
        (old tests).get(name) is some(before) and before.passed_on.has(other)
      }
    }
  }

  var released = List<TestName>()
  for name, outcome in results {
    if outcome == :skipped { continue }
    edit record = tests.get_or_insert(name, TrackRecord())
    if record.observe(outcome, revision, run, policy) { released.push(name) }
  }

  released.sorted()
}
