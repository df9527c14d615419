// All that has been learned from the runs so far.
part history_repeats

import bytes { Bytes }
import ./policy { Policy, Positive }
import ./reports {
  Fingerprint, Report, Results, RunId, TestName, combine, fails_in, fails_only, outcome_in,
  passes_in, run_id,
}
import ./revisions { Revision }
import ./track_record { TrackRecord, Turn, longer_streak }
import ./verdict { Verdict, is_outage, judge }

pub type History {
  pub readonly tests: Map<TestName, TrackRecord>,
  pub readonly revisions: Set<Text>,  // A Revision is a position here, so none may be removed.
  pub readonly report_ids: Set<u64>,
  pub readonly runs: Size,  // including outages
  pub readonly outages: Size,
  pub readonly cap: Size,  // as it was last given
  // The runs whose outage was `:hidden`. When such a run is repeated, nothing else says which of
  // its reports were new.
  hidden_outages: Set<RunId> = Set(),
  // How many of the revisions were added since timestamped reports have had lasting ids. The rest
  // come first, and are from an early version, which tied every report's id to its revision.
  later_revisions: Size = 0,
  // As it was last given. The default is what a history from before this field reads as, so it's
  // part of the saved layout, and has to stay 10 even if Policy's changes.
  pub readonly clean_runs: Positive = 10,
  turns_by_hand: Size = 0,  // how many times a test has been made flaky by hand
}
  claim every run in @hidden_outages {
    every id in run { @report_ids.has(id) }
  }
  claim every method {
    if (old self).has_exact_evidence() { @has_exact_evidence() }
  }
  claim every method {
    if (old self).has_no_future_turn() { @has_no_future_turn() }
  }

pub History is Bytes { is_saved = true }

// A command named a test that has no record.
pub data UnknownTest { name: TestName }

// Which of a run's reports make it an outage.
pub type Outage =
  | whole_run
  | hidden        // its new reports are one, but the repeated ones beside them hide that
  | with_repeats  // its new reports alone aren't one, so they're learned from

// What came of recording a run.
pub data Recorded {
  verdict: Verdict,
  outage: Outage?,
  results: Results,
  repeated_reports: Int,
  relapsed: List<TestName>,
  released: List<TestName>,
}

pub fn History.new() -> History {
  claim result.tests.is_empty() and result.has_no_future_turn()
  claim result.has_exact_evidence() and every policy: Policy { result.agrees_with(policy) }

  History { tests: Map(), revisions: Set(), report_ids: Set(), runs: 0, outages: 0, cap: 0 }
}

pub spec fn History.has_passed(self, name: TestName) -> Bool {
  @tests.get(name) is some(record) and any revision: Revision { record.passed_on.has(revision) }
}

pub spec fn History.clean_streak(self, name: TestName) -> Int {
  @tests.get(name)?.clean_streak else 0
}

pub spec fn History.is_flaky(self, name: TestName) -> Bool {
  @tests.get(name) is some(record) and record.flaky_since is not none
}

pub spec fn History.is_trusted(self, name: TestName) -> Bool { @record_of(name).is_trusted() }

pub spec fn History.is_broken(self, name: TestName) -> Bool { @record_of(name).is_broken }

pub spec fn History.record_of(self, name: TestName) -> TrackRecord { record_in(@tests, name) }

pub spec fn History.evidence(self, name: TestName) -> Int { @record_of(name).flaked_on.size }

pub spec fn History.relapses(self, name: TestName) -> Int { @record_of(name).relapses }

pub spec fn History.has_exact_evidence(self) -> Bool {
  every name: TestName { @record_of(name).has_exact_evidence() }
}

// This is what makes the next turn the back of the queue.
pub spec fn History.has_no_future_turn(self) -> Bool {
  every name: TestName {
    (@record_of(name).flaky_since else 0) <= @runs + @turns_by_hand
  }
}

// Whether the flaky and broken tests are just those with enough evidence, which after a relapse
// is any. A new `--evidence` can undo that.
pub spec fn History.agrees_with(self, policy: Policy) -> Bool {
  every name: TestName {
    @is_trusted(name) == (@evidence(name) < if @relapses(name) > 0 { 1 } else { policy.evidence })
  }
}

// Whether both tests are flaky, and the first one is ahead in the queue for a place: it has the
// earlier turn, or the same turn and the earlier name.
pub spec fn History.is_ahead_of(self, first: TestName, second: TestName) -> Bool {
  @tests.get(first) is some(a)
    and a.flaky_since is some(earlier)
    and @tests.get(second) is some(b)
    and b.flaky_since is some(later)
    and (earlier < later or (earlier == later and first < second))
}

fn History.last_turn(self) -> Turn { @runs + @turns_by_hand }

// Lists the flaky tests in the order of the queue. A test joins it whenever it becomes flaky: by
// evidence, by a relapse, by passing while it's broken, or by hand. Those of one run join by name.
pub fn History.flaky_tests(self) -> List<TestName> {
  claim every name: TestName { result.has(name) == @is_flaky(name) }
  claim result.all_distinct(name => name)
  claim every later in 0..result.size {
    every earlier in 0..later { not @is_ahead_of(result[later], result[earlier]) }
  }

  // A test that has only ever failed is never called flaky.
  claim every name in result { @has_passed(name) }

  queue = @tests.filter_map((name, record) => record.flaky_since.map(turn => (turn, copy name)))
  queue.sorted().map(((_, name)) => copy name)
}

// The first flaky tests are in quarantine, and the rest wait for a place.
pub fn History.quarantined_tests(self) -> List<TestName> {
  claim result.size <= @cap
  claim every name in result { @is_flaky(name) and @has_passed(name) }

  // A test that's broken or on probation holds no place.
  claim every name in result { not @is_broken(name) and @record_of(name).probation is none }

  // No flaky test waits while a place is free, and none takes up two places.
  claim every name: TestName {
    if @is_flaky(name) and not result.has(name) { result.size == @cap }
  }

  claim result.all_distinct(name => name)

  // No test jumps the queue.
  claim every held in result {
    every name: TestName {
      if @is_ahead_of(name, held) { result.has(name) }
    }
  }

  copy @flaky_tests().first_items(@cap)
}

// What the reports that haven't been read before say of each test.
pub fn History.new_results(self, reports: [Report]) -> Results {
  claim every name: TestName {
    passes_in(result, name)
      == any report in reports { not @has_read(report) and passes_in(report.results, name) }
  }

  claim every name: TestName {
    fails_in(result, name)
      == any report in reports { not @has_read(report) and fails_in(report.results, name) }
  }

  combine(reports.filter(report => not @has_read(report)))
}

// Whether an early version, which ignored timestamps, added this revision.
pub spec fn History.is_early(self, revision: Text) -> Bool {
  @revisions.position(revision) is some(number) and number < @revisions.size - @later_revisions
}

// Returns the id that a report was read under, or else the one to save for it.
pub fn History.id_of(self, report: Fingerprint, revision: Str) -> u64 {
  // A report with no timestamp is a repeat only on the same revision. One that was read on this
  // revision keeps its id, which `hidden_outages` may hold.
  claim if not report.is_timestamped or @report_ids.has(report.id_on(revision)) {
    result == report.id_on(revision)
  }

  // A timestamped report is a repeat on every revision, whichever version read it.
  claim if report.is_timestamped {
    @report_ids.has(result)
      == (@report_ids.has(report.lasting_id())
        or @report_ids.has(report.id_on(revision))
        or any early in @revisions { @is_early(early) and @report_ids.has(report.id_on(early)) })
  }

  claim if report.is_timestamped and not @report_ids.has(result) { result == report.lasting_id() }

  id = report.id_on(revision)
  if not report.is_timestamped or @report_ids.has(id) { return id }

  lasting_id = report.lasting_id()
  if @report_ids.has(lasting_id) { return lasting_id }

  for number in 0..@revisions.size - @later_revisions {
    early_id = report.id_on(@revisions.key_at(number))
    if @report_ids.has(early_id) { return early_id }
  }

  lasting_id
}

pub fn History.has_read(self, report: Report) -> Bool { @report_ids.has(report.id) }

// Decides whether a run that's about to be recorded is an outage, and of which kind. `fresh` is
// what its new reports say, and `results` what all of them do.
fn History.outage_of(
  self,
  reports: [Report],
  fresh: Results,
  results: Results,
  policy: Policy,
) -> Outage? {
  is_one_together = is_outage(results, policy)
  if reports.all(report => @has_read(report)) {
    if is_one_together { return :whole_run }
    return if @hidden_outages.has(run_id(reports)) { :hidden } else { none }
  }

  // The new reports are also judged alone, or repeated ones could hide an outage in them.
  match (is_outage(fresh, policy), is_one_together) {
    (true, true) => :whole_run
    (true, false) => :hidden
    (false, true) => :with_repeats
    (false, false) => none
  }
}

// Takes in one run, and judges it. The claims go by subject: the run itself, repeats, outages,
// streaks and release, evidence and relapses, broken tests, the queue, and the verdict.
pub fn History.record(edit self, revision: Str, reports: [Report], policy: Policy) -> Recorded {
  spec was = old self
  spec news = was.new_results(reports)
  spec has_no_news = reports.all(report => was.has_read(report))
  spec has_outage = is_outage(news, policy)
    or is_outage(combine(reports), policy)
    or (has_no_news and was.hidden_outages.has(run_id(reports)))

  // --- The run itself ---

  // Each test takes in what the new reports say of it, and nothing that a repeated one does.
  claim if not is_outage(news, policy) and not has_no_news {
    @revisions.position(revision) is some(number) and every name: TestName {
      @record_of(name)
        .follows(was.record_of(name), outcome_in(news, name), number, @last_turn(), policy)
    }
  }

  claim if not has_no_news {
    @runs == was.runs + 1 and @outages == was.outages + Int(is_outage(news, policy))
  }

  claim @cap == policy.cap and @clean_runs == policy.clean_runs

  // A revision keeps its number.
  claim every known in was.revisions { @revisions.position(known) == was.revisions.position(known) }

  // The early revisions stay early, and no others join them.
  claim @revisions.size - @later_revisions == was.revisions.size - was.later_revisions

  // --- Repeats ---

  // Reading a report twice changes no count.
  claim every id: u64 {
    @report_ids.has(id) == (was.report_ids.has(id) or any report in reports { report.id == id })
  }

  claim if has_no_news {
    identical(self, History { ..old self, cap: policy.cap, clean_runs: policy.clean_runs })
  }

  // Nor does it beside new reports: a test that they skip or leave out stays as it was.
  claim every name: TestName {
    if outcome_in(news, name) == :skipped { identical(@record_of(name), was.record_of(name)) }
  }

  // --- Outages ---

  // An outage counts neither for nor against any test, and never passes the build.
  claim if is_outage(news, policy) {
    identical(@tests, old @tests) and result.verdict.exit_code != 0
  }

  // The kind of outage says truly whether the run was learned from.
  claim (result.outage is not none) == has_outage
  claim (result.outage == :with_repeats)
    == (has_outage and not has_no_news and not is_outage(news, policy))
  claim if result.outage is some(:whole_run | :hidden) { identical(@tests, old @tests) }

  // Just the hidden outages are remembered.
  claim every run: RunId {
    @hidden_outages.has(run)
      == (was.hidden_outages.has(run)
        or (run == run_id(reports)
          and is_outage(news, policy)
          and not is_outage(combine(reports), policy)))
  }

  // --- Streaks and release ---

  // A test that didn't pass in a new report gains no pass, and adds nothing to its streak.
  claim every name: TestName {
    if (@has_passed(name) and not was.has_passed(name))
        or @clean_streak(name) > was.clean_streak(name) {
      any report in reports { not was.has_read(report) and passes_in(report.results, name) }
    }
  }

  // A run adds at most 1 to a streak or to the evidence, and a failure ends the streak.
  claim every name: TestName {
    @clean_streak(name) <= was.clean_streak(name) + 1 and @evidence(name) <= was.evidence(name) + 1
  }

  claim every name: TestName {
    if fails_in(news, name) and not is_outage(news, policy) { @clean_streak(name) == 0 }
  }

  // No flaky or broken test is let go before it has had enough clean runs.
  claim every name: TestName {
    if not was.is_trusted(name) and @is_trusted(name) {
      @clean_streak(name) >= longer_streak(policy.clean_runs, was.relapses(name))
    }
  }

  // Nor is one kept after a pass that completes its streak.
  claim every name: TestName {
    if not was.is_trusted(name)
        and @clean_streak(name) > was.clean_streak(name)
        and @clean_streak(name) >= longer_streak(policy.clean_runs, was.relapses(name)) {
      result.released.has(name)
    }
  }

  // The tests that are named as released are just those that were, each once.
  claim every name: TestName {
    result.released.has(name) == (not was.is_trusted(name) and @is_trusted(name))
  }

  claim result.released.all_distinct(name => name)

  // --- Evidence and relapses ---

  // A test stops being trusted exactly when new evidence leaves it with enough, or is a relapse.
  claim every name: TestName {
    if was.is_trusted(name) {
      @is_trusted(name)
        != (@evidence(name) > was.evidence(name)
          and (@evidence(name) >= policy.evidence or was.record_of(name).probation is not none))
    }
  }

  claim if was.agrees_with(policy) { @agrees_with(policy) }

  // Failures alone are no relapse. It takes a pass and a failure on this very revision.
  claim every name: TestName {
    if @relapses(name) > was.relapses(name) {
      was.record_of(name).probation is not none
        and @revisions.position(revision) is some(number)
        and @record_of(name).has_both_on(number)
    }
  }

  // The tests that are named as relapsed are just those that did, each once.
  claim every name: TestName {
    result.relapsed.has(name) == (@relapses(name) > was.relapses(name))
  }

  claim result.relapsed.all_distinct(name => name)

  // --- Broken tests ---

  // Only a pass that counts ends a test's being broken, and any such pass does.
  claim every name: TestName {
    if was.is_broken(name) {
      @is_broken(name) != (passes_in(news, name) and not is_outage(news, policy))
    }
  }

  // A broken test's failure never passes the build, even in a repeated report.
  claim every report in reports {
    every name: TestName {
      if fails_in(report.results, name) and @is_broken(name) { result.verdict.exit_code != 0 }
    }
  }

  // --- The queue ---

  // A test that becomes flaky queues behind every one that already was, by a run or by hand.
  claim if was.has_no_future_turn() {
    every earlier: TestName {
      every later: TestName {
        if was.is_flaky(earlier) and not was.is_flaky(later) and @is_flaky(later) {
          @is_ahead_of(earlier, later) == @is_flaky(earlier)
        }
      }
    }
  }

  // --- The verdict ---

  claim (result.verdict == :outage) == has_outage

  // Any failure outside quarantine fails the build.
  claim every report in reports {
    every name: TestName {
      if fails_in(report.results, name) and not @quarantined_tests().has(name) {
        result.verdict.exit_code != 0
      }
    }
  }

  // A run with no outage and no such failure passes.
  claim if not has_outage and fails_only(reports, @quarantined_tests()) {
    result.verdict.exit_code == 0
  }

  fresh = @new_results(reports)
  results = combine(reports)
  repeated_reports = reports.count(report => @has_read(report))
  outage = @outage_of(reports, fresh, results, policy)

  @cap = policy.cap
  @clean_runs = policy.clean_runs
  var events = Events { relapsed: [], released: [] }
  if repeated_reports < reports.size {
    @report_ids.extend(reports.map(report => report.id))
    @runs += 1
    match outage {
      none | some(:with_repeats) => {
        if @revisions.add(revision) { @later_revisions += 1 }
        number = @revisions.position(revision) else panic("the revision was just added")
        events = learn(edit @tests, fresh, number, @last_turn(), policy)
      }
      some(:whole_run) => @outages += 1
      some(:hidden) => {
        @outages += 1
        @hidden_outages.add(run_id(reports))
      }
    }
  }

  verdict = if outage is none { judge(results, @quarantined_tests()) } else { Verdict.outage }
  Recorded {
    verdict,
    outage,
    results,
    repeated_reports,
    relapsed: events.relapsed,
    released: events.released,
  }
}

// Makes a test flaky whatever its evidence, and puts it at the back of the queue.
pub fn History.quarantine_by_hand(edit self, name: TestName) {
  spec was = old self

  // It's refused for just the tests that may never be excused.
  claim fails == (not was.has_passed(name) or was.is_broken(name))
  claim if fails or was.is_flaky(name) { identical(self, old self) }

  // The test's streak starts again and its probation ends, but it keeps all else.
  claim if succeeds and not was.is_flaky(name) {
    @record_of(name).is_marked(was.record_of(name), @last_turn())
  }

  // It queues behind every test that's already flaky.
  claim if was.has_no_future_turn() and succeeds and not was.is_flaky(name) {
    @flaky_tests() == was.flaky_tests() + [name]
  }

  // It never takes another test's place, or changes another test's record.
  claim if was.has_no_future_turn() {
    every held in was.quarantined_tests() { @quarantined_tests().has(held) }
  }

  claim every other: TestName {
    other == name or identical(@tests.get(other), was.tests.get(other))
  }

  // It isn't a run.
  claim identical(self, History { ..old self, tests: @tests, turns_by_hand: @turns_by_hand })

  turn = @last_turn() + 1
  edit record = @tests.get(name) else fail UnknownTest { name }
  if record.is_flaky() { return }
  record.mark_flaky(turn)
  @turns_by_hand += 1
  prove if was.has_no_future_turn() { @flaky_tests() == was.flaky_tests() + [name] } by {
    same_members_sorted(@flaky_tests(), was.flaky_tests() + [name], (a, b) => @is_ahead_of(a, b))
  }
}

// A test that no longer runs can't earn its way back, and would hold its place for good.
pub fn History.forget(edit self, name: Str) {
  claim succeeds == (old @tests).has(name)
  claim not @tests.has(name)
  claim every other: TestName {
    other == name or identical(@tests.get(other), (old @tests).get(other))
  }

  claim every policy: Policy {
    if (old self).agrees_with(policy) { @agrees_with(policy) }
  }

  claim identical(self, History { ..old self, tests: @tests })

  _ = @tests.swap_remove(name) else fail UnknownTest { name }
}

// The tests that relapsed in one run, and those that earned their way back.
data Events { relapsed: List<TestName>, released: List<TestName> }

fn learn(
  edit tests: Map<TestName, TrackRecord>,
  results: Results,
  revision: Revision,
  turn: Turn,
  policy: Policy,
) -> Events {
  // Each test's record takes in its own outcome, once.
  claim every name: TestName {
    record_in(tests, name)
      .follows(record_in(old tests, name), outcome_in(results, name), revision, turn, policy)
  }

  claim every name: TestName {
    result.released.has(name)
      == (not record_in(old tests, name).is_trusted() and record_in(tests, name).is_trusted())
  }

  claim every name: TestName {
    result.relapsed.has(name)
      == (record_in(tests, name).relapses > record_in(old tests, name).relapses)
  }

  claim result.relapsed.all_distinct(name => name) and result.released.all_distinct(name => name)

  var relapsed = List<TestName>(), released = List<TestName>()
  for name, outcome in results {
    invariant every other: TestName {
      if _rest.has(other) or not results.has(other) {
        identical(record_in(tests, other), record_in(old tests, other))
      } else {
        record_in(tests, other)
          .follows(record_in(old tests, other), results[other], revision, turn, policy)
      }
    }

    invariant every other: TestName {
      released.has(other)
        == (not record_in(old tests, other).is_trusted() and record_in(tests, other).is_trusted())
    }

    invariant every other: TestName {
      relapsed.has(other)
        == (record_in(tests, other).relapses > record_in(old tests, other).relapses)
    }

    invariant relapsed.all_distinct(other => other) and released.all_distinct(other => other)

    if outcome == :skipped { continue }
    edit record = tests.get_or_insert(name, TrackRecord())
    match record.observe(outcome, revision, turn, policy) {
      some(:relapsed) => relapsed.push(name)
      some(:released) => released.push(name)
      none => {}
    }
  }

  Events { relapsed: relapsed.sorted(), released: released.sorted() }
}

spec fn record_in(tests: Map<TestName, TrackRecord>, name: TestName) -> TrackRecord {
  tests.get(name) else TrackRecord()
}
