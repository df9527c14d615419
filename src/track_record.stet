// What's known about one test, and how a run changes that.
import bytes { Bytes }
import ./policy { Policy, Positive }
import ./reports { Outcome }
import ./revisions { Revision, RevisionSet }

// Flaky tests queue by turn. Each run has the next one, and so does each quarantine by hand.
pub type Turn = Size

pub type TrackRecord {
  pub readonly passed_on: RevisionSet,
  pub readonly failed_on: RevisionSet,     // since its last release
  pub readonly flaked_on: List<Revision>,  // the evidence: the revisions that are in both sets
  pub readonly clean_streak: Size,
  pub readonly flaky_since: Turn?,  // when it became flaky, until it's released or broken
  pub readonly strikes: Size = 0,   // since its last pass
  pub readonly is_broken: Bool = false,
  pub readonly probation: Size? = none,  // its count of clean runs, while it's on probation
  pub readonly relapses: Size = 0,       // since it last completed a probation
}
  claim every revision in @flaked_on { @passed_on.has(revision) and @failed_on.has(revision) }
  claim if @flaky_since is not none { not @passed_on.is_empty() }
  claim if @is_broken {
    @flaky_since is none and not @passed_on.is_empty() and @clean_streak == 0
  }
  claim if @probation is not none {
    @flaked_on.is_empty() and @flaky_since is none and not @is_broken
  }
  claim if @relapses > 0 {
    @flaky_since is not none or @is_broken or @probation is not none
  }
  claim every method {
    if (old self).has_exact_evidence() { @has_exact_evidence() }
  }

pub TrackRecord is Bytes

// What a run did to a test, if that's worth announcing.
pub type Event = relapsed | released

// Why a test can't be quarantined by hand.
pub type Ineligible = never_passed | broken

pub fn TrackRecord.new() -> TrackRecord {
  claim result.has_exact_evidence() and result.clean_streak == 0
  claim every revision: Revision {
    not result.passed_on.has(revision) and not result.failed_on.has(revision)
  }

  TrackRecord {
    passed_on: RevisionSet(),
    failed_on: RevisionSet(),
    flaked_on: [],
    clean_streak: 0,
    flaky_since: none,
  }
}

pub fn TrackRecord.is_flaky(self) -> Bool { @flaky_since is not none }

// A trusted test has no way back to earn, though it may be under suspicion.
pub fn TrackRecord.is_trusted(self) -> Bool { not @is_flaky() and not @is_broken }

pub fn TrackRecord.is_suspect(self) -> Bool { @flaked_on.size > 0 and @is_trusted() }

// The clean runs in a row that release this test. Eight times an Int may not fit in one.
pub fn TrackRecord.streak_needed(self, clean_runs: Positive) -> i128 {
  claim result == longer_streak(clean_runs, @relapses)

  i128(clean_runs) * (1 << min(@relapses, 3))
}

pub spec fn longer_streak(clean_runs: Int, relapses: Int) -> Int {
  match relapses {
    0 => clean_runs
    1 => 2 * clean_runs
    2 => 4 * clean_runs
    else => 8 * clean_runs
  }
}

pub spec fn TrackRecord.has_both_on(self, revision: Revision) -> Bool {
  @passed_on.has(revision) and @failed_on.has(revision)
}

// Each revision with both outcomes is evidence, and only once. A claim on the type would be tested
// whenever a history is read, which this can't be.
pub spec fn TrackRecord.has_exact_evidence(self) -> Bool {
  @flaked_on.all_distinct(revision => revision)
    and every revision: Revision { @flaked_on.has(revision) == @has_both_on(revision) }
}

// Whether this is what one run makes of the record `before`.
pub spec fn TrackRecord.follows(
  self,
  before: TrackRecord,
  outcome: Outcome,
  revision: Revision,
  turn: Turn,
  policy: Policy,
) -> Bool {
  if outcome == :skipped { return identical(self, before) }

  is_new_evidence = (outcome.has_pass or before.passed_on.has(revision))
    and (outcome.has_failure or before.failed_on.has(revision))
    and not before.flaked_on.has(revision)
  streak = if outcome.has_failure or is_new_evidence { 0 } else { before.clean_streak + 1 }
  is_strike = not before.passed_on.has(revision) and not before.failed_on.has(revision)
  strikes = if outcome.has_pass { 0 } else { before.strikes + Int(is_strike) }
  is_released =
    not before.is_trusted() and streak >= longer_streak(policy.clean_runs, before.relapses)
  is_relapse = before.probation is not none and is_new_evidence
  is_found =
    is_relapse or (before.is_trusted() and is_new_evidence and @flaked_on.size >= policy.evidence)
  is_distrusted = is_found or (not before.is_trusted() and not is_released)
  is_broken =
    is_distrusted and outcome == :failed and (before.is_broken or strikes >= policy.broken_after)

  has_passes = every other: Revision {
    @passed_on.has(other)
      == (before.passed_on.has(other) or (other == revision and outcome.has_pass))
  }

  has_failures = every other: Revision {
    @failed_on.has(other)
      == (not is_released
        and (before.failed_on.has(other) or (other == revision and outcome.has_failure)))
  }

  has_evidence = if is_released {
    @flaked_on.is_empty()
  } else {
    @flaked_on == (if is_new_evidence { before.flaked_on + [revision] } else { before.flaked_on })
  }

  // A test keeps its turn for a place for just as long as it stays flaky.
  has_turn = if is_distrusted and not is_broken {
    @flaky_since == (before.flaky_since else turn)
  } else {
    @flaky_since is none
  }

  is_clean = outcome == :passed and not is_new_evidence
  count = if is_clean and before.probation is some(earlier) { earlier + 1 } else { 0 }
  is_watched = is_released or (before.probation is not none and not is_relapse)
  is_cleared = is_watched and is_clean and count >= policy.probation
  has_probation = if is_watched and not is_cleared {
    @probation == count
  } else {
    @probation is none
  }

  has_passes
    and has_probation
    and has_failures
    and has_evidence
    and has_turn
    and @clean_streak == streak
    and @strikes == strikes
    and @is_broken == is_broken
    and @relapses == (if is_cleared { 0 } else { before.relapses + Int(is_relapse) })
}

// Takes in the test's outcome in one run. The order of the steps matters, and each says why.
pub fn TrackRecord.observe(
  edit self,
  outcome: Outcome,
  revision: Revision,
  turn: Turn,
  policy: Policy,
) -> Event? {
  // `follows` says all that happens to the record, and these say what's announced.
  claim @follows(old self, outcome, revision, turn, policy)
  claim (result == :relapsed) == (@relapses > old @relapses)
  claim (result == :released) == (not (old self).is_trusted() and @is_trusted())

  // `follows` is as intricate as the code, and could share a slip with it. So the rest of the
  // claims put the rules that users rely on in other words, which such a slip would break.

  // A test stops being trusted exactly when new evidence leaves it with enough, or is a relapse.
  claim if (old self).is_trusted() {
    @is_trusted()
      != (@flaked_on.size > old @flaked_on.size
        and (@flaked_on.size >= policy.evidence or (old @probation) is not none))
  }

  // A test that passes, even on a retry, is never left broken, and one with too few strikes never
  // breaks.
  claim if outcome.has_pass { @strikes == 0 and not @is_broken }
  claim if @is_broken and not old @is_broken { @strikes >= policy.broken_after }

  // No test stays excused through a failure that leaves it with enough strikes.
  claim if outcome.has_failure and @is_flaky() { @strikes < policy.broken_after }

  // Any failure ends a clean streak, and a pass that has no failure beside it adds 1, and no more.
  claim if outcome is :failed | :mixed { @clean_streak == 0 }
  claim @clean_streak <= old @clean_streak + 1
  claim if outcome == :passed and not (old @failed_on).has(revision) {
    @clean_streak == old @clean_streak + 1
  }

  // A test is trusted again exactly when a pass completes its streak.
  claim (result == :released)
    == (not (old self).is_trusted()
      and outcome == :passed
      and @clean_streak >= longer_streak(policy.clean_runs, old @relapses))

  if outcome == :skipped { return none }

  // A strike goes by what was on record before this run, so it's counted first.
  @count_strike(outcome, revision)

  // Evidence comes before the streak, since a pass that shows a test to be flaky isn't a clean one.
  finding = @add_to_record(outcome, revision, turn, policy)

  // So does mending, so that the pass which mends a test can also release it.
  if outcome.has_pass { @mend(turn) }
  if outcome == :passed and finding is none { return @count_clean_run(policy) }

  // Breaking comes last, so that the failure which makes a test flaky can also break it.
  @end_streak(policy)
  if finding == :relapse { :relapsed } else { none }
}

fn TrackRecord.count_strike(edit self, outcome: Outcome, revision: Revision) {
  if outcome.has_pass {
    @strikes = 0
  } else if not @passed_on.has(revision) and not @failed_on.has(revision) {
    @strikes += 1
  }
}

// New evidence, which during probation is a relapse.
type Finding = evidence | relapse

// Puts the outcome on record. If that's new evidence, it may make the test flaky.
fn TrackRecord.add_to_record(
  edit self,
  outcome: Outcome,
  revision: Revision,
  turn: Turn,
  policy: Policy,
) -> Finding? {
  if outcome.has_pass { @passed_on.add(revision) }
  if outcome.has_failure { @failed_on.add(revision) }
  is_new_evidence =
    @passed_on.has(revision) and @failed_on.has(revision) and not @flaked_on.has(revision)
  if not is_new_evidence { return none }

  @flaked_on.push(revision)
  if @probation is not none {
    @probation = none
    @relapses += 1
    @flaky_since = turn
    return :relapse
  }

  if @is_trusted() and @flaked_on.size >= policy.evidence { @flaky_since = turn }
  :evidence
}

// A broken test that has passed is flaky again, at the back of the queue.
fn TrackRecord.mend(edit self, turn: Turn) {
  if not @is_broken { return }
  @is_broken = false
  @flaky_since = turn
}

fn TrackRecord.count_clean_run(edit self, policy: Policy) -> Event? {
  proved require not @is_broken

  // This comes before the release, whose own run doesn't count toward its probation.
  @clean_streak += 1
  @probation = @probation.map(count => count + 1)

  is_released = @is_flaky() and @clean_streak >= @streak_needed(policy.clean_runs)
  if is_released {
    @failed_on = RevisionSet()
    @flaked_on = []
    @flaky_since = none
    @probation = 0
  }

  // This comes after it, so that a probation of 0 ends in the run that starts it.
  if @probation is some(count) and count >= policy.probation {
    @probation = none
    @relapses = 0
  }

  if is_released { :released } else { none }
}

// Takes in a run that wasn't clean, which breaks a flaky test that has enough strikes.
fn TrackRecord.end_streak(edit self, policy: Policy) {
  @clean_streak = 0
  if @probation is not none { @probation = 0 }
  if @is_flaky() and @strikes >= policy.broken_after {
    @is_broken = true
    @flaky_since = none
  }
}

// Whether this is what quarantining by hand makes of the record `before`.
pub spec fn TrackRecord.is_marked(self, before: TrackRecord, turn: Turn) -> Bool {
  @flaky_since == turn
    and @clean_streak == 0
    and @probation is none
    and identical(@passed_on, before.passed_on)
    and identical(@failed_on, before.failed_on)
    and @flaked_on == before.flaked_on
    and @strikes == before.strikes
    and @relapses == before.relapses
}

// Makes the test flaky on someone's word, unless it already is.
pub fn TrackRecord.mark_flaky(edit self, turn: Turn) {
  // Neither of these may be excused: only a pass shows that a test can work.
  if @passed_on.is_empty() { fail Ineligible.never_passed }
  if @is_broken { fail Ineligible.broken }
  if @is_flaky() { return }

  @flaky_since = turn
  @clean_streak = 0
  @probation = none
}
