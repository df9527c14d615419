// What's known about one test, and how a run changes that.
import bytes { Bytes }
import ./policy { Policy }
import ./reports { Outcome }
import ./revisions { Revision, RevisionSet }

pub type TrackRecord {
  pub readonly passed_on: RevisionSet,
  pub readonly failed_on: RevisionSet,     // since its last release
  pub readonly flaked_on: List<Revision>,  // the evidence: the revisions that are in both sets
  pub readonly clean_streak: Size,
  pub readonly flaky_since: Size?,  // the run that showed it to be flaky, until its release
}
  claim every revision in @flaked_on { @passed_on.has(revision) and @failed_on.has(revision) }
  claim if @flaky_since is not none { @flaked_on.size > 0 }
  claim every method {
    if (old self).has_exact_evidence() { @has_exact_evidence() }
  }

pub TrackRecord is Bytes

pub fn TrackRecord.new() -> TrackRecord {
  claim result.has_exact_evidence() and result.clean_streak == 0
  claim every revision: Revision {
    not result.passed_on.has(revision) and not result.failed_on.has(revision)
  }

  TrackRecord {
    passed_on: RevisionSet(),
    failed_on: RevisionSet(),
    flaked_on: [],
    clean_streak: 0,
    flaky_since: none,
  }
}

pub fn TrackRecord.is_flaky(self) -> Bool { @flaky_since is not none }

pub fn TrackRecord.is_suspect(self) -> Bool { @flaked_on.size > 0 and not @is_flaky() }

pub spec fn TrackRecord.has_both_on(self, revision: Revision) -> Bool {
  @passed_on.has(revision) and @failed_on.has(revision)
}

// Each revision with both outcomes is evidence, and only once. A claim on the type would be tested
// whenever a history is read, which this can't be.
pub spec fn TrackRecord.has_exact_evidence(self) -> Bool {
  @flaked_on.all_distinct(revision => revision)
    and every revision: Revision { @flaked_on.has(revision) == @has_both_on(revision) }
}

// Whether this is what one run makes of the record `before`.
pub spec fn TrackRecord.follows(
  self,
  before: TrackRecord,
  outcome: Outcome,
  revision: Revision,
  run: Size,
  policy: Policy,
) -> Bool {
  if outcome == :skipped { return identical(self, before) }

  is_new_evidence = (outcome.has_pass or before.passed_on.has(revision))
    and (outcome.has_failure or before.failed_on.has(revision))
    and not before.flaked_on.has(revision)
  streak = if outcome.has_failure or is_new_evidence { 0 } else { before.clean_streak + 1 }
  is_released = before.is_flaky() and streak >= policy.clean_runs
  is_found = not before.is_flaky() and is_new_evidence and @flaked_on.size >= policy.evidence

  has_passes = every other: Revision {
    @passed_on.has(other)
      == (before.passed_on.has(other) or (other == revision and outcome.has_pass))
  }

  has_failures = every other: Revision {
    @failed_on.has(other)
      == (not is_released
        and (before.failed_on.has(other) or (other == revision and outcome.has_failure)))
  }

  has_evidence = if is_released {
    @flaked_on.is_empty() and @flaky_since is none
  } else {
    @flaked_on == (if is_new_evidence { before.flaked_on + [revision] } else { before.flaked_on })
      and (if is_found { @flaky_since == run } else { @flaky_since == before.flaky_since })
  }

  has_passes and has_failures and has_evidence and @clean_streak == streak
}

// Takes in the test's outcome in one run. Returns true if that earned the test its way back.
pub fn TrackRecord.observe(
  edit self,
  outcome: Outcome,
  revision: Revision,
  run: Size,
  policy: Policy,
) -> Bool {
  claim @follows(old self, outcome, revision, run, policy)

  // A pass is on record only if it happened, and so is a failure.
  claim every other: Revision {
    @passed_on.has(other)
      == ((old @passed_on).has(other) or (other == revision and outcome.has_pass))
  }

  claim every other: Revision {
    if @failed_on.has(other) {
      (old @failed_on).has(other) or (other == revision and outcome.has_failure)
    }
  }

  // A test becomes flaky exactly when new evidence leaves it with enough.
  claim if not (old self).is_flaky() {
    @is_flaky() == (@flaked_on.size > old @flaked_on.size and @flaked_on.size >= policy.evidence)
  }

  // Only a pass adds to a clean streak, and any failure ends it.
  claim if outcome == :skipped { identical(self, old self) }
  claim if outcome is :failed | :mixed { @clean_streak == 0 }
  claim @clean_streak <= old @clean_streak + 1
  claim if outcome == :passed and not (old @failed_on).has(revision) {
    @clean_streak == old @clean_streak + 1
  }

  // A test stops being flaky exactly when a pass completes its streak.
  claim result == ((old self).is_flaky() and not @is_flaky())
  claim result
    == ((old self).is_flaky() and outcome == :passed and @clean_streak >= policy.clean_runs)

  if outcome == :skipped { return false }
  if outcome.has_pass { @passed_on.add(revision) }
  if outcome.has_failure { @failed_on.add(revision) }

  is_new_evidence =
    @passed_on.has(revision) and @failed_on.has(revision) and not @flaked_on.has(revision)
  if is_new_evidence {
    @flaked_on.push(revision)
    if @flaky_since is none and @flaked_on.size >= policy.evidence { @flaky_since = run }
  }

  // A pass that shows a test to be flaky isn't a clean one.
  @clean_streak = if outcome.has_failure or is_new_evidence { 0 } else { @clean_streak + 1 }

  is_released = @flaky_since is not none and @clean_streak >= policy.clean_runs
  if is_released {
    @failed_on = RevisionSet()
    @flaked_on = []
    @flaky_since = none
  }

  is_released
}
