// Decides whether a run passes the build.
import ./policy { Policy }
import ./reports { Results, TestName, fails_in }

pub table Verdict | exit_code: u8 {
  passed          | 0
  failed          | 1
  outage          | 3
}

// A test that passed on a retry counts as a failure here. Otherwise an outage that ended before the
// retries would be evidence against every test.
pub fn is_outage(results: Results, policy: Policy) -> Bool {
  spec failed = results.values().count(outcome => outcome is :failed | :mixed)
  spec passed = results.values().count(outcome => outcome == :passed)
  claim result
    == (failed >= policy.outage_failures
      and failed * 100 >= (failed + passed) * policy.outage_percent)

  // A healthy run is never thrown away, and one with no pass is never taken for a healthy one.
  claim if result {
    any name, _ in results { fails_in(results, name) }
  }

  claim if passed >= failed and policy.outage_percent > 50 { not result }
  claim if passed == 0 and failed >= policy.outage_failures { result }

  failures = results.count((_, outcome) => outcome.has_failure)
  ran = results.count((_, outcome) => outcome != :skipped)
  failures >= policy.outage_failures and failures * 100 >= ran * policy.outage_percent
}

// Judges a run that isn't an outage.
pub fn judge(results: Results, quarantine: [TestName]) -> Verdict {
  claim result != :outage

  // Any failure outside quarantine fails the build, and nothing else does.
  claim every name: TestName {
    if fails_in(results, name) and not quarantine.has(name) { result.exit_code != 0 }
  }

  claim if result == :failed {
    any name, _ in results { fails_in(results, name) and not quarantine.has(name) }
  }

  excused = Set.of(quarantine)
  is_blocked = results.any((name, outcome) => outcome.has_failure and not excused.has(name))
  if is_blocked { :failed } else { :passed }
}
