import ./history { History }
import ./reports { Report }
import ./samples { results_of }

// The verdict on a run, in a history that has just these tests in quarantine.
fn verdict_of(letters: Str, quarantine: [TestName] = []) -> Verdict {
  var history = History()
  _ = history.record("a", [Report { id: 1, results: results_of("PPP") }], Policy {})
  for name in quarantine { history.quarantine_by_hand(name) }
  history.record("b", [Report { id: 2, results: results_of(letters) }], Policy {}).verdict
}

test "only a failure outside quarantine fails the build" {
  expect verdict_of("PPS") == :passed
  expect verdict_of("SSS") == :passed
  expect verdict_of("PFP") == :failed
  expect verdict_of("PMP") == :failed
  expect verdict_of("PFP", ["t1"]) == :passed
  expect verdict_of("PFF", ["t1"]) == :failed
}

test "an outage is nine in ten of the tests that ran, and at least three" {
  expect verdict_of("FFFFFFFFFP") == :outage
  expect verdict_of("FFFFFFFFP") == :failed
  expect verdict_of("FFFSSSSSSS") == :outage
  expect verdict_of("MMM") == :outage
  expect verdict_of("FF") == :failed
}

test "quarantine doesn't excuse an outage" {
  expect verdict_of("FFF", ["t0", "t1", "t2"]) == :outage
}
