import ./samples { results_of }

fn verdict_of(letters: Str, quarantine: [TestName] = []) -> Verdict {
  judge(results_of(letters), quarantine, Policy {})
}

test "only a failure outside quarantine fails the build" {
  expect verdict_of("PPS") == :passed
  expect verdict_of("SSS") == :passed
  expect verdict_of("PFP") == :failed
  expect verdict_of("PMP") == :failed
  expect verdict_of("PFP", ["t1"]) == :passed
  expect verdict_of("PFF", ["t1"]) == :failed
}

test "an outage is nine in ten of the tests that ran, and at least three" {
  expect verdict_of("FFFFFFFFFP") == :outage
  expect verdict_of("FFFFFFFFP") == :failed
  expect verdict_of("FFFSSSSSSS") == :outage
  expect verdict_of("MMM") == :outage
  expect verdict_of("FF") == :failed
}

test "quarantine doesn't excuse an outage" {
  expect verdict_of("FFF", ["t0", "t1", "t2"]) == :outage
}
