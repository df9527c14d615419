// The thresholds that the user may choose.

pub type Count = Int where it >= 0, "can't be negative"
pub type Positive = Int where it >= 1, "has to be at least 1"
pub type Percent = Int where 1 <= it <= 100, "has to be from 1 to 100"

pub data Policy {
  cap: Size = 10,                 // the most tests that may be in quarantine
  evidence: Positive = 2,         // on how many revisions a flaky test has both passed and failed
  clean_runs: Positive = 10,      // how many passes in a row release a test
  probation: Count = 100,         // how many more end its probation
  broken_after: Positive = 5,     // how many strikes make a flaky test a broken one
  outage_percent: Percent = 90,   // the share of the tests that ran which fail in an outage
  outage_failures: Positive = 3,  // so that rerunning one failing test isn't an outage
}
