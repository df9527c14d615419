// Helpers that several test files share.
import ./reports { Outcome, Results }

pub table outcome_of(letter: u8) -> Outcome {
  'P'  => :passed
  'F'  => :failed
  'M'  => :mixed
  else => :skipped
}

// Reads "PFS" as a run in which t0 passed, t1 failed and t2 was skipped.
pub fn results_of(letters: Str) -> Results {
  var results = Results()
  for at, letter in letters.bytes { results["t{at}"] = outcome_of(letter) }
  results
}

table child_for(outcome: Outcome) -> Str {
  :passed  => ""
  :failed  => "<failure/>"
  :mixed   => "<flakyFailure/>"
  :skipped => "<skipped/>"
}

// Writes the same run as a JUnit report. "PFS@1" gives it the timestamp 1.
pub fn junit_of(report: Str) -> Text {
  (letters, timestamp) = report.cut('@')
  attribute = if timestamp is some(time) { " timestamp='{time}'" } else { "" }
  cases = results_of(letters)
    .map((name, outcome) => "<testcase name='{name}'>{child_for(outcome)}</testcase>")
  "<testsuite{attribute}>{cases.join("\n")}</testsuite>"
}
