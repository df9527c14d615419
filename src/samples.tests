// Helpers that several test files share.
import codec
import ./reports { Outcome, Results }

pub table outcome_of(letter: u8) -> Outcome {
  'P'  => :passed
  'F'  => :failed
  'M'  => :mixed
  else => :skipped
}

// Reads "PFS" as a run in which t0 passed, t1 failed and t2 was skipped.
pub fn results_of(letters: Str) -> Results {
  var results = Results()
  for at, letter in letters.bytes { results["t{at}"] = outcome_of(letter) }
  results
}

// With the model's options, FFF is an outage alone, but not beside a report that runs t3 and t4.
pub const shards = ["FFF", "SSSPP", "PPP", "MMMPP", "SFSPF"]

table child_for(outcome: Outcome) -> Str {
  :passed  => ""
  :failed  => "<failure/>"
  :mixed   => "<flakyFailure/>"
  :skipped => "<skipped/>"
}

fn test_case(name: Str, outcome: Outcome) -> Text {
  "<testcase name='{name}'>{child_for(outcome)}</testcase>"
}

// Writes the same run as a JUnit report. "PFS@1" gives it the timestamp 1. A saved history knows
// its reports by their bytes, so these have to stay as they are.
pub fn junit_of(report: Str) -> Text {
  (letters, timestamp) = report.cut('@')
  attribute = if timestamp is some(time) { " timestamp='{time}'" } else { "" }
  cases = results_of(letters).map((name, outcome) => test_case(name, outcome))
  "<testsuite{attribute}>{cases.join("\n")}</testsuite>"
}

pub const declaration = `<?xml version="1.0"?>`

const cart_tests = ["adds", "pays", "ships", "taxes", "views"]

// Writes a report of the suite "cart", in which the first of these tests have these outcomes.
pub fn cart_of(letters: Str, names: [Str] = cart_tests) -> Text {
  cases = List.filled_by(letters.size, at => test_case(names[at], outcome_of(letters[at])))
  "{declaration}<testsuite name='cart'>{cases.join("\n")}</testsuite>\n"
}

// Returns the bytes of a history that's written out as lines of hex.
pub fn saved_history(hex: Str) -> List<u8> {
  codec.from_hex(hex.replace("\n", "")) else panic("expected hex")
}
