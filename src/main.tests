// Runs the real main on a simulated machine, for the tests in end_to_end/, which has a file for
// each subject.
import server/scenarios { CommandResult, read_file_bytes, write_file }
import ./samples { junit_of }

// Runs commands on a machine with a few reports, each named for its outcomes.
pub fn with_tool(scene: fn()) {
  scenarios.run(main, autostart: false, () => {
    write_reports(["PP", "PF", "PS", "PM", "FP", "FFF"])
    write_file("cut", "<testsuite>\n<testcase/>")
    write_file("none", "<testsuites/>")
    scene()
  })
}

// Writes each report to a file that's named for its letters.
pub fn write_reports(reports: [Str]) {
  for report in reports { write_file(report, junit_of(report)) }
}

// Expects these steps to leave a history that exists just as it was.
pub fn expect_untouched(steps: fn(), history: Str = ".flaky-history") {
  before = read_file_bytes(history)
  steps()
  expect before is not none and read_file_bytes(history) == before
}

pub fn expect_no_history() { expect read_file_bytes(".flaky-history") is none }

pub fn printed(exit_code: Int, lines: Str) -> CommandResult {
  CommandResult { exit_code, stdout: "{lines}\n" }
}

pub fn refused(message: Str) -> CommandResult {
  CommandResult { exit_code: 2, stderr: "flaky: {message}\n" }
}
