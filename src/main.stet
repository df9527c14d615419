// The command line, and all of the program's input and output.
import cli
import io
import system
import ./history { History, UnknownTest }
import ./history_file { UnreadableHistory }
import ./junit { InvalidReport, UnknownOutcome }
import ./policy { Count, Percent, Policy, Positive }
import ./reports { Fingerprint, Report, Results, fails_in }
import ./summary
import ./track_record { Ineligible }

// Learns from test reports which tests fail at random, and quarantines them.
// Exits with 0 if the build passes, 1 if it fails, 2 for an error and 3 for an outage.
data Options {
  history: cli.File?,  // where the history is kept (default: .flaky-history)
  command: Command,
}

type Command =
  // add one run's JUnit XML reports, and judge the build
  | record(reports: ReportFiles, RecordOptions)
  | status  // list the tests that are flaky, broken, under suspicion or on probation
  | quarantine(name: Text)  // mark a test as flaky by hand, whatever its evidence
  | forget(name: Text)  // drop a deleted or renamed test, to free its place

type ReportFiles = List<cli.File> where it.size > 0
type RevisionName = Text where not it.is_blank(), "can't be blank"

const defaults = Policy {}

data RecordOptions {
  revision: RevisionName,    // the revision of the code that was tested
  runner_exit: u8 = 0,       // the test runner's exit code, which a failure has to explain
  cap: Size = defaults.cap,  // the most tests in quarantine
  // a test is flaky once it has both passed and failed on N revisions
  evidence: Positive = defaults.evidence,
  clean_runs: Positive = defaults.clean_runs,  // release a test after N passes in a row
  // a released test is on probation until it has N more passes in a row
  probation: Count = defaults.probation,
  // a flaky test is broken once it has failed on N revisions in a row
  broken_after: Positive = defaults.broken_after,
  // in an outage, at least N% of the tests that ran fail
  outage_percent: Percent = defaults.outage_percent,
  outage_failures: Positive = defaults.outage_failures,  // in an outage, at least N tests fail
}

Options is cli.Cli { history as "--history FILE", command as "COMMAND" }

RecordOptions is cli.Cli {
  revision as "-r --revision REV", runner_exit as "--runner-exit CODE"
}

type Refusal { message: Text }

fn RecordOptions.policy(self) -> Policy {
  Policy {
    cap: @cap,
    evidence: @evidence,
    clean_runs: @clean_runs,
    probation: @probation,
    broken_after: @broken_after,
    outage_percent: @outage_percent,
    outage_failures: @outage_failures,
  }
}

fn read_report(file: cli.File) -> (Fingerprint, Results) {
  contents = io.read(file.path())
  parsed = junit.parse(contents) catch e {
    problem = match e {
      InvalidReport(invalid) => "isn't a JUnit XML report: {invalid.reason}"
      UnknownOutcome(unknown) => {
        words = unknown.words.map(word => "\"{word}\"").join(" and ")
        "has the unknown outcome {words} for {unknown.name}"
      }
    }

    fail Refusal { message: "{file.text()} {problem}" }
  }

  (Fingerprint(contents, parsed.is_timestamped), parsed.results)
}

// Reads a run's reports, unless the run has to be refused. The user only sees the first reason, so
// a check for a likely cause comes before those for what it leads to. A runner that crashed, for
// one, may well have written no tests.
fn read_run(revision: Str, files: [cli.File], runner_exit: u8) -> List<(Fingerprint, Results)> {
  // If a script's revision is unset, the first report takes its place, and would never be read.
  if revision.lower_ascii().ends_with(".xml") {
    fail Refusal {
      message: "the revision {revision} ends in .xml, like a report. Was the revision left out?",
    }
  }

  given = files.map(file => read_report(file))

  shows_failure = given.any(((_, results)) => results.any((_, outcome) => outcome.has_failure))
  if runner_exit != 0 and not shows_failure {
    fail Refusal {
      message: "the runner exited with {runner_exit}, but its reports show no failure",
    }
  }

  // A runner that broke before its first test mustn't pass the build.
  if given.all(((_, results)) => results.is_empty()) {
    fail Refusal { message: "the run has no tests" }
  }

  given
}

fn record(history_path: Path, files: [cli.File], options: RecordOptions) -> u8 {
  // The exit code is the verdict's, and is only given once the run has been saved and printed.
  claim if succeeds {
    last History.record returned recorded and result == recorded.verdict.exit_code
  }

  claim if succeeds { io.update returned _ and io.write_stdout returned _ }

  // If the runner failed, a run is neither recorded nor judged unless a report shows a failure.
  claim before History.record(_, _, reports, _) {
    options.runner_exit == 0 or any report in reports {
      any name, _ in report.results { fails_in(report.results, name) }
    }
  }

  revision = options.revision.trim()
  given = read_run(revision, files, options.runner_exit)

  var answer: (Text, u8)? = none
  io.update(history_path, saved => {
    var known = if saved is some(contents) { history_file.decode(contents) } else { History() }
    run = given.map(((report, results)) => Report { id: known.id_of(report, revision), results })
    recorded = known.record(revision, run, options.policy())
    answer = (summary.of_run(known, recorded), recorded.verdict.exit_code)
    history_file.encode(known)
  })

  (text, exit_code) = answer else panic("an update that succeeds has run its change")
  io.write_stdout(text)
  exit_code
}

fn show_status(history_path: Path) -> u8 {
  io.write_stdout(summary.of_history(history_file.decode(io.read(history_path))))
  0
}

// Saves a change to a history that exists, and returns its answer. If it fails, nothing is saved.
fn edit_history<T, E>(path: Path, change: readonly fn(edit History) -> T fails E) -> T {
  var answer: T? = none
  io.update(path, saved => {
    var known = history_file.decode(saved else fail io.error(path, :missing))
    answer = change(edit known)
    history_file.encode(known)
  })

  answer else panic("an update that succeeds has run its change")
}

fn explain(reason: Ineligible, name: Str) -> Text {
  match reason {
    :never_passed => "{name} has no pass on record, so it can't be called flaky"
    :broken => "{name} is broken, so it can't be quarantined until it passes"
  }
}

fn quarantine(history_path: Path, name: Str) -> u8 {
  answer = edit_history(history_path, (edit known) => {
    known.quarantine_by_hand(name)
    summary.of_place(known, name)
  }) catch Ineligible(reason) {
    fail Refusal { message: explain(reason, name) }
  }

  io.write_stdout(answer)
  0
}

fn forget(history_path: Path, name: Str) -> u8 {
  edit_history(history_path, (edit known) => known.forget(name))
  0
}

fn run_command_line(options: Options) -> u8 {
  history_path: Path = options.history?.path() else ".flaky-history"
  match options.command {
    :record(files, record_options) => record(history_path, files, record_options)
    :status => show_status(history_path)
    :quarantine(name) => quarantine(history_path, name)
    :forget(name) => forget(history_path, name)
  }
}

fn main() -> u8 {
  // An error never passes the build.
  claim every record(_, _, _) returned exit_code { result == exit_code }
  claim if record failed { result == 2 }

  options = cli.read<Options>("flaky") catch e { return cli.report(e) }
  run_command_line(options) catch e {
    message = match e {
      Refusal(refusal) => refusal.message
      UnknownTest(unknown) => "no test is named {unknown.name}"
      UnreadableHistory(problem) => problem.message
      io.Error(error) => "{error}"
    }

    io.report(2, "flaky: {system.unquoted_line(message)}")
  }
}
