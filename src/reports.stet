// What test reports say, whatever their format. A run is one or more reports on one revision.
import sha256

// A test's full name, as it's printed.
pub type TestName = Text

// A test is `mixed` if it both failed and passed, as when its runner retried it.
pub table Outcome | has_pass: Bool | has_failure: Bool {
  skipped         | false          | false
  passed          | true           | false
  failed          | false          | true
  mixed           | true           | true
}

pub type Results = Map<TestName, Outcome>

// Reports with the same id are the same report.
pub data Report { id: u64, results: Results }

// What a report's id is made from. `History.id_of` chooses the id.
pub type Fingerprint { digest: [u8; 32], pub readonly is_timestamped: Bool }

pub fn Fingerprint.new(contents: [u8], is_timestamped: Bool) -> Fingerprint {
  Fingerprint { digest: sha256.sha256(contents), is_timestamped }
}

// Every id is kept for good, so it's short. Even after ten million reports, the chance that a new
// one is taken for a repeat is under one in a trillion, for each id that's looked up.
pub fn Fingerprint.id_on(self, revision: Str) -> u64 {
  sha256.sha256(concat([@digest, revision])).be64(0) else panic("a digest has 32 bytes")
}

// An id that belongs to no revision, since none has an empty name.
pub fn Fingerprint.lasting_id(self) -> u64 { @id_on("") }

// Runs with the same reports have the same id, whatever their order and however often each is
// given.
pub type RunId = List<u64>

pub fn run_id(reports: [Report]) -> RunId {
  claim every id: u64 {
    result.has(id) == any report in reports { report.id == id }
  }

  claim every at in 1..result.size { result[at - 1] < result[at] }

  var ids = reports.map(report => report.id).sorted()
  ids.dedup()
  ids
}

fn Outcome.combined_with(self, other: Outcome) -> Outcome {
  claim result.has_pass == (@has_pass or other.has_pass)
  claim result.has_failure == (@has_failure or other.has_failure)

  if self == :skipped { other } else if other == :skipped or other == self { self } else { :mixed }
}

pub spec fn outcome_in(results: Results, name: TestName) -> Outcome {
  results.get(name) else :skipped
}

pub spec fn passes_in(results: Results, name: TestName) -> Bool {
  results.get(name) is some(:passed | :mixed)
}

pub spec fn fails_in(results: Results, name: TestName) -> Bool {
  results.get(name) is some(:failed | :mixed)
}

// Whether the reports have no failure but those of these tests.
pub spec fn fails_only(reports: [Report], names: [TestName]) -> Bool {
  every report in reports {
    every name: TestName {
      if fails_in(report.results, name) { names.has(name) }
    }
  }
}

// Returns each test's outcome over all of the reports.
pub fn combine(reports: [Report]) -> Results {
  // No pass or failure is lost, and none is made up.
  claim every name: TestName {
    passes_in(result, name) == any report in reports { passes_in(report.results, name) }
  }

  claim every name: TestName {
    fails_in(result, name) == any report in reports { fails_in(report.results, name) }
  }

  var combined = Results()
  for report in reports { add_results(edit combined, report.results) }

  combined
}

fn add_results(edit total: Results, more: Results) {
  claim every name: TestName {
    passes_in(total, name) == (passes_in(old total, name) or passes_in(more, name))
  }

  claim every name: TestName {
    fails_in(total, name) == (fails_in(old total, name) or fails_in(more, name))
  }

  for name, outcome in more {
    total[name] = outcome.combined_with(total.get(name) else :skipped)
  }
}

test "a test's outcomes in several reports are combined" {
  first = Results.of_pairs([("a", :passed), ("b", :failed), ("c", :skipped), ("d", :passed)])
  second = Results.of_pairs([("a", :failed), ("b", :skipped), ("c", :passed), ("e", :skipped)])
  expect combine([Report { id: 1, results: first }, Report { id: 2, results: second }])
    == Results.of_pairs([
      ("a", :mixed),
      ("b", :failed),
      ("c", :passed),
      ("d", :passed),
      ("e", :skipped),
    ])
}

test "every byte of a report and of its revision goes into its id" {
  (revision, contents) = ("a".repeat(64), "x".repeat(2000))
  var ids = Set.of([Fingerprint(contents, false).id_on(revision)])
  for at in 0..revision.size {
    expect ids.add(Fingerprint(contents, false).id_on("{revision[..at]}b{revision[at + 1..]}"))
  }

  for at in 0..contents.size {
    expect ids.add(Fingerprint("{contents[..at]}y{contents[at + 1..]}", false).id_on(revision))
  }
}
