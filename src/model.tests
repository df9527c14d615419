// A slow, plain version of the README's rules, which calls none of the program's code. It keeps a
// log of each test's results, and works everything out from that. A report is a letter for each
// test, and may have a timestamp, as in samples.tests.

pub const model_options =
  "--cap 2 --evidence 2 --clean-runs 3 --probation 4 --broken-after 2 --outage-percent 75"

const all_tests = [0, 1, 2, 3, 4]

data Entry { run: Int, revision: Int, passed: Bool, failed: Bool }

// A test that was quarantined by hand, and how many runs there had been by then.
data Mark { at: Int, runs: Int }

// A report, and the revision that it belongs to. One with a timestamp is the same on them all.
type Identity = (Text, Int?)

fn identity(report: Str, revision: Int) -> Identity {
  (report, if report.has('@') { none } else { revision })
}

pub type Model {
  seen: List<Identity> = [],
  logs: List<List<Entry>> = [[], [], [], [], []],
  released_at: Map<Int, Int> = Map(),  // for each test on probation, how long its log was then
  relapses: List<Int> = [0, 0, 0, 0, 0],
  marks: List<Mark> = [],  // in order, each until its test is released
  runs: Int = 0,
  outages: List<Set<Identity>> = [],  // all the reports that each one gave
}

pub fn Model.new() -> Model { Model {} }

fn evidence(log: [Entry]) -> Int {
  failed_on = Set.of(log.filter(entry => entry.failed).map(entry => entry.revision))
  failed_on.count(revision => log.any(entry => entry.passed and entry.revision == revision))
}

fn streak(log: [Entry]) -> Int {
  last = log.last() else return 0
  before = log[..log.size - 1]
  if last.failed or evidence(log) > evidence(before) { 0 } else { streak(before) + 1 }
}

// The revisions on which the test was first seen after its last pass.
fn strikes(log: [Entry]) -> Int {
  last_pass = log.find_last_where(entry => entry.passed) else -1
  on_record = log[..last_pass + 1].filter(entry => entry.passed or entry.failed)
  Set.of(log[last_pass + 1..].map(entry => entry.revision))
    .count(revision => not on_record.any(entry => entry.revision == revision))
}

type Standing = trusted | suspect | flaky | broken

// How a test stood after this run, and any other commands before the next.
fn Model.standing_after(self, at: Int, run: Int) -> Standing {
  log = @logs[at].filter(entry => entry.run <= run)
  if @marks.first_where(mark => mark.at == at and mark.runs <= run) is some(mark) {
    has_failed_since = log.any(entry => entry.failed and entry.run > mark.runs)
    return if has_failed_since and strikes(log) >= 2 { :broken } else { :flaky }
  }

  if evidence(log) == 0 { return :trusted }
  if evidence(log) < 2 and @relapses[at] == 0 { return :suspect }
  if strikes(log) < 2 { :flaky } else { :broken }
}

fn Model.standing(self, at: Int) -> Standing { @standing_after(at, @runs) }

fn Model.clean_streak(self, at: Int) -> Int {
  start = @marks.first_where(mark => mark.at == at)?.runs else 0
  min(streak(@logs[at]), @logs[at].count(entry => entry.run > start))
}

table streak_needed(relapses: Int) -> Int {
  0    => 3
  1    => 6
  2    => 12
  else => 24
}

// A test that a report leaves out is as good as skipped.
fn letter(report: Str, at: Int) -> u8 { report.cut('@').0.get(at) else 'S' }

fn failures(reports: [Text]) -> List<Int> {
  all_tests.filter(at => reports.any(report => letter(report, at) is 'F' | 'M'))
}

fn is_outage(reports: [Text]) -> Bool {
  ran = all_tests.count(at => reports.any(report => letter(report, at) != 'S'))
  failures(reports).size >= 3 and failures(reports).size * 4 >= ran * 3
}

fn Model.probation(self, at: Int) -> Int? {
  released_at = try @released_at.get(at)
  min(streak(@logs[at]), @logs[at].size - released_at)
}

fn Model.flaky(self) -> List<Int> {
  var found = List<Int>()
  for run in 1..=@runs {
    marked = @marks.filter(mark => mark.runs == run).map(mark => mark.at)
    for at in all_tests {
      if @standing_after(at, run) == :flaky and not marked.has(at) {
        found.push_unique(at)
      } else {
        found.retain(other => other != at)
      }
    }

    found.extend(marked)
  }

  found
}

// Returns the exit code, the tests that relapsed and those that were released.
pub fn Model.record(edit self, revision: Int, reports: [Text]) -> (Int, List<Text>, List<Text>) {
  fresh = reports.filter(report => not @seen.has(identity(report, revision)))
  for report in fresh { @seen.push(identity(report, revision)) }
  if not fresh.is_empty() { @runs += 1 }
  given = Set.of(reports.map(report => identity(report, revision)))
  if is_outage(fresh) { @outages.push(given) }
  if @outages.has(given) { return (3, [], []) }

  var relapsed = List<Text>(), released = List<Text>()
  for at in all_tests {
    entry = Entry {
      run: @runs,
      revision,
      passed: fresh.any(report => letter(report, at) is 'P' | 'M'),
      failed: fresh.any(report => letter(report, at) is 'F' | 'M'),
    }

    if entry.passed or entry.failed { @logs[at].push(entry) }
    if @released_at.has(at) and evidence(@logs[at]) > 0 {
      relapsed.push("t{at}")
      @relapses[at] += 1
      _ = @released_at.swap_remove(at)
    }

    if @standing(at) == :flaky and @clean_streak(at) >= streak_needed(@relapses[at]) {
      released.push("t{at}")
      for edit earlier in @logs[at] { earlier.failed = false }
      @released_at[at] = @logs[at].size
      @marks.retain(mark => mark.at != at)
    }

    if @probation(at) == 4 {
      @relapses[at] = 0
      _ = @released_at.swap_remove(at)
    }
  }

  if is_outage(reports) { return (3, relapsed, released) }
  flaky = @flaky()
  (
    if failures(reports).all(at => flaky.first_items(2).has(at)) { 0 } else { 1 },
    relapsed,
    released,
  )
}

// Returns the exit code, and what should be printed.
pub fn Model.quarantine(edit self, at: Int) -> (Int, Text) {
  if not @logs[at].any(entry => entry.passed) or @standing(at) == :broken { return (2, "") }
  if @standing(at) != :flaky {
    @marks.push(Mark { at, runs: @runs })
    _ = @released_at.swap_remove(at)
  }

  place = if @flaky().first_items(2).has(at) { "Quarantined" } else { "Waiting for a place" }
  (0, "{place}: t{at}\n")
}

// Returns the exit code.
pub fn Model.forget(edit self, at: Int) -> Int {
  if @logs[at].is_empty() { return 2 }
  @logs[at] = []
  @marks.retain(mark => mark.at != at)
  @relapses[at] = 0
  _ = @released_at.swap_remove(at)
  0
}

// Returns what the status command should print.
pub fn Model.status(self) -> Text {
  flaky = @flaky()
  held = min(flaky.size, 2)
  var text = "{@logs.count(log => log.size > 0).with_noun("test", "tests")}, "
    + "{@runs.with_noun("run", "runs")}, {@outages.size.with_noun("outage", "outages")}\n"
  text.add(if held == 0 { "\nQuarantine is empty.\n" } else { "\nQuarantine ({held} of 2):\n" })
  for place, at in flaky {
    if place == 2 {
      text.add("\nFlaky, but waiting for a place in quarantine:\n")
    }

    text.add(@line(at))
  }

  for place, at in all_tests.filter(each => @standing(each) == :broken) {
    if place == 0 { text.add("\nBroken, so no longer excused:\n") }
    text.add("  t{at}  (failed on {strikes(@logs[at])} revisions in a row)\n")
  }

  for place, at in all_tests.filter(each => @standing(each) == :suspect) {
    if place == 0 { text.add("\nUnder suspicion:\n") }
    text.add(@line(at))
  }

  if not @released_at.is_empty() { text.add("\nOn probation:\n") }
  for at in all_tests {
    count = @probation(at) else continue
    text.add("  t{at}  ({count.with_noun("clean run")}, {@relapses[at].with_noun("relapse")})\n")
  }

  text
}

fn Model.line(self, at: Int) -> Text {
  revisions = evidence(@logs[at]).with_noun("revision", "revisions")
  relapses = @relapses[at]
  goal = if relapses > 0 {
    " of {streak_needed(relapses)}, {relapses.with_noun("relapse")}"
  } else {
    ""
  }

  "  t{at}  (flaked on {revisions}, clean streak {@clean_streak(at)}{goal})\n"
}
