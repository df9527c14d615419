# Notes

## Rules that must always hold
1. A test that has only ever failed is never called flaky, whatever its namesakes in other packages
   or relative files do, unless their full names come out the same.
2. Reading a report twice changes no count, probation, relapse or strike. A timestamped report
   counts once, on however many revisions it's recorded. Repeating a command, with no other in
   between, repeats its verdict.
3. A run adds at most 1 to a clean streak, and a new failure outside an outage ends it. A skip adds
   nothing to it, and changes no probation, relapse or strike.
4. Any failure outside quarantine fails the build. A run with no such failure and no outage passes,
   unless it's refused with exit code 2.
5. The quarantine holds only flaky tests, and never more than the cap. None waits while a place is
   free.
6. No outage passes the build. Its reports never count for or against any test, or change a
   probation, relapse or strike, even when they're given again. But a report with no timestamp is a
   new report on another revision, even if it was an outage's.
7. A flaky test earns its way back when it completes its streak of clean runs, and no sooner. That
   streak is longer after a relapse, and starts again when the test is made flaky by hand.
8. A test becomes flaky when new evidence brings it to `--evidence`, when it relapses, when it
   passes while it's broken, or when it's quarantined by hand, and no sooner. The same run may break
   or release it. A revision is evidence only once between releases. A test relapses only by both
   passing and failing on one revision, never by failures alone.
9. A broken test's failure never passes the build, and only a pass or `forget` ends its being
   broken. A pass on a retry ends it in time for that run's verdict.
10. Quarantining a test by hand never takes another test's place, or changes another test's record.
11. A build never passes with a test whose only outcome is an unknown word, and a child that marks a
    skip or a failure is never read as a clean run.
12. An XML declaration with no whole report after it never passes the build, with two exceptions in
    a file of several reports. A report that's cut inside a CDATA section can look as if it quotes
    the next one, and a CDATA section that quotes a report isn't refused. A cut can also be missed
    if the next report has no declaration.
13. A run whose runner is said to have failed never passes unless its reports show a failure.

## Other rules

**Runs and verdicts**
- A pass in one file of a run and a failure in another are evidence.
- The verdict goes by the quarantine list that's printed with it, even for a repeated report. So the
  run that puts a test in quarantine doesn't fail on it.
- An empty report is accepted beside one that has tests.
- `record` gives only its first reason for a refusal. It checks the command line, as for having no
  report, then the revision for `.xml`, each report, `--runner-exit`, that there's a test, and last
  the history.
- Revisions are compared as text, without spaces around them, so a short hash isn't the long one.
- Only `record` creates a history, and one that can't be read is never replaced.

**Outages**
- If an outage is only in the new reports, or needs the repeated ones, the output says so.
- If a command's new reports are an outage, but not all of its reports together, that same set of
  reports is an outage from then on, in any order and with any options. Any other set is judged
  afresh. So may that set be on another revision, if a version that ignored timestamps read one of
  its reports on several.
- A test that has only been skipped, or has only run in outages, is unknown to `quarantine` and
  `forget`. A pass in an outage isn't on record.

**Evidence, streaks and strikes**
- A test that passed on a retry both failed and passed. That's evidence, counts toward an outage,
  and fails the build outside quarantine.
- A pass that gives new evidence isn't a clean run, and sets the streak to 0. Other passes on one
  revision each count.
- Evidence doesn't expire until a release, and a rerun of a revision can be evidence however old
  it is.
- A release clears a test's failures but not its passes. So a new failure on an old revision where
  it passed is new evidence, and during probation a relapse. Where it has never passed, that's a
  strike, even if it failed there before the release.
- A test that's waiting for a place can earn its way back too.
- A broken test still gathers strikes and evidence.
- A test that's quarantined by hand with `--broken-after` strikes or more is flaky until its next
  failure, which breaks it unless it has passed by then.
- One failure can be a relapse and break the test, which is then listed under both. One pass can
  release a broken test, if a streak of 1 is enough.

**Changing an option**
- A new `--cap` applies at once, even with an outage or a repeated report. A lower one sends the
  latest tests back to wait.
- A new `--evidence` applies from a test's next evidence, and a new `--broken-after` from its next
  failure, even one that's no strike.
- A new `--clean-runs` or `--probation` applies from a test's next clean run. But a streak is
  printed against the last `--clean-runs`, even if that came with an outage or a repeated report.

**Names**
- A name that's listed twice in one file isn't a retry, and the worst outcome stands. So retries
  that are written that way are never evidence, and clear no strikes.
- In a name, control characters are written as `\u000a`. Reports are read as UTF-8, and any other
  byte, such as E9, is written as `\u10fee9`.
- Full names can come out the same across reports, or because ` > ` or `\u000a` is in one as plain
  text. Their packages or files may differ too: suite `cart` in package `cart` is named like suite
  `cart` in no package, and package `x` like file `x`.
- `testsuites` can give its tests a `package` or a `file`, though its name is left out. A relative
  `file` is compared as text, so `./a.js` isn't `a.js`.

**Reading XML**
- A child's prefix is all of its name up to the last colon.
- Deeper inside a test, or directly inside a suite, a mark has to be spelled exactly as `failure`,
  `error`, `rerunFailure`, `rerunError`, `flakyFailure`, `flakyError` or `skipped`. So do `testcase`
  and the suites, so a `<j:testcase>` is no test.
- A suite with an error of its own, or that counts more failures than it lists, fails the build as
  "(failure outside any test)", after its package, file and suites.
- A declaration that's directly inside a suite needs a whole suite after it too, as when joined
  reports are wrapped in `testsuites`. One inside a test or any other element is taken as quoted.
