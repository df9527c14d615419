# Notes

## Open questions
- **Should a CDATA section that quotes a report be refused?** Taken as no, since a declaration in a
  test's output begins no report. But a report that's cut inside such a section can look just the
  same, if the next report in its file has one as deep. That's well-formed XML, and gets past rule
  20.

## Rules that must always hold
1. A test that has only ever failed is never called flaky, whatever its namesakes in other packages
   or relative files do, unless their full names come out the same.
2. Reading a report twice changes no count. A timestamped report counts once, on however many
   revisions it's recorded.
3. Skipped tests add nothing to a clean streak.
4. Any failure outside quarantine fails the build.
5. The quarantine never holds more tests than the cap.
6. The reports of an outage never count for or against any test, even when they're given again. But
   a report with no timestamp is a new report on another revision, even if it was an outage's. No
   outage passes the build.
7. A flaky test earns its way back after enough clean runs in a row, and no sooner.
8. Only flaky tests are quarantined, and none waits while a place is free.
9. A test becomes flaky when new evidence brings it to `--evidence`, when it relapses, when it
   passes while it's broken, or when it's quarantined by hand, and no sooner. The same run may break
   or release it. A revision is evidence only once between releases.
10. A run adds at most 1 to a streak, and a new failure outside an outage ends it.
11. A run with no outage and no failure outside quarantine passes, unless it's refused with exit
    code 2.
12. Repeating a command, with no other in between, repeats its verdict.
13. A build never passes with a test whose only outcome is an unknown word.
14. A broken test's failure never passes the build, and only a pass or `forget` ends its being
    broken.
15. A test relapses only by both passing and failing on one revision, never by failures alone.
16. A test that has relapsed is released when it completes its longer streak, and no sooner.
17. Skips, outages and repeated reports change no probation, relapse or strike.
18. Quarantining a test by hand never takes another test's place, or changes another test's record.
19. A test that was made flaky by hand is released only by a full streak of clean runs since then.
20. An XML declaration with no whole report after it never passes the build.
21. A run whose runner is said to have failed never passes unless its reports show a failure.
22. A child that marks a skip or a failure is never read as a clean run.

## Other rules
- The files of one command are one run. A pass in one file and a failure in another are evidence, so
  give each platform of a build matrix its own history.
- Two runs of one revision with identical files count once.
- Only a run's new reports are learned from, and only they decide whether to ignore it as an outage.
  The verdict also covers the repeated ones, by today's quarantine. If an outage is only in the new
  reports, or needs the repeated ones, the output says so.
- New reports beside a repeated outage still count, because a repeat must change nothing. The
  command may exit with 3, but they aren't the outage's reports unless they're one by themselves. So
  a small shard of a real outage can be evidence.
- If a command's new reports are an outage, but not all of its reports together, that same set of
  reports is an outage from then on, in any order and with any options. Any other set is judged
  afresh. So may that set be on another revision, if a release that ignored timestamps read one of
  its reports on several.
- A pass that gives new evidence isn't a clean run, and sets the streak to 0. Other passes on one
  revision each count.
- The verdict goes by the quarantine list that's printed with it, so the run that puts a test in
  quarantine doesn't fail on it.
- A release clears a test's failures but not its passes, so a new failure on an old revision is new
  evidence, and during probation a relapse.
- A failure from before a release isn't on record for strikes. So failing again on such a revision,
  where the test has never passed, is a strike.
- Old revisions are never dropped, since a rerun of one can still be evidence.
- A broken test still gathers strikes and evidence.
- A broken test that fails and then passes on a retry is flaky again in that run, so rule 14 no
  longer covers it. If it gets a place, that failure is excused.
- A test that's quarantined by hand with `--broken-after` strikes or more is flaky until its next
  failure, which breaks it unless it has passed by then.
- `quarantine` refuses a broken test, by rule 14, and one with no pass on record, by rule 1.
- A test that has only been skipped, or has only run in outages, is unknown to `quarantine` and
  `forget`. A pass in an outage isn't on record.
- One failure can be a relapse and break the test, which is then listed under both. One pass can
  release a broken test, if a streak of 1 is enough.
- A new `--broken-after` applies from a test's next failure, even one that's no strike. A new
  `--clean-runs` or `--probation` applies from its next clean run. But a streak is printed against
  the last `--clean-runs`, even if that came with an outage or a repeated report.
- Evidence doesn't expire until a release. A new `--evidence` applies from a test's next evidence.
- A test that's waiting for a place can earn its way back too. Tests found in one run queue by name.
- A new `--cap` applies at once, even with an outage or a repeated report. A lower one sends the
  latest tests back to wait.
- A test that passed on a retry (`flakyFailure`, `flakyError`) both failed and passed. That's
  evidence, counts toward an outage, and fails the build outside quarantine.
- A name that's listed twice in one file isn't a retry, and the worst outcome stands. So retries
  that are written that way are never evidence, and clear no strikes.
- In a name, control characters are written as `\u000a`. Reports are read as UTF-8, and any other
  byte, such as E9, is written as `\u10fee9`.
- Tests whose full names come out the same are one test, even in different reports, or if ` > ` or
  `\u000a` is in a name as plain text. Their packages or files may differ too: suite `cart` in
  package `cart` is named like suite `cart` in no package, and package `x` like file `x`.
- `testsuites` can give its tests a `package` or a `file`, though its name is left out. A relative
  `file` is compared as text, so `./a.js` isn't `a.js`.
- A child's prefix is all of its name up to the last colon.
- Deeper inside a test, or directly inside a suite, a mark has to be spelled exactly as `failure`,
  `error`, `rerunFailure`, `rerunError`, `flakyFailure`, `flakyError` or `skipped`. So do `testcase`
  and the suites, so a `<j:testcase>` is no test.
- A suite with an error of its own, or that counts more failures than it lists, fails the build as
  "(failure outside any test)", after its package, file and suites. Each retry's failure counts
  among those that it lists.
- A run with no tests, or with any report that can't be read, is refused whole. One whose tests
  were all skipped passes.
- A declaration that's directly inside a suite needs a whole suite after it too, as when joined
  reports are wrapped in `testsuites`. One inside a test or any other element is taken as quoted.
- Revisions are compared as text, without spaces around them, so a short hash isn't the long one.
- A `record` with no report is refused for that, before its revision is checked for `.xml`.
- Only `record` creates a history, and one that can't be read is never replaced.
