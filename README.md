# flaky

Learns from successive JUnit XML reports which tests fail at random, quarantines them within a cap,
and releases them after enough clean runs. It watches the tests that it releases, and stops excusing
those that break for real.

    stet build    # writes tmp/main. Put that on your PATH as flaky

In CI, run all of your tests, including those in quarantine. Give `record` the runner's exit code
and its reports, and let the exit code of `record` decide the build:

    code=0
    run-your-tests || code=$?
    flaky record --revision "$COMMIT" --runner-exit "$code" reports/*.xml

Keep the history between builds. It's `.flaky-history`, or the file that `--history` names.

`--runner-exit` is from 0 to 255, and 0 by default. If it isn't 0 and the reports show no failure at
all, `record` exits with 2 and leaves the history untouched. Retries, failures outside any test and
failures in repeated reports all count as shown. Otherwise the option changes nothing.

**Even a quarantined failure explains the runner's code, so the runner must never stop at its first
failure.** If it did, the build could pass with the later tests never run. Cargo, for one, needs
`--no-fail-fast`.

Keep the quotes around the revision. Without them, an empty `$COMMIT` can make the next report's
name the revision, and that report isn't read. So `record` refuses a revision that ends in `.xml`,
in either case and ignoring spaces around it. It names the revision, exits with 2 and leaves the
history untouched. **Other file names aren't caught.** A history that already holds such a revision
still opens.

| Exit code | Meaning |
|-|-|
| 0 | The build passes: nothing failed outside quarantine. |
| 1 | The build fails. |
| 2 | An error, such as a report that's cut short, an unknown outcome, a runner that failed with no failure shown, or a damaged history. It's safe to run again. |
| 3 | An outage: nearly everything failed. |

## Try it

    echo '<testsuite name="cart"><testcase name="pays"/></testsuite>' > pass.xml
    echo '<testsuite name="cart"><testcase name="pays"><failure/></testcase></testsuite>' > fail.xml
    flaky record -r a1 fail.xml    # fails the build
    flaky record -r a1 pass.xml    # the same code passes, which is evidence
    flaky record -r b2 pass.xml
    flaky record -r b2 fail.xml

The last command exits with 0, and prints:

    PASSED: 0 passed, 1 failed, 0 skipped

    Failed in quarantine:
      cart > pays

    Quarantine (1 of 10):
      cart > pays  (flaked on 2 revisions, clean streak 0)

The tenth clean run from here lists the test under "Earned their way back". There are three more
commands:

    flaky status                    # lists the tests that are flaky, broken, suspect or on probation
    flaky quarantine 'cart > pays'  # makes a test flaky by hand
    flaky forget 'cart > pays'      # frees the place of a test that was deleted or renamed

## The rules

Give `record` the same values for these each time.

| Option | Default | Rule |
|-|-|-|
| `--evidence` | 2 | A test is flaky once it has both passed and failed on this many revisions. |
| `--cap` | 10 | This many flaky tests are quarantined, in the order that they were found. The rest wait for a place, and still fail the build. |
| `--clean-runs` | 10 | This many passes in a row release a flaky test, and clear its past failures. A skip neither adds to the streak nor ends it. |
| `--probation` | 100 | This many more clean runs in a row end a released test's probation. It may be 0. |
| `--broken-after` | 5 | A flaky test is broken once a failure leaves it with this many strikes. It's at least 1. |
| `--outage-percent` | 90 | A run is an outage if at least this share of the tests that ran failed, |
| `--outage-failures` | 3 | and at least this many. It counts neither for nor against any test. |

The history takes a few dozen bytes and a name for each test that passes on every revision, however
many runs there have been, plus 9 bytes for each report and the name of each revision. Each gap in a
test's passes adds about 6 bytes, even if it just wasn't run. So 2,000 tests that each run on every
other revision take 5.5 MB after 1,000 revisions. Recording 200,000 tests takes under a second.

## Probation

A test that fails one run in twenty soon passes ten in a row. So a released test goes on probation,
with a count of 0. Each later clean run adds 1, and a failure sets the count to 0. The test holds no
place, so its failures fail the build. `status` ends with these tests:

    On probation:
      cart > pays  (1 clean run, 0 relapses)

New evidence during probation is a relapse, and a failure that isn't evidence is not. The test is
flaky again at once, whatever `--evidence` is, and queues like one found in that run. `record` names
it under `Relapsed:`. Its next release takes twice `--clean-runs` after one relapse, four times
after two, and eight times after three or more. Its line shows that, by the last `record`'s
`--clean-runs`:

    cart > pays  (flaked on 1 revision, clean streak 3 of 20, 1 relapse)

Each release starts a new probation. It ends when a clean run leaves the count at `--probation` or
more, which clears the test's relapses. With `--probation 0`, that's the run that releases the test.

## Broken tests

Any test gets a strike when it fails on a revision where it has no earlier pass or failure on
record. Any pass, even on a retry or an old revision, leaves it with no strikes.

A flaky test, quarantined or waiting, becomes broken when a failure leaves it with `--broken-after`
strikes or more. That can be the failure that makes it flaky. From that run on, it neither holds a
place nor waits for one, and its failures fail the build. The next waiting test gets its place in
the same run. `record` and `status` list it after the waiting tests:

    Broken, so no longer excused:
      cart > pays  (failed on 5 revisions in a row)

It stays broken, whatever the options, until it passes. Then it's flaky again, keeps its evidence
and relapses, and queues like a test found in that run. That pass is evidence or a clean run, as
usual. If it came on a retry, and the test gets a place, that run's failure is excused.

**A pass on any branch that shares the history clears a test's strikes.** So a test that's broken on
one branch can stay excused there for as long as it keeps passing on another. To prevent that, give
each branch its own history.

Skips, outages and repeated reports change no probation, relapse or strike, and `forget` drops them
all. A history from before these rules keeps its quarantine, and starts with none of them. Once this
release has saved it, an earlier one can't read it.

## Quarantining a test by hand

If you know that a test is flaky before the history does, give its full name to
`flaky quarantine NAME`, with `--history` if you use that. The test is flaky at once, whatever its
evidence. It queues behind every test that's already flaky, and ahead of any that comes later. The
command isn't a run. It exits with 0, and prints one of these, by the last `record`'s `--cap`:

    Quarantined: cart > pays
    Waiting for a place: cart > pays

The test's clean streak starts again at 0, and it keeps its evidence, strikes and relapses. Any
probation ends, but that's no relapse. From then on it's like any other flaky test, though its line
may say `flaked on 0 revisions`. Naming a test that's already flaky changes nothing.

The command gives its reason, exits with 2 and leaves the history untouched if:

- the history is missing or can't be read, or has no test of that name.
- the test has no pass on record, since one that has only ever failed is never called flaky.
- the test is broken, which only a pass or `forget` ends.

A history from before this command keeps its order. Once this release has saved it, an earlier one
can't read it.

## Several reports in one file

A file may hold several reports, one after another. Each XML declaration has to be followed by a
whole report, even one with no tests, before the next declaration or the file's end. Otherwise
`record` names the file, exits with 2 and leaves the history untouched. A stylesheet line, or a
declaration that's quoted in a test's output, begins no report.

A report that's cut inside a CDATA section can look as if it quotes the next one, and then neither
the cut nor the quoted part is noticed. A cut can also be missed if the next report has no
declaration. Separate files have neither limit.

## Repeated reports

A report that has been read before is judged again, but isn't counted again. It has no say in
whether the new reports beside it count: they do, unless they're an outage by themselves.

If any `testsuite` or `testsuites` in a report has a nonempty `timestamp`, the same bytes are the
same report on every revision, so one that a build cache restores counts once. Other reports are
repeats only on the same revision. That has three limits:

- A cached report without a timestamp counts again on each revision. One retry in it can quarantine
  a test, and one pass can release it.
- If a runner's timestamp never changes, two real runs that write the same bytes count once. So its
  tests may never gather enough evidence, or earn their way back.
- A file is compared whole, so merging cached reports with fresh ones counts them again. Give them
  as separate files.

A history from before timestamps were read still knows its reports. Each new timestamped report is
looked up under each of those early revisions, which adds about 2 seconds for 2,000 reports and
5,000 early revisions. If such a history had nothing but outages on a revision, it didn't save that
revision's name, so those reports are repeats only there.

## Test names

A test is known by its full name, which is its `package`, its `file`, its suites, its class and its
own name, as in `shop > web/Button.test.js > Button > renders`.

- The `package` and the `file` each come from the test, or else from the nearest suite around it
  that has one. An empty attribute counts as missing.
- If that `file` begins with `/`, `\`, or a letter and a colon, it's left out, since such paths
  change between builds.
- Neighboring parts that are equal appear once, apart from the test's own name.
- A test whose name changes starts a new record. The old one stays, and keeps any place in
  quarantine, until you `forget` it. That includes a test that was recorded before names had a
  package and a file.

Namesakes that none of this tells apart are still one test, and one's passes can put the other in
quarantine. Give their modules separate histories.

## Outcomes

A test's outcome is the worst of what its children say, such as `<failure>`, `<flakyFailure>` or
`<skipped>`, and of the words in its `status` and `result`, in upper or lower case:

| Outcome | Words |
|-|-|
| A pass | `run`, `completed`, `pass`, `passed`, `success`, `successful`, `ok`, or no word |
| A failure | `fail`, `failed`, `failure`, `error`, `errored`, `timeout` |
| A skip | `skip`, `skipped`, `notrun`, `disabled`, `ignored`, `pending`, `suppressed` |

Any other word refuses the whole run with exit code 2, naming the report and the word, and leaves
the history untouched. But if that same `testcase` is otherwise marked as failed, retried or
skipped, that mark stands. A test that's marked both skipped and failed has failed.

The name of a test's direct child is read without any prefix, and in either case:

| Outcome | Children |
|-|-|
| A failure | `rerunFailure`, `rerunError`, or a word for a failure, as in `<error>` or `<j:failure>` |
| A failure, and a pass on a retry | `flakyFailure`, `flakyError` |
| A skip | A word for a skip, as in `<skipped>`, `<skip>` or `<Ignored>` |

Other children say nothing. **No other attribute of a test, and no mark on its suite, changes that
test's outcome.** So a test with just `ignored="true"` has passed, and so has a plain test in a
suite that's marked as skipped.

A suite that counts more failures and errors than it lists fails the build. But each failed retry is
taken as one that it lists, and so is each child that marks a failure, if a test has several. So if
your runner doesn't count those, **a quarantined test's retries or extra failures can hide an
error that its suite counts but doesn't list,** and the build passes.

**Missing tests aren't noticed.** A test that the reports leave out neither passes nor fails, even
if its suite counts it, so a shard that lost its tests can pass the build.

## What's proved

These rules are proved of the code that updates the history and judges the build, whenever it
finishes. They have three limits:

- They start from what was read in the reports. Reading is only tested, so a failure or a skip
  that's missed there is outside these rules.
- Tests with the same full name are one test.
- A report with no timestamp is a new report on each revision. There it can count again, even if it
  was part of an outage.

**Evidence**
- A test is called flaky only if a report said that it passed.
- A test's evidence is exactly the revisions on which it has passed, and has failed since its last
  release, each counted once. A new history starts that way, and every command keeps it so.
- In a run, a test that's neither flaky nor broken becomes one of those exactly when new evidence
  leaves it with at least `--evidence`, or is a relapse.
- If `--evidence` never changes and no test is quarantined by hand, a test is flaky or broken
  exactly when it has that much evidence. After a relapse, any evidence is enough.

**Repeats**
- Recording reports that have all been read before changes no count. Beside new reports, a repeated
  one has no effect on any test's passes, failures, evidence, streak, probation, relapses or
  strikes.
- Recording the same reports twice in a row, with the same revision and options, gives the same
  verdict. The second time names no release or relapse, and leaves the history as it was.
- Once a timestamped report has been counted, it's a repeat on every revision. That includes one
  from before timestamps were read, unless its revision had nothing but outages.

**Streaks and release**
- A run adds at most 1 to a streak, and nothing for a test that didn't pass, such as a skipped one.
- Unless the new reports are an outage, a new failure or new evidence ends the streak, and any other
  new pass adds 1.
- A flaky or broken test is released exactly when a pass leaves its streak at `--clean-runs` or
  more, or at two, four or eight times that after relapses. The list of released tests names just
  those, each once.

**Probation and broken tests**
- A run changes each test's probation, relapses and strikes, and whether it's broken, by just the
  rules above. A skip changes none of them, and nor do new reports that are an outage.
- A test relapses only on probation, and only if it has both passed and failed on that run's
  revision. The list of relapsed tests names just those that did, each once.
- If a test fails in a run, and is broken once that run is recorded, the build doesn't pass.
- A run ends a test's being broken exactly when the test passes in its new reports, and those aren't
  an outage.

**Quarantine**
- It holds only flaky tests, each once, and never more than the cap. None is broken or on probation.
- No flaky test waits while a place is free, or while a test that's behind it in the queue has one.
- The tests that a run makes flaky queue by name, behind those that already were.

**Quarantining by hand**
- It's refused for just the tests that are unknown, broken or have no pass on record. A refusal
  changes nothing, and nor does naming a test that's already flaky.
- Any other test joins the back of the queue, with a streak of 0 and no probation, and keeps the
  rest of its record. So by the rules for streaks, only a full streak since then releases it.
- No other test loses its place or has its record changed, and no run is counted.

That a test joins the back of the queue, by a run or by hand, and takes no other's place, is proved
for a history that this release began. For one that an earlier release saved, it's only tested.

**The verdict**
- Any failure outside quarantine fails the build. A run with no such failure and no outage passes,
  unless it's refused with exit code 2.
- A run is an outage exactly when its new reports meet both thresholds, or all of its reports
  together do, or it repeats a run that was an outage by its new reports alone.
- An outage never passes the build.
- New reports that are an outage by themselves change no test's record, then or when they're
  repeated. Other new reports do count, even if repeated ones beside them make the run an outage.
- If `--runner-exit` isn't 0, a run is only recorded or judged if one of its reports shows a
  failure. That the option refuses no other run, and changes nothing else, is only tested.
- `record` exits with the verdict's code once it has saved and printed without an error, and with 2
  if it meets one.

It's also proved that `forget` leaves every other test's record alone, and that an encoded history
decodes to the same history.

## What's only tested

- Reading the command line, refusing a revision that ends in `.xml`, and passing the command, its
  options and its files to the code above.
- Reading XML, which includes finding a whole report after each declaration, naming each test,
  telling whether it passed and refusing an unknown word. Of that, it's only proved that the worse
  of two outcomes hides no failure.
- These parts of spotting a repeat: finding a report's timestamp, comparing its bytes by a hash, and
  passing what was found to the code above.
- What's printed, including which tests are listed as broken or on probation, and the line that
  `quarantine` prints.
- Saving the right history, through crashes, power cuts and runs at the same time, and reading one
  that an earlier release saved.

Long series of commands are compared with a plain model.

Each time that a history is read, it's refused unless:

- its checksum is right.
- each piece of evidence has a pass and a failure behind it.
- each flaky or broken test has a pass.
- no test is more than one of flaky, broken and on probation.

Missing or doubled evidence isn't looked for there.
