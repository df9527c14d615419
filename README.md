# flaky

A flaky test fails at random, and so fails builds that have nothing wrong with them. `flaky` is a
command that reads the JUnit XML reports of each test run, learns which tests are flaky, and judges
the build. It puts a limited number of flaky tests in quarantine, where their failures are excused,
and releases them after enough clean runs. It watches the tests that it releases, and stops excusing
those that break for real.

The rules that update its history and judge a build are [proved](#whats-proved). Reading reports,
printing and saving are [only tested](#whats-only-tested).

## Try it

From the top of this project, build the program, put it on your PATH and go to an empty folder:

    stet build
    cp tmp/main tmp/flaky
    PATH="$PWD/tmp:$PATH"
    cd "$(mktemp -d)"

Then record a test that both passes and fails on each of two revisions, `a1` and `b2`:

    echo '<testsuite name="cart"><testcase name="pays"/></testsuite>' > pass.xml
    echo '<testsuite name="cart"><testcase name="pays"><failure/></testcase></testsuite>' > fail.xml
    flaky record -r a1 fail.xml    # fails the build
    flaky record -r a1 pass.xml    # the same code passes, which is evidence
    flaky record -r b2 pass.xml
    flaky record -r b2 fail.xml

The last command exits with 0, and prints:

    PASSED: 0 passed, 1 failed, 0 skipped

    Failed in quarantine:
      cart > pays

    Quarantine (1 of 10):
      cart > pays  (flaked on 2 revisions, clean streak 0)

The tenth clean run from here lists the test under "Earned their way back". There are three more
commands:

    flaky status                    # lists tests that are flaky, broken, suspect or on probation
    flaky quarantine 'cart > pays'  # makes a test flaky by hand
    flaky forget 'cart > pays'      # frees the place of a test that was deleted or renamed

## Use it in CI

Run all of your tests, including those in quarantine. Give `record` the revision, the runner's exit
code and its reports, and let the exit code of `record` decide the build:

    code=0
    run-your-tests || code=$?
    flaky record --revision "$COMMIT" --runner-exit "$code" reports/*.xml

| Exit code | Meaning |
|-|-|
| 0 | The build passes: nothing failed outside quarantine. |
| 1 | The build fails. |
| 2 | An error, such as a report that's cut short, an unknown outcome, a runner that failed with no failure shown, or a damaged history. It's safe to run again. |
| 3 | An outage: nearly everything failed. |

Keep the history between builds. It's the file `.flaky-history`, or the one that `--history` names.

Keep the quotes around the revision, and don't let the runner stop at its first failure. Either
mistake can let a bad build pass, as the [limits](#limits) explain. Read those before you rely on
the verdict.

## The rules

The reports that you give to one `record` are one run. These options set its thresholds, so give it
the same values each time.

| Option | Default | Rule |
|-|-|-|
| `--evidence` | 2 | A test is flaky once it has both passed and failed on this many revisions. |
| `--cap` | 10 | This many flaky tests are quarantined, in the order that they became flaky. The rest wait for a place, and still fail the build. |
| `--clean-runs` | 10 | This many passes in a row release a flaky test, and clear its past failures. A skip neither adds to the streak nor ends it. |
| `--probation` | 100 | This many more clean runs in a row end a released test's probation. It may be 0. |
| `--broken-after` | 5 | A flaky test is broken once a failure leaves it with this many strikes. It's at least 1. |
| `--outage-percent` | 90 | A run is an outage if at least this share of the tests that ran failed, |
| `--outage-failures` | 3 | and at least this many. It counts neither for nor against any test. |

### Probation

A test that fails one run in twenty soon passes ten in a row. So a released test goes on probation,
with a count of 0. Each later clean run adds 1, and a failure sets the count to 0. The test holds no
place, so its failures fail the build. `status` ends with these tests:

    On probation:
      cart > pays  (1 clean run, 0 relapses)

New evidence during probation is a relapse, and a failure that isn't evidence is not. The test is
flaky again at once, whatever `--evidence` is, and queues like any that becomes flaky in that run.
`record` names it under `Relapsed:`. Its next release takes twice `--clean-runs` after one relapse,
four times after two, and eight times after three or more. Its line shows that, by the last
`record`'s `--clean-runs`:

    cart > pays  (flaked on 1 revision, clean streak 3 of 20, 1 relapse)

Each release starts a new probation. It ends when a clean run leaves the count at `--probation` or
more, which clears the test's relapses. With `--probation 0`, that's the run that releases the test.

### Broken tests

Any test gets a strike when it fails on a revision where it has no earlier pass or failure on
record. Any pass, even on a retry or an old revision, leaves it with no strikes.

A flaky test, quarantined or waiting, becomes broken when a failure leaves it with `--broken-after`
strikes or more. That can be the failure that makes it flaky. From that run on, it neither holds a
place nor waits for one, and its failures fail the build. The next waiting test gets its place in
the same run. `record` and `status` list it after the waiting tests:

    Broken, so no longer excused:
      cart > pays  (failed on 5 revisions in a row)

It stays broken, whatever the options, until it passes. Then it's flaky again, keeps its evidence
and relapses, and queues like any that becomes flaky in that run. That pass is evidence or a clean
run, as usual. If it came on a retry, and the test gets a place, that run's failure is excused.

Skips, outages and repeated reports change no probation, relapse or strike, and `forget` drops them
all.

### Quarantining a test by hand

If you know that a test is flaky before the history does, give its full name to
`flaky quarantine NAME`, with `--history` if you use that. The test is flaky at once, whatever its
evidence. It queues behind every test that's already flaky, and ahead of any that comes later. The
command isn't a run. It exits with 0, and prints one of these, by the last `record`'s `--cap`:

    Quarantined: cart > pays
    Waiting for a place: cart > pays

The test's clean streak starts again at 0, and it keeps its evidence, strikes and relapses. Any
probation ends, but that's no relapse. From then on it's like any other flaky test, though its line
may say `flaked on 0 revisions`. Naming a test that's already flaky changes nothing.

The command gives its reason, exits with 2 and leaves the history untouched in these cases:

- The history is missing or can't be read, or has no test of that name.
- The test has no pass on record, since one that has only ever failed is never called flaky.
- The test is broken, which only a pass or `forget` ends.

### Repeated reports

A report that has been read before is judged again, but isn't counted again. It has no say in
whether the new reports beside it count: they do, unless they're an outage by themselves.

If any `testsuite` or `testsuites` in a report has a nonempty `timestamp`, the same bytes are the
same report on every revision, so one that a build cache restores counts once. Other reports are
repeats only on the same revision.

### Test names

A test is known by its full name, which is its `package`, its `file`, its suites, its class and its
own name, as in `shop > web/Button.test.js > Button > renders`.

- The `package` and the `file` each come from the test, or else from the nearest suite around it
  that has one. An empty attribute counts as missing.
- If that `file` begins with `/`, `\`, or a letter and a colon, it's left out, since such paths
  change between builds.
- Neighboring parts that are equal appear once, apart from the test's own name.

### Outcomes

A test's outcome is the worst of what its children say, such as `<failure>`, `<flakyFailure>` or
`<skipped>`, and of the words in its `status` and `result`, in upper or lower case:

| Outcome | Words |
|-|-|
| A pass | `run`, `completed`, `pass`, `passed`, `success`, `successful`, `ok`, or no word |
| A failure | `fail`, `failed`, `failure`, `error`, `errored`, `timeout` |
| A skip | `skip`, `skipped`, `notrun`, `disabled`, `ignored`, `pending`, `suppressed` |

Any other word refuses the whole run with exit code 2, naming the report and the word, and leaves
the history untouched. But if that same `testcase` is otherwise marked as failed, retried or
skipped, that mark stands. A test that's marked both skipped and failed has failed.

The name of a test's direct child is read without any prefix, and in either case:

| Outcome | Children |
|-|-|
| A failure | `rerunFailure`, `rerunError`, or a word for a failure, as in `<error>` or `<j:failure>` |
| A failure, and a pass on a retry | `flakyFailure`, `flakyError` |
| A skip | A word for a skip, as in `<skipped>`, `<skip>` or `<Ignored>` |

Other children say nothing. A suite that counts more failures and errors than it lists fails the
build.

### Refused runs

When `record` refuses a run, it gives its reason, names any report or revision that's at fault,
exits with 2 and leaves the history untouched. It refuses a run that has no tests, a report that it
can't read, an unknown outcome, or one of these:

- **A runner's failure that the reports don't explain.** `--runner-exit` is from 0 to 255, and 0 by
  default. If it isn't 0, the reports have to show a failure. Retries, failures outside any test and
  failures in repeated reports all count as shown. Otherwise the option changes nothing.
- **A revision that ends in `.xml`,** in either case and ignoring spaces around it. That's usually a
  report's name, which took the place of an empty revision.
- **An XML declaration with no whole report after it.** A file may hold several reports, one after
  another, but each declaration needs a whole one, even with no tests, before the next declaration
  or the file's end. A stylesheet line, or a declaration that's quoted in a test's output, begins no
  report.

## Limits

### Limits that can let a bad build pass

- **A runner that stops at its first failure can hide the rest.** Even a quarantined failure
  explains the runner's exit code, so the build could pass with the later tests never run, or with a
  crash that left no report. Cargo, for one, needs `--no-fail-fast`.
- **Missing tests aren't noticed.** A test that the reports leave out neither passes nor fails, even
  if its suite counts it, so a shard that lost its tests can pass the build. So does a run whose
  tests were all skipped.
- **An empty revision with no quotes swallows a report.** The next report's name becomes the
  revision, and that report isn't read. That's refused if the name ends in `.xml`, but other file
  names aren't caught.
- **A quarantined test's failures can hide an error that its suite counts but doesn't list.** Each
  failed retry is taken as one of the failures and errors that the suite counts, and so is each
  child that marks a failure, even if a test has several. If your runner doesn't count those, one of
  them can cover for the error.
- **Some signs of a skip or a failure aren't read.** No attribute of a test but `status` and
  `result`, and no mark on its suite, changes that test's outcome. So a test with just
  `ignored="true"` has passed, and so has a plain test in a suite that's marked as skipped.
- **A report that's cut short can be missed in a file of several.** One that's cut inside a CDATA
  section can look as if it quotes the next one, and then neither the cut nor the quoted part is
  noticed. A cut can also be missed if the next report has no declaration. Separate files have
  neither limit.
- **A pass on any branch that shares the history clears a test's strikes.** So a test that's broken
  on one branch can stay excused there for as long as it keeps passing on another. To prevent that,
  give each branch its own history.
- **Tests with the same full name are one test,** and one's passes can put the other in quarantine.
  Give their modules separate histories. The same goes for the platforms of a build matrix, since a
  pass on one and a failure on another are evidence.
- **A cached report without a timestamp counts again on each revision.** One retry in it can
  quarantine a test, and one pass can release it. A file is compared whole, so merging cached
  reports with fresh ones counts them again too. Give them as separate files.
- **A cached report with a timestamp gives at most one strike.** So a quarantined test whose failure
  keeps coming from a cache stays excused.
- **A small shard of a real outage can be evidence,** if it's new beside a repeat of the rest, and
  isn't an outage by itself.

### Other limits

- If a runner's timestamp never changes, two real runs that write the same bytes count once. So its
  tests may never gather enough evidence, or earn their way back.
- Quarantine doesn't excuse an outage. So with the default thresholds, a run of just three tests
  that all fail exits with 3, even if they're all in quarantine. So does a run in which they're the
  only new results, because the rest came from a cache.
- A test that no longer runs keeps its record, and any place in quarantine, until you `forget` it.
  That includes a test whose name has changed, which starts a new record.
- A test that's always marked both skipped and failed, such as a failing todo test in Node, fails
  every build. It has no pass on record, so it can't be quarantined.
- The history never drops a revision. It takes a few dozen bytes and a name for each test that
  passes on every revision, however many runs there have been, plus 9 bytes for each report and the
  name of each revision. Each gap in a test's passes adds about 6 bytes, even if it just wasn't run.
  So 2,000 tests that each run on every other revision take 5.5 MB after 1,000 revisions.
- Recording 200,000 tests takes under a second, but a long history of tests that keep flaking is
  slow to read. With 100 tests that flake on one revision in five, `status` takes 0.1 s after 10,000
  revisions, and 6 s after 100,000.

## Older histories

A history that an older version of this program saved still opens. What else to expect depends on
which features that version lacked.

- **Before names had a package and a file.** A test whose name gains one starts a new record. The
  old one stays, and keeps any place in quarantine, until you `forget` it.
- **Before timestamps were read.** The history still knows its reports. Each new timestamped report
  is looked up under each of those early revisions, which adds about 2 seconds for 2,000 reports and
  5,000 early revisions. If the history had nothing but outages on a revision, it didn't save that
  revision's name, so those reports are repeats only there.
- **Before probation and broken tests.** The history keeps its quarantine, and starts with no
  probation, relapses or strikes.
- **Before the `quarantine` command.** The history keeps the order of its queue.
- **Before revisions that end in `.xml` were refused.** The history keeps any that it holds.

You can't always go back. A version from before probation, or from before the `quarantine` command,
can't read a history once a version with that feature has saved it.

## What's proved

These rules are proved of the code that updates the history and judges the build, whenever it
finishes. They start from what was read in the reports. Reading is only tested, so a failure or a
skip that's missed there is outside these rules. As under [Limits](#limits), tests with the same
full name are one test, and a report with no timestamp is a new report on each revision, where it
can count again even if it was part of an outage.

**Evidence**
- A test is called flaky only if a report said that it passed.
- A test's evidence is exactly the revisions on which it has passed, and has failed since its last
  release, each counted once. A new history starts that way, and every command keeps it so.
- In a run, a test that's neither flaky nor broken becomes one of those exactly when new evidence
  leaves it with at least `--evidence`, or is a relapse.
- If `--evidence` never changes and no test is quarantined by hand, a test is flaky or broken
  exactly when it has that much evidence. After a relapse, any evidence is enough.

**Repeats**
- Recording reports that have all been read before changes no count. Beside new reports, a repeated
  one has no effect on any test's passes, failures, evidence, streak, probation, relapses or
  strikes.
- Recording the same reports twice in a row, with the same revision and options, gives the same
  verdict. The second time names no release or relapse, and leaves the history as it was.
- Once a timestamped report has been counted, it's a repeat on every revision. That includes one
  from before timestamps were read, unless its revision had nothing but outages.

**Streaks and release**
- A run adds at most 1 to a streak, and nothing for a test that didn't pass, such as a skipped one.
- Unless the new reports are an outage, a new failure or new evidence ends the streak, and any other
  new pass adds 1.
- A flaky or broken test is released exactly when a pass leaves its streak at `--clean-runs` or
  more, or at two, four or eight times that after relapses. The list of released tests names just
  those, each once.

**Probation and broken tests**
- A run changes each test's probation, relapses and strikes, and whether it's broken, by just the
  rules above. A skip changes none of them, and nor do new reports that are an outage.
- A test relapses only on probation, and only if it has both passed and failed on that run's
  revision. The list of relapsed tests names just those that did, each once.
- If a test fails in a run, and is broken once that run is recorded, the build doesn't pass.
- A run ends a test's being broken exactly when the test passes in its new reports, and those aren't
  an outage.

**Quarantine**
- It holds only flaky tests, each once, and never more than the cap. None is broken or on probation.
- No flaky test waits while a place is free, or while a test that's behind it in the queue has one.
- The tests that a run makes flaky queue by name, behind those that already were.

**Quarantining by hand**
- It's refused for just the tests that are unknown, broken or have no pass on record. A refusal
  changes nothing, and nor does naming a test that's already flaky.
- Any other test joins the back of the queue, with a streak of 0 and no probation, and keeps the
  rest of its record. So by the rules for streaks, only a full streak since then releases it.
- No other test loses its place or has its record changed, and no run is counted.

That a test joins the back of the queue, by a run or by hand, and takes no other's place, is proved
for a history that only the current version has written. For an older history, it's only tested.

**The verdict**
- Any failure outside quarantine fails the build. A run with no such failure and no outage passes,
  unless it's refused with exit code 2.
- A run is an outage exactly when its new reports meet both thresholds, or all of its reports
  together do, or it repeats a run that was an outage by its new reports alone.
- An outage never passes the build.
- New reports that are an outage by themselves change no test's record, then or when they're
  repeated. Other new reports do count, even if repeated ones beside them make the run an outage.
- If `--runner-exit` isn't 0, a run is only recorded or judged if one of its reports shows a
  failure. That the option refuses no other run, and changes nothing else, is only tested.
- `record` exits with the verdict's code once it has saved and printed without an error, and with 2
  if it meets one.

It's also proved that `forget` leaves every other test's record alone, and that an encoded history
decodes to the same history.

## What's only tested

These jobs have tests, but no proof:

- Reading the command line, refusing a revision that ends in `.xml`, and passing the command, its
  options and its files to the proved code.
- Reading XML, which includes finding a whole report after each declaration, naming each test,
  telling whether it passed and refusing an unknown word. Of that, it's only proved that the worse
  of two outcomes hides no failure.
- Three parts of spotting a repeat: finding a report's timestamp, comparing its bytes by a
  hash, and passing what was found to the proved code.
- Printing, including which tests are listed as broken or on probation, and the line
  that `quarantine` prints.
- Saving the right history, through crashes, power cuts and runs at the same time, and reading
  one that an older version saved.

The tests in src/end_to_end run whole commands, with a file for each subject, and compare long
series of them with a plain model. `stet prove` checks the proofs, and `stet test --scripts` runs
all of the tests.

A history is also checked each time that it's read. It's refused unless its checksum is right, each
piece of evidence has a pass and a failure behind it, each flaky or broken test has a pass, and no
test is more than one of flaky, broken and on probation. Missing or doubled evidence isn't
looked for there.
