# flaky

Learns from successive JUnit XML reports which tests fail at random, quarantines them within a cap,
and releases them after enough clean runs.

    stet build    # writes tmp/main. Put that on your PATH as flaky

In CI, run all of your tests, including those in quarantine, and let the exit code of
`flaky record --revision COMMIT REPORT...` decide the build. Keep the history between builds. It's
`.flaky-history`, or the file that `--history` names.

| Exit code | Meaning |
|-|-|
| 0 | The build passes: nothing failed outside quarantine. |
| 1 | The build fails. |
| 2 | An error, such as a report that's cut short or a damaged history. It's safe to run again. |
| 3 | An outage: nearly everything failed. |

## Try it

    echo '<testsuite name="cart"><testcase name="pays"/></testsuite>' > pass.xml
    echo '<testsuite name="cart"><testcase name="pays"><failure/></testcase></testsuite>' > fail.xml
    flaky record -r a1 fail.xml    # fails the build
    flaky record -r a1 pass.xml    # the same code passes, which is evidence
    flaky record -r b2 pass.xml
    flaky record -r b2 fail.xml

The last command exits with 0, and prints:

    PASSED: 0 passed, 1 failed, 0 skipped

    Failed in quarantine:
      cart > pays

    Quarantine (1 of 10):
      cart > pays  (flaked on 2 revisions, clean streak 0)

The tenth clean run from here lists the test under "Earned their way back". There are two more
commands:

    flaky status                   # lists the tests that are flaky or under suspicion
    flaky forget 'cart > pays'     # frees the place of a test that was deleted or renamed

## The rules

Give `record` the same options each time.

| Option | Default | Rule |
|-|-|-|
| `--evidence` | 2 | A test is flaky once it has both passed and failed on this many revisions. |
| `--cap` | 10 | This many flaky tests are quarantined, in the order that they were found. The rest wait for a place, and still fail the build. |
| `--clean-runs` | 10 | This many passes in a row release a flaky test, and clear its past failures. A skip neither adds to the streak nor ends it. |
| `--outage-percent` | 90 | A run is an outage if at least this share of the tests that ran failed, |
| `--outage-failures` | 3 | and at least this many. It counts neither for nor against any test. |

The history takes a few dozen bytes and a name for each healthy test, however many runs there have
been, plus 9 bytes for each report and the name of each revision. Recording 200,000 tests takes
under a second.

## What's proved

These are proved of the code that takes reports, once they're parsed, and updates the history.

- A test is called flaky only if a report said that it passed. Each piece of evidence is a revision
  with both a pass and a failure on the test's record.
- Recording reports that have all been read before changes no count. Beside new reports, a repeated
  one adds to no streak. That it adds no evidence there either is only tested.
- A test that didn't pass, such as a skipped one, adds nothing to its clean streak.
- Any failure outside quarantine gives a verdict whose exit code isn't 0.
- The quarantine list is never longer than the cap.
- New reports that are taken for an outage change no test's record, and don't pass the build.
  Telling which runs are outages is only tested.
- No run releases a test before its streak is long enough.

The rest is only tested: reading XML, telling that two reports are the same, when a test becomes
flaky, the order of the queue, what's printed, and exiting with the verdict's code. So is saving
the history through crashes, power cuts and runs at the same time. Long series of runs are compared
with a plain model. The history's checksum is checked each time that it's read.
