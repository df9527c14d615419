# Reviews

## 2027-01-07, of 7aff86d

**No bug found.**

### What was tried
All of it was on the built program.

- 45,000 random commands, in 300 series that mix all four commands, changing options, old revisions,
  outages and repeated reports. Each exit code and list matched a separate model of README.md's rules.
- 240 histories from four earlier releases. Each kept its order and knew its reports, and tests that
  were then quarantined by hand joined the back.
- Odd XML: quoted tags, entities, nested and joined documents, odd names and encodings, and a report
  cut at every byte.
- A history that's cut short, altered, missing, linked or piped in. 48 commands at once, 40 under a
  kill timer, and a full disk for the output.
- 2,000,000 tests (4 s), 20,000 reports (0.6 s), a 180 MB report, and README.md's sizes and times.

### Gaps for the owner to decide
Each was seen, and could hurt a user, but the written rules allow it or leave it open. Options are
the defaults.

**Not written down before this review**

1. **A quarantined test with two `<failure>` children hides an error that its suite only counts.**
   README.md warned of this for retries alone, but some runners write a child for each failed
   assertion. With `cart > pays` in quarantine, this exits with 0, and with one child it exits with 1:

       <testsuite name="cart" failures="1" errors="1">
         <testcase name="pays"><failure/><failure/></testcase>
       </testsuite>

   Should one test's failures count as one?
2. **An outage's report with no timestamp counts on another revision.** Record `a`, `b` and `c` as
   passing on revision 1, and as failing on 2, which is an outage. Give that failing file again on 1,
   beside a report with four other passes. All three tests gain evidence. That follows from "repeats
   only on the same revision", but rule 6 in NOTES.md makes no such exception. Which should give way?
3. **A mark that the program doesn't know is a pass,** though an unknown word is refused. Ten runs of
   `<testcase name="a"><skip/></testcase>` release the test, even with `skipped="1"` on its suite.
   These count as passes too: `ignored="true"`, `failure="boom"`, a prefixed `<j:failure/>`, and a
   plain test in a suite with `status="failed"` or `status="skipped"`. None is usual JUnit XML. Should
   they be refused?
4. **A shard that lost its tests passes the build.** An empty `<testsuites/>` beside a good report
   exits with 0, and so does a suite that says `tests="50"` and lists one. Should they?

**Already in README.md or NOTES.md**

5. A test that always fails can stay excused, and never be called broken. It was excused on 12
   revisions out of 12 when it passed on another branch, when a namesake passed in another report,
   and when its failing report had a timestamp and came from a cache.
6. A quarantined test's retry hides an error that its suite only counts, as in 1.
7. With no timestamp, one cached retry quarantines a test on its second revision, and one cached
   pass releases it on its tenth. With a timestamp that never changes, 15 identical clean runs left
   a streak at 0.
8. A run whose tests were all skipped passes.
9. A run of just three quarantined tests that all fail is an outage, and exits with 3. So a job that
   runs only those tests can fail though all are excused, and gives them no strikes.
10. A small shard that's given beside a repeated outage counts. One such command exited with 3 and
    also broke a test.
11. A test that no longer runs keeps its place while another waits, until someone runs `forget`.
12. A timestamped outage that an early release saved, alone on its revision, can be evidence on
    another.

NOTES.md's two open questions behave as it says: `quarantine` refuses a test that's broken or has no
pass on record.
