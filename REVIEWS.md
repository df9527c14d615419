# Reviews

## 2027-01-07, of 7aff86d

**No bug found.**

### What was tried
All of it was on the built program.

- 45,000 random commands, in 300 series that mix all four commands, changing options, old revisions,
  outages and repeated reports. Each exit code and list matched a separate model of README.md's rules.
- 240 histories from four earlier releases. Each kept its order and knew its reports, and tests that
  were then quarantined by hand joined the back.
- Odd XML: quoted tags, entities, nested and joined documents, odd names and encodings, and a report
  cut at every byte.
- A history that's cut short, altered, missing, linked or piped in. 48 commands at once, 40 under a
  kill timer, and a full disk for the output.
- 2,000,000 tests (4 s), 20,000 reports (0.6 s), a 180 MB report, and README.md's sizes and times.

### Gaps for the owner to decide
Each was seen, and could hurt a user, but the written rules allow it or leave it open. Options are
the defaults.

**Not written down before this review**

1. **A quarantined test with two `<failure>` children hides an error that its suite only counts.**
   README.md warned of this for retries alone, but some runners write a child for each failed
   assertion. With `cart > pays` in quarantine, this exits with 0, and with one child it exits with 1:

       <testsuite name="cart" failures="1" errors="1">
         <testcase name="pays"><failure/><failure/></testcase>
       </testsuite>

   Should one test's failures count as one?
2. **An outage's report with no timestamp counts on another revision.** Record `a`, `b` and `c` as
   passing on revision 1, and as failing on 2, which is an outage. Give that failing file again on 1,
   beside a report with four other passes. All three tests gain evidence. That follows from "repeats
   only on the same revision", but rule 6 in NOTES.md makes no such exception. Which should give way?
3. **A mark that the program doesn't know is a pass,** though an unknown word is refused. Ten runs of
   `<testcase name="a"><skip/></testcase>` release the test, even with `skipped="1"` on its suite.
   These count as passes too: `ignored="true"`, `failure="boom"`, a prefixed `<j:failure/>`, and a
   plain test in a suite with `status="failed"` or `status="skipped"`. None is usual JUnit XML. Should
   they be refused?
4. **A shard that lost its tests passes the build.** An empty `<testsuites/>` beside a good report
   exits with 0, and so does a suite that says `tests="50"` and lists one. Should they?

**Already in README.md or NOTES.md**

5. A test that always fails can stay excused, and never be called broken. It was excused on 12
   revisions out of 12 when it passed on another branch, when a namesake passed in another report,
   and when its failing report had a timestamp and came from a cache.
6. A quarantined test's retry hides an error that its suite only counts, as in 1.
7. With no timestamp, one cached retry quarantines a test on its second revision, and one cached
   pass releases it on its tenth. With a timestamp that never changes, 15 identical clean runs left
   a streak at 0.
8. A run whose tests were all skipped passes.
9. A run of just three quarantined tests that all fail is an outage, and exits with 3. So a job that
   runs only those tests can fail though all are excused, and gives them no strikes.
10. A small shard that's given beside a repeated outage counts. One such command exited with 3 and
    also broke a test.
11. A test that no longer runs keeps its place while another waits, until someone runs `forget`.
12. A timestamped outage that an early release saved, alone on its revision, can be evidence on
    another.

NOTES.md's two open questions behave as it says: `quarantine` refuses a test that's broken or has no
pass on record.

## 2027-01-07, of 27c67ec

The code is the same as above, so this looked where that review didn't. **One bug found.**

### Bug: a report that's cut short passes the build, if a whole one comes before it in the file

**Input.** Cargo writes one XML document for each test program, all to one stream. Take a crate with
a passing test in src/lib.rs, and this in tests/cart.rs:

    #[test] fn pays() { std::process::exit(1) }

    RUSTC_BOOTSTRAP=1 cargo test -- -Zunstable-options --format junit > joined.xml
    flaky record -r 1 joined.xml

Cargo 1.95 exits with 1, and its second report stops after the XML declaration. Without Cargo:

    echo '<?xml version="1.0"?><testsuite name="cart"><testcase name="adds"/></testsuite>' > whole.xml
    printf '<?xml version="1.0"?>' > cut.xml
    cat whole.xml cut.xml > joined.xml
    flaky record -r 1 joined.xml

**Right answer.** Exit code 2, with nothing recorded. README.md gives 2 for "a report that's cut
short", and NOTES.md says that a run with any report that can't be read is refused whole. As one
document the file isn't valid XML, and as two, the second is cut short. The same bytes in two files,
`flaky record -r 1 whole.xml cut.xml`, do exit with 2.

**What it did.** It printed `PASSED: 1 passed, 0 failed, 0 skipped`, exited with 0 and recorded the
run, with no warning. So a change that kills a test program passes the build. It also passes with
the cut report in the middle, as `cargo test --no-fail-fast` writes it, or
`cat whole.xml cut.xml whole.xml`.

Cargo's healthy output is joined documents too, and is read correctly today. Neither README.md nor
NOTES.md says that a file may hold several.

### What was tried
All of it was on the built program.

- Reports from real runners, Node 22 and Cargo 1.95, with nested suites, skips, todos, hooks,
  timeouts, syntax errors and crashes.
- The command line: each number at its limits, repeated options, and names, revisions and paths that
  look like options, are very long or aren't UTF-8.
- Five signals at 24 moments each, a history that can't be written in full, closed standard streams,
  and slow pipes at either end. The history was always the old one or the new one.
- A history's owner and mode, which are kept, and 80 commands at once by four paths to one history.
- Odd shapes: 100,000 levels of nesting, 300,000 suites, and one name a million times, each in under
  a second.
- Long histories, made by calling `History.record` in a loop, with 100 tests that flake on one
  revision in five. `status` takes 0.1 s after 10,000 revisions, 2 s after 50,000 and 6 s after
  100,000, so its time grows faster than the history does.

### More gaps for the owner to decide
Each was seen, and the written rules allow it or leave it open. Gaps 1 to 12 are still open.

13. **A failure that the runner leaves out of its report passes the build.** README.md says to let
    `record`'s exit code decide, but the runner's may be the only sign. Each of these runners failed,
    and `record` exited with 0. Should README.md warn of it, or `record` be told the runner's code?
    - Plain `cargo test` stops at the first test program that fails. So **a quarantined test's
      failure hid a real failure** in a later one, which never ran. `--no-fail-fast` avoids that.
    - A Rust test that overflows its stack leaves no trace of its program in the report.
    - A Node test that throws after its subtests pass is written as a suite with no failures.
14. **Merging reports defeats the check for cached ones.** One cached, timestamped suite with a
    retry was merged with a fresh suite on each of two revisions. That quarantined its test, since
    the files' bytes differ. Should README.md say to give reports unmerged?
15. **A build cache can turn a small failure into an outage.** With nine passes from a cache, and a
    new report of three failures, the run exits with 3. It does so even if all three are in
    quarantine and passed on a retry. This is gap 9, in a job that gives every test's report.
16. **An empty, unquoted revision swallows the first report.** With `$COMMIT` unset,
    `flaky record -r $COMMIT fail.xml pass.xml` takes `fail.xml` as the revision, and exits with 0.
    Should a revision that names a file be refused?
17. **A todo test that fails in Node fails every build,** though Node exits with 0. It's marked as
    both skipped and failed, and with no pass on record it can't be quarantined.
18. Two more ways into gaps 1 and 3, in reports written by hand. A quarantined test's one
    `<failure>` hides the error of a suite that says `errors="1"` and has no `failures`. And a plain
    test in a suite with its own `<skipped/>` child is a pass, which can release it.
