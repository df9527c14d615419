# Notes

## Open questions
- **Are the same bytes on another revision the same report?** Taken as no, since a runner that
  writes no times makes the same file for every clean run. So a stale report that's recorded under
  a new revision counts again, and two runs of one revision with identical files count once.
- **Does the run that puts a test in quarantine still fail on it?** Taken as no. The verdict goes by
  the quarantine list that's printed with it, so repeating the command repeats the verdict.
- **Is a name that's listed twice in one file a retry?** Taken as no, and the worst outcome stands.
  They may be two tests with one name, of which one has only ever failed.

## Rules that must always hold
1. A test that has only ever failed is never called flaky.
2. Reading a report twice changes no count.
3. Skipped tests add nothing to a clean streak.
4. Any failure outside quarantine fails the build.
5. The quarantine never holds more tests than the cap.
6. An outage counts neither for nor against any test, and never passes the build.
7. A flaky test earns its way back after enough clean runs in a row, and no sooner.
