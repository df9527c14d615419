#!/bin/sh
# Runs a suite of 200,000 tests through the built program, $PROGRAM, and checks that the history
# stays compact.
set -eu
. "$(dirname "$0")/helpers.sh"

# Writes a report in which every Nth test fails, or none if N is 0.
report() {
  awk -v every="$1" 'BEGIN {
    print "<testsuite name=\"large\">"
    for (i = 0; i < 200000; i++) {
      failure = (every && i % every == 0) ? "<failure/>" : ""
      printf "<testcase classname=\"c%d\" name=\"t%d\">%s</testcase>\n", i / 100, i, failure
    }
    print "</testsuite>"
  }'
}

report 0 > pass.xml
report 2 > half.xml

"$PROGRAM" record -r 1 pass.xml > out
first_size=$(wc -c < .flaky-history)
for revision in 2 3 4 5; do "$PROGRAM" record -r "$revision" pass.xml > out; done
test "$(wc -c < .flaky-history)" -lt $((first_size + 100))

"$PROGRAM" record -r 1 --evidence 1 --cap 100000 half.xml > out
grep -qx 'PASSED: 100000 passed, 100000 failed, 0 skipped' out

"$PROGRAM" forget 'large > c0 > t0'
"$PROGRAM" status > out
grep -qx 'Quarantine (99999 of 100000):' out

# The first of these takes the place that's free, and the second has to wait.
test "$("$PROGRAM" quarantine 'large > c0 > t3')" = 'Quarantined: large > c0 > t3'
test "$("$PROGRAM" quarantine 'large > c0 > t1')" = 'Waiting for a place: large > c0 > t1'
for name in t1 t3; do "$PROGRAM" forget "large > c0 > $name"; done

"$PROGRAM" record -r 6 --clean-runs 1 pass.xml > out
grep -qx 'Quarantine is empty.' out
test "$(grep -c '^  large > ' out)" = 99999

# Those tests are on probation, and all relapse and break in one run.
"$PROGRAM" status > out
test "$(grep -c '(0 clean runs, 0 relapses)$' out)" = 99999
for revision in new 6; do
  expect_exit 1 "$PROGRAM" record -r "$revision" --broken-after 1 half.xml
done
test "$(grep -c '(failed on 1 revision in a row)$' out)" = 99999
test "$(sed '1,/^Relapsed:$/d' out | wc -l)" -eq 99999

"$PROGRAM" record -r mended pass.xml > out
test "$(grep -c 'clean streak 1 of 20, 1 relapse)$' out)" = 99999

# The same suite with a package, a file and a timestamp has new names, and counts once.
sed '1s/>/ package="shop" file="all.js" timestamp="10:00">/' half.xml > cached.xml
for revision in 7 8; do
  expect_exit 1 "$PROGRAM" record -r "$revision" cached.xml
done
grep -qx 'Not counted again: 1 report that had already been read.' out
test "$(grep -c '^  shop > all.js > large > ' out)" = 100000

# One file of 200,000 reports, whose tests are marked with a prefix or in capitals.
awk 'BEGIN {
  for (i = 0; i < 200000; i++) {
    mark = (i % 4 == 0) ? "<j:failure/>" : (i % 4 == 1) ? "<Skip/>" : ""
    printf "<?xml version=\"1.0\"?><testsuite><testcase name=\"t%d\">%s</testcase></testsuite>\n", i, mark
  }
}' > joined.xml
expect_exit 1 "$PROGRAM" record -r 9 --runner-exit 101 joined.xml
grep -qx 'FAILED: 100000 passed, 50000 failed, 50000 skipped' out

# Neither a last report that's cut short nor a runner's unexplained failure is recorded.
cp .flaky-history before
printf '<?xml version="1.0"?>' >> joined.xml
expect_exit 2 "$PROGRAM" record -r 10 --runner-exit 1 joined.xml
grep -q 'joined.xml .* has no report after it' err
expect_exit 2 "$PROGRAM" record -r 10 --runner-exit 1 pass.xml
expect_text err 'the runner exited with 1'
cmp .flaky-history before

# A declaration takes no longer to read for being deep in the suites.
awk 'BEGIN {
  for (i = 0; i < 200000; i++) printf "<?xml version=\"1.0\"?><testsuite>"
  printf "<testcase name=\"deep\"/>"
  for (i = 0; i < 200000; i++) printf "</testsuite>"
}' > deep.xml
timeout 20 "$PROGRAM" record -r 1 --history deep deep.xml > out
