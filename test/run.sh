#!/bin/sh
# Tests the output and exit codes of the built program, $PROGRAM. It runs in an empty folder.
set -eu
. "$(dirname "$0")/helpers.sh"

report() {
  echo "<testsuite name='cart'><testcase name='adds'/><testcase name='pays'>$1</testcase></testsuite>"
}

report '' > pass.xml
report '<failure/>' > fail.xml

expect_exit 1 "$PROGRAM" record -r a fail.xml
expect_exit 0 "$PROGRAM" record -r a pass.xml
expect_exit 1 "$PROGRAM" record -r b fail.xml
expect_exit 0 "$PROGRAM" record -r b pass.xml
expect_exit 0 "$PROGRAM" record -r c fail.xml
expect_text out 'cart > pays  (flaked on 2 revisions, clean streak 0)'

# Eight runs, each recorded twice, all at the same time.
for revision in 1 2 3 4 5 6 7 8 1 2 3 4 5 6 7 8; do
  "$PROGRAM" record -r "$revision" pass.xml > /dev/null &
done
wait
expect_exit 0 "$PROGRAM" record -r 9 pass.xml
expect_text out 'clean streak 9)'

# The history may be outside the working folder.
mkdir cache checkout
mv .flaky-history cache/history
cd checkout
expect_exit 0 "$PROGRAM" record -r 10 --history ../cache/history ../pass.xml
expect_text out 'Earned their way back:'
expect_exit 1 "$PROGRAM" record -r 11 --history ../cache/history ../fail.xml
expect_exit 0 "$PROGRAM" quarantine 'cart > pays' --history ../cache/history
expect_text out 'Quarantined: cart > pays'
expect_exit 0 "$PROGRAM" record -r 11 --history ../cache/history ../fail.xml
expect_exit 0 "$PROGRAM" record -r 1 --history ../cache/new ../pass.xml

expect_exit 2 "$PROGRAM" record -r a missing.xml
expect_text err 'no such file or folder'

expect_exit 0 "$PROGRAM" --help
expect_text out usage
expect_text out 'quarantine NAME'
