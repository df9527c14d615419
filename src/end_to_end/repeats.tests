// Reports that are given again, on the same revision or from a cache.
import server/scenarios { run_command, write_file }
import ../main { expect_untouched, printed, with_tool, write_reports }

test "a report that's read twice is judged twice, and leaves the history as it was" with scenarios {
  with_tool(() => {
    expect run_command("record -r a PF").exit_code == 1
    expect_untouched(() => {
      again = run_command("record -r 'a ' ./PF")
      expect again.exit_code == 1 and again.stdout.contains("Not counted again: 1 report ")
    })
  })
}

test "a report counts once exactly if one of its suites has a timestamp" (has_one: [Bool; 5])
    with scenarios {
  with_tool(() => {
    said = has_one.map(is_set => if is_set { "timestamp='10:00'" } else { "timestamp=''" })
    write_file(
      "report",
      "<testsuites {said[0]}><testsuite {said[1]}><testsuite {said[2]}>"
        + "<testcase name='t' {said[4]}><flakyFailure/></testcase>"
        + "</testsuite></testsuite><testsuite {said[3]}/></testsuites>",
    )

    for revision in ["a", "b", "c"] { _ = run_command("record -r {revision} report") }
    counted = if has_one[..4].has(true) { "1 revision," } else { "3 revisions," }
    expect run_command("status").stdout.contains("t  (flaked on {counted}")
  })
}

test "a cached report with a timestamp isn't evidence on a second revision" with scenarios {
  with_tool(() => {
    write_file(
      "cached.xml",
      """
        <testsuites>
          <testsuite name="cart" timestamp="2027-01-06T10:00:00">
            <testcase name="pays" time="0.41"><flakyFailure/></testcase>
          </testsuite>
        </testsuites>
        """,
    )

    write_file(
      "plain.xml",
      """
        <testsuite name="mail" timestamp="">
          <testcase name="sends"><flakyFailure/></testcase>
        </testsuite>
        """,
    )

    expect run_command("record -r a cached.xml plain.xml") == printed(1, """
      FAILED: 0 passed, 2 failed, 0 skipped

      Failed outside quarantine:
        cart > pays
        mail > sends

      Quarantine is empty.
      """)

    expect run_command("record -r b cached.xml plain.xml") == printed(1, """
      FAILED: 0 passed, 2 failed, 0 skipped
      Not counted again: 1 report that had already been read.

      Failed outside quarantine:
        cart > pays

      Failed in quarantine:
        mail > sends

      Quarantine (1 of 10):
        mail > sends  (flaked on 2 revisions, clean streak 0)
      """)

    expect run_command("status") == printed(0, """
      2 tests, 2 runs, 0 outages

      Quarantine (1 of 10):
        mail > sends  (flaked on 2 revisions, clean streak 0)

      Under suspicion:
        cart > pays  (flaked on 1 revision, clean streak 0)
      """)
  })
}

test "a cached pass is one clean run, on however many revisions" with scenarios {
  with_tool(() => {
    write_reports(["PP@1"])
    expect run_command("record -r a --evidence 1 PM").exit_code == 0
    for revision in 1..=10 {
      expect run_command("record -r {revision} PP@1").stdout.ends_with("clean streak 1)\n")
    }
  })
}
