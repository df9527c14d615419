// How runs make a test flaky, release it, put it on probation and break it.
import server/scenarios { run_command, write_file }
import ../main { printed, refused, with_tool }
import ../samples { cart_of }

test "a flaky test is quarantined, and earns its way back" with scenarios {
  with_tool(() => {
    expect run_command("record -r a PF") == printed(1, """
      FAILED: 1 passed, 1 failed, 0 skipped

      Failed outside quarantine:
        t1

      Quarantine is empty.
      """)

    expect run_command("record -r a PP").exit_code == 0
    expect run_command("record -r b PP").exit_code == 0
    expect run_command("record -r b PF") == printed(0, """
      PASSED: 1 passed, 1 failed, 0 skipped

      Failed in quarantine:
        t1

      Quarantine (1 of 10):
        t1  (flaked on 2 revisions, clean streak 0)
      """)

    for run in 1..10 {
      expect run_command("record -r {run} PP").stdout.ends_with("clean streak {run})\n")
      expect run_command("record -r {run} PS").stdout.ends_with("clean streak {run})\n")
    }

    expect run_command("record -r c PP") == printed(0, """
      PASSED: 2 passed, 0 failed, 0 skipped

      Quarantine is empty.

      Earned their way back:
        t1
      """)
  })
}

test "a revision is its whole text, without the spaces around it" with scenarios {
  with_tool(() => {
    expect run_command("record --evidence 1 -r 0a1b2c3d4 PP").exit_code == 0
    expect run_command("record --evidence 1 -r 0a1b2c3 PF").exit_code == 1
    expect run_command("record --evidence 1 -r ' 0a1b2c3d4 ' PF").exit_code == 0
  })
}

test "a full quarantine excuses no more tests" with scenarios {
  with_tool(() => {
    expect run_command("record -r a --cap 1 --evidence 1 PF FP") == printed(1, """
      FAILED: 0 passed, 2 failed, 0 skipped

      Failed outside quarantine:
        t1

      Failed in quarantine:
        t0

      Quarantine (1 of 1):
        t0  (flaked on 1 revision, clean streak 0)

      Flaky, but waiting for a place in quarantine:
        t1  (flaked on 1 revision, clean streak 0)
      """)
  })
}

test "a released test is on probation for 100 clean runs, and isn't excused" with scenarios {
  with_tool(() => {
    expect run_command("record -r a --evidence 1 PM").exit_code == 0
    expect run_command("record -r b --clean-runs 1 PP").exit_code == 0
    expect run_command("record -r c PF").exit_code == 1
    for revision in 1..100 { _ = run_command("record -r {revision} PP") }
    expect run_command("status").stdout
      .ends_with("\nOn probation:\n  t1  (99 clean runs, 0 relapses)\n")

    for bad in ["-1", "x"] {
      expect run_command("record -r d --probation {bad} PP").exit_code == 2
    }

    expect run_command("record -r d PP").exit_code == 0
    expect run_command("status").stdout.ends_with("Quarantine is empty.\n")
  })
}

test "a relapse is announced once, and its streak goes by the last --clean-runs" with scenarios {
  with_tool(() => {
    expect run_command("record -r a --evidence 1 PM").exit_code == 0
    expect run_command("record -r b --clean-runs 1 PP").exit_code == 0
    expect run_command("record -r b PF") == printed(0, """
      PASSED: 1 passed, 1 failed, 0 skipped

      Failed in quarantine:
        t1

      Quarantine (1 of 10):
        t1  (flaked on 1 revision, clean streak 0 of 20, 1 relapse)

      Relapsed:
        t1
      """)

    // The first is a repeat, and the second an outage.
    for (run, goal) in [
      ("3 PF", "6"),
      ("4 FFF", "8"),
      ("{Int.max_value()} PS", "18446744073709551614"),
    ] {
      ending = "clean streak 0 of {goal}, 1 relapse)\n"
      expect run_command("record -r b --clean-runs {run}").stdout.ends_with(ending)
      expect run_command("status").stdout.ends_with(ending)
    }
  })
}

test "a flaky test that fails on five revisions in a row is no longer excused" with scenarios {
  with_tool(() => {
    for revision in ["a", "b"] { _ = run_command("record -r {revision} PM") }
    for revision in 1..5 { expect run_command("record -r {revision} PF").exit_code == 0 }
    expect run_command("record -r 5 PF") == printed(1, """
      FAILED: 1 passed, 1 failed, 0 skipped

      Failed outside quarantine:
        t1

      Quarantine is empty.

      Broken, so no longer excused:
        t1  (failed on 5 revisions in a row)
      """)

    // The report that was once excused isn't now.
    expect run_command("record -r 1 PF").exit_code == 1
    expect run_command("record -r 6 --broken-after {each("0", "-1", "x")} PP").exit_code == 2
  })
}

test "status shows the history" with scenarios {
  with_tool(() => {
    expect run_command("status") == refused(`".flaky-history": no such file or folder`)
    for run in ["a PM", "b PF FP", "c FFF"] { _ = run_command("record --cap 4 -r {run}") }
    expect run_command("status") == printed(0, """
      2 tests, 3 runs, 1 outage

      Quarantine (1 of 4):
        t1  (flaked on 2 revisions, clean streak 0)

      Under suspicion:
        t0  (flaked on 1 revision, clean streak 0)
      """)
  })
}

test "flaky tests break, relapse and go on probation around one place" with scenarios {
  with_tool(() => {
    for letters in ["MMMMP", "FPPSP", "FMPSP", "FPFFP", "MPPMP", "SPPFM"] {
      write_file(letters, cart_of(letters))
    }

    record = "record --cap 1 --clean-runs 1 --probation 2 --broken-after 2"
    expect run_command("{record} -r a --evidence 1 MMMMP") == printed(1, """
      FAILED: 1 passed, 4 failed, 0 skipped

      Failed outside quarantine:
        cart > pays
        cart > ships
        cart > taxes

      Failed in quarantine:
        cart > adds

      Quarantine (1 of 1):
        cart > adds  (flaked on 1 revision, clean streak 0)

      Flaky, but waiting for a place in quarantine:
        cart > pays  (flaked on 1 revision, clean streak 0)
        cart > ships  (flaked on 1 revision, clean streak 0)
        cart > taxes  (flaked on 1 revision, clean streak 0)
      """)

    expect run_command("{record} -r b FPPSP") == printed(0, """
      PASSED: 3 passed, 1 failed, 1 skipped

      Failed in quarantine:
        cart > adds

      Quarantine (1 of 1):
        cart > adds  (flaked on 1 revision, clean streak 0)

      Flaky, but waiting for a place in quarantine:
        cart > taxes  (flaked on 1 revision, clean streak 0)

      Earned their way back:
        cart > pays
        cart > ships
      """)

    expect run_command("{record} -r b FMPSP") == printed(1, """
      FAILED: 2 passed, 2 failed, 1 skipped

      Failed outside quarantine:
        cart > pays

      Failed in quarantine:
        cart > adds

      Quarantine (1 of 1):
        cart > adds  (flaked on 1 revision, clean streak 0)

      Flaky, but waiting for a place in quarantine:
        cart > taxes  (flaked on 1 revision, clean streak 0)
        cart > pays  (flaked on 1 revision, clean streak 0 of 2, 1 relapse)

      Relapsed:
        cart > pays
      """)

    expect run_command("{record} -r c FPFFP") == printed(1, """
      FAILED: 2 passed, 3 failed, 0 skipped

      Failed outside quarantine:
        cart > adds
        cart > ships

      Failed in quarantine:
        cart > taxes

      Quarantine (1 of 1):
        cart > taxes  (flaked on 1 revision, clean streak 0)

      Flaky, but waiting for a place in quarantine:
        cart > pays  (flaked on 1 revision, clean streak 1 of 2, 1 relapse)

      Broken, so no longer excused:
        cart > adds  (failed on 2 revisions in a row)
      """)

    expect run_command("status") == printed(0, """
      5 tests, 4 runs, 0 outages

      Quarantine (1 of 1):
        cart > taxes  (flaked on 1 revision, clean streak 0)

      Flaky, but waiting for a place in quarantine:
        cart > pays  (flaked on 1 revision, clean streak 1 of 2, 1 relapse)

      Broken, so no longer excused:
        cart > adds  (failed on 2 revisions in a row)

      On probation:
        cart > ships  (0 clean runs, 0 relapses)
      """)

    expect run_command("{record} -r d MPPMP") == printed(1, """
      FAILED: 3 passed, 2 failed, 0 skipped

      Failed outside quarantine:
        cart > adds

      Failed in quarantine:
        cart > taxes

      Quarantine (1 of 1):
        cart > taxes  (flaked on 2 revisions, clean streak 0)

      Flaky, but waiting for a place in quarantine:
        cart > adds  (flaked on 2 revisions, clean streak 0)

      Earned their way back:
        cart > pays
      """)

    expect run_command("{record} -r e SPPFM") == printed(1, """
      FAILED: 2 passed, 2 failed, 1 skipped

      Failed outside quarantine:
        cart > views

      Failed in quarantine:
        cart > taxes

      Quarantine (1 of 1):
        cart > taxes  (flaked on 2 revisions, clean streak 0)

      Flaky, but waiting for a place in quarantine:
        cart > adds  (flaked on 2 revisions, clean streak 0)
      """)

    expect run_command("status") == printed(0, """
      5 tests, 6 runs, 0 outages

      Quarantine (1 of 1):
        cart > taxes  (flaked on 2 revisions, clean streak 0)

      Flaky, but waiting for a place in quarantine:
        cart > adds  (flaked on 2 revisions, clean streak 0)

      Under suspicion:
        cart > views  (flaked on 1 revision, clean streak 0)

      On probation:
        cart > pays  (1 clean run, 1 relapse)
      """)
  })
}
