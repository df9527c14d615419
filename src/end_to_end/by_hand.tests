// The commands that change the history without a run: `quarantine` and `forget`.
import server/scenarios { CommandResult, read_file, run_command, write_file }
import ../main { expect_no_history, expect_untouched, printed, refused, with_tool, write_reports }
import ../samples { cart_of, junit_of }

test "tests that are quarantined by hand queue, wait and earn their way back" with scenarios {
  with_tool(() => {
    for letters in ["PPM", "PFP", "PPP"] {
      write_file(letters, cart_of(letters, ["adds", "pays", "totals"]))
    }

    record = "record --cap 2 --evidence 1 --clean-runs 2"
    expect run_command("{record} -r a1 PPM") == printed(0, """
      PASSED: 2 passed, 1 failed, 0 skipped

      Failed in quarantine:
        cart > totals

      Quarantine (1 of 2):
        cart > totals  (flaked on 1 revision, clean streak 0)
      """)

    expect run_command("quarantine 'cart > pays'") == printed(0, "Quarantined: cart > pays")
    expect run_command("quarantine 'cart > adds'") == printed(0, "Waiting for a place: cart > adds")
    expect run_command("quarantine 'cart > ships'") == refused("no test is named cart > ships")
    expect run_command("{record} -r b2 PFP") == printed(0, """
      PASSED: 2 passed, 1 failed, 0 skipped

      Failed in quarantine:
        cart > pays

      Quarantine (2 of 2):
        cart > totals  (flaked on 1 revision, clean streak 1)
        cart > pays  (flaked on 0 revisions, clean streak 0)

      Flaky, but waiting for a place in quarantine:
        cart > adds  (flaked on 0 revisions, clean streak 1)
      """)

    expect run_command("{record} -r c3 PPP") == printed(0, """
      PASSED: 3 passed, 0 failed, 0 skipped

      Quarantine (1 of 2):
        cart > pays  (flaked on 0 revisions, clean streak 1)

      Earned their way back:
        cart > adds
        cart > totals
      """)

    expect run_command("quarantine 'cart > adds'") == printed(0, "Quarantined: cart > adds")
    expect run_command("status") == printed(0, """
      3 tests, 3 runs, 0 outages

      Quarantine (2 of 2):
        cart > pays  (flaked on 0 revisions, clean streak 1)
        cart > adds  (flaked on 0 revisions, clean streak 0)

      On probation:
        cart > totals  (0 clean runs, 0 relapses)
      """)
  })
}

test "naming a flaky test says where it stands by the last cap, and changes nothing"
    with scenarios {
  with_tool(() => {
    expect run_command("record -r a --history kept --evidence 1 PM").exit_code == 0
    for (cap, line) in [(1, "Quarantined: t1"), (0, "Waiting for a place: t1")] {
      expect run_command("record -r b --history kept --cap {cap} PP").exit_code == 0
      expect_untouched(() => {
        expect run_command("quarantine t1 --history kept") == printed(0, line)
      }, history: "kept")
    }
  })
}

test "a test that can't be quarantined by hand leaves the history untouched" with scenarios {
  with_tool(() => {
    expect run_command("quarantine t0") == refused(`".flaky-history": no such file or folder`)
    expect_no_history()
    expect run_command("quarantine t0 --history PF")
      == refused("the history file wasn't written by this program")
    expect read_file("PF") == junit_of("PF")

    for letters in ["FMP", "FFP"] {
      write_reports([letters])
      _ = run_command("record -r {letters} --evidence 1 --broken-after 1 {letters}")
    }

    expect_untouched(() => {
      expect run_command("quarantine t0")
        == refused("t0 has no pass on record, so it can't be called flaky")
      expect run_command("quarantine t1")
        == refused("t1 is broken, so it can't be quarantined until it passes")
      for names in ["", "t3", "t2 t2"] { expect run_command("quarantine {names}").exit_code == 2 }
    })
  })
}

test "forgetting a test gives its place to the next one" with scenarios {
  with_tool(() => {
    expect run_command("forget t0") == refused(`".flaky-history": no such file or folder`)
    expect run_command("record -r a --cap 1 --evidence 1 PF FP").exit_code == 1
    expect run_command("forget t0") == CommandResult {}
    expect run_command("forget t0") == refused("no test is named t0")
    expect run_command("status") == printed(0, """
      1 test, 1 run, 0 outages

      Quarantine (1 of 1):
        t1  (flaked on 1 revision, clean streak 0)
      """)
  })
}
