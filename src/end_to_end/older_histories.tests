// Histories that earlier versions of the program saved still open, and mean the same.
import server/scenarios { run_command, write_file }
import ../main { expect_untouched, printed, with_tool, write_reports }
import ../samples { cart_of, saved_history }

// A version that ignored timestamps saved this, after these runs of the reports that `junit_of`
// writes. The last two runs were outages.
const early_runs = ["a PM@1", "a PP", "a SSSPPP@1", "b SSSPPP@1", "b SSSPPP@1 FFF@1", "c FFF@2"]
const early_history = """
  666c616b7920686973746f72790a429a28c087bf19cf57296c009449de34e909f7661ffd101db057dd96d31f77bc72c6
  394a4aa31faa30752d3d1082561f8ae188ce6b6ae3921f58bcc962bf7bad261fc9b7c2da5d8080170a61eb0258bcc962
  bf7bad268ae188ce6b6ae3926a427430853c111f4d287bea95dfff815681a102c090f8bb0000e0408156816002427431
  853c111f4d287bea95dfff815681a102c090f8bb0000e04100815681a102c090f8bb000001427433853c111f4d287bea
  95dfff815681a102c090f8bb0001e0408156816002427434853c111f4d287bea95dfff815681a102c090f8bb0001e040
  8156816002427435853c111f4d287bea95dfff815681a102c090f8bb0001e040815681600262416141620206
  """

fn with_early_history(scene: fn()) {
  with_tool(() => {
    write_reports(["PM@1", "SSSPPP@1", "FFF@1", "FFF@2"])
    write_file(".flaky-history", saved_history(early_history))
    scene()
  })
}

test "what an earlier version read is still a repeat on its revision, with the same verdict"
    with scenarios {
  with_early_history(() => {
    expect run_command("record -r new PP").exit_code == 0
    expect_untouched(() => {
      expect early_runs.map(run => run_command("record -r {run}").exit_code) == [1, 0, 0, 0, 3, 3]
    })
  })
}

test "a timestamped report that an earlier version counted doesn't count again" with scenarios {
  with_early_history(() => {
    for revision in ["b", "c", "d", "e"] {
      before = run_command("status")
      expect run_command("record -r {revision} PM@1").exit_code == 1
      expect run_command("record -r {revision} FFF@1").exit_code == 3
      expect run_command("status") == before

      // One with no timestamp is new here.
      expect not run_command("record -r {revision} PP").stdout.contains("Not counted again")
    }
  })
}

// The version before probation saved this. Both tests were flaky. Then t0 failed on the revisions 1
// to 6, and t1 passed on them, which released it.
const history_without_strikes = """
  666c616b7920686973746f72790a7b0afe1c88bf19cf57296c3b8a009449de34e909f7671f639ab3e232aca3b81f3bc5
  f789c8057cf91f7dde80d59aff019c1f7f040844f51bd3341f5f4360d9064290761f37d83b4b65663a7a1f6cb79dd4d3
  ef851a0a600764427430853c111f4d287bea95dfff815681a102c090f8bb0000014100815681a102c090f8bb00060042
  7431853c111f4d287bea95dfff815681a102c090f8bb0006e04081568160066741614131413241334134413541360007
  """

test "an existing history keeps its quarantine, and starts with no strikes or probation"
    with scenarios {
  with_tool(() => {
    write_file(".flaky-history", saved_history(history_without_strikes))
    write_reports(["FS"])
    expect run_command("status") == printed(0, """
      2 tests, 7 runs, 0 outages

      Quarantine (1 of 10):
        t0  (flaked on 1 revision, clean streak 0)
      """)

    // Its failure on revision 6 is still on record, so the first of these is no strike.
    for revision in 6..=10 { expect run_command("record -r {revision} FS").exit_code == 0 }
    expect run_command("record -r 11 FP").exit_code == 1
    expect run_command("record -r 11 PM").exit_code == 1
  })
}

// The version before `quarantine` saved this. Its first run found t2 to be flaky, and its second
// t1.
const history_without_turns = """
  666c616b7920686973746f72790a2ba9b97a89bf19cf57296c3b8a00948eaa49de34e909f7621fb872382d64c288251f
  afe937d071eeddd00a600266427430893c11fb351b4c1f4d24550368287bea95dfff815681a102c090f8bb00010000e0
  00e0408156816002427431893c11fb351b4c1f4d24550368287bea95dfff815681a102c090f8bb000100000200e04101
  815681a102c090f8bb010100427432893c11fb351b4c1f4d24550368287bea95dfff815681a102c090f8bb0001000001
  00e04100815681a102c090f8bb0000010a62416141620002
  """

test "an existing history keeps its order, ahead of a test that's quarantined by hand"
    with scenarios {
  with_tool(() => {
    write_file(".flaky-history", saved_history(history_without_turns))
    expect run_command("quarantine t0") == printed(0, "Quarantined: t0")
    expect run_command("status") == printed(0, """
      3 tests, 2 runs, 0 outages

      Quarantine (3 of 10):
        t2  (flaked on 1 revision, clean streak 1)
        t1  (flaked on 1 revision, clean streak 0)
        t0  (flaked on 0 revisions, clean streak 0)
      """)
  })
}

// A version that took any revision saved this. cart > pays passed and failed on "fail.xml".
const history_with_xml_revision = """
  666c616b7920686973746f72790abb6606b68abf19cf57296c3b8a00948eaa71cf49de34e909f7621fb78c3db1b8bd03
  d41f20e8d1354bdf05fc0a6001624b63617274203e2070617973893c11fb351b4c1f4d24550368287bea95dfff815681
  a102c090f8bb00000000e000e04100815681a102c090f8bb0000000a0061486661696c2e786d6c0002
  """

test "a history with a revision that ends in .xml still opens, and keeps its evidence"
    with scenarios {
  with_tool(() => {
    write_file(".flaky-history", saved_history(history_with_xml_revision))
    write_file("retry", cart_of("M", ["pays"]))
    expect run_command("record -r a retry").exit_code == 0
    expect run_command("status") == printed(0, """
      1 test, 3 runs, 0 outages

      Quarantine (1 of 10):
        cart > pays  (flaked on 2 revisions, clean streak 0)
      """)
  })
}
