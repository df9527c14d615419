// Runs in which nearly everything fails.
import random
import server/scenarios { CommandResult, run_command, write_file }
import ../main { expect_no_history, expect_untouched, printed, refused, with_tool, write_reports }
import ../model { model_options }
import ../samples { cart_of, shards }

test "an outage has its own verdict and thresholds" with scenarios {
  with_tool(() => {
    expect run_command("record -r a FFF") == printed(3, """
      OUTAGE: 0 passed, 3 failed, 0 skipped
      Nearly everything failed. An outage counts neither for nor against any test.

      Failed outside quarantine:
        t0
        t1
        t2

      Quarantine is empty.
      """)

    expect run_command("record -r b --outage-failures 4 FFF").exit_code == 1
    expect run_command("record -r c --outage-failures 1 --outage-percent 50 PF").exit_code == 3
  })
}

test "an outage says so when its new reports were counted" with scenarios {
  with_tool(() => {
    write_reports(["SSSM"])
    expect run_command("record -r a FFF").exit_code == 3
    result = run_command("record -r a --evidence 1 FFF SSSM")
    expect result.exit_code == 3 and result.stdout.contains("Failed in quarantine:\n  t3\n")
    expect result.stdout.lines()[1]
      == "Nearly everything failed, but not in the new reports alone, so those were counted."
  })
}

test "an outage says so when it's only in the new reports" with scenarios {
  with_tool(() => {
    write_reports(["SSSPPP"])
    expect run_command("record -r a SSSPPP").exit_code == 0
    expect run_command("record -r a SSSPPP FFF").stdout.lines()[..2] == [
      "OUTAGE: 3 passed, 3 failed, 0 skipped",
      "Nearly everything failed in the reports that were new when this run was recorded. "
        + "An outage counts neither for nor against any test.",
    ]
  })
}

test "an outage beside a repeated report is still one when it's repeated" with scenarios {
  with_tool(() => {
    write_reports(["MMMP", "SSSPPP"])
    expect run_command("record -r a --evidence 1 MMMP").exit_code == 0
    expect run_command("record -r b SSSPPP").exit_code == 0
    expect run_command("record -r b SSSPPP FFF").exit_code == 3

    // Only half of these tests fail, and all of those are in quarantine.
    expect_untouched(() => {
      for reports in ["SSSPPP FFF", "FFF SSSPPP", "FFF SSSPPP FFF"] {
        expect run_command("record -r b {reports}").exit_code == 3
      }

      expect run_command("record -r b SSSPPP").exit_code == 0
    })

    expect run_command("record -r b SSSPPP PP").exit_code == 0
  })
}

test "a shard of an outage counts for nothing when it comes back from a cache" with scenarios {
  with_tool(() => {
    write_reports(["M@1", "SFF@1"])
    expect run_command("record -r a --evidence 1 M@1 SFF@1").exit_code == 3
    for revision in ["a", "b"] {
      expect run_command("record -r {revision} --evidence 1 M@1 PP").exit_code == 1
    }

    expect run_command("status") == printed(0, "2 tests, 3 runs, 1 outage\n\nQuarantine is empty.")
  })
}

// What `status` lists, without its count of runs.
fn listed_tests() -> Text { run_command("status").stdout.lines()[1..].join("\n") }

test "whatever mix of new and repeated reports is an outage, what's said of it is true" (seed: u64)
    with scenarios {
  with_tool(() => {
    write_reports(shards)
    _ = run_command("record {model_options} -r first PP")
    var rng = random.new(seed)
    for step in 0..18 {
      reports = List.filled_by(1 + rng.below(3), _ => "{shards[rng.below(shards.size)]}")
      before = listed_tests()
      result = run_command("record {model_options} -r {step / 3} {reports.join(" ")}")
      if result.exit_code != 3 { continue }

      lines = result.stdout.lines()
      [passed, failed, _] = lines[0].words().filter_map(word => word.to_int()) else {
        panic("expected three counts")
      }

      expect failed * 4 >= (passed + failed) * 3 or lines[1].contains("reports that were new")
      expect listed_tests() == before or lines[1].ends_with("so those were counted.")
    }
  })
}

const pays_waits = """
  Failed in quarantine:
    cart > adds

  Quarantine (1 of 1):
    cart > adds  (flaked on 1 revision, clean streak 0)

  Flaky, but waiting for a place in quarantine:
    cart > pays  (flaked on 1 revision, clean streak 0)
  """

test "of the three kinds of outage, only one that needs its repeats is learned from"
    with scenarios {
  with_tool(() => {
    write_file("cart.xml", cart_of("MMFPP"))
    write_file("mail.xml", "<testsuite name='mail' errors='1'><testcase name='sends'/></testsuite>")
    write_file(
      "down.xml",
      """
        <testsuite name="db">
          <testcase name="opens"><failure/></testcase>
          <testcase name="reads"><failure/></testcase>
          <testcase name="writes"><flakyFailure/></testcase>
        </testsuite>
        """,
    )

    write_file("down2.xml", cart_of("FFF", ["adds", "pays", "taxes"]))
    write_file(
      "search.xml",
      "<testsuite name='search'><testcase name='finds'><flakyFailure/></testcase></testsuite>",
    )

    record = "record --history kept --cap 1 --evidence 1"
    expect run_command("{record} -r a cart.xml mail.xml") == printed(1, """
      FAILED: 3 passed, 4 failed, 0 skipped

      Failed outside quarantine:
        cart > pays
        cart > ships
        mail > (failure outside any test)

      {pays_waits}
      """)

    ignored = "An outage counts neither for nor against any test."
    expect run_command("{record} -r a cart.xml mail.xml down.xml") == printed(3, """
      OUTAGE: 3 passed, 7 failed, 0 skipped
      Nearly everything failed in the reports that were new when this run was recorded. {ignored}
      Not counted again: 2 reports that had already been read.

      Failed outside quarantine:
        cart > pays
        cart > ships
        db > opens
        db > reads
        db > writes
        mail > (failure outside any test)

      {pays_waits}
      """)

    expect run_command("{record} -r b down2.xml") == printed(3, """
      OUTAGE: 0 passed, 3 failed, 0 skipped
      Nearly everything failed. {ignored}

      Failed outside quarantine:
        cart > pays
        cart > taxes

      {pays_waits}
      """)

    expect run_command("{record} -r b down2.xml search.xml") == printed(3, """
      OUTAGE: 0 passed, 4 failed, 0 skipped
      Nearly everything failed, but not in the new reports alone, so those were counted.
      Not counted again: 1 report that had already been read.

      Failed outside quarantine:
        cart > pays
        cart > taxes
        search > finds

      {pays_waits}
        search > finds  (flaked on 1 revision, clean streak 0)
      """)

    expect run_command("{record} -r c none") == refused("the run has no tests")
    expect run_command("quarantine --history kept 'cart > ships'")
      == refused("cart > ships has no pass on record, so it can't be called flaky")
    expect run_command("forget --history kept 'cart > adds'") == CommandResult {}
    expect run_command("status --history kept") == printed(0, """
      7 tests, 4 runs, 2 outages

      Quarantine (1 of 1):
        cart > pays  (flaked on 1 revision, clean streak 0)

      Flaky, but waiting for a place in quarantine:
        search > finds  (flaked on 1 revision, clean streak 0)
      """)

    expect_no_history()
  })
}
