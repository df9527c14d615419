// Runs in which nearly everything fails.
import random
import server/scenarios { run_command }
import ../main { expect_untouched, printed, with_tool, write_reports }
import ../model { model_options }
import ../samples { shards }

test "an outage has its own verdict and thresholds" with scenarios {
  with_tool(() => {
    expect run_command("record -r a FFF") == printed(3, """
      OUTAGE: 0 passed, 3 failed, 0 skipped
      Nearly everything failed. An outage counts neither for nor against any test.

      Failed outside quarantine:
        t0
        t1
        t2

      Quarantine is empty.
      """)

    expect run_command("record -r b --outage-failures 4 FFF").exit_code == 1
    expect run_command("record -r c --outage-failures 1 --outage-percent 50 PF").exit_code == 3
  })
}

test "an outage says so when its new reports were counted" with scenarios {
  with_tool(() => {
    write_reports(["SSSM"])
    expect run_command("record -r a FFF").exit_code == 3
    result = run_command("record -r a --evidence 1 FFF SSSM")
    expect result.exit_code == 3 and result.stdout.contains("Failed in quarantine:\n  t3\n")
    expect result.stdout.lines()[1]
      == "Nearly everything failed, but not in the new reports alone, so those were counted."
  })
}

test "an outage says so when it's only in the new reports" with scenarios {
  with_tool(() => {
    write_reports(["SSSPPP"])
    expect run_command("record -r a SSSPPP").exit_code == 0
    expect run_command("record -r a SSSPPP FFF").stdout.lines()[..2] == [
      "OUTAGE: 3 passed, 3 failed, 0 skipped",
      "Nearly everything failed in the reports that were new when this run was recorded. "
        + "An outage counts neither for nor against any test.",
    ]
  })
}

test "an outage beside a repeated report is still one when it's repeated" with scenarios {
  with_tool(() => {
    write_reports(["MMMP", "SSSPPP"])
    expect run_command("record -r a --evidence 1 MMMP").exit_code == 0
    expect run_command("record -r b SSSPPP").exit_code == 0
    expect run_command("record -r b SSSPPP FFF").exit_code == 3

    // Only half of these tests fail, and all of those are in quarantine.
    expect_untouched(() => {
      for reports in ["SSSPPP FFF", "FFF SSSPPP", "FFF SSSPPP FFF"] {
        expect run_command("record -r b {reports}").exit_code == 3
      }

      expect run_command("record -r b SSSPPP").exit_code == 0
    })

    expect run_command("record -r b SSSPPP PP").exit_code == 0
  })
}

test "a shard of an outage counts for nothing when it comes back from a cache" with scenarios {
  with_tool(() => {
    write_reports(["M@1", "SFF@1"])
    expect run_command("record -r a --evidence 1 M@1 SFF@1").exit_code == 3
    for revision in ["a", "b"] {
      expect run_command("record -r {revision} --evidence 1 M@1 PP").exit_code == 1
    }

    expect run_command("status") == printed(0, "2 tests, 3 runs, 1 outage\n\nQuarantine is empty.")
  })
}

// What `status` lists, without its count of runs.
fn listed_tests() -> Text { run_command("status").stdout.lines()[1..].join("\n") }

test "whatever mix of new and repeated reports is an outage, what's said of it is true" (seed: u64)
    with scenarios {
  with_tool(() => {
    write_reports(shards)
    _ = run_command("record {model_options} -r first PP")
    var rng = random.new(seed)
    for step in 0..18 {
      reports = List.filled_by(1 + rng.below(3), _ => "{shards[rng.below(shards.size)]}")
      before = listed_tests()
      result = run_command("record {model_options} -r {step / 3} {reports.join(" ")}")
      if result.exit_code != 3 { continue }

      lines = result.stdout.lines()
      [passed, failed, _] = lines[0].words().filter_map(word => word.to_int()) else {
        panic("expected three counts")
      }

      expect failed * 4 >= (passed + failed) * 3 or lines[1].contains("reports that were new")
      expect listed_tests() == before or lines[1].ends_with("so those were counted.")
    }
  })
}
