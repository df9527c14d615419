// The runs that `record` refuses, and the nearest ones that it accepts.
import random
import server/scenarios { CommandResult, read_file_bytes, run_command, write_file }
import ../main { expect_no_history, expect_untouched, refused, with_tool }
import ../samples { junit_of }

test "bad input records nothing" with scenarios {
  with_tool(() => {
    expect run_command("record -r a PP x") == refused(`"x": no such file or folder`)
    expect run_command("record -r a PP cut")
      == refused("cut isn't a JUnit XML report: line 2: the file ends before </testsuite>")
    expect run_command("record -r a none") == refused("the run has no tests")
    for options in ["PP", "-r a", "-r '' PP", "-r a --cap -1 PP", "-r a --clean-runs 0 PP"] {
      expect run_command("record {options}").exit_code == 2
    }

    expect_no_history()
  })
}

test "an empty report is accepted beside one that has tests" with scenarios {
  with_tool(() => {
    expect run_command("record -r a none PP").exit_code == 0
    expect run_command("record -r b none PF").exit_code == 1
  })
}

fn refused_revision(revision: Str) -> CommandResult {
  refused("the revision {revision} ends in .xml, like a report. Was the revision left out?")
}

test "a revision that's unset doesn't swallow the first report" with scenarios {
  with_tool(() => {
    write_file("fail.xml", junit_of("PF"))
    write_file("pass.xml", junit_of("PP"))
    expect run_command("record -r fail.xml pass.xml") == refused_revision("fail.xml")
    expect run_command("record -r fail.xml").exit_code == 2
    expect_no_history()
  })
}

test "no report that's named as XML is taken for a revision, however that's written"
    with scenarios {
  with_tool(() => {
    stem = each("fail", "", "out/TEST-a.b", "é a")
    option = each("-r ", "--revision=")
    write_file("pass.xml", junit_of("PP"))
    expect run_command("record -r a pass.xml").exit_code == 0
    expect_untouched(() => {
      for ending in [".xml", ".XML", ".Xml", ".xML"] {
        for (start, end) in [("", ""), (" ", "  "), ("\t", "\r\n")] {
          expect run_command("record {option}'{start}{stem}{ending}{end}' pass.xml")
            == refused_revision(stem + ending)
        }
      }
    })

    // Nothing else is refused, even if it names a file.
    for revision in ["{stem}xml", "{stem}.xml.1", "{stem}.xmlx", "{stem}.xml a", "PF"] {
      expect run_command("record {option}'{revision}' pass.xml").exit_code == 0
    }
  })
}

const unexplained = "the runner exited with 1, but its reports show no failure"

test "a runner that failed without showing a failure refuses the run" with scenarios {
  with_tool(() => {
    write_file(
      "pass.xml",
      """
        <testsuite name="cart" failures="0">
          <testcase name="adds"/>
          <testcase name="pays"><skipped/></testcase>
        </testsuite>
        """,
    )

    expect run_command("record -r b --runner-exit 1 pass.xml") == refused(unexplained)
    expect run_command("record -r b --runner-exit 1 none") == refused(unexplained)
    expect_no_history()

    expect run_command("record -r b --runner-exit 0 pass.xml").exit_code == 0
    expect_untouched(() => {
      expect run_command("record -r b --cap 1 --runner-exit 1 pass.xml") == refused(unexplained)
      for bad in ["256", "-1", "x", "''"] {
        expect run_command("record -r b --runner-exit {bad} PF").exit_code == 2
      }
    })
  })
}

table Shard | report: Str                                   | shows_failure: Bool {
  empty     | "<testsuites/>"                               | false
  pass      | "<testsuite><testcase name='a'/></testsuite>" | false
  skip      | "<testsuite><testcase name='b' status='skipped'/></testsuite>" | false
  failure   | "<testsuite><testcase name='a'><failure/></testcase></testsuite>" | true
  retry     | "<testsuite><testcase name='b'><flakyFailure/></testcase></testsuite>" | true
  cached    | "<testsuite timestamp='1'><testcase name='a' status='error'/></testsuite>" | true
  stray     | "<testsuite><error/></testsuite>"             | true
  counted   | "<testsuite failures='1'/>"                   | true
}

// One history is told the runner's code, and the other gets just the runs that have to be accepted.
test "the runner's code refuses just the runs that don't explain it, and changes no other" (
  seed: u64,
) with scenarios {
  with_tool(() => {
    for shard in Shard.all { write_file(shard.name, shard.report) }
    var rng = random.new(seed)
    for step in 0..24 {
      given = List.filled_by(1 + rng.below(3), _ => Shard.all[rng.below(Shard.all.size)])
      code = [0, 1, 255, rng.below(256)][rng.below(4)]
      names = given.map(shard => shard.name).join(" ")
      command = "record --evidence 1 --outage-failures {1 + rng.below(3)} -r {step / 6} {names}"
      result = run_command("{command} --history told --runner-exit {code}")
      if code == 0 or given.any(shard => shard.shows_failure) {
        expect result == run_command("{command} --history untold")
      } else {
        expect result == refused("the runner exited with {code}, but its reports show no failure")
      }

      expect read_file_bytes("told") == read_file_bytes("untold")
    }
  })
}

test "a run with several faults is refused for the first one that's checked" with scenarios {
  with_tool(() => {
    // PF isn't a history. Each command mends one fault of the one before.
    record = "record --history PF"
    expect run_command("{record} -r a.xml --runner-exit 1 none x") == refused_revision("a.xml")
    expect run_command("{record} -r a --runner-exit 1 none x")
      == refused(`"x": no such file or folder`)
    expect run_command("{record} -r a --runner-exit 1 none") == refused(unexplained)
    expect run_command("{record} -r a none") == refused("the run has no tests")
    expect run_command("{record} -r a PP")
      == refused("the history file wasn't written by this program")
  })
}
