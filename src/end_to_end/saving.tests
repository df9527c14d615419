// The history stays whole through crashes, lost output and commands that run at the same time.
import server/scenarios {
  check_all_or_nothing, check_concurrent, read_file, run_command, start_command,
}
import ../main { refused, with_tool }
import ../samples { junit_of }

test "a file that isn't a history is left alone" with scenarios {
  with_tool(() => {
    expect run_command("record -r a --history PF PP")
      == refused("the history file wasn't written by this program")
    expect read_file("PF") == junit_of("PF")
  })
}

test "a verdict that can't be printed doesn't pass the build" with scenarios {
  with_tool(() => {
    process = start_command("record -r a PP")
    process.close_output()
    expect process.wait_for_exit(1m) == 2
  })
}

table Concurrent | arguments: Str {
  record_pass    | "record -r b PP"
  record_failure | "record -r b PF"
  quarantine_t0  | "quarantine t0"
  quarantine_t1  | "quarantine t1"
  status         | "status"
}

test "two commands at once act as if one ran after the other" (
  first: Concurrent,
  second: Concurrent,
) with scenarios {
  with_tool(() => {
    expect run_command("record -r a PM").exit_code == 1
    check_concurrent(first.arguments, second.arguments)
  })
}

test "whatever fails, a run is recorded once or not at all" with scenarios {
  with_tool(() => {
    expect run_command("record -r a PM").exit_code == 1
    check_all_or_nothing("record -r b PM")
  })
}

test "whatever fails, a test is quarantined by hand or the history is as it was" with scenarios {
  with_tool(() => {
    expect run_command("record -r a PP").exit_code == 0
    check_all_or_nothing("quarantine t1")
  })
}
