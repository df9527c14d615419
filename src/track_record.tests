import ./samples { outcome_of }

// Reads "F1 P2" as a failure on revision 1, and then a pass on revision 2.
fn record_after(runs: Str, probation: Size = 3) -> TrackRecord {
  var record = TrackRecord()
  for run, word in runs.words().list() {
    revision = word[1..].to_int() else panic("expected a revision")
    _ = record.observe(outcome_of(word[0]), revision, run, Policy { clean_runs: 3, probation })
  }

  record
}

test "evidence is a revision with both a pass and a failure" {
  expect record_after("F1 F1 F2 F2 F3").flaked_on == []
  expect record_after("P1 F2 P3 F4 P5").flaked_on == []
  expect record_after("F1 S1").flaked_on == []
  expect record_after("F1 P1 F1 P1").flaked_on == [1]
  expect record_after("P1 F2 M3 P2 F1").flaked_on == [3, 2, 1]
}

test "a test is flaky from the run that completes its evidence" {
  expect record_after("F1 P1 F2").flaky_since is none
  expect record_after("F1 P1 F2 P2 M3").flaky_since == 3
}

test "only clean runs in a row release a test" {
  expect not record_after("M1 M2 P3 P4 P5").is_flaky()
  expect not record_after("M1 M2 P2 P2 P2").is_flaky()
  expect not record_after("M1 M2 P3 S4 P5 S6 P7").is_flaky()
  expect record_after("M1 M2 P3 S4 S5 P6").is_flaky()
  expect record_after("M1 M2 P3 P4 F5 P6 P7").is_flaky()
}

test "passes from before a test was found to be flaky don't release it" {
  expect record_after("M1 F2 P3 P4 P5 P2 P6 P7").is_flaky()
}

test "a released test needs new evidence" {
  expect record_after("M1 M2 P3 P4 P5 P1 P2").flaked_on == []
  expect not record_after("M1 M2 P3 P4 P5 M6", probation: 0).is_flaky()
  expect record_after("M1 M2 P3 P4 P5 M6 F2", probation: 0).is_flaky()
}

test "a strike is a failure on a new revision, and any pass clears them" {
  expect record_after("F1 F1 F2 S3 F4 F2").strikes == 3
  expect record_after("P1 F2 F1").strikes == 1
  expect record_after("P1 F2 F3 {each("P1", "P2", "P4", "M1", "M4")}").strikes == 0
  expect record_after("F1 P2 F1").strikes == 0

  // The release has cleared its first failure.
  expect record_after("F0 M1 M2 P3 P4 P5 F0").strikes == 1
}

const broken = "M1 M2 F3 F4 F5 F6 F7"

test "only a flaky test breaks, and at its fifth strike" {
  expect record_after("M1 M2 F3 F4 F5 F6 F6").is_flaky()
  expect record_after("M1 F3 F4 F5 F6 F7 F8").is_suspect()

  // In the second, the last failure is also the one that makes it flaky.
  record = record_after(each(broken, "M1 P2 F3 F4 F5 F6 F7 F2"))
  expect record.is_broken and not record.is_flaky() and not record.is_suspect()
}

test "a broken test gathers strikes and evidence until it passes" {
  record = record_after("P0 {broken} S8 F9 F0")
  expect record.is_broken and record.strikes == 6 and record.flaked_on == [1, 2, 0]
}

test "the pass that mends a broken test is a clean run or evidence" {
  clean = record_after("{broken} P8")
  expect clean.flaky_since == 7 and clean.clean_streak == 1 and clean.flaked_on == [1, 2]

  flaked = record_after("{broken} {each("P7", "M8")}")
  expect flaked.flaky_since == 7 and flaked.clean_streak == 0 and flaked.flaked_on.size == 3
}

const released = "M1 M2 P3 P4 P5"

test "probation counts the clean runs since a release or a failure" {
  expect record_after("M1 M2 P3 P4").probation is none
  expect record_after(released).probation == 0
  expect record_after("{released} P6 S7 P6").probation == 2
  expect record_after("{released} P6 P7 F8").probation == 0
  expect record_after("{released} P6 P7 F8 P9 P10").probation == 2
}

test "only a clean run ends probation" {
  expect record_after("{released} P6 P7 P8").probation is none
  expect record_after(released, probation: 0).probation is none

  var record = record_after("{released} P6")
  _ = record.observe(:failed, 7, 7, Policy { probation: 0 })
  expect record.probation == 0
}

test "any new evidence during probation is a relapse, and nothing else is" {
  relapsed = record_after("{released} {each("S6 M6", "F6 P6", "P6 F6", "P6 F1")}")
  expect relapsed.flaky_since == 6 and relapsed.relapses == 1 and relapsed.probation is none

  failing = record_after("{released} F6 F6 F7 F8 F9 F10 F11")
  expect failing.is_trusted() and failing.relapses == 0 and failing.probation == 0

  expect record_after("{released} P6 P7 P8 M9").is_suspect()
}

test "each relapse doubles the streak, up to eight times, until a probation is completed" {
  var runs: Text = released
  for earlier, needed in [6, 12, 24, 24] {
    runs += " M0" + " P9".repeat(needed - 1)
    expect record_after(runs).is_flaky()
    runs += " P9"
    expect record_after(runs).probation == 0 and record_after(runs).relapses == earlier + 1
  }

  expect record_after("{runs} P9 P9").relapses == 4
  expect record_after("{runs} P9 P9 P9").relapses == 0
}

test "a relapse can break a test, which keeps its relapses when it passes" {
  runs = "{released} F6 F7 F8 F9 F10 F5"
  expect record_after(runs).is_broken

  mended = record_after("{runs} P11 P12 P13")
  expect mended.is_flaky() and mended.relapses == 1
}

test "marking a test as flaky keeps its evidence and strikes" {
  var record = record_after("M1 F2 F3")
  record.mark_flaky(9)
  expect record.flaky_since == 9 and record.flaked_on == [1] and record.strikes == 2
}

test "marking a test as flaky ends its probation, and neither adds a relapse nor clears one" {
  var record = record_after("{released} M6 P7 P7 P7 P7 P7 P7 P8")
  expect record.probation == 1 and record.relapses == 1
  record.mark_flaky(20)
  expect record.probation is none and record.relapses == 1 and record.clean_streak == 0

  // Nor is new evidence a relapse now.
  expect record.observe(:mixed, 9, 21, Policy {}) is none and record.flaky_since == 20
}
