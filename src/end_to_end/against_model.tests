// Long series of random commands, compared with the model in model.tests.
import random
import server/scenarios { run_command }
import ../main { expect_untouched, with_tool, write_reports }
import ../model { Model, model_options }
import ../samples { shards }

fn expect_run_to_match(edit model: Model, revision: Int, reports: [Text]) {
  (exit_code, relapsed, released) = model.record(revision, reports)
  result = run_command("record {model_options} -r {revision} {reports.join(" ")}")
  expect result.exit_code == exit_code
  (rest, listed) = result.stdout.cut_text("Earned their way back:")
  expect (listed else "").words().list().join(" ") == released.join(" ")
  expect (rest.cut_text("Relapsed:").1 else "").words().list().join(" ") == relapsed.join(" ")
}

// t0 never passes. The others pass often enough to be released.
fn random_report(edit rng: random.Rng) -> Text {
  var letters = ""
  for choices in ["FSSS", "PPPPFMS", "PPPFMS", "PPFMS"] {
    letters.push_char(Char(choices[rng.below(choices.size)]))
  }

  letters
}

test "a long series of runs matches the model" (seed: u64) with scenarios {
  with_tool(() => {
    var rng = random.new(seed), model = Model()
    for step in 0..40 {
      revision = step / 5 + rng.below(3)
      reports = List.filled_by(1 + rng.below(4) / 3, _ => random_report(edit rng))
      write_reports(reports)

      for _ in 0..=rng.below(5) / 4 { expect_run_to_match(edit model, revision, reports) }

      status = run_command("status").stdout
      expect status == model.status() and not status.contains("t0")
    }
  })
}

// Each test is healthy, flaky or broken for a spell, which lets it relapse and come back.
fn expect_spells_to_match_model(seed: u64, quarantines_by_hand: Bool) {
  with_tool(() => {
    spells = ["PPPPPPPS", "PPPPPPPS", "PMMF", "FFFS"]
    var rng = random.new(seed), model = Model(), spell_of = [2, 2, 2]
    for step in 0..50 {
      var report = ""
      for edit spell in spell_of {
        if rng.below(4) == 0 { spell = rng.below(spells.size) }
        report.push_char(Char(spells[spell][rng.below(spells[spell].size)]))
      }

      write_reports([report])
      expect_run_to_match(edit model, if rng.below(5) == 0 { rng.below(step + 1) } else { step }, [
        report,
      ])
      if rng.below(20) == 0 {
        at = rng.below(3)
        expect run_command("forget t{at}").exit_code == model.forget(at)
      }

      while quarantines_by_hand and rng.below(4) == 0 {
        at = rng.below(4)
        result = run_command("quarantine t{at}")
        expect (result.exit_code, result.stdout) == model.quarantine(at)
      }

      expect run_command("status").stdout == model.status()
    }
  })
}

test "a series in which tests get better and worse, and some are forgotten, matches the model" (
  seed: u64,
) with scenarios {
  expect_spells_to_match_model(seed, quarantines_by_hand: false)
}

test "a series in which tests are also quarantined by hand matches the model" (seed: u64)
    with scenarios {
  expect_spells_to_match_model(seed, quarantines_by_hand: true)
}

// Draws commands from these reports, and gives each one twice.
fn expect_mix_to_match_model(choices: [Str], seed: u64) {
  with_tool(() => {
    write_reports(choices)
    var rng = random.new(seed), model = Model()
    for step in 0..18 {
      revision = step / 3
      reports: List<Text> =
        List.filled_by(1 + rng.below(3), _ => "{choices[rng.below(choices.size)]}")
      command = "record {model_options} -r {revision}"
      first = run_command("{command} {reports.join(" ")}")
      expect first.exit_code == model.record(revision, reports).0

      expect_untouched(() => {
        again = run_command("{command} {reports.reversed().join(" ")}")
        expect again.exit_code == first.exit_code
          and again.stdout.lines()[0] == first.stdout.lines()[0]
      })

      if rng.below(6) == 0 {
        at = rng.below(5)
        expect run_command("forget t{at}").exit_code == model.forget(at)
      }

      expect run_command("status").stdout == model.status()
    }
  })
}

test "commands that mix new and repeated reports match the model, and repeat their verdicts" (
  seed: u64,
) with scenarios {
  expect_mix_to_match_model(shards, seed)
}

test "commands with and without timestamps match the model, and repeat their verdicts" (seed: u64)
    with scenarios {
  expect_mix_to_match_model(
    ["FFF@1", "FFF@2", "SSSPP@1", "PPP@1", "PPP", "MMMPP@1", "MMMPP@2", "SFSPF"],
    seed,
  )
}
