// The estimate and its hidden bias.
import server/scenarios { CommandResult, run_command, write_file }
import ../drawn { Drawn }
import ../main { club, club_columns, club_report, run_on, with_tool }
import ../plain { Couple }
import ../printed { Printed }

test "the example's report" with scenarios {
  with_tool(() => {
    write_file("club.csv", club)
    expect run_command("club.csv {club_columns}")
      == CommandResult { stdout: club_report.utf8_lossy() }
  })
}

// Whether a line has just these numbers, to two places or more.
pub fn shows(line: Str, expected: [F64]) -> Bool {
  found = printed.numbers_in(line)
  found.size == expected.size
    and every at, number in found { (number - expected[at]).abs() <= 0.005001 }
}

pub fn expect_plain_outcome(sample: Drawn, output: Printed) {
  couples = plain.couples_in(sample, output)
  lines = output.section("Outcome")
  expect lines.is_empty() == (plain.ending_of(sample, couples) is not :shown)
  if lines.is_empty() { return }

  complete = plain.with_outcomes(couples)
  expect_estimate_from(complete, sample, lines)
  expect lines[3].starts_with("It leaves out {couples.size - complete.size} pair")
    == (complete.size < couples.size)
}

pub fn expect_estimate_from(complete: [Couple], sample: Drawn, lines: [Text]) {
  expect shows(lines[0], [
    plain.average_outcome(complete.map(each => each.participant)),
    plain.average_outcome(complete.map(each => each.partner)),
  ])

  differences = plain.differences(complete)
  center = plain.average(differences)
  margin = 1.959964 * (plain.variance(differences) / (F64(complete.size) - 3.841459)).sqrt()
  expect shows(lines[1], [center, center - margin, center + margin])

  joined = sample.pupils.filter(pupil => pupil.joined)
  others = sample.pupils.filter(pupil => not pupil.joined)
  expect lines[2] == "This speaks for {complete.size} of the {joined.size} participants."
  expect shows(lines[lines.size - 1], [
    plain.average_outcome(joined) - plain.average_outcome(others),
  ])
}

test "the outcome's numbers come from the listed pairs that have both outcomes" (seed: u32)
    with scenarios {
  sample = Drawn(seed)
  with_tool(() => expect_plain_outcome(sample, run_on(sample)))
}

pub fn expect_hidden_bias(differences: [F64], doubt: Str, erase: Str) {
  if plain.is_beyond_chance(differences, 1.0) {
    [gamma] = printed.numbers_in(doubt)[..] else panic("the line has a gamma")
    expect doubt.starts_with("The difference could be chance with a gamma of")
    expect plain.is_beyond_chance(differences, gamma)
    expect not plain.is_beyond_chance(differences, gamma + 0.01)
  } else {
    expect doubt == "The difference could be chance even with no hidden bias."
  }

  // Drawn outcomes are in quarters, so these sums are exact.
  gains = differences.sum(each => max(each, 0.0))
  losses = differences.sum(each => max(-each, 0.0))
  if gains != losses and min(gains, losses) == 0.0 {
    expect erase.starts_with("No pair goes the other way")
  } else {
    hundredths = if gains == losses {
      100.0
    } else {
      100.0 * max(gains, losses) / min(gains, losses)
    }

    expect erase
      == "A gamma of {(hundredths.floor() / 100.0).to_fixed(2)} could account for all of it."
  }
}

test "a difference always comes with its own hidden bias" (seed: u32) with scenarios {
  sample = Drawn(seed)
  with_tool(() => {
    output = run_on(sample)
    lines = output.section("Hidden bias")
    expect output.report.contains("Difference") == not lines.is_empty()
    expect (output.exit_code == 0) == not lines.is_empty()
    if lines.is_empty() { return }
    expect_hidden_bias(plain.differences(plain.couples_in(sample, output)), lines[1], lines[2])
  })
}
