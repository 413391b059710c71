// Tightening with --aim.
import random
import server/scenarios { read_file }
import ../drawn { Drawn }
import ../main {
  case_file, expect_report, read_pairs, run_on, small_club, small_club_with_blanks, small_options,
  with_tool,
}
import ../matching
import ../plain { Couple }
import ../plain_aim { Target }
import ../printed { Printed }
import ./estimate { expect_estimate_from, expect_hidden_bias, expect_plain_outcome, shows }
import ./pairing { expect_counts_agree, expect_true_statuses }
import ./withholding { expect_plain_verdict }

test "--aim rescues a study that dropping the farthest pairs loses" with scenarios {
  with_tool(() => {
    small = small_club.utf8_lossy()
    expect_report(small, small_options, "small_unaimed.txt", 1)
    expect_report(small, "{small_options} --aim --pairs pairs.csv", "small.txt", 0)
    dropped = read_pairs("pairs.csv").filter(row => row.status == "dropped")
    expect dropped.map(row => row.participant) == ["p1", "p10"]
  })
}

test "--aim tightens again after blank outcomes, and writes the same pairs" with scenarios {
  small = small_club.utf8_lossy()
  blanks = small_club_with_blanks()
  with_tool(() => {
    expect_report(small, "{small_options} --aim --pairs pairs.csv", "small.txt", 0)
    expect_report(blanks, "{small_options} --aim --pairs blanks.csv", "small_blanks.txt", 0)
    expect read_file("blanks.csv") == read_file("pairs.csv")
    expect_report(blanks, "-n prior -c lunch --min-pairs 8 --aim", "small_blanks_withheld.txt", 1)
  })
}

test "--aim goes for spreads and ranks, and for the first of equal gaps" with scenarios {
  options = "--min-pairs 6 --max-gap 0.25 --aim"
  with_tool(() => {
    expect_report(case_file("skewed.csv"), "-n prior -c lunch {options}", "skewed.txt", 0)
    expect_report(case_file("spread.csv"), "-n prior -c lunch {options}", "spread.txt", 0)
    expect_report(case_file("tied.csv"), "-n prior -c sex -c lunch {options}", "tied.txt", 0)
  })
}

test "--aim drops two of 103 pairs at a time, but leaves --min-pairs" with scenarios {
  with_tool(() => {
    expect_report(case_file("many.csv"), "-n prior --min-pairs 96 --max-gap 0 --aim", "many.txt", 1)
  })
}

// What a study put to the test. `restored_balance` is none unless a second tightening dropped
// pairs.
data Tried { targets: List<Target>, restored_balance: Bool? }

fn expect_plain_aim(sample: Drawn) -> Tried {
  output = run_on(sample)
  expect_counts_agree(sample, output)
  expect_true_statuses(sample, output)

  loosest = matching.first_round(sample.study().roster).map(ids => Couple(sample, ids.0, ids.1))
  first = plain_aim.tighten(sample, loosest)
  expect output.round_sizes("Aimed tightening,") == first.round_sizes
  expect plain.couples_in(sample, output).map(each => each.participant.id).sorted()
    == first.couples.map(each => each.participant.id).sorted()

  complete = plain.with_outcomes(first.couples)
  second = plain_aim.tighten(sample, complete)
  if plain.ending_of(sample, first.couples) is :out_of_balance or second.targets.is_empty() {
    expect not output.report.contains("again") and not output.report.contains("restore")
    expect_plain_verdict(sample, output)
    expect_plain_outcome(sample, output)
    return Tried { targets: first.targets, restored_balance: none }
  }

  expect output.round_sizes("Aimed tightening again,") == second.round_sizes
  unbalanced = plain.unbalanced(sample, second.couples)
  if unbalanced.is_empty() {
    lines = output.section("Outcome")
    expect output.exit_code == 0
    expect_estimate_from(second.couples, sample, lines)
    expect shows(lines[3], [
      F64(first.couples.size - complete.size),
      F64(complete.size - second.couples.size),
    ])
    bias = output.section("Hidden bias")
    expect_hidden_bias(plain.differences(second.couples), bias[1], bias[2])
  } else {
    reason: Text =
      "Too few pairs with both outcomes are left to tighten, and these are still out of balance:"
    expect output.exit_code == 1 and output.section("Outcome").is_empty()
    expect output.section("The effect estimate is withheld") == [reason] + unbalanced
  }

  Tried { targets: first.targets + second.targets, restored_balance: unbalanced.is_empty() }
}

test "--aim agrees with a plain reading of its steps" (seed: u32) with scenarios {
  with_tool(() => { _ = expect_plain_aim(drawn.aimed(seed)) })
}

test "--aim agrees with the plain reading on each test, and each way of tightening again"
    with scenarios {
  set_time_limit(120s)
  with_tool(() => {
    tried = List.filled_by(600, seed => expect_plain_aim(drawn.aimed(seed)))
    for target in Target.all { expect tried.any(each => each.targets.has(target)) }
    for restored in [true, false] {
      expect tried.count(each => each.restored_balance == restored) >= 5
    }
  })
}

test "--aim agrees with the plain reading when each round drops several pairs" with scenarios {
  sample = drawn.aimed(each(0..12), size_limit: 900)
  with_tool(() => { _ = expect_plain_aim(sample) })
}

// The report up to the estimate or the reason for withholding it.
fn choice_of_pairs(output: Printed) -> Text { output.report.cut_text("\nOutcome\n").0 }

test "with --aim, outcomes' values choose no pairs, and blanks change only the estimate's" (
  seed: u32,
) with scenarios {
  sample = drawn.aimed(seed)
  var rng = random.new(seed), revalued = copy sample, reblanked = copy sample
  for edit pupil in revalued.pupils { pupil.outcome = pupil.outcome.map(_ => F64(rng.below(100))) }
  for edit pupil in reblanked.pupils {
    pupil.outcome = if rng.chance(0.2) { none } else { 1.0 }
  }

  with_tool(() => {
    output = run_on(sample)
    expect choice_of_pairs(run_on(revalued)) == choice_of_pairs(output)
    other = run_on(reblanked)
    expect other.pairs_file == output.pairs_file
    expect other.report.split_text("\n\n").list()[..3]
      == output.report.split_text("\n\n").list()[..3]
  })
}
