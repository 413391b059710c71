// When the estimate is withheld, and what the report says then.
import server/scenarios { run_command }
import ../drawn { Drawn, Pupil }
import ../made_up { Row }
import ../main { case_file, expect_report, for_studies_ending, run_on, with_tool }
import ../plain { Ending }
import ../printed { Printed }

test "a withheld report gives its reason" with scenarios {
  (name, options) = each(
    ("all_joined", "-n prior -c lunch"),
    ("spreads_differ", "-n prior --min-pairs 6"),
    ("few_outcomes", "-n prior -c lunch --min-pairs 6 --unmatched"),
    ("blank_upsets_balance", "-n prior -c lunch --min-pairs 6"),
  )

  with_tool(() => expect_report(case_file("{name}.csv"), options, "{name}.txt", 1))
}

test "a withheld report exits with 1, and is the same whatever the outcomes are" with scenarios {
  rows = made_up.rows(1, 300, effect: 4.0)
  changed = rows.map(row => Row { ..row, outcome: "7" })
  arguments = "- -n prior -n absences -c lunch " + each("--max-gap 0", "--min-pairs 200")
  with_tool(() => {
    run = run_command(arguments, input: made_up.csv_of(rows))
    expect run.exit_code == 1 and run.stdout.contains("The effect estimate is withheld")
    expect run_command(arguments, input: made_up.csv_of(changed)) == run
  })
}

pub fn expect_plain_verdict(sample: Drawn, output: Printed) {
  couples = plain.couples_in(sample, output)
  expect output.section("The effect estimate is withheld") == plain.reason_lines(sample, couples)
  expect output.exit_code == if plain.ending_of(sample, couples) is :shown { 0 } else { 1 }

  // With no pairs, the plain reading also lists blanks that no child has.
  if couples.is_empty() { return }
  marked = output.section("Backgrounds")[2..].filter(row => not row.ends_with(" balanced"))
  expect marked.map(row => Text(row.cut_text("  ").0)) == plain.unbalanced(sample, couples)
}

test "the verdict and its reason agree with a plain reading of the pairs file" (seed: u32)
    with scenarios {
  sample = Drawn(seed)
  with_tool(() => expect_plain_verdict(sample, run_on(sample)))
}

test "each kind of verdict agrees with the plain reading" with scenarios {
  for_studies_ending(each(Ending.all), expect_plain_verdict)
}

pub fn with_other_outcomes(sample: Drawn) -> Drawn {
  pupils = sample.pupils.map(pupil => {
    Pupil { ..pupil, outcome: pupil.outcome.map(value => 1000.0 - value * value) }
  })

  Drawn { ..sample, pupils }
}

test "for each reason to withhold, new values for the outcomes change nothing" with scenarios {
  ending = each(Ending.all.filter(each => each != :shown))
  for_studies_ending(ending, (sample, output) => {
    expect output.exit_code == 1 and run_on(with_other_outcomes(sample)) == output
  })
}
