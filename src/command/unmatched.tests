// The section that --unmatched adds.
import server/scenarios { run_command }
import ../drawn { Drawn }
import ../main {
  case_file, expect_report, for_studies_ending, run_on, six_twins, small_club_with_blanks,
  small_options, with_tool,
}
import ../plain { Ending }
import ../plain_contrast
import ../printed { Printed }
import ./withholding { with_other_outcomes }

test "--unmatched adds its section after Backgrounds, and before a second table of rounds"
    with scenarios {
  with_tool(() => {
    expect_report(case_file("unmatched.csv"), small_options, "unmatched_unasked.txt", 0)
    expect_report(case_file("unmatched.csv"), "{small_options} --unmatched", "unmatched.txt", 0)
    aimed = "{small_options} --aim --unmatched"
    expect_report(small_club_with_blanks(), aimed, "small_blanks_unmatched.txt", 0)
  })
}

test "--unmatched allows for an empty group, blank cells and small numbers" with scenarios {
  options = "-n prior --min-pairs 6 --max-gap 0.25 --unmatched"
  with_tool(() => {
    expect_report(case_file("all_paired.csv"), "{options} -c lunch", "all_paired.txt", 0)
    expect_report(case_file("spring.csv"), "{options} -c lunch --outcome spring", "spring.txt", 0)
    expect_report(case_file("fractions.csv"), options, "fractions.txt", 0)
  })
}

// Returns the output with --unmatched.
fn expect_plain_contrast(sample: Drawn) -> Printed {
  output = run_on(sample, "--unmatched")
  plain_contrast.expect_table(sample, output)

  var sections = output.report.split_text("\n\n").map(section => Text(section))
  expect sections.remove(3).starts_with(plain_contrast.title)
  expect Printed { ..output, report: sections.join("\n\n") } == run_on(sample)
  output
}

test "--unmatched agrees with a plain reading of the pairs file, and changes nothing else" (
  seed: u32,
  is_aimed: Bool,
) with scenarios {
  sample = if is_aimed { drawn.aimed(seed) } else { Drawn(seed) }
  with_tool(() => { _ = expect_plain_contrast(sample) })
}

test "--unmatched agrees with the plain reading in the smallest studies" with scenarios {
  with_tool(() => {
    for seed in 0..100 { _ = expect_plain_contrast(Drawn(seed, size_limit: 8)) }
  })
}

test "--unmatched gives both averages the places of the larger, in any unit" with scenarios {
  unit = each(-0.001, 0.01, 0.1, 1000.0)
  var sample = drawn.aimed(each(0..10))
  for edit pupil in sample.pupils {
    pupil.numbers = pupil.numbers.map(cell => cell.map(value => (value * unit).round_to(6)))
    pupil.outcome = pupil.outcome.map(value => (value * unit).round_to(6))
  }

  with_tool(() => { _ = expect_plain_contrast(sample) })
}

test "--unmatched shows the backgrounds but no outcome, if the estimate is withheld"
    with scenarios {
  input = six_twins() + "p7,Elm,yes,30,35\n"
  with_tool(() => expect_report(input, "-n prior --unmatched", "unmatched_withheld.txt", 1))
}

test "for each reason to withhold, --unmatched shows nothing of the outcomes' values"
    with scenarios {
  for_studies_ending(each(Ending.all.filter(each => each != :shown)), (sample, _) => {
    expect run_on(with_other_outcomes(sample), "--unmatched") == expect_plain_contrast(sample)
  })
}

test "--unmatched shows nothing of the outcomes' values if tightening again fails" with scenarios {
  options = "- -n prior -c lunch --min-pairs 8 --aim --unmatched"
  blanks = small_club_with_blanks()
  with_tool(() => {
    run = run_command(options, input: blanks)
    expect run.exit_code == 1 and run.stdout.contains("Aimed tightening again")
    expect run_command(options, input: blanks.replace(",62\n", ",99\n")) == run
  })
}
