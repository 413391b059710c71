// These tests run the real main on a simulated machine.
import random
import tasks
import server/scenarios {
  CommandResult, check_all_or_nothing, read_file, read_file_bytes, run_command, write_file,
}
import ./drawn { Drawn, Pupil }
import ./made_up { Row }
import ./plain { Couple, Ending }
import ./printed { Printed }

pub const club: [u8] = embed "../examples/club.csv"

pub const club_report: [u8] = embed "../examples/club.txt"

pub const club_columns = "-n prior_score -n absences -c grade -c lunch"

pub const small_club: [u8] = embed "../examples/small_club.csv"

pub const small_options = "-n prior -c lunch --min-pairs 6"

pub const tiny = "id,school,joined,prior,outcome\na,Oak,yes,1,5\nb,Oak,no,1,3\n"

// Studies, and the reports that the owner expects of them.
const cases = embed "../test/cases/"

pub fn case_file(name: Str) -> Text {
  (_, contents) = cases.first_where(each => each.0 == name) else panic("the case has that file")
  contents.utf8_lossy()
}

// Six participants who each have a twin, and one more nonparticipant.
pub fn six_twins() -> Text { case_file("six_twins.csv") }

pub fn small_club_with_blanks() -> Text {
  small_club.utf8_lossy()
    .replace("p4,Oak,yes,61.3,free,61", "p4,Oak,yes,61.3,free,")
    .replace("n28,Oak,no,57.8,free,54", "n28,Oak,no,57.8,free,")
}

pub fn with_tool(scene: fn()) {
  scenarios.run(main, autostart: false, files: [("tiny.csv", tiny)], scene)
}

pub fn refusal(message: Str) -> CommandResult {
  CommandResult { exit_code: 2, stderr: "pairup: {message}\n" }
}

pub fn expect_report(input: Str, options: Str, report_name: Str, exit_code: Int) {
  expect run_command("- {options}", input: input)
    == CommandResult { exit_code, stdout: case_file(report_name) }
}

pub fn run_on(sample: Drawn, flags: Str = "") -> Printed {
  run = run_command("- {sample.options()} --pairs pairs.csv {flags}".trim(), input: sample.file())
  expect run.stderr == ""
  pairs_file = read_file("pairs.csv") else panic("the file was written")
  Printed { exit_code: run.exit_code, report: run.stdout, pairs_file }
}

// Calls `check` on the first five drawn studies that should end this way.
pub fn for_studies_ending(ending: Ending, check: fn(Drawn, Printed)) {
  with_tool(() => {
    var studies = 0
    for seed in 0..200 {
      sample = Drawn(seed)
      output = run_on(sample)
      if plain.ending_of(sample, plain.couples_in(sample, output)) != ending { continue }
      check(sample, output)
      studies += 1
      if studies == 5 { break }
    }

    expect studies == 5
  })
}

test "the example's report" with scenarios {
  with_tool(() => {
    write_file("club.csv", club)
    expect run_command("club.csv {club_columns}")
      == CommandResult { stdout: club_report.utf8_lossy() }
  })
}

test "a withheld report exits with 1, and is the same whatever the outcomes are" with scenarios {
  rows = made_up.rows(1, 300, effect: 4.0)
  changed = rows.map(row => Row { ..row, outcome: "7" })
  arguments = "- -n prior -n absences -c lunch " + each("--max-gap 0", "--min-pairs 200")
  with_tool(() => {
    run = run_command(arguments, input: made_up.csv_of(rows))
    expect run.exit_code == 1 and run.stdout.contains("The effect estimate is withheld")
    expect run_command(arguments, input: made_up.csv_of(changed)) == run
  })
}

test "two children aren't paired because both of their scores are blank" with scenarios {
  input = six_twins() + "p7,Oak,yes,,35\nn8,Oak,no,,86\n"
  with_tool(() => {
    expect_report(input, "-n prior --min-pairs 6", "two_blanks.txt", 0)
    expect_report(input, "-n prior --min-pairs 7", "two_blanks_withheld.txt", 1)
  })
}

test "a blank number is the first reason to be unmatched, and a blank category is none"
    with scenarios {
  options = "-n prior -n absences -c iep --pairs /dev/stdout"
  with_tool(() => expect_report(case_file("blank_cells.csv"), options, "blank_cells.txt", 1))
}

// Each status in the pairs file, with the report's words for it.
const statuses: List<(Text, Text)> = [
  ("paired", "paired"),
  ("blank_number", "had a blank background number"),
  ("alone_at_school", "had no nonparticipant at their school"),
  ("no_close_match", "had no close nonparticipant left"),
  ("dropped", "lost their pair in tightening"),
]

pub fn expect_counts_agree(sample: Drawn, output: Printed) {
  listed = output.listed()
  joined = sample.pupils.filter(pupil => pupil.joined)
  expect listed.map(row => row.participant).sorted() == joined.map(pupil => pupil.id).sorted()
  expect output.report.contains("\nParticipants: {joined.size} of {sample.pupils.size} child")

  for (status, words) in statuses {
    expect output.count_of(words) == listed.count(row => row.status == status)
  }

  paired = output.count_of("paired")
  expect output.count_of("unmatched") == joined.size - paired
  sizes = output.round_sizes()
  expect sizes.last() == paired
  expect output.count_of("lost their pair in tightening") == sizes[0] - paired
}

pub fn expect_true_statuses(sample: Drawn, output: Printed) {
  // With no pair to spare, nothing is tightened, so this run lists the first round's pairs.
  loosest = run_on(Drawn { ..sample, standard: Standard { ..sample.standard, min_pairs: 999 } })

  var partners = Set<Text>()
  first_rows = loosest.listed()
  for at, row in output.listed() {
    first = first_rows[at]
    expect row.participant == first.participant
    expect row.school == sample.pupil(row.participant).school
    others = sample.pupils.filter(pupil => not pupil.joined and pupil.school == row.school)

    if sample.pupil(row.participant).lacks_a_number() {
      expect row.status == "blank_number" and row.partner == ""
    } else if row.partner != "" {
      expect row.status == "paired" and row.partner == first.partner
      expect not sample.pupil(row.partner).lacks_a_number()
      expect others.any(pupil => pupil.id == row.partner) and partners.add(row.partner)
    } else if first.partner != "" {
      expect row.status == "dropped"
    } else {
      expect row.status == if others.is_empty() { "alone_at_school" } else { "no_close_match" }
    }
  }
}

test "the report and the pairs file give each participant the same, true status" (seed: u32)
    with scenarios {
  sample = Drawn(seed)
  with_tool(() => {
    output = run_on(sample)
    expect_counts_agree(sample, output)
    expect_true_statuses(sample, output)
  })
}

test "the statuses are true with any share of blanks, in any number column" (seed: u32)
    with scenarios {
  var sample = Drawn(seed), rng = random.new(seed)
  share = [0.05, 0.3, 0.8, 1.0][rng.below(4)]
  for edit pupil in sample.pupils {
    if not pupil.numbers.is_empty() and rng.chance(share) {
      pupil.numbers[rng.below(pupil.numbers.size)] = none
    }
  }

  with_tool(() => {
    output = run_on(sample)
    expect_counts_agree(sample, output)
    expect_true_statuses(sample, output)
  })
}

test "the counts agree in studies that have every status at once" with scenarios {
  with_tool(() => {
    var studies = 0
    for seed in 0..150 {
      sample = Drawn(seed)
      output = run_on(sample)
      if statuses.any(((_, words)) => output.count_of(words) == 0) { continue }
      expect_counts_agree(sample, output)
      expect_true_statuses(sample, output)
      studies += 1
    }

    expect studies >= 5
  })
}

pub fn expect_plain_verdict(sample: Drawn, output: Printed) {
  couples = plain.couples_in(sample, output)
  expect output.section("The effect estimate is withheld") == plain.reason_lines(sample, couples)
  expect output.exit_code == if plain.ending_of(sample, couples) is :shown { 0 } else { 1 }

  // With no pairs, the plain reading also lists blanks that no child has.
  if couples.is_empty() { return }
  marked = output.section("Backgrounds")[2..].filter(row => not row.ends_with(" balanced"))
  expect marked.map(row => Text(row.cut_text("  ").0)) == plain.unbalanced(sample, couples)
}

test "the verdict and its reason agree with a plain reading of the pairs file" (seed: u32)
    with scenarios {
  sample = Drawn(seed)
  with_tool(() => expect_plain_verdict(sample, run_on(sample)))
}

test "each kind of verdict agrees with the plain reading" with scenarios {
  for_studies_ending(each(Ending.all), expect_plain_verdict)
}

// Whether a line has just these numbers, to two places or more.
pub fn shows(line: Str, expected: [F64]) -> Bool {
  found = printed.numbers_in(line)
  found.size == expected.size
    and every at, number in found { (number - expected[at]).abs() <= 0.005001 }
}

pub fn expect_plain_outcome(sample: Drawn, output: Printed) {
  couples = plain.couples_in(sample, output)
  lines = output.section("Outcome")
  expect lines.is_empty() == (plain.ending_of(sample, couples) is not :shown)
  if lines.is_empty() { return }

  complete = plain.with_outcomes(couples)
  expect_estimate_from(complete, sample, lines)
  expect lines[3].starts_with("It leaves out {couples.size - complete.size} pair")
    == (complete.size < couples.size)
}

pub fn expect_estimate_from(complete: [Couple], sample: Drawn, lines: [Text]) {
  expect shows(lines[0], [
    plain.average_outcome(complete.map(each => each.participant)),
    plain.average_outcome(complete.map(each => each.partner)),
  ])

  differences = plain.differences(complete)
  center = plain.average(differences)
  margin = 1.959964 * (plain.variance(differences) / (F64(complete.size) - 3.841459)).sqrt()
  expect shows(lines[1], [center, center - margin, center + margin])

  joined = sample.pupils.filter(pupil => pupil.joined)
  others = sample.pupils.filter(pupil => not pupil.joined)
  expect lines[2] == "This speaks for {complete.size} of the {joined.size} participants."
  expect shows(lines[lines.size - 1], [
    plain.average_outcome(joined) - plain.average_outcome(others),
  ])
}

test "the outcome's numbers come from the listed pairs that have both outcomes" (seed: u32)
    with scenarios {
  sample = Drawn(seed)
  with_tool(() => expect_plain_outcome(sample, run_on(sample)))
}

test "for each reason to withhold, new values for the outcomes change nothing" with scenarios {
  ending = each(Ending.all.filter(each => each != :shown))
  for_studies_ending(ending, (sample, output) => {
    expect output.exit_code == 1 and run_on(with_other_outcomes(sample)) == output
  })
}

pub fn expect_hidden_bias(differences: [F64], doubt: Str, erase: Str) {
  if plain.is_beyond_chance(differences, 1.0) {
    [gamma] = printed.numbers_in(doubt)[..] else panic("the line has a gamma")
    expect doubt.starts_with("The difference could be chance with a gamma of")
    expect plain.is_beyond_chance(differences, gamma)
    expect not plain.is_beyond_chance(differences, gamma + 0.01)
  } else {
    expect doubt == "The difference could be chance even with no hidden bias."
  }

  // Drawn outcomes are in quarters, so these sums are exact.
  gains = differences.sum(each => max(each, 0.0))
  losses = differences.sum(each => max(-each, 0.0))
  if gains != losses and min(gains, losses) == 0.0 {
    expect erase.starts_with("No pair goes the other way")
  } else {
    hundredths = if gains == losses {
      100.0
    } else {
      100.0 * max(gains, losses) / min(gains, losses)
    }

    expect erase
      == "A gamma of {(hundredths.floor() / 100.0).to_fixed(2)} could account for all of it."
  }
}

test "a difference always comes with its own hidden bias" (seed: u32) with scenarios {
  sample = Drawn(seed)
  with_tool(() => {
    output = run_on(sample)
    lines = output.section("Hidden bias")
    expect output.report.contains("Difference") == not lines.is_empty()
    expect (output.exit_code == 0) == not lines.is_empty()
    if lines.is_empty() { return }
    expect_hidden_bias(plain.differences(plain.couples_in(sample, output)), lines[1], lines[2])
  })
}

pub fn with_other_outcomes(sample: Drawn) -> Drawn {
  pupils = sample.pupils.map(pupil => {
    Pupil { ..pupil, outcome: pupil.outcome.map(value => 1000.0 - value * value) }
  })

  Drawn { ..sample, pupils }
}

test "equally close children go by the hash, in either order of options and either unit"
    with scenarios {
  (name, options) = each(
    ("equally_close", "-n prior -c lunch -c sex"),
    ("equally_close_tenths", "-c sex -c lunch -n prior"),
  )

  with_tool(() => {
    input = case_file("{name}.csv")
    expect_report(input, "{options} --min-pairs 6 --pairs /dev/stdout", "{name}.txt", 0)
  })
}

test "the order of the options doesn't decide whether there's an estimate" with scenarios {
  input = club.utf8_lossy().lines()[..200].join("\n")
  with_tool(() => {
    first = run_command("- -n prior_score -c lunch -c grade --pairs first.csv", input: input)
    second = run_command("- -n prior_score -c grade -c lunch --pairs second.csv", input: input)
    expect first.exit_code == second.exit_code and read_file("first.csv") == read_file("second.csv")
  })
}

test "children with one likelihood are close" with scenarios {
  input = case_file("one_likelihood.csv")
  with_tool(() => expect_report(input, "-n prior --pairs /dev/stdout", "one_likelihood.txt", 1))
}

test "two categories that mirror each other are equally close" with scenarios {
  // The second half of the file is the first with v0 and v1 swapped in c0. So k946_0 and k946_25
  // are equally close to the twins k946_8 and k946_33, and the first of each by hash pair up.
  with_tool(() => {
    run = run_command("- -c c0 -c c1 -c c2 --pairs pairs.csv", input: case_file("mirrored.csv"))
    pairs_file = read_file("pairs.csv") else panic("the file was written")
    listed = Printed { exit_code: run.exit_code, report: run.stdout, pairs_file }.listed()
    expect listed.any(row => row.participant == "k946_33" and row.partner == "k946_0")
  })
}

test "a withheld report gives its reason" with scenarios {
  (name, options) = each(
    ("all_joined", "-n prior -c lunch"),
    ("spreads_differ", "-n prior --min-pairs 6"),
    ("few_outcomes", "-n prior -c lunch --min-pairs 6 --unmatched"),
    ("blank_upsets_balance", "-n prior -c lunch --min-pairs 6"),
  )

  with_tool(() => expect_report(case_file("{name}.csv"), options, "{name}.txt", 1))
}
