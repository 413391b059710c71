// Who is paired with whom, and why the other participants are unmatched.
import random
import server/scenarios { read_file, run_command }
import ../drawn { Drawn }
import ../main { case_file, club, expect_report, read_pairs, run_on, six_twins, with_tool }
import ../printed { Printed }
import ../standards { untightened }

test "two children aren't paired because both of their scores are blank" with scenarios {
  input = six_twins() + "p7,Oak,yes,,35\nn8,Oak,no,,86\n"
  with_tool(() => {
    expect_report(input, "-n prior --min-pairs 6", "two_blanks.txt", 0)
    expect_report(input, "-n prior --min-pairs 7", "two_blanks_withheld.txt", 1)
  })
}

test "a blank number is the first reason to be unmatched, and a blank category is none"
    with scenarios {
  options = "-n prior -n absences -c iep --pairs /dev/stdout"
  with_tool(() => expect_report(case_file("blank_cells.csv"), options, "blank_cells.txt", 1))
}

test "equally close children go by the hash, in either order of options and either unit"
    with scenarios {
  (name, options) = each(
    ("equally_close", "-n prior -c lunch -c sex"),
    ("equally_close_tenths", "-c sex -c lunch -n prior"),
  )

  with_tool(() => {
    input = case_file("{name}.csv")
    expect_report(input, "{options} --min-pairs 6 --pairs /dev/stdout", "{name}.txt", 0)
  })
}

test "the order of the options doesn't decide whether there's an estimate" with scenarios {
  input = club.utf8_lossy().lines()[..200].join("\n")
  with_tool(() => {
    first = run_command("- -n prior_score -c lunch -c grade --pairs first.csv", input: input)
    second = run_command("- -n prior_score -c grade -c lunch --pairs second.csv", input: input)
    expect first.exit_code == second.exit_code and read_file("first.csv") == read_file("second.csv")
  })
}

test "two categories that mirror each other are equally close" with scenarios {
  // The second half of the file is the first with v0 and v1 swapped in c0. So k946_0 and k946_25
  // are equally close to the twins k946_8 and k946_33, and the first of each by hash pair up.
  with_tool(() => {
    _ = run_command("- -c c0 -c c1 -c c2 --pairs pairs.csv", input: case_file("mirrored.csv"))
    listed = read_pairs("pairs.csv")
    expect listed.any(row => row.participant == "k946_33" and row.partner == "k946_0")
  })
}

test "children with one likelihood are close" with scenarios {
  input = case_file("one_likelihood.csv")
  with_tool(() => expect_report(input, "-n prior --pairs /dev/stdout", "one_likelihood.txt", 1))
}

// Each status in the pairs file, with the report's words for it.
const statuses: List<(Text, Text)> = [
  ("paired", "paired"),
  ("blank_number", "had a blank background number"),
  ("alone_at_school", "had no nonparticipant at their school"),
  ("no_close_match", "had no close nonparticipant left"),
  ("dropped", "lost their pair in tightening"),
]

pub fn expect_counts_agree(sample: Drawn, output: Printed) {
  listed = output.listed()
  joined = sample.pupils.filter(pupil => pupil.joined)
  expect listed.map(row => row.participant).sorted() == joined.map(pupil => pupil.id).sorted()
  expect output.report.contains("\nParticipants: {joined.size} of {sample.pupils.size} child")

  for (status, words) in statuses {
    expect output.count_of(words) == listed.count(row => row.status == status)
  }

  paired = output.count_of("paired")
  expect output.count_of("unmatched") == joined.size - paired
  sizes = output.round_sizes()
  expect sizes.last() == paired
  expect output.count_of("lost their pair in tightening") == sizes[0] - paired
}

pub fn expect_true_statuses(sample: Drawn, output: Printed) {
  loosest = run_on(Drawn { ..sample, standard: untightened(sample.standard) })

  var partners = Set<Text>()
  first_rows = loosest.listed()
  for at, row in output.listed() {
    first = first_rows[at]
    expect row.participant == first.participant
    expect row.school == sample.pupil(row.participant).school
    others = sample.pupils.filter(pupil => not pupil.joined and pupil.school == row.school)

    if sample.pupil(row.participant).lacks_a_number() {
      expect row.status == "blank_number" and row.partner == ""
    } else if row.partner != "" {
      expect row.status == "paired" and row.partner == first.partner
      expect not sample.pupil(row.partner).lacks_a_number()
      expect others.any(pupil => pupil.id == row.partner) and partners.add(row.partner)
    } else if first.partner != "" {
      expect row.status == "dropped"
    } else {
      expect row.status == if others.is_empty() { "alone_at_school" } else { "no_close_match" }
    }
  }
}

test "the report and the pairs file give each participant the same, true status" (seed: u32)
    with scenarios {
  sample = Drawn(seed)
  with_tool(() => {
    output = run_on(sample)
    expect_counts_agree(sample, output)
    expect_true_statuses(sample, output)
  })
}

test "the statuses are true with any share of blanks, in any number column" (seed: u32)
    with scenarios {
  var sample = Drawn(seed), rng = random.new(seed)
  share = [0.05, 0.3, 0.8, 1.0][rng.below(4)]
  for edit pupil in sample.pupils {
    if not pupil.numbers.is_empty() and rng.chance(share) {
      pupil.numbers[rng.below(pupil.numbers.size)] = none
    }
  }

  with_tool(() => {
    output = run_on(sample)
    expect_counts_agree(sample, output)
    expect_true_statuses(sample, output)
  })
}

test "the counts agree in studies that have every status at once" with scenarios {
  with_tool(() => {
    var studies = 0
    for seed in 0..150 {
      sample = Drawn(seed)
      output = run_on(sample)
      if statuses.any(((_, words)) => output.count_of(words) == 0) { continue }
      expect_counts_agree(sample, output)
      expect_true_statuses(sample, output)
      studies += 1
    }

    expect studies >= 5
  })
}
