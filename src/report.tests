import ./made_up
import ./printed
import ./standards { fewest_pairs }

fn matching_report(rows: Str) -> Text {
  roster = study.parse(made_up.header + rows, made_up.columns).roster
  of_matching(roster, matching.match_children(roster, fewest_pairs), fewest_pairs)
}

test "the report has the rounds, every participant and every measure" {
  rows = """
    a,Oak,yes,50,2,free,
    b,Oak,no,50,2,free,
    c,Oak,yes,60,4,paid,
    d,Oak,no,60,4,paid,
    e,Oak,yes,20,,free,
    f,Elm,yes,50,3,free,
    """

  expect matching_report(rows) == """
    Tightening, until no gap is over 0.10 standard deviations (SD), with at least 6 pairs
      round  pairs  out of balance  widest gap
          1      2               0

    Participants: 4 of 6 children
      2  paired
      2  unmatched
           1 had a blank background number
           1 had no nonparticipant at their school

    Backgrounds
                            all     all     gap  paired  paired    gap
                         joined  others   in SD  joined  others  in SD
      prior               45.00   55.00  -0.894   55.00   55.00  0.000  balanced
      absences             3.00    3.00   0.000    3.00    3.00  0.000  balanced
      absences is blank   25.0%    0.0%   0.816    0.0%    0.0%  0.000  balanced
      lunch = free        75.0%   50.0%   0.535   50.0%   50.0%  0.000  balanced
      lunch = paid        25.0%   50.0%  -0.535   50.0%   50.0%  0.000  balanced

    """
}

test "a number whose averages look close only because of a stray value is marked" {
  rows = List.filled_by(12, at => {
    prior = if at < 2 { 9999 } else { 40 + 20 * (at % 2) }
    "c{at},s{at / 2},{at % 2 == 0},{prior},1,free,\n"
  })

  expect matching_report(rows.join("")).contains("1699.83  1716.50  -0.004  RANKS DIFFER\n")
}

test "a file with no rows has no values" { expect matching_report("").count("NO VALUES") == 2 }

test "a cell can't put control characters or lines of its own in the report" {
  text = matching_report("a,Oak,yes,1,1,\"\u{1b}[2J\nEffect\",\n")
  expect not text.contains("\u{1b}") and not text.contains("\nEffect")
}

// The last paragraphs of the report, for pairs that each have a school to themselves. Each row has
// the participant's cells from the lunch on, and then the nonparticipant's.
fn finding_for(pairs: [(Str, Str)], standard: Standard = fewest_pairs) -> Text {
  var rows: Text = made_up.header
  for at, (participant, other) in pairs {
    rows += "p{at},s{at},yes,{at},1,{participant}\nn{at},s{at},no,{at},1,{other}\n"
  }

  input = study.parse(rows, made_up.columns)
  finding(input.roster, analysis.analyze(input, standard), standard)
}

test "each reason for withholding the estimate is given" {
  title = "The effect estimate is withheld\n"
  twins = List.filled(5, ("free,1", "free,0"))
  expect finding_for(twins) == title + "  There are too few pairs: 5, and 6 are needed.\n"
  expect finding_for(twins + [("free,", "free,0")])
    == title + "  Too few pairs have both outcomes: 5, and 6 are needed.\n"
  expect finding_for(twins + [("free,1", "paid,0"), ("paid,", "free,0")]) == title + """
      Only 6 pairs have both outcomes, and among them these are out of balance:
        lunch = free
        lunch = paid

    """
}

const aimed = Standard { ..fewest_pairs, is_aimed: true }

test "if tightening again drops nothing, the finding is worded as it is without --aim" {
  twins = List.filled(5, ("free,1", "free,0"))
  pairs = twins + each(
    List.filled(1, ("free,", "free,0")),
    [("free,1", "paid,0"), ("paid,", "free,0")],
    [("free,1", "free,0"), ("free,", "free,0")],
  )

  expect finding_for(pairs, aimed) == finding_for(pairs)
}

test "one pair that's dropped to restore balance is counted apart from one with a blank" {
  pairs = List.filled(6, ("free,1", "free,0")) + [("free,9", "paid,0"), ("paid,", "free,0")]
  text = finding_for(pairs, aimed)
  expect text.contains("Difference: +1.00 ") and text.contains("speaks for 6 of the 8 participants")
  expect text.contains(
    "It leaves out 1 pair with a blank outcome, and 1 more to restore balance.\n"
  )
}

test "a small study with a blank outcome says what its estimate rests on" {
  expect finding_for(List.filled(6, ("free,1", "free,3")) + [("free,", "free,10")]) == """
    Outcome
      Participants average 1.00, and their matches 3.00.
      Difference: -2.00 (95% interval -2.00 to -2.00)
      This speaks for 6 of the 7 participants.
      It leaves out 1 pair with a blank outcome. The rest are still balanced.
      With fewer than 30 pairs whose outcomes differ, the interval and the hidden bias are only rough.
      A plain comparison of all the children would have said -3.00.

    Hidden bias
      Something unmeasured may give one child of a pair gamma times the other's odds of joining.
      The difference could be chance with a gamma of 1.56 or more.
      No pair goes the other way, so only a bias that decided who joined could cause all of it.

    """
}

test "an estimate that rests on four pairs is called rough, however many others tie" {
  text = finding_for(List.filled(4, ("free,1", "free,0")) + List.filled(96, ("free,0", "free,0")))
  expect text.contains("the interval and the hidden bias are only rough")
}

// The exact chance that fair coins split at least this unevenly, either way.
fn chance_of_split(heads: Int, tails: Int) -> F64 {
  var term = 0.5.powi(heads + tails), total = 0.0
  for fewer in 0..=min(heads, tails) {
    total += term
    term *= F64(heads + tails - fewer) / F64(fewer + 1)
  }

  min(2.0 * total, 1.0)
}

test "a yes-or-no result that could well be chance is called that, or called rough" {
  for gains in 0..=30 {
    for losses in 0..=30 {
      text = finding_for(
        List.filled(gains, ("free,1", "free,0"))
          + List.filled(losses, ("free,0", "free,1"))
          + List.filled(30, ("free,1", "free,1"))
      )

      // The approximation aims at 5%, and may be off by half of that.
      if chance_of_split(gains, losses) > 0.075 {
        expect text.contains("even with no hidden bias") or text.contains("only rough")
      }

      if gains + losses >= 30 { expect not text.contains("only rough") }
    }
  }
}

test "a tiny difference gets more places, and one within chance is called that" {
  text =
    finding_for(List.filled(4, ("free,0.003", "free,0")) + List.filled(2, ("free,0", "free,0.003")))
  expect text.contains("Difference: +0.0010 (95% interval -0.0028 to +0.0048)")
  expect text.contains("could be chance even with no hidden bias")
  expect text.contains("A gamma of 2.00 could account for all of it")
}

test "a small difference that's the same in every pair isn't printed as 0" {
  text = finding_for(List.filled(40, ("free,0.504", "free,0.5")))
  expect text.contains("Difference: +0.0040 (95% interval +0.0040 to +0.0040)")
}

test "in any unit, the difference and the backgrounds' averages are shown to two digits" {
  unit = 0.1.powi(each(0..=6))
  gainers = each(1, 7, 40)
  var rows: Text = made_up.header
  for at in 0..40 {
    prior = unit * F64(at % 4)
    outcome = if at < gainers { unit } else { 0.0 }
    rows += "p{at},s{at},yes,{prior},1,free,{outcome}\nn{at},s{at},no,{prior},1,free,0\n"
  }

  input = study.parse(rows, made_up.columns)
  text = of_analysis(input.roster, analysis.analyze(input, fewest_pairs), fewest_pairs)
  difference = unit * F64(gainers) / 40.0
  expect printed.numbers_in(printed.section_of(text, "Outcome")[1])[0]
    .is_near(difference, 0.05 * difference)

  priors = printed.numbers_in(printed.section_of(text, "Backgrounds")[2])
  for column in [0, 1, 3, 4] { expect priors[column].is_near(1.5 * unit, 0.05 * unit) }
}

test "a gamma is rounded down, and one that's exact to two places is left as it is" {
  expect times(169.0 / 10.0) == "16.90"
  for hundredths in 100..2000 {
    expected = "{hundredths / 100}.{(hundredths % 100).zero_pad(2)}"
    expect times(F64(hundredths) / 100.0) == expected
    expect times((F64(hundredths) + 0.999) / 100.0) == expected
  }
}
