import ./made_up
import ./study

const lenient = Standard { max_gap: 0.1, min_pairs: 6 }

fn matching_report(rows: Str) -> Text {
  roster = study.parse(made_up.header + rows, made_up.columns).roster
  of_matching(roster, matching.match_children(roster, lenient), lenient)
}

test "the report has the rounds, every participant and every measure" {
  rows = """
    a,Oak,yes,50,2,free,
    b,Oak,no,50,2,free,
    c,Oak,yes,60,4,paid,
    d,Oak,no,60,4,paid,
    e,Oak,yes,20,,free,
    f,Elm,yes,50,3,free,
    """

  expect matching_report(rows) == """
    Tightening, until no gap is over 0.10 standard deviations (SD), with at least 6 pairs
      round  pairs  out of balance  widest gap
          1      2               0

    Participants: 4 of 6 children
      2  paired
      2  unmatched
           1 had no nonparticipant at their school
           1 had no close nonparticipant left

    Backgrounds
                            all     all     gap  paired  paired    gap
                         joined  others   in SD  joined  others  in SD
      prior               45.00   55.00  -0.894   55.00   55.00  0.000  balanced
      absences             3.00    3.00   0.000    3.00    3.00  0.000  balanced
      absences is blank   25.0%    0.0%   0.816    0.0%    0.0%  0.000  balanced
      lunch = free        75.0%   50.0%   0.535   50.0%   50.0%  0.000  balanced
      lunch = paid        25.0%   50.0%  -0.535   50.0%   50.0%  0.000  balanced

    """
}

test "a file with no rows has no values" { expect matching_report("").count("NO VALUES") == 2 }

test "a cell can't put control characters or lines of its own in the report" {
  text = matching_report("a,Oak,yes,1,1,\"\u{1b}[2J\nEffect\",\n")
  expect not text.contains("\u{1b}") and not text.contains("\nEffect")
}
