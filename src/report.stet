// The report that the command prints.
import unicode
import ./balance { Comparison, Verdict }
import ./matching { Check, Matching, Standard }
import ./roster { Roster }
import ./unmatched { Reason }

pub fn of_matching(roster: Roster, matched: Matching, standard: Standard) -> Text {
  [
    tightening(roster, matched, standard),
    participants(roster, matched),
    backgrounds(roster, matched),
  ].join("\n")
}

fn tightening(roster: Roster, matched: Matching, standard: Standard) -> Text {
  var rows: List<List<Text>> = [["round", "pairs", "out of balance", "widest gap", ""]]
  for at, round in matched.rounds {
    failures = round.comparisons.count(each => each.verdict is not :balanced)
    rows.push(
      ["{at + 1}", round.pair_count.with_commas(), "{failures}"]
        + widest_gap(roster, matched, round)
    )
  }

  section(
    "Tightening, until no gap is over {standard.max_gap} standard deviations (SD), with at least "
      + "{standard.min_pairs.with_commas()} pairs",
    rows,
    [:right, :right, :right, :right, :left],
  )
}

// Returns the gap and its measure's label, or nothing if there's no gap.
fn widest_gap(roster: Roster, matched: Matching, round: Check) -> List<Text> {
  var widest = 0.0, cells = List<Text>()
  for at, comparison in round.comparisons {
    if comparison.gap is some(gap) and gap.abs() > widest {
      widest = gap.abs()
      cells = [fixed(widest, 3), matched.measures[at].label(roster)]
    }
  }

  cells
}

fn participants(roster: Roster, matched: Matching) -> Text {
  var rows: List<List<Text>> = [
    [matched.pairs.size.with_commas(), "paired"],
    [matched.unmatched.size.with_commas(), "unmatched"],
  ]

  for reason in Reason.all {
    count = matched.unmatched.count(each => each.reason == reason)
    if count > 0 {
      rows.push(["", "  {count.with_commas()} {reason.description}"])
    }
  }

  joined = roster.participant_count()
  section(
    "Participants: {joined.with_commas()} of {roster.children.size.with_noun("child", "children")}",
    rows,
    [:right, :left],
  )
}

fn backgrounds(roster: Roster, matched: Matching) -> Text {
  var rows: List<List<Text>> = [
    ["", "all", "all", "gap", "paired", "paired", "gap"],
    ["", "joined", "others", "in SD", "joined", "others", "in SD"],
  ]

  for at, measure in matched.measures {
    after = matched.last_round().comparisons[at]
    is_share = measure is not :number(_)
    rows.push(
      [measure.label(roster)]
        + comparison_cells(matched.before[at], is_share)
        + comparison_cells(after, is_share)
        + [Text(verdict_words(after.verdict))]
    )
  }

  section("Backgrounds", rows, [:left, :right, :right, :right, :right, :right, :right, :left])
}

fn comparison_cells(comparison: Comparison, is_share: Bool) -> List<Text> {
  [
    average_cell(comparison.participant_average, is_share),
    average_cell(comparison.nonparticipant_average, is_share),
    comparison.gap.map(gap => fixed(gap, 3)) else "-",
  ]
}

fn average_cell(average: F64?, is_share: Bool) -> Text {
  value = average else return "-"
  if is_share { "{fixed(100.0 * value, 1)}%" } else { fixed(value, 2) }
}

table verdict_words(verdict: Verdict) -> Str {
  :balanced        => "balanced"
  :averages_differ => "AVERAGES DIFFER"
  :spreads_differ  => "SPREADS DIFFER"
  :no_values       => "NO VALUES"
}

fn fixed(value: F64, places: Int) -> Text { value.round_to(places).to_fixed(places) }

fn section(title: Str, rows: [List<Text>], alignments: [unicode.Align]) -> Text {
  lines = unicode.format_table(rows, alignments).lines().map(line => "  {line}\n")
  "{title}\n" + lines.join("")
}
