// The report that the command prints.
import unicode
import ./analysis { Analysis, Estimate }
import ./balance { Verdict }
import ./contrast { Contrast }
import ./effect { Effect }
import ./figures { Figures }
import ./matching { Check, Matching, Standard }
import ./measure { Measure }
import ./roster { Roster }
import ./study { Outcomes, Study }
import ./unmatched { Reason }

// This is given no outcomes, so it can only show what the analysis and the contrast have let
// through.
pub fn of_analysis(
  roster: Roster,
  analyzed: Analysis,
  standard: Standard,
  contrasted: Contrast? = none,
) -> Text {
  // A report that has an estimate ends with that estimate's hidden bias.
  claim if analyzed.finding is :shown(estimate) { result.ends_with(hidden_bias(estimate.effect)) }

  of_matching(roster, analyzed.matching, standard)
    + "\n"
    + paired_and_unmatched(roster, analyzed.matching, contrasted)
    + tightening_again(roster, analyzed)
    + finding(roster, analyzed, standard)
}

// A withheld report is the same, to the letter, whatever the outcomes' values are.
pub proof fn withheld_report_ignores_values(input: Study, other: Outcomes, standard: Standard) {
  require analysis.have_same_blanks(input, other)

  claim if analysis.analyze(input, standard) returns first {
    if analysis.analyze(Study { ..input, outcomes: other }, standard) returns second {
      if first.finding is not :shown(_)
          and of_analysis(input.roster, first, standard) returns text {
        if of_analysis(input.roster, second, standard) returns other_text { text == other_text }
      }
    }
  }

  analysis.withholding_ignores_values(input, other, standard)
}

// So it is with --unmatched.
pub proof fn withheld_contrast_ignores_values(
  input: Study,
  other: Outcomes,
  standard: Standard,
  name: Str,
) {
  require analysis.have_same_blanks(input, other)

  spec changed = Study { ..input, outcomes: other }
  claim if analysis.analyze(input, standard) returns first
      and analysis.analyze(changed, standard) returns second
      and first.finding is not :shown(_)
      and contrast.of_analysis(input, first, name) returns groups
      and contrast.of_analysis(changed, second, name) returns other_groups
      and of_analysis(input.roster, first, standard, groups) returns text
      and of_analysis(input.roster, second, standard, other_groups) returns other_text {
    text == other_text
  }

  analysis.withholding_ignores_values(input, other, standard)
}

// --unmatched puts one section after the matching's three, and leaves the rest to the letter.
pub proof fn contrast_is_only_added(
  roster: Roster,
  analyzed: Analysis,
  standard: Standard,
  groups: Contrast,
) {
  claim if of_analysis(roster, analyzed, standard) returns usual
      and of_analysis(roster, analyzed, standard, groups) returns longer
      and of_matching(roster, analyzed.matching, standard) returns start
      and paired_and_unmatched(roster, analyzed.matching, groups) returns added {
    at = start.size + 1
    at <= usual.size and longer.bytes == usual.bytes[..at] + added.bytes + usual.bytes[at..]
  }
}

fn of_matching(roster: Roster, matched: Matching, standard: Standard) -> Text {
  [
    tightening(roster, matched, standard),
    participants(roster, matched),
    backgrounds(roster, matched),
  ].join("\n")
}

fn tightening(roster: Roster, matched: Matching, standard: Standard) -> Text {
  name = if standard.is_aimed { "Aimed tightening" } else { "Tightening" }
  title = "{name}, until no gap is over {standard.max_gap} standard deviations (SD), with at least "
    + "{standard.min_pairs.with_commas()} pairs"
  table_of_rounds(title, roster, matched, matched.tightening.rounds)
}

// A section and the blank line after it, or nothing if no pair with both outcomes was dropped.
fn tightening_again(roster: Roster, analyzed: Analysis) -> Text {
  if analyzed.selection is some(selected) and not selected.dropped.is_empty() {
    title = "Aimed tightening again, among the pairs that have both outcomes"
    return table_of_rounds(title, roster, analyzed.matching, selected.rounds) + "\n"
  }

  ""
}

fn table_of_rounds(title: Str, roster: Roster, matched: Matching, rounds: [Check]) -> Text {
  var rows: List<List<Text>> = [["round", "pairs", "out of balance", "widest gap", ""]]
  for at, round in rounds {
    failures = round.comparisons.count(each => each.verdict is not :balanced)
    rows.push(
      ["{at + 1}", round.pair_count.with_commas(), "{failures}"]
        + widest_gap(roster, matched, round)
    )
  }

  section(title, rows, [:right, :right, :right, :right, :left])
}

// Returns the gap and its measure's label, or nothing if there's no gap.
fn widest_gap(roster: Roster, matched: Matching, round: Check) -> List<Text> {
  var widest = 0.0, cells = List<Text>()
  for at, comparison in round.comparisons {
    if comparison.figures.gap is some(gap) and gap.abs() > widest {
      widest = gap.abs()
      cells = [fixed(widest, 3), matched.measures[at].label(roster)]
    }
  }

  cells
}

fn participants(roster: Roster, matched: Matching) -> Text {
  var rows: List<List<Text>> = [
    [matched.tightening.pairs.size.with_commas(), "paired"],
    [matched.unmatched.size.with_commas(), "unmatched"],
  ]

  for reason in Reason.all {
    count = matched.unmatched.count(each => each.reason == reason)
    if count > 0 {
      rows.push(["", "  {count.with_commas()} {reason.description}"])
    }
  }

  joined = roster.participant_count()
  section(
    "Participants: {joined.with_commas()} of {roster.children.size.with_noun("child", "children")}",
    rows,
    [:right, :left],
  )
}

fn backgrounds(roster: Roster, matched: Matching) -> Text {
  var rows: List<List<Text>> = [
    ["", "all", "all", "gap", "paired", "paired", "gap"],
    ["", "joined", "others", "in SD", "joined", "others", "in SD"],
  ]

  for at, measure in matched.measures {
    before = matched.before[at].figures
    after = matched.tightening.last_round().comparisons[at]
    style = style_for(measure, max(largest_average(before), largest_average(after.figures)))
    rows.push(
      [measure.label(roster)]
        + figure_cells(before, style)
        + figure_cells(after.figures, style)
        + [Text(verdict_words(after.verdict))]
    )
  }

  section("Backgrounds", rows, [:left, :right, :right, :right, :right, :right, :right, :left])
}

// A section and the blank line after it, or nothing if it wasn't asked for.
fn paired_and_unmatched(roster: Roster, matched: Matching, contrasted: Contrast?) -> Text {
  groups = contrasted else return ""
  var rows: List<List<Text>> = [["", "paired", "unmatched", "gap in SD"]]
  for at, measure in matched.measures {
    figures = groups.backgrounds[at]
    style = style_for(measure, largest_average(figures))
    rows.push([measure.label(roster)] + figure_cells(figures, style))
  }

  places = places_for(largest_average(groups.outcome))
  rows.push([groups.outcome_name] + figure_cells(groups.outcome, :plain(places)))
  section("Paired and unmatched participants", rows, [:left, :right, :right, :right]) + "\n"
}

// How one measure's averages are written.
type Style = percent | plain(places: Int)

fn style_for(measure: Measure, largest: F64) -> Style {
  if measure is :number(_) { :plain(places_for(largest)) } else { :percent }
}

fn largest_average(figures: Figures) -> F64 {
  max((figures.first_average else 0.0).abs(), (figures.second_average else 0.0).abs())
}

fn figure_cells(figures: Figures, style: Style) -> List<Text> {
  [
    average_cell(figures.first_average, style),
    average_cell(figures.second_average, style),
    figures.gap.map(gap => fixed(gap, 3)) else "-",
  ]
}

fn average_cell(average: F64?, style: Style) -> Text {
  value = average else return "-"
  match style {
    :percent => "{fixed(100.0 * value, 1)}%"
    :plain(places) => fixed(value, places)
  }
}

table verdict_words(verdict: Verdict) -> Str {
  :balanced             => "balanced"
  :averages_differ      => "AVERAGES DIFFER"
  :spreads_differ       => "SPREADS DIFFER"
  :rank_averages_differ => "RANKS DIFFER"
  :rank_spreads_differ  => "RANKS DIFFER"
  :no_values            => "NO VALUES"
}

fn finding(roster: Roster, analyzed: Analysis, standard: Standard) -> Text {
  matched = analyzed.matching
  round = analyzed.deciding_round()
  needed = "{standard.min_pairs.with_commas()} are needed"
  match analyzed.finding {
    :shown(estimate) => shown(roster, analyzed, estimate) + "\n" + hidden_bias(estimate.effect)
    :too_few_pairs => withheld(
      "There are too few pairs: {matched.tightening.pairs.size.with_commas()}, and {needed}."
    )
    :out_of_balance => withheld(
      "Tighter matching would leave too few pairs, and these are still out of balance:",
      failures(roster, matched, round),
    )
    :too_few_outcomes(count) =>
      withheld("Too few pairs have both outcomes: {count.with_commas()}, and {needed}.")
    :outcomes_out_of_balance => withheld(
      "Only {round.pair_count.with_commas()} pairs have both outcomes, and among them these are out of balance:",
      failures(roster, matched, round),
    )
    :still_out_of_balance => withheld(
      "Too few pairs with both outcomes are left to tighten, and these are still out of balance:",
      failures(roster, matched, round),
    )
  }
}

fn withheld(reason: Str, labels: [Text] = []) -> Text {
  paragraph("The effect estimate is withheld", [Text(reason)] + labels.map(label => "  {label}"))
}

fn failures(roster: Roster, matched: Matching, round: Check) -> List<Text> {
  round.unbalanced(matched.measures).map(measure => measure.label(roster))
}

fn shown(roster: Roster, analyzed: Analysis, estimate: Estimate) -> Text {
  Effect { participant_average, nonparticipant_average, difference, margin, .. } = estimate.effect
  places = places_for(if margin > 0.0 { margin } else { difference.abs() })
  var lines: List<Text> = [
    "Participants average {fixed(participant_average, places)}, and their matches "
      + "{fixed(nonparticipant_average, places)}.",
    "Difference: {signed(difference, places)} (95% interval {signed(difference - margin, places)} "
      + "to {signed(difference + margin, places)})",
    "This speaks for {estimate.pair_count.with_commas()} of the "
      + "{roster.participant_count().with_commas()} participants.",
  ]

  dropped = analyzed.selection?.dropped.size else 0
  blank = analyzed.matching.tightening.pairs.size - estimate.pair_count - dropped
  left_out = "It leaves out {blank.with_noun("pair", "pairs")} with a blank outcome"
  if dropped > 0 {
    lines.push("{left_out}, and {dropped.with_commas()} more to restore balance.")
  } else if blank > 0 {
    lines.push("{left_out}. The rest are still balanced.")
  }

  if estimate.effect.untied_count < 30 {
    lines.push(
      "With fewer than 30 pairs whose outcomes differ, the interval and the hidden bias are only rough."
    )
  }

  lines.push(
    "A plain comparison of all the children would have said {signed(estimate.plain_difference, places)}."
  )
  paragraph("Outcome", lines)
}

// Two decimal places, or as many more as it takes to show two digits of `size`.
fn places_for(size: F64) -> Int {
  var places = 2
  while places < 15 and 0.0 < size < 10.0.powi(1 - places) { places += 1 }
  places
}

fn hidden_bias(effect: Effect) -> Text {
  doubt: Text = match effect.bias_to_doubt {
    some(gamma) => "The difference could be chance with a gamma of {times(gamma)} or more."
    none => "The difference could be chance even with no hidden bias."
  }

  erase: Text = if effect.bias_to_erase.is_finite() {
    "A gamma of {times(effect.bias_to_erase)} could account for all of it."
  } else {
    "No pair goes the other way, so only a bias that decided who joined could cause all of it."
  }

  paragraph("Hidden bias", [
    "Something unmeasured may give one child of a pair gamma times the other's odds of joining.",
    doubt,
    erase,
  ])
}

// Rounds down, so that a result never looks sturdier than it is. Flooring gamma × 100 would lose a
// whole hundredth, since 1.15 × 100 is just under 115 in floats.
fn times(gamma: F64) -> Text {
  nearest = gamma.round_to(2)
  fixed(if nearest > gamma { nearest - 0.01 } else { nearest }, 2)
}

fn signed(value: F64, places: Int) -> Text {
  if value.round_to(places) > 0.0 { "+{fixed(value, places)}" } else { fixed(value, places) }
}

fn fixed(value: F64, places: Int) -> Text { value.round_to(places).to_fixed(places) }

fn paragraph(title: Str, lines: [Text]) -> Text {
  section(title, lines.map(line => List.filled(1, line)), [:left])
}

fn section(title: Str, rows: [List<Text>], alignments: [unicode.Align]) -> Text {
  lines = unicode.format_table(rows, alignments).lines().map(line => "  {line}\n")
  "{title}\n" + lines.join("")
}
