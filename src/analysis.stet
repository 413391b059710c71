// Matches the children, and only then decides whether their outcomes may be compared.
import ./balance
import ./effect { Effect, PairOutcomes }
import ./group
import ./ids
import ./matching { Check, Matching, Standard, Tightening }
import ./measure
import ./number { Number }
import ./pairing { Pair }
import ./roster { Child }
import ./study { Outcomes, Study }

pub type Finding =
  | shown(Estimate)
  | too_few_pairs
  | out_of_balance
  | too_few_outcomes(pair_count: Size)
  | outcomes_out_of_balance  // The pairs that have both outcomes aren't balanced.
  | still_out_of_balance     // Nor are they after some were dropped.

pub data Estimate {
  pair_count: Size,  // The pairs that were selected.
  effect: Effect,
  plain_difference: F64,  // All the participants' average minus all the others', with no matching.
}

pub data Analysis {
  matching: Matching,
  selection: Tightening?,  // The pairs for the estimate, or none if the matching falls short.
  finding: Finding,
}

// The last check of balance, which is the one that the finding rests on.
pub fn Analysis.deciding_round(self) -> read Check {
  if @selection is some(selected) {
    selected.last_round()
  } else {
    @matching.tightening.last_round()
  }
}

pub fn analyze(input: Study, standard: Standard) -> Analysis {
  claim ids.none_is_paired_twice(result.matching, input.roster)
  claim ids.every_participant_is_counted(result.matching, input.roster)
  claim every pair in result.matching.tightening.pairs {
    matching.is_fair(pair, input.roster.children, result.matching)
  }

  claim matching.sets_blanks_aside(result.matching, input.roster.children)
  claim matching.is_tightening(
    result.matching.tightening, input.roster.children, result.matching.measures, standard,
  )
  claim measure.covers(result.matching.measures, input.roster)
  claim is_selected(
    result.selection, result.matching, input.roster.children, input.outcomes, standard,
  )
  claim (result.finding is :shown(_))
    == may_be_shown(result.selection, result.matching, input.roster.children, standard)

  // Every number about the effect comes from the very pairs that were found balanced.
  claim if result.finding is :shown(estimate) {
    is_estimate_for(estimate, result.selection, input.roster.children, input.outcomes)
  }

  // The estimate has no pair that the matching lacks, and counts no child twice.
  claim pairing.are_among(selected_pairs(result.selection), result.matching.tightening.pairs)

  matched = matching.match_children(input.roster, standard)
  proof ids.follow_from_positions(matched, input.roster)
  complete = with_both_outcomes(matched.tightening.pairs, input.roster.children, input.outcomes)
  selection = select(complete, matched, input.roster.children, standard)
  proof selection_is_among_pairs(
    selection, matched, input.roster.children, input.outcomes, standard,
  )
  finding = conclude(selection, matched, input.roster.children, input.outcomes, standard)
  Analysis { matching: matched, selection, finding }
}

// Whatever the outcomes are, and whichever are blank, the matching is the same.
pub proof fn outcomes_never_choose_pairs(input: Study, other: Outcomes, standard: Standard) {
  claim if analyze(input, standard) returns first {
    if analyze(Study { ..input, outcomes: other }, standard) returns second {
      identical(first.matching, second.matching)
    }
  }
}

// The harm that withholding is meant to rule out. Among the pairs behind an estimate, the groups'
// shares in any category differ by at most half of the limit: 5 points at 0.1.
pub proof fn compared_shares_are_close(
  input: Study,
  standard: Standard,
  column: Size,
  value: Text,
) {
  require column < input.roster.category_names.size

  spec children = input.roster.children
  claim if analyze(input, standard) returns analyzed and analyzed.finding is :shown(_) {
    pairs = selected_pairs(analyzed.selection)
    joined = pairs.count(pair => group.is_in(children, pair.participant, column, value))
    others = pairs.count(pair => group.is_in(children, pair.nonparticipant, column, value))
    200 * (joined - others).abs() <= pairs.size * standard.max_gap.units
  }

  if analyze(input, standard) returns analyzed
      and analyzed.finding is :shown(_)
      and analyzed.matching.measures.has(:category(column, value)) {
    spec pairs = selected_pairs(analyzed.selection)
    balance.balanced_counts_are_close(
      children,
      pairs.map(pair => pair.participant),
      pairs.map(pair => pair.nonparticipant),
      column,
      value,
      standard.max_gap,
    )
  }
}

// Other values for the same outcomes leave the estimate with the same pairs.
pub proof fn values_never_select_pairs(input: Study, other: Outcomes, standard: Standard) {
  require have_same_blanks(input, other)

  claim if analyze(input, standard) returns first {
    if analyze(Study { ..input, outcomes: other }, standard) returns second {
      identical(first.selection, second.selection)
    }
  }

  if analyze(input, standard) returns first {
    same_blanks_keep_same_pairs(first.matching.tightening.pairs, input, other)
  }
}

pub spec fn have_same_blanks(input: Study, other: Outcomes) -> Bool {
  every child in input.roster.children { input.outcomes.has(child.id) == other.has(child.id) }
}

// Whatever the reason for withholding, the analysis depends only on which outcomes are blank.
pub proof fn withholding_ignores_values(input: Study, other: Outcomes, standard: Standard) {
  require have_same_blanks(input, other)

  claim if analyze(input, standard) returns first {
    if analyze(Study { ..input, outcomes: other }, standard) returns second {
      first.finding is :shown(_) or identical(first, second)
    }
  }

  if analyze(input, standard) returns first {
    same_blanks_keep_same_pairs(first.matching.tightening.pairs, input, other)
  }
}

proof fn same_blanks_keep_same_pairs(pairs: [Pair], input: Study, other: Outcomes) {
  require have_same_blanks(input, other)

  spec children = input.roster.children
  claim identical(
    complete_pairs(pairs, children, input.outcomes),
    complete_pairs(pairs, children, other),
  )

  if pairs.size > 0 {
    same_blanks_keep_same_pairs(pairs[..pairs.size - 1], input, other)
  }
}

spec fn selected_pairs(selection: Tightening?) -> [Pair] {
  if selection is some(selected) { selected.pairs } else { [] }
}

// If the matching is balanced and has enough pairs, those that have both outcomes are selected: all
// of them, or what's left when they're tightened again.
spec fn is_selected(
  selection: Tightening?,
  matched: Matching,
  children: [Child],
  outcomes: Outcomes,
  standard: Standard,
) -> Bool {
  measures = matched.measures
  is_sound = matched.tightening.pairs.size >= standard.min_pairs
    and matching.is_balanced(matched.tightening.pairs, children, measures, standard.max_gap)
  selected = selection else return not is_sound
  complete = complete_pairs(matched.tightening.pairs, children, outcomes)
  is_sound
    and if standard.is_aimed {
      is_permutation(selected.pairs + selected.dropped, complete)
        and matching.is_tightening(selected, children, measures, standard)
    } else {
      identical(selected.pairs, complete)
        and selected.dropped.size == 0
        and selected.rounds.size == 1
        and selected.rounds[0].passes()
          == matching.is_balanced(complete, children, measures, standard.max_gap)
    }
}

proof fn selection_is_among_pairs(
  selection: Tightening?,
  matched: Matching,
  children: [Child],
  outcomes: Outcomes,
  standard: Standard,
) {
  require is_selected(selection, matched, children, outcomes, standard)

  claim pairing.are_among(selected_pairs(selection), matched.tightening.pairs)
}

// The matching's pairs and the selected ones both have to be enough, and balanced.
spec fn may_be_shown(
  selection: Tightening?,
  matched: Matching,
  children: [Child],
  standard: Standard,
) -> Bool {
  selected = selected_pairs(selection)
  min(matched.tightening.pairs.size, selected.size) >= standard.min_pairs
    and matching.is_balanced(matched.tightening.pairs, children, matched.measures, standard.max_gap)
    and matching.is_balanced(selected, children, matched.measures, standard.max_gap)
}

pub spec fn outcome_at(children: [Child], outcomes: Outcomes, at: Size) -> Number? {
  if at < children.size { outcomes.get(children[at].id) } else { none }
}

// The claims' own version of `with_both_outcomes`, so that a slip in that can't change them.
spec fn complete_pairs(pairs: [Pair], children: [Child], outcomes: Outcomes) -> [Pair] {
  pairs.filter(pair => {
    outcome_at(children, outcomes, pair.participant) is not none
      and outcome_at(children, outcomes, pair.nonparticipant) is not none
  })
}

spec fn paired_outcomes(pairs: [Pair], children: [Child], outcomes: Outcomes) -> [PairOutcomes] {
  pairs.map(pair => PairOutcomes {
    participant: outcome_at(children, outcomes, pair.participant) else 0,
    nonparticipant: outcome_at(children, outcomes, pair.nonparticipant) else 0,
  })
}

spec fn is_estimate_for(
  estimate: Estimate,
  selection: Tightening?,
  children: [Child],
  outcomes: Outcomes,
) -> Bool {
  selected = selected_pairs(selection)
  paired = paired_outcomes(selected, children, outcomes)
  estimate.pair_count == selected.size
    and selected.size >= 4
    and identical(estimate.effect, effect.estimate(paired))
}

fn with_both_outcomes(pairs: [Pair], children: [Child], outcomes: Outcomes) -> List<Pair> {
  claim identical(result, complete_pairs(pairs, children, outcomes))

  pairs.filter(pair => {
    outcomes.has(children[pair.participant].id) and outcomes.has(children[pair.nonparticipant].id)
  })
}

// This is given no outcomes, so their values can't choose the pairs for the estimate.
fn select(
  complete: [Pair],
  matched: Matching,
  children: [Child],
  standard: Standard,
) -> Tightening? {
  if matched.tightening.pairs.size < standard.min_pairs
      or not matched.tightening.last_round().passes() {
    return none
  }

  if standard.is_aimed {
    return matching.tighten(complete, children, matched.measures, standard)
  }

  recheck = matching.check(complete, children, matched.measures, standard.max_gap)
  Tightening { rounds: [recheck], pairs: complete, dropped: [] }
}

fn conclude(
  selection: Tightening?,
  matched: Matching,
  children: [Child],
  outcomes: Outcomes,
  standard: Standard,
) -> Finding {
  proved require is_selected(selection, matched, children, outcomes, standard)
  claim (result is :shown(_)) == may_be_shown(selection, matched, children, standard)
  claim if result is :shown(estimate) { is_estimate_for(estimate, selection, children, outcomes) }

  if matched.tightening.pairs.size < standard.min_pairs { return :too_few_pairs }
  selected = selection else return :out_of_balance
  if selected.pairs.size < standard.min_pairs { return :too_few_outcomes(selected.pairs.size) }
  if selected.last_round().passes() {
    return :shown(compare_outcomes(selected.pairs, children, outcomes))
  }

  if selected.dropped.is_empty() { :outcomes_out_of_balance } else { :still_out_of_balance }
}

fn compare_outcomes(pairs: [Pair], children: [Child], outcomes: Outcomes) -> Estimate {
  paired = pairs.map(pair => PairOutcomes {
    participant: outcomes.get(children[pair.participant].id)
      else panic("the pair has both outcomes"),
    nonparticipant: outcomes.get(children[pair.nonparticipant].id)
      else panic("the pair has both outcomes"),
  })

  Estimate {
    pair_count: pairs.size,
    effect: effect.estimate(paired),
    plain_difference: average_outcome(children, outcomes, joined: true)
      - average_outcome(children, outcomes, joined: false),
  }
}

fn average_outcome(children: [Child], outcomes: Outcomes, joined: Bool) -> F64 {
  number.average(children.filter_map(child => if child.joined == joined {
    outcomes.get(child.id)
  } else {
    none
  }))
}
