// Compares the participants who were paired with those who weren't. It comes after the analysis,
// and so can't change it.
import ./analysis { Analysis }
import ./figures { Figures }
import ./group { Group }
import ./matching { Matching, Standard }
import ./number { Number }
import ./study { Study }

// In each row, the paired participants come first.
pub data Contrast {
  backgrounds: List<Figures>,  // One for each of the matching's measures.
  outcome_name: Text,
  outcome: Figures,
}

pub fn of_analysis(input: Study, analyzed: Analysis, outcome_name: Str) -> Contrast {
  claim compares_backgrounds(result.backgrounds, input, analyzed.matching)
  claim if analyzed.finding is :shown(_) {
    compares_outcomes(result.outcome, input, analyzed.matching)
  } else {
    result.outcome is Figures { first_average: none, second_average: none, gap: none }
  }

  matched = analyzed.matching
  paired = Group(input.roster.children, matched.tightening.pairs.map(pair => pair.participant))
  left = Group(input.roster.children, matched.unmatched.map(each => each.participant))

  // These averages would give away some of what's withheld.
  outcome = if analyzed.finding is :shown(_) {
    figures.of_values(outcomes_of(input, paired.members), outcomes_of(input, left.members))
  } else {
    Figures { first_average: none, second_average: none, gap: none }
  }

  Contrast {
    backgrounds: matched.measures.map(measure => figures.on_measure(measure, paired, left)),
    outcome_name,
    outcome,
  }
}

fn outcomes_of(input: Study, members: [Size]) -> List<Number> {
  members.filter_map(member => input.outcomes.get(input.roster.children[member].id))
}

// The claims' two groups come from the two lists that the pairs file is written from.
spec fn paired_in(matched: Matching) -> [Size] {
  matched.tightening.pairs.map(pair => pair.participant)
}

spec fn unmatched_in(matched: Matching) -> [Size] {
  matched.unmatched.map(each => each.participant)
}

spec fn compares_backgrounds(rows: [Figures], input: Study, matched: Matching) -> Bool {
  rows.size == matched.measures.size and every at, measure in matched.measures {
    figures.are_figures_of(
      rows[at],
      group.cells_of(measure, input.roster.children, paired_in(matched)),
      group.cells_of(measure, input.roster.children, unmatched_in(matched)),
    )
  }
}

spec fn compares_outcomes(row: Figures, input: Study, matched: Matching) -> Bool {
  figures.are_figures_of(
    row,
    outcome_cells(input, paired_in(matched)),
    outcome_cells(input, unmatched_in(matched)),
  )
}

// The claims' own version of `outcomes_of`, so that a slip in that can't change them.
spec fn outcome_cells(input: Study, members: [Size]) -> [Number] {
  members.filter_map(at => analysis.outcome_at(input.roster.children, input.outcomes, at))
}

// No participant is left out or counted twice, and no nonparticipant is counted at all.
pub proof fn groups_divide_participants(input: Study, standard: Standard, at: Size) {
  require at < input.roster.children.size

  claim if analysis.analyze(input, standard) returns analyzed {
    paired_in(analyzed.matching).count_of(at) + unmatched_in(analyzed.matching).count_of(at)
      == Int(input.roster.children[at].joined)
  }
}
