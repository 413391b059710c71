// Compares the participants who were paired with those who weren't. It comes after the analysis,
// and so can't change it.
import ./analysis { Analysis }
import ./balance { Figures, Group }
import ./number { Number }
import ./study { Study }

// In each row, the paired participants come first.
pub data Contrast {
  backgrounds: List<Figures>,  // One for each of the matching's measures.
  outcome_name: Text,
  outcome: Figures,
}

pub fn of_analysis(input: Study, analyzed: Analysis, outcome_name: Str) -> Contrast {
  matched = analyzed.matching
  paired = Group(input.roster.children, matched.pairs.map(pair => pair.participant))
  left = Group(input.roster.children, matched.unmatched.map(each => each.participant))

  // These averages would give away some of what's withheld.
  outcome = if analyzed.finding is :shown(_) {
    balance.figures_of(outcomes_of(input, paired.members), outcomes_of(input, left.members))
  } else {
    Figures { first_average: none, second_average: none, gap: none }
  }

  Contrast {
    backgrounds: matched.measures.map(measure => balance.figures_on(measure, paired, left)),
    outcome_name,
    outcome,
  }
}

fn outcomes_of(input: Study, members: [Size]) -> List<Number> {
  members.filter_map(member => input.outcomes.get(input.roster.children[member].id))
}
