// Pairs the children, and tightens the matching until it's balanced or too few pairs remain. It's
// given only the roster, so it can't see an outcome.
import ./aim
import ./balance { Comparison, GapLimit }
import ./distance { Ruler }
import ./group { Group }
import ./likelihood
import ./measure { Measure }
import ./pairing { Candidates, Pair }
import ./profile
import ./roster { Child, Roster }
import ./unmatched { Unmatched }

// With fewer than 6 pairs, no result could be told from chance at the 5% level.
pub type MinPairs = Int where it >= 6, "must be at least 6"

// What the pairs have to meet before an effect is shown, and how they're tightened to meet it.
pub data Standard { max_gap: GapLimit, min_pairs: MinPairs, is_aimed: Bool = false }

// Some pairs' balance, with a comparison for each measure.
pub data Check { pair_count: Size, comparisons: List<Comparison> }

pub fn Check.passes(self) -> Bool { @comparisons.all(each => each.verdict is :balanced) }

pub fn Check.unbalanced(self, measures: [Measure]) -> List<Measure> {
  var failing = List<Measure>()
  for at, comparison in @comparisons {
    if comparison.verdict is not :balanced { failing.push(measures[at]) }
  }

  failing
}

pub data Tightening {
  rounds: List<Check>,  // The last is of `pairs`. Each earlier one also had some of `dropped`.
  pairs: List<Pair>,    // Closest first, unless the tightening was aimed.
  dropped: List<Pair>,  // The rest of the first round's pairs.
}

pub fn Tightening.last_round(self) -> read Check { @rounds[@rounds.size - 1] }

pub data Matching {
  measures: List<Measure>,
  log_odds: List<F64>,       // Each child's log odds of joining.
  before: List<Comparison>,  // All the participants beside all the others, on each measure.
  tightening: Tightening,
  unmatched: List<Unmatched>,
}

spec fn positions_of(children: [Child], joined: Bool) -> [Size] {
  last = children.last() else return []
  before = positions_of(children[..children.size - 1], joined)
  if last.joined == joined and Size.of(children.size - 1) is some(at) {
    before + [at]
  } else {
    before
  }
}

fn everyone(children: [Child], joined: Bool) -> Group {
  claim result.children == children and result.members == positions_of(children, joined)

  var members = List<Size>()
  for at, child in children {
    if child.joined == joined { members.push(at) }
  }

  Group(children, members)
}

pub spec fn is_balanced(
  pairs: [Pair],
  children: [Child],
  measures: [Measure],
  limit: GapLimit,
) -> Bool {
  participants = pairs.map(pair => pair.participant)
  nonparticipants = pairs.map(pair => pair.nonparticipant)
  every each in measures {
    balance.is_balanced_on(each, children, participants, nonparticipants, limit)
  }
}

proof fn order_is_ignored(
  pairs: [Pair],
  other: [Pair],
  children: [Child],
  measures: [Measure],
  limit: GapLimit,
) {
  require is_permutation(pairs, other)

  claim is_balanced(pairs, children, measures, limit)
    == is_balanced(other, children, measures, limit)

  spec a = pairs.map(pair => pair.participant)
  spec b = pairs.map(pair => pair.nonparticipant)
  spec new_a = other.map(pair => pair.participant)
  spec new_b = other.map(pair => pair.nonparticipant)
  prove every each in measures {
    balance.is_balanced_on(each, children, a, b, limit)
      == balance.is_balanced_on(each, children, new_a, new_b, limit)
  } by {
    balance.order_is_ignored(each, children, a, b, new_a, new_b, limit)
  }
}

pub fn check(pairs: [Pair], children: [Child], measures: [Measure], limit: GapLimit) -> Check {
  claim result.pair_count == pairs.size
  claim result.passes() == is_balanced(pairs, children, measures, limit)

  (joined, others) = groups_of(pairs, children)
  check_groups(joined, others, measures, limit)
}

fn groups_of(pairs: [Pair], children: [Child]) -> (Group, Group) {
  (
    Group(children, pairs.map(pair => pair.participant)),
    Group(children, pairs.map(pair => pair.nonparticipant)),
  )
}

fn check_groups(joined: Group, others: Group, measures: [Measure], limit: GapLimit) -> Check {
  proved require joined.children == others.children

  comparisons = measures.map(each => balance.compare_on(each, joined, others, limit))
  Check { pair_count: joined.members.size, comparisons }
}

// Whether a round is a true check of the first pairs, and has as many as the standard asks for.
spec fn is_round_of(
  round: Check,
  pairs: [Pair],
  children: [Child],
  measures: [Measure],
  standard: Standard,
) -> Bool {
  min(pairs.size, standard.min_pairs) <= round.pair_count <= pairs.size
    and round.passes()
      == is_balanced(pairs[..round.pair_count], children, measures, standard.max_gap)
}

// Reordering pairs that a round had leaves it a true check.
proof fn round_stays_true(
  round: Check,
  pairs: [Pair],
  front: [Pair],
  children: [Child],
  measures: [Measure],
  standard: Standard,
) {
  require is_round_of(round, pairs, children, measures, standard)
  require front.size <= round.pair_count, is_permutation(front, pairs[..front.size])

  spec reordered = front + pairs[front.size..]
  claim is_round_of(round, reordered, children, measures, standard)

  order_is_ignored(
    reordered[..round.pair_count],
    pairs[..round.pair_count],
    children,
    measures,
    standard.max_gap,
  )
}

spec fn are_rounds_of(
  rounds: [Check],
  pairs: [Pair],
  children: [Child],
  measures: [Measure],
  standard: Standard,
) -> Bool {
  rounds.size > 0
    and rounds[0].pair_count == pairs.size
    and (every round in rounds { is_round_of(round, pairs, children, measures, standard) })
    and stops_in_time(rounds, standard)
    and drops_a_step(rounds, pairs.size, standard)
}

// It stops at the first round that's balanced or has no pair to spare.
spec fn stops_in_time(rounds: [Check], standard: Standard) -> Bool {
  every at, round in rounds {
    (at == rounds.size - 1) == (round.passes() or round.pair_count <= standard.min_pairs)
  }
}

spec fn drops_a_step(rounds: [Check], first_count: Int, standard: Standard) -> Bool {
  step = if standard.is_aimed { (first_count + 99) / 100 } else { (first_count + 19) / 20 }
  every at in 1..rounds.size {
    rounds[at].pair_count == max(rounds[at - 1].pair_count - step, standard.min_pairs)
  }
}

// The rounds are a true tightening of the first round's pairs, and the last round's are kept.
pub spec fn is_tightening(
  tightening: Tightening,
  children: [Child],
  measures: [Measure],
  standard: Standard,
) -> Bool {
  rounds = tightening.rounds
  are_rounds_of(rounds, tightening.pairs + tightening.dropped, children, measures, standard)
    and rounds[rounds.size - 1].pair_count == tightening.pairs.size
}

// Each round drops the farthest pairs, a twentieth of the first round's, so there are at most 21.
// Since the closest pairs are made first, that's the same as matching again with a tighter limit on
// the distance. An aimed round drops a hundredth, and takes those that lean most.
pub fn tighten(
  first: [Pair],
  children: [Child],
  measures: [Measure],
  standard: Standard,
) -> Tightening {
  claim is_tightening(result, children, measures, standard)
  claim is_permutation(result.pairs + result.dropped, first)

  step = first.size.ceil_div(if standard.is_aimed { 100 } else { 20 })
  var rounds = List<Check>(), pairs = copy first, kept = first.size
  loop {
    invariant kept
      == if rounds.last() is some(last) {
        max(last.pair_count - step, standard.min_pairs)
      } else {
        pairs.size
      }

    // Without this, the claim takes a long search.
    invariant drops_a_step(rounds, first.size, standard)
    invariant is_permutation(pairs, first)
    invariant every round in rounds { round.pair_count >= kept }
    invariant rounds.size == 0 or rounds[0].pair_count == pairs.size
    invariant every round in rounds { not round.passes() and round.pair_count > standard.min_pairs }
    invariant every round in rounds { is_round_of(round, pairs, children, measures, standard) }

    // Making the groups is half of a round's work, so the aim uses the same ones.
    (joined, others) = groups_of(pairs[..kept], children)
    round = check_groups(joined, others, measures, standard.max_gap)
    rounds.push(round)
    if round.passes() or kept <= standard.min_pairs {
      prove identical(pairs[..kept] + pairs[kept..], pairs)
      return Tightening { rounds, pairs: pairs[..kept], dropped: pairs[kept..] }
    }

    if standard.is_aimed {
      ordered = aim.by_lean(pairs[..kept], joined, others, measures, round.comparisons)
      prove every each in rounds {
        is_round_of(each, ordered + pairs[kept..], children, measures, standard)
      } by {
        round_stays_true(each, pairs, ordered, children, measures, standard)
      }

      prove identical(pairs[..kept] + pairs[kept..], pairs)
      pairs = ordered + pairs[kept..]
    }

    kept = max(kept - step, standard.min_pairs)
  }
}

// All the participants and all the others have just the same average of every measure.
spec fn say_nothing(measures: [Measure], children: [Child]) -> Bool {
  every each in measures {
    group.averages_are_equal(
      group.cells_of(each, children, positions_of(children, true)),
      group.cells_of(each, children, positions_of(children, false)),
    )
  }
}

// A participant and a nonparticipant at one school, whose log odds of joining are within 0.2 of the
// standard deviation of all the children's, give or take rounding. If the backgrounds say nothing
// about joining, any log odds are close.
pub spec fn is_fair(pair: Pair, children: [Child], matched: Matching) -> Bool {
  log_odds = matched.log_odds
  (first, second) = (pair.participant, pair.nonparticipant)
  if max(first, second) >= children.size or log_odds.size != children.size { return false }
  gap = profile.standard_score(log_odds[first], log_odds)
    - profile.standard_score(log_odds[second], log_odds)

  children[first].joined
    and not children[second].joined
    and children[first].school == children[second].school
    and (say_nothing(matched.measures, children) or gap.abs() <= 0.200_000_001)
}

// Nobody with a blank background number is in a pair, and each such participant is unmatched.
pub spec fn sets_blanks_aside(matched: Matching, children: [Child]) -> Bool {
  every at, child in children {
    if child.numbers.has(none) {
      not matched.tightening.pairs.any(pair => pair.participant == at or pair.nonparticipant == at)
        and matched.unmatched.count(each => each.participant == at) == Int(child.joined)
    }
  }
}

pub fn match_children(roster: Roster, standard: Standard) -> Matching {
  claim pairing.share_no_child(result.tightening.pairs, roster.children)
  claim every pair in result.tightening.pairs { is_fair(pair, roster.children, result) }
  claim unmatched.accounts_for_all(roster.children, result.tightening.pairs, result.unmatched)
  claim sets_blanks_aside(result, roster.children)
  claim measure.covers(result.measures, roster)
  claim is_tightening(result.tightening, roster.children, result.measures, standard)

  children = roster.children
  measures = measure.measures_of(roster)
  joined = everyone(children, joined: true)
  others = everyone(children, joined: false)
  profiles = profile.profiles_of(roster, measures, [joined, others])
  fit = likelihood.fit(profiles, children.map(child => child.joined), measures.size)

  // If the backgrounds say nothing about joining, the log odds differ only by rounding and by the
  // regression's pull. In standard deviations, that would look like a real spread.
  ruler = if measures.all(each => group.have_one_average(each, joined, others)) {
    Ruler.by_background(profiles, measures.size)
  } else {
    Ruler.by_likelihood(profiles, fit)
  }

  spec scores = ruler.scores
  loosest = pairing.closest_first(Candidates { children, ruler })
  tightening = tighten(loosest, children, measures, standard)
  proof pairing.part_is_among(tightening.pairs, tightening.dropped, loosest)
  prove every pair in tightening.pairs { pairing.is_allowed(pair, children, scores) }
  prove every pair in tightening.pairs { pairing.has_no_blank(pair, children) }

  Matching {
    before: measures.map(each => balance.compare_on(each, joined, others, standard.max_gap)),
    measures,
    log_odds: fit.log_odds,
    unmatched: unmatched.find(children, tightening.pairs, tightening.dropped),
    tightening,
  }
}
