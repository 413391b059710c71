import random
import ./drawn { Drawn, Pupil }
import ./made_up
import ./plain
import ./plain_pairing
import ./standards { fewest_pairs, untightened, usual }
import ./study

fn made_up_roster(seed: Int, count: Size) -> Roster {
  made_up.study_of(made_up.rows(seed, count, effect: 0.0)).roster
}

// Returns each round's size and verdict, for `count` pairs of which the first `exact` are exact and
// the rest are far apart.
fn rounds_for(count: Size, exact: Size, standard: Standard = usual) -> List<(Int, Bool)> {
  children = List.filled_by(2 * count, at => {
    joined = at % 2 == 0
    category = if joined and at / 2 >= exact { "rare" } else { "common" }
    Child { id: "", school: "Oak", joined, numbers: [], categories: [category] }
  })

  pairs = List.filled_by(count, at => Pair {
    participant: 2 * at,
    nonparticipant: 2 * at + 1,
    distance: 0.0,
  })

  rounds = tighten(pairs, children, [Measure.category(0, "rare")], standard).rounds
  rounds.map(round => (Int(round.pair_count), round.passes()))
}

test "pairs that are balanced at once are all kept" {
  expect rounds_for(100, exact: 100) == [(100, true)]
}

test "tightening stops at the first balanced round" {
  expect rounds_for(100, exact: 87) == [(100, false), (95, false), (90, false), (85, true)]
}

test "the last try has exactly the fewest pairs allowed" {
  expect rounds_for(41, exact: 30)
    == [(41, false), (38, false), (35, false), (32, false), (30, true)]
  expect rounds_for(33, exact: 29) == [(33, false), (31, false), (30, false)]
}

test "an aimed round drops a hundredth of the first round's pairs, rounded up" {
  aimed = Standard { ..usual, is_aimed: true }
  expect rounds_for(100, 98, aimed) == [(100, false), (99, false), (98, true)]
  expect rounds_for(101, 97, aimed) == [(101, false), (99, false), (97, true)]
  expect rounds_for(101, 90, Standard { ..aimed, min_pairs: 98 })
    == [(101, false), (99, false), (98, false)]
}

test "too few pairs aren't tightened" {
  expect rounds_for(29, exact: 10) == [(29, false)]
  expect rounds_for(0, exact: 0) == [(0, false)]
}

test "a typical club is balanced with most of its participants" {
  roster = made_up_roster(each(0..5), 1500)
  matching = match_children(roster, usual)
  expect matching.tightening.last_round().passes()
  expect matching.tightening.pairs.size * 2 > roster.participant_count()
}

test "no id is in two pairs, and every participant is counted" (seed: u32, count: u8) {
  roster = made_up_roster(seed, count)
  matching = match_children(roster, fewest_pairs)

  var seen = Set<Text>()
  for pair in matching.tightening.pairs {
    expect seen.add(roster.children[pair.participant].id)
    expect seen.add(roster.children[pair.nonparticipant].id)
  }

  for each in matching.unmatched { expect seen.add(roster.children[each.participant].id) }
  expect roster.children.all(child => not child.joined or seen.has(child.id))
}

test "the log odds are the best fit to the file's own cells" (seed: u32) {
  sample = Drawn(seed)
  roster = sample.study().roster
  log_odds = match_children(roster, sample.standard).log_odds
  pupils = roster.children.map(child => sample.pupil(child.id))

  for at, fitted in plain.refitted_log_odds(sample.columns, pupils, log_odds) {
    expect fitted.is_near(log_odds[at], 0.02)
  }
}

test "pairs are close in log odds, and the first round leaves no two close children apart" (
  seed: u32,
) {
  sample = Drawn(seed)
  roster = sample.study().roster
  matched = match_children(roster, untightened(usual))
  log_odds = matched.log_odds
  limit = plain.closeness_limit(sample, log_odds)
  for pair in matched.tightening.pairs {
    expect (log_odds[pair.participant] - log_odds[pair.nonparticipant]).abs() <= limit + 1e-12
  }

  is_set_aside = roster.children.map(child => sample.pupil(child.id).lacks_a_number())
  for each in matched.unmatched {
    if is_set_aside[each.participant] { continue }
    school = roster.children[each.participant].school
    for at, other in roster.children {
      if other.joined or other.school != school or is_set_aside[at] { continue }
      expect matched.tightening.pairs.any(pair => pair.nonparticipant == at)
        or (log_odds[each.participant] - log_odds[at]).abs() > max(limit - 1e-12, 0.0)
    }
  }
}

// The first round's pairs by id, closest first, which is the reverse of how they'd be dropped.
pub fn first_round(roster: Roster) -> List<(Text, Text)> {
  match_children(roster, untightened(usual)).tightening.pairs.map(pair => {
    (Text(roster.children[pair.participant].id), Text(roster.children[pair.nonparticipant].id))
  })
}

fn expect_plain_pairs(sample: Drawn) {
  roster = sample.study().roster
  in_order = Drawn { ..sample, pupils: roster.children.map(child => sample.pupil(child.id)) }
  log_odds = match_children(roster, sample.standard).log_odds
  expect first_round(roster) == plain_pairing.first_round(in_order, log_odds)
}

test "the closest pairs come first, and equally close ones go by the hash of their ids" {
  size_limit = each(12, 40, 160)
  for seed in 0..300 { expect_plain_pairs(Drawn(seed, size_limit)) }
}

test "if the backgrounds say nothing about joining, the closest backgrounds pair first" {
  for seed in 0..300 {
    sample = drawn.uninformative(seed)
    expect sample.pupils.is_empty() or plain.says_nothing(sample)
    expect_plain_pairs(sample)
  }
}

test "neither the order of the options nor the units change the first round" (
  seed: u32,
  is_informative: Bool,
) {
  sample = if is_informative { Drawn(seed) } else { drawn.uninformative(seed) }
  var changed = copy sample, rng = random.new(seed)
  for column in 0..sample.columns.numbers.size {
    unit = [1.0, 0.1, 10.0, 1.8, -3.0, 0.000002, 1e7][rng.below(7)]
    zero = [0.0, 32.0, -9e8][rng.below(3)]
    for edit pupil in changed.pupils {
      pupil.numbers[column] = pupil.numbers[column].map(value => zero + value * unit)
    }
  }

  var columns = copy sample.columns
  rng.shuffle(edit columns.numbers)
  rng.shuffle(edit columns.categories)
  expect first_round(study.parse(changed.file(), columns).roster)
    == first_round(sample.study().roster)
}

// The first child joined, and the rest didn't. All are at one school.
fn study_with_scores(scores: [F64], first_id: Int) -> Drawn {
  pupils = List.filled_by(scores.size, at => Pupil {
    id: "{first_id + at}",
    school: "Oak",
    joined: at == 0,
    numbers: [scores[at]],
    categories: [],
    outcome: none,
  })

  columns = study.Columns { ..made_up.columns, numbers: ["prior"], categories: [] }
  Drawn { columns, pupils, standard: usual }
}

test "children just at the limit of closeness, one above and one below, go by the hash" {
  // The standard deviation is 5, so 1 is just 0.2 of it.
  unit = each(1.0, 0.1, -7.0)
  scores = [0.0, 1.0, -1.0, 2.0, 5.0, 5.0, 9.0, 15.0].map(score => (50.0 + score) * unit)
  for first_id in 0..20 { expect_plain_pairs(study_with_scores(scores, first_id)) }
}
