import random
import ./made_up { Row }
import ./plain
import ./standards { fewest_pairs, usual }

fn analysis_of(rows: [Row], standard: Standard = usual) -> Analysis {
  analyze(made_up.study_of(rows), standard)
}

// Pairs of twins, each pair at a school of its own, so that they can only be paired one way.
fn twins(count: Size) -> List<Row> {
  List.filled_by(2 * count, at => Row {
    background: "c{at},s{at / 2},{at % 2 == 0},{at / 2},1,free",
    outcome: "{at / 2 + if at % 2 == 0 { 2 } else { 0 }}",
  })
}

// One more pair, at a school of its own, of which only one child has a free lunch.
fn mismatched_pair(name: Str, is_participant_free: Bool, outcome: Str) -> List<Row> {
  [true, false].map(joined => {
    lunch = if joined == is_participant_free { "free" } else { "paid" }
    Row { background: "{name}{joined},{name},{joined},15,1,{lunch}", outcome }
  })
}

test "finds the true effect where a plain comparison gets its sign wrong" {
  :shown(estimate) = analysis_of(made_up.rows(each(0..3), 3000, effect: 4.0)).finding
    else panic("a study this large can be balanced")
  expect estimate.effect.difference.is_near(4.0, 1.0) and estimate.effect.bias_to_doubt is not none
  expect estimate.plain_difference < -2.0
}

test "the interval usually holds 0 when the club does nothing" {
  var shown = 0, misses = 0
  for seed in 0..40 {
    if analysis_of(made_up.rows(seed, 500, effect: 0.0)).finding is :shown(estimate) {
      shown += 1
      if estimate.effect.difference.abs() > estimate.effect.margin { misses += 1 }
    }
  }

  expect shown >= 36 and misses <= 6
}

test "blank scores don't invent an effect when the club does nothing" {
  share = each(0.15, 0.4)
  var shown = 0, misses = 0
  for seed in 0..20 {
    var rng = random.new(1000 + seed)
    rows = made_up.rows(seed, 1500, effect: 0.0).map(row => {
      if rng.chance(share) { row.with_prior("") } else { row }
    })

    if analysis_of(rows).finding is :shown(estimate) {
      shown += 1
      if estimate.effect.bias_to_doubt is not none { misses += 1 }
    }
  }

  expect shown >= 18 and misses <= 3
}

test "aiming rescues small studies with blank outcomes, and doesn't invent an effect" {
  var unaimed = 0, shown = 0, misses = 0
  for seed in 0..100 {
    var rng = random.new(1000 + seed)
    rows = made_up.rows(seed, 250, effect: 0.0).map(row => {
      if rng.chance(0.08) { Row { ..row, outcome: "" } } else { row }
    })

    if analysis_of(rows).finding is :shown(_) { unaimed += 1 }
    if analysis_of(rows, Standard { ..usual, is_aimed: true }).finding is :shown(estimate) {
      shown += 1
      if estimate.effect.bias_to_doubt is not none { misses += 1 }
    }
  }

  expect shown >= 80 and shown >= unaimed + 20 and misses <= 10
}

test "the fewest pairs allowed are enough, and one fewer isn't" {
  expect analysis_of(twins(30)).finding is :shown(estimate) and estimate.effect.difference == 2.0
  expect analysis_of(twins(29)).finding is :too_few_pairs
}

test "the estimate is withheld if one measure is out of balance" {
  // Every participant's absences vary, and nobody else's do. Their averages are the same.
  rows = List.filled_by(80, at => {
    absences = if at % 2 == 1 { 5 } else if at % 4 == 0 { 0 } else { 10 }
    Row { background: "c{at},s{at / 2},{at % 2 == 0},50,{absences},free", outcome: "1" }
  })

  analysis = analysis_of(rows)
  expect analysis.finding is :out_of_balance and analysis.matching.tightening.pairs.size == 30
}

test "a code for a missing score, in both children of one pair, doesn't hide the others' gap" {
  // The club does nothing. All the other participants start 20 points below their matches.
  rows = List.filled_by(200, at => {
    joined = at % 2 == 0
    score = at / 2 % 10 + if joined { 40 } else { 60 }
    prior = if at < 2 { 9999 } else { score }
    Row { background: "c{at},s{at / 2},{joined},{prior},1,free", outcome: "{score}" }
  })

  expect analysis_of(rows).finding is :out_of_balance
}

// Of all the ways to pick a value from each group, the share in which the first is higher, less the
// share in which it's lower.
fn lean(a: [Number], b: [Number]) -> F64 {
  F64(a.sum(value => b.count(each => each < value) - b.count(each => each > value)))
    / F64(a.size * b.size)
}

test "whatever stray values there are, neither compared group tends to start higher" (
  seed: u32,
  strays: [Number; 2],
) {
  var rng = random.new(seed)
  share = 0.1 * rng.float()
  rows = made_up.rows(seed, 400, effect: 0.0).map(row => {
    if rng.chance(share) { row.with_prior("{strays[rng.below(2)]}") } else { row }
  })

  input = made_up.study_of(rows)
  analysis = analyze(input, usual)
  if analysis.finding is not :shown(_) { return }
  children = input.roster.children
  for column in 0..2 {
    a = analysis.matching.tightening.pairs.filter_map(
      pair => children[pair.participant].numbers[column]
    )
    b = analysis.matching.tightening.pairs.filter_map(
      pair => children[pair.nonparticipant].numbers[column]
    )
    expect lean(a, b).abs() <= 0.1
  }
}

test "a pair with a blank outcome stays paired, and is left out of the estimate" {
  var rows = twins(31)
  rows[each(0, 1)].outcome = ""
  analysis = analysis_of(rows)
  expect analysis.matching.tightening.pairs.size == 31
  :shown(estimate) = analysis.finding else panic("30 pairs of twins are left")
  expect estimate.pair_count == 30 and estimate.effect.difference == 2.0

  rows[2].outcome = ""
  expect analysis_of(rows).finding is :too_few_outcomes(29)
}

test "the estimate is withheld if blank outcomes spoil the balance" {
  rows = twins(30) + mismatched_pair("x", true, "1")
  expect analysis_of(rows + mismatched_pair("y", false, "1")).finding is :shown(_)
  expect analysis_of(rows + mismatched_pair("y", false, "")).finding is :outcomes_out_of_balance
}

test "new outcomes and a new order of rows leave the matching as it was" (seed: u32, count: u8) {
  var rng = random.new(seed)
  rows = made_up.rows(seed, count, effect: 4.0)
  var changed = rows.map(row => {
    Row { ..row, outcome: if rng.chance(0.2) { "" } else { "{rng.below(100)}" } }
  })

  rng.shuffle(edit changed)
  expect analysis_of(changed, fewest_pairs).matching == analysis_of(rows, fewest_pairs).matching
}

// If ties went by row or by id, the participants would get the worst of the children just like
// them.
test "a file that's sorted and numbered by outcome shows no false effect" {
  rows = List.filled_by(1000, at => {
    Row { background: "{at.zero_pad(4)},Oak,{at % 5 == 2},50,1,free", outcome: "{at}" }
  })

  expect analysis_of(rows).finding is :shown(estimate) and estimate.effect.bias_to_doubt is none
}

// The values of prior, absences, blank absences and free lunch, straight from the children.
fn plain_measures(group: [Child]) -> List<List<F64>> {
  [
    group.filter_map(child => child.numbers[0].map(each => F64(each))),
    group.filter_map(child => child.numbers[1].map(each => F64(each))),
    group.map(child => F64(Int(child.numbers[1] is none))),
    group.map(child => F64(Int(child.categories[0] == "free"))),
  ]
}

test "the verdict and the difference agree with a plain reading of the pairs" {
  var shown = 0, withheld = 0
  for seed in 0..120 {
    input = made_up.study_of(made_up.rows(seed, if seed < 60 { 200 } else { 150 }, effect: 4.0))
    analysis = analyze(input, usual)
    joined = analysis.matching.tightening.pairs.map(pair => input.roster.children[pair.participant])
    others =
      analysis.matching.tightening.pairs.map(pair => input.roster.children[pair.nonparticipant])
    (a, b) = (plain_measures(joined), plain_measures(others))
    is_sound = joined.size >= 30
      and [0, 1, 2, 3].all(at => plain.values_look_balanced(a[at], b[at], 0.1, is_number: at < 2))

    expect (analysis.finding is :shown(_)) == is_sound

    if analysis.finding is :shown(estimate) {
      totals = [joined, others].map(group => {
        group.sum(child => F64(input.outcomes.get(child.id) else panic("no outcome is blank")))
      })

      expect estimate.effect.difference.is_near((totals[0] - totals[1]) / F64(joined.size), 1e-9)
      shown += 1
    } else {
      withheld += 1
    }
  }

  expect shown >= 5 and withheld >= 5
}
